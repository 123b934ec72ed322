// Each cave keeps its own hint and chalk while the player is in another.
import test_tabs { open_tab }
import ./pixels { chalk, drawn_marks, frames }
import ./playing { enter_cave, first_hoard, floor, lay_out, marks, pencil, speech, square }

with test_tabs

test "each cave keeps its own hint, shows it only there, and counts it once" {
  tab = open_tab("/")
  tab.click(square("A1"))
  tab.click("Hint")
  enter_cave(tab, "Den")
  expect frames(tab) == "____ ____ ____ ____" and speech(tab).starts_with("My claws")
  tab.click("Hint")
  expect frames(tab) == "____ ____ ++++ ____"
  chalked = chalk(tab, 2)

  enter_cave(tab, "Nook")
  expect frames(tab) == "x__ ___ ___" and speech(tab) == "Hmph. A1 isn’t as I left it."
  expect chalk(tab, 2).join("") == ""
  tab.click("Take it back")
  lay_out(tab, first_hoard)
  expect speech(tab).contains("with 1 hint from me")

  enter_cave(tab, "Den")
  expect frames(tab) == "____ ____ ++++ ____" and chalk(tab, 2) == chalked and not chalked.has("")
  tab.click("Show me")
  expect floor(tab) == "____ ____ ogg. ____"
  lay_out(tab, "_u_u gg_o ____ g___")
  expect speech(tab).contains("with 1 hint from me")
}

test "pencilling or a hint in one cave neither lifts another's chalk nor brings it back" {
  tab = open_tab("/")
  enter_cave(tab, "Den")
  tab.click("Chalk row 1")
  expect chalk(tab, 0) == [".ogu", ".u", ".ogu", ".u"]
  enter_cave(tab, "Nook")
  expect chalk(tab, 0).join("") == "" and tab.is_disabled("Keep chalk")
  pencil(tab, "A1:o")
  enter_cave(tab, "Den")
  expect chalk(tab, 0) == [".ogu", ".u", ".ogu", ".u"]
  tab.click("Keep chalk")
  expect marks(tab) == "A1:ogu. B1:u. C1:ogu. D1:u."

  enter_cave(tab, "Nook")
  tab.click("Hint")
  enter_cave(tab, "Den")
  expect drawn_marks(tab, 0) == ["ogu.", "u.", "ogu.", "u."]
  expect chalk(tab, 0).join("") == "" and tab.is_disabled("Keep chalk")
}
