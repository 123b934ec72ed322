// Each cave keeps its own hint and chalk while the player is in another.
import random
import test_tabs { open_tab, wait }
import ./pixels { chalk, drawn_marks, frames }
import ./playing {
  click_row, enter_cave, expect_hints, expect_no_chalk, first_hoard, floor, heard_chalk, lay_out,
  marks, open_still_tab, pencil, seen, speech, square, square_at,
}
import ./rules/caves { Cave }
import ./stored { nook_save, save_elsewhere }

with test_tabs

test "each cave keeps its own hint, shows it only there, and counts it once" {
  tab = open_tab("/")
  tab.click(square("A1"))
  tab.click("Hint")
  enter_cave(tab, "Den")
  expect frames(tab) == "____ ____ ____ ____" and speech(tab).starts_with("My claws")
  tab.click("Hint")
  expect frames(tab) == "____ ____ ++++ ____"
  chalked = chalk(tab, 2)

  enter_cave(tab, "Nook")
  expect frames(tab) == "x__ ___ ___" and speech(tab) == "Hmph. A1 isn’t as I left it."
  expect chalk(tab, 2).join("") == ""
  tab.click("Take it back")
  lay_out(tab, first_hoard)
  expect speech(tab).contains("with 1 hint from me")

  enter_cave(tab, "Den")
  expect frames(tab) == "____ ____ ++++ ____" and chalk(tab, 2) == chalked and not chalked.has("")
  tab.click("Show me")
  expect floor(tab) == "____ ____ ogg. ____"
  lay_out(tab, "_u_u gg_o ____ g___")
  expect speech(tab).contains("with 1 hint from me")
}

test "a tilt and a hint are left behind in their cave" {
  tab = open_tab("/")
  enter_cave(tab, "Abyss")
  tab.click(square("G7"))
  tab.click("Hint")
  tab.click("Tilt left")
  wait(1s)
  enter_cave(tab, "Nook")
  expect speech(tab).starts_with("My floor tilted") and tab.is_visible("Hint")
  expect tab.attribute("Tilt left", "aria-pressed") == "false"
  expect tab.attribute(square("A1"), "tabindex") == "0"
}

test "pencilling or a hint in one cave neither lifts another's chalk nor brings it back" {
  tab = open_tab("/")
  enter_cave(tab, "Den")
  tab.click("Chalk row 1")
  expect chalk(tab, 0) == [".ogu", ".u", ".ogu", ".u"]
  enter_cave(tab, "Nook")
  expect chalk(tab, 0).join("") == "" and tab.is_disabled("Keep chalk")
  pencil(tab, "A1:o")
  enter_cave(tab, "Den")
  expect chalk(tab, 0) == [".ogu", ".u", ".ogu", ".u"]
  tab.click("Keep chalk")
  expect marks(tab) == "A1:ogu. B1:u. C1:ogu. D1:u."

  enter_cave(tab, "Nook")
  tab.click("Hint")
  enter_cave(tab, "Den")
  expect drawn_marks(tab, 0) == ["ogu.", "u.", "ogu.", "u."]
  expect chalk(tab, 0).join("") == "" and tab.is_disabled("Keep chalk")
}

// Each is the keys to press on some square.
const turns: List<Text> = ["h", "h", "h", "c", "c", "k", "space", "p space p", "delete", "ctrl+z"]

test "whatever is played in between, each cave goes as it would for a player who never left it" {
  set_time_limit(120s)
  var rng = random.new(each(1..=3))
  visited = [Cave.nook, :den]
  wanderer = open_still_tab()
  stayers = visited.map(cave => open_still_tab(browser: cave.title))
  for i, cave in visited { enter_cave(stayers[i], cave.title) }
  for turn in 0..24 {
    (cave, stayer) = (visited[turn % 2], stayers[turn % 2])
    enter_cave(wanderer, cave.title)
    expect seen(wanderer) == seen(stayer)
    target = square_at(rng.below(3), rng.below(3))
    for key in turns[rng.below(turns.size)].split(' ') {
      for tab in [wanderer, stayer] { tab.press_in(target, key) }
    }
  }
}

test "another tab's change ends a hint or chalk for good while its cave is out of sight" {
  set_time_limit(120s)
  tab = open_still_tab()
  tab.click(each("Hint", "Chalk row 1"))
  enter_cave(tab, "Den")
  (nook, is_kept) =
    each((`{"hints": 5}`, true), (`{"rows": [[], ["coin"]]}`, false), (`{"number": 2}`, false))

  // The second save puts the Nook back as it was.
  for attempt in [nook, `{}`] { save_elsewhere(tab, nook_save(attempt, shown: :den)) }

  enter_cave(tab, "Nook")
  expect chalk(tab, 0) == if is_kept { [".o", ".g", "o"] } else { ["", "", ""] }
  expect speech(tab).starts_with("My floor tilted") == not is_kept
}

test "what a tab does in a cave that it didn't know was left stays with that cave" {
  tab = open_tab("/")
  tab.click("Hint")
  save_elsewhere(tab, `{"cave": "den"}`, is_heard: false)
  (button, remark) = each(("Show me", "However row 1"), ("Keep chalk", "Row 1 reads"))
  tab.click(button)
  expect speech(tab).starts_with("My claws")
  enter_cave(tab, "Nook")
  expect speech(tab).starts_with(remark) and tab.is_disabled("Keep chalk")
}

test "a framed mistake and asked chalk outlast a detour together, and end together for good" {
  tab = open_tab("/")
  for target in [square("A1"), "Hint"] { tab.click(target) }
  click_row(tab, 3)
  for title in ["Den", "Nook"] { enter_cave(tab, title) }
  expect frames(tab) == "x__ ___ ___" and tab.is_visible("Hint")
  expect heard_chalk(tab) == "A3: empty. B3: empty or gem. C3: cup."
  for (target, left) in [(square("A1"), "___ ___ ___"), ("Undo", "o__ ___ ___")] {
    tab.click(target)
    expect floor(tab) == left and frames(tab) == "___ ___ ___"
    expect speech(tab).starts_with("My floor tilted")
    expect_no_chalk(tab)
  }

  tab.click(square("A1"))
  expect_hints(tab, "2 hints")
}
