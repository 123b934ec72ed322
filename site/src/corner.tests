import test_tabs { open_tab, wait }
import ./playing { first_hoard, lay_out, shown_mood }

with test_tabs

test "the dragon's mood follows the game" {
  tab = open_tab("/")
  expect shown_mood(tab) == "content"
  tab.click("Tilt left")
  wait(1s)
  expect shown_mood(tab) == "cross"
  tab.click("Hint")
  expect shown_mood(tab) == "thoughtful"
  lay_out(tab, first_hoard)
  expect shown_mood(tab) == "delighted"
}
