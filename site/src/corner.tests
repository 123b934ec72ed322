import test_tabs { css, open_tab, wait }
import ./playing { first_hoard, lay_out }

with test_tabs

test "the dragon's mood follows the game" {
  tab = open_tab("/")
  expect tab.attribute(css("#dragon"), "data-mood") == "content"
  tab.click("Tilt left")
  wait(1s)
  expect tab.attribute(css("#dragon"), "data-mood") == "cross"
  tab.click("Hint")
  expect tab.attribute(css("#dragon"), "data-mood") == "thoughtful"
  lay_out(tab, first_hoard)
  expect tab.attribute(css("#dragon"), "data-mood") == "delighted"
}
