import test_tabs { css, open_tab }

test "the help opens and closes, and the game's keys wait for it" with test_tabs {
  tab = open_tab("/")
  tab.click("How to play")
  expect tab.count(css("dialog")) == 1
  expect tab.has_text(css("dialog"), "Switch on the pencil to note what a square could hold.")
  expect tab.has_text(css("dialog"), "Press a row of the left sketch for just her chalk")
  tab.press("h")
  tab.click("Back to the hoard")
  expect tab.count(css("dialog")) == 0 and tab.is_visible("Hint")
}
