import test_tabs { open_tab }
import ./playing { square }
import ./stored { saved_text }

test "the sound stays off after a reload" with test_tabs {
  tab = open_tab("/")
  expect tab.attribute("Sound", "aria-pressed") == "true"
  tab.click("Sound")
  tab.reload()
  expect tab.attribute("Sound", "aria-pressed") == "false"
}

test "the sound switch leaves the saved game alone" with test_tabs {
  tab = open_tab("/")
  tab.click(square("A1"))
  saved = saved_text(tab) else panic("a press is saved")
  for _ in 0..2 {
    tab.click("Sound")
    expect saved_text(tab) == saved
  }
}
