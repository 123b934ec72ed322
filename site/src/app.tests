import test_tabs { css, open_tab }

with test_tabs

test "the page fits a phone, a tablet and a small laptop" {
  set_time_limit(120s)
  (width, height) = each((320, 640), (390, 844), (820, 1180), (1024, 640), (1366, 640))
  tab = open_tab("/")
  tab.resize(width, height)
  tab.click(css("[role=tab] span", text: "Abyss"))
  before = tab.bounding_box(css(".things"))
  tab.click("Hint")
  expect not tab.overflows_horizontally(css("html"))
  expect not tab.overflows_horizontally(css(".controls"))

  // The floor and the treasures to choose from are in view together, and a hint moves neither.
  things = tab.bounding_box(css(".things"))
  expect things == before and things.y + things.height <= F64(height)
  expect not things.overlaps(tab.bounding_box(css(".board")))
}

test "no run of clicks, keys and reloads breaks the page" {
  set_time_limit(120s)
  tab = open_tab("/")
  tab.set_frame_rate(10)
  tab.run_random_steps(80)
}
