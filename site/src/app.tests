import test_tabs { css, open_tab }
import ./playing { enter_cave, floor, square }

with test_tabs

test "the page fits a phone, a tablet and a small laptop" {
  set_time_limit(120s)
  (width, height) = each((320, 640), (390, 844), (820, 1180), (1024, 640), (1366, 640))
  tab = open_tab("/")
  tab.resize(width, height)
  tab.click(css("[role=tab] span", text: "Abyss"))
  before = tab.bounding_box(css(".things"))
  tab.click("Hint")
  expect not tab.overflows_horizontally(css("html"))
  expect not tab.overflows_horizontally(css(".controls"))

  // The floor and the treasures to choose from are in view together, and a hint moves neither.
  things = tab.bounding_box(css(".things"))
  expect things == before and things.y + things.height <= F64(height)
  expect not things.overlaps(tab.bounding_box(css(".board")))
}

test "on a phone held sideways, a press that ends a hint changes only its own square" {
  tab = open_tab("/")
  tab.resize(844, 390)
  enter_cave(tab, "Abyss")
  tab.press("h")
  (pressed, squares) = (tab.bounding_box(square("C2")), tab.bounding_box(css(".squares")))
  tab.point_at(square("C2"), 12.0, pressed.height - 6.0)
  tab.pointer_down()

  // The finger wobbles by a pixel on the screen, wherever the floor now is.
  moved_by = tab.bounding_box(css(".squares")).y - squares.y
  tab.point_at(square("C2"), 13.0, pressed.height - 6.0 - moved_by)
  tab.pointer_up()
  expect floor(tab) == "_______ __o____" + " _______".repeat(5)
}

test "no run of clicks, keys and reloads breaks the page" {
  set_time_limit(120s)
  tab = open_tab("/")
  tab.set_frame_rate(10)
  tab.run_random_steps(80)
}
