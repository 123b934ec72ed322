// Which presses on the left sketch ask for her chalk. What she then does is in asking.tests.
import test_tabs { BrowserTab, css, open_tab, wait }
import ./pixels { arrowheads, chalk, color_at, middle_of_row, on_board }
import ./playing {
  click_row, enter_cave, expect_no_chalk, heard_chalk, lay_out, open_touch_tab, speech,
}

with test_tabs

fn sketch_row(row: Int) -> Text { css("[aria-label='Chalk row {row}']") }

fn touch(tab: BrowserTab, from: (F64, F64), to: (F64, F64)? = none) {
  tab.finger_down(css(".board"), from.0, from.1)
  if to is some((x, y)) { tab.finger_move(css(".board"), x, y) }
  tab.finger_up()
}

test "on a phone, a tap on each row chalks it and moves nothing, and no other touch asks" {
  set_time_limit(120s)
  (width, height) = each((390, 800), (667, 375))
  tab = open_touch_tab(width, height, pixel_ratio: 3.0)
  enter_cave(tab, "Abyss")
  places = css(".squares, .controls button")
  before = tab.bounding_boxes(places)
  for (x, y) in [(200.0, 464.0), (200.0, 488.0), (694.0, 234.0), (440.0, 390.0)] {
    touch(tab, on_board(tab, x, y))
    expect_no_chalk(tab)
  }

  touch(tab, middle_of_row(tab, 1), to: middle_of_row(tab, 3))
  touch(tab, on_board(tab, 80.0, 530.0), to: on_board(tab, 300.0, 530.0))
  expect_no_chalk(tab)
  for row in 1..=7 {
    touch(tab, middle_of_row(tab, row))
    expect speech(tab).ends_with("in row {row}.") and not chalk(tab, row - 1).has("")
    expect tab.bounding_boxes(places) == before
  }
}

test "a finger scrolls the page from the sketch, and asks nothing" {
  tab = open_touch_tab(390, 600)
  before = tab.bounding_box(css(".board"))
  touch(tab, middle_of_row(tab, 3), to: middle_of_row(tab, 1))
  wait(1s)
  expect tab.bounding_box(css(".board")).y < before.y
  expect_no_chalk(tab)
}

test "a mouse's drag, wheel or right click asks nothing, but a click that wobbles does" {
  tab = open_tab("/")
  tab.resize(390, 600)
  tab.drag(sketch_row(1), sketch_row(3))
  tab.right_click(sketch_row(2))
  for way in [[60.0], [60.0, 20.0]] {
    tab.point_at(sketch_row(1), 20.0, 20.0)
    tab.pointer_down()
    for x in way { tab.point_at(sketch_row(1), x, 20.0) }
    tab.pointer_up()
  }

  expect_no_chalk(tab)
  tab.scroll_by(sketch_row(2), 0.0, 20.0)
  tab.point_at(sketch_row(2), 20.0, 10.0)
  tab.pointer_down()
  tab.scroll_by(sketch_row(2), 0.0, 30.0)
  wait(1s)
  tab.pointer_up()
  expect_no_chalk(tab)
  tab.point_at(sketch_row(1), 20.0, 20.0)
  tab.pointer_down()
  tab.point_at(sketch_row(1), 21.0, 21.0)
  tab.pointer_up()
  expect speech(tab).ends_with("in row 1.")
}

test "a screen reader can press a row's button" {
  tab = open_tab("/")
  tab.press_in("Chalk row 2", "enter")
  expect heard_chalk(tab) == "A2: empty or coin. B2: empty or gem. C2: coin or gem or cup."
}

test "the sketch shows which rows can be pressed, and lights the one that's chalked" {
  tab = open_tab("/")
  expect arrowheads(tab) == ">>>"
  lay_out(tab, ".go ___ ___")
  expect arrowheads(tab) == "_>>" and tab.attribute(sketch_row(1), "aria-disabled") == "true"
  click_row(tab, 3)
  lit = [520.0, 693.0, 866.0].map(y => color_at(tab, 300.0, y, canvas: "#backdrop").b > 205)
  expect lit == [false, false, true]
  lay_out(tab, "___ o_g __u")
  expect arrowheads(tab) == "___"
}
