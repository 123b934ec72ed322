// Two fingers on the board zoom the page, and change nothing.
import test_tabs { BrowserTab, open_blank_tab }
import ./playing { enter_cave, floor, marks, speech, square }

with test_tabs

const bare_row = " _______"

fn open_on_phone(cave: Str) -> BrowserTab {
  tab = open_blank_tab()
  tab.add_touch_screen()
  tab.set_reduced_motion(true)
  tab.resize(390, 800)
  tab.visit("/")
  enter_cave(tab, cave)
  tab
}

// Puts a finger on each, moves them apart, and lifts them.
fn pinch(tab: BrowserTab, first: Str, second: Str) {
  tab.finger_down(first, 14.0, 14.0, finger: 1)
  tab.finger_down(second, 14.0, 14.0, finger: 2)
  tab.finger_move(first, -14.0, 50.0, finger: 1)
  tab.finger_move(second, 70.0, -40.0, finger: 2)
  for finger in [1, 2] { tab.finger_up(finger: finger) }
}

test "a pinch leaves the squares, the marks and the step to redo, and asks for no chalk" {
  tab = open_on_phone("Abyss")
  for name in ["B1", "C4", "A5"] { tab.tap(square(name)) }
  tab.tap("Undo")
  before = "_o_____" + bare_row.repeat(2) + " __o____" + bare_row.repeat(3)
  pinch(tab, square("C4"), square("E4"))
  expect floor(tab) == before
  tab.tap("Redo")
  expect floor(tab).split(' ').list()[4] == "o______"
  tab.tap("Undo")

  tab.tap("Pencil")
  pinch(tab, square("D4"), square("F4"))
  expect marks(tab) == ""
  tab.tap("Pencil")
  pinch(tab, square("D4"), "Chalk row 4")
  expect floor(tab) == before and speech(tab).starts_with("My oldest hoard")
}

test "a second finger ends a drag, which stays as one step" {
  tab = open_on_phone("Abyss")
  tab.finger_down(square("A1"), 14.0, 14.0, finger: 1)
  tab.finger_move(square("C1"), 14.0, 14.0, finger: 1)
  tab.finger_down(square("E4"), 14.0, 14.0, finger: 2)
  tab.finger_up(finger: 2)
  tab.finger_move(square("E1"), 14.0, 14.0, finger: 1)
  tab.finger_up(finger: 1)
  expect floor(tab) == "ooo____" + bare_row.repeat(6)
  tab.tap("Undo")
  expect floor(tab) == "_______" + bare_row.repeat(6)
  tab.tap(square("E4"))
  expect floor(tab) == "_______" + bare_row.repeat(2) + " ____o__" + bare_row.repeat(3)
}
