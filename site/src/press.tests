// A press on the floor by one pointer, and the drag that may follow it.
import random
import test_tabs { BrowserTab, css, open_tab, wait }
import ./playing { enter_cave, floor, open_touch_tab, square }

with test_tabs

test "a press puts down the chosen thing, replaces another, and takes back the same" {
  tab = open_tab("/")
  tab.click(square("B1"))
  expect floor(tab) == "_o_ ___ ___"
  tab.click("Cup")
  tab.click(square("B1"))
  tab.click(square("A3"))
  expect floor(tab) == "_u_ ___ u__"
  tab.click(square("B1"))
  expect floor(tab) == "___ ___ u__"
}

test "a right click marks a square empty" {
  tab = open_tab("/")
  tab.right_click(square("C2"))
  expect floor(tab) == "___ __. ___"
}

test "a drag is one step, and passes over what's already there" {
  tab = open_tab("/")
  tab.click(square("B2"))
  tab.click("Empty")
  tab.drag(square("A2"), square("C2"))
  expect floor(tab) == "___ .o. ___"
  tab.hover(square("C3"))
  expect floor(tab) == "___ .o. ___"
  tab.click("Undo")
  expect floor(tab) == "___ _o_ ___"
  tab.click("Redo")
  expect floor(tab) == "___ .o. ___"
}

test "a drag ends when it leaves the floor" {
  tab = open_tab("/")
  tab.hover(square("A1"))
  tab.pointer_down()
  tab.point_at(css(".squares"), -40.0, 40.0)
  tab.point_at(square("C3"), 20.0, 20.0)
  tab.pointer_up()
  expect floor(tab) == "o__ ___ ___"
}

test "a quick drag that overshoots the wall still covers its row" {
  tab = open_tab("/")
  squares = tab.bounding_box(css(".squares"))
  tab.hover(square("A2"))
  tab.pointer_down()
  tab.point_at(css(".squares"), squares.width + 5.0, squares.height / 2.0)
  tab.pointer_up()
  expect floor(tab) == "___ ooo ___"
}

// What a drag through these points would put on the floor. They're in squares across and down.
fn try_drag(tab: BrowserTab, size: Size, points: [(F64, F64)]) -> Text {
  side = tab.bounding_box(css(".squares")).width / F64(size)
  for i, (across, down) in points {
    tab.point_at(css(".squares"), across * side, down * side)
    if i == 0 { tab.pointer_down() }
  }

  tab.pointer_up()
  dragged = floor(tab)
  tab.press("ctrl+z")
  dragged
}

// The middle of one of the Vault's lines.
fn middle(edit rng: random.Rng) -> F64 { F64(rng.below(5)) + 0.5 }

test "a drag that crosses a wall changes the same squares as one that stops there" {
  set_time_limit(120s)
  var rng = random.new(each(1..=3))
  tab = open_tab("/")

  // This leaves room to drag below the floor.
  tab.resize(1280, 1100)
  enter_cave(tab, "Vault")
  (near, far) = (0.02, 4.98)
  for wall in 0..4 {
    start = (middle(edit rng), middle(edit rng))
    turn = (middle(edit rng), middle(edit rng))
    along = middle(edit rng)
    at_wall = [(near, along), (far, along), (along, near), (along, far)][wall]
    beyond = (at_wall.0 + 0.2 * (at_wall.0 - turn.0), at_wall.1 + 0.2 * (at_wall.1 - turn.1))
    expect try_drag(tab, 5, [start, turn, beyond]) == try_drag(tab, 5, [start, turn, at_wall])
  }
}

test "a press that's held while the window shrinks changes only its own square" {
  tab = open_tab("/")
  enter_cave(tab, "Abyss")
  pressed = tab.bounding_box(square("D4"))
  tab.hover(square("D4"))
  tab.pointer_down()
  tab.resize(1000, 800)
  now = tab.bounding_box(css(".squares"))
  tab.point_at(
    css(".squares"),
    pressed.x + pressed.width / 2.0 + 1.0 - now.x,
    pressed.y + pressed.height / 2.0 - now.y,
  )

  tab.pointer_up()
  expect floor(tab) == "_______ ".repeat(3) + "___o___" + " _______".repeat(3)
  tab.click("Undo")
  expect floor(tab) == "_______" + " _______".repeat(6)
  tab.drag(square("A1"), square("C1"))
  expect floor(tab) == "ooo____" + " _______".repeat(6)
}

type Jolt = resize(width: Int, height: Int) | scroll(down: F64)

// Each of these moves the floor of a window that's 390 by 500, and the last two put it back.
const joltings: List<List<Jolt>> = [
  [:resize(380, 500)],
  [:resize(600, 500)],
  [:resize(844, 390)],
  [:scroll(2.0)],
  [:scroll(90.0)],
  [:resize(380, 500), :resize(390, 500)],
  [:scroll(90.0), :scroll(-90.0)],
]

test "however the floor moves under a mouse or a finger, the press ends there, as one step" {
  set_time_limit(120s)
  (jolts, is_finger) = (each(joltings), each(false, true))
  tab = if is_finger { open_touch_tab(390, 500) } else { open_tab("/") }
  tab.resize(390, 500)
  if is_finger {
    tab.finger_down(square("A1"), 20.0, 20.0)
  } else {
    tab.point_at(square("A1"), 20.0, 20.0)
    tab.pointer_down()
  }

  drag_on(tab, "B1", is_finger)
  for jolt in jolts {
    before = tab.bounding_box(css(".squares"))
    match jolt {
      :resize(width, height) => tab.resize(width, height)
      :scroll(down) => tab.scroll_by(square("B1"), 0.0, down)
    }

    wait(100ms)
    expect tab.bounding_box(css(".squares")) != before
  }

  drag_on(tab, "C2", is_finger)
  if is_finger { tab.finger_up() } else { tab.pointer_up() }
  expect floor(tab) == "oo_ ___ ___"
  tab.press("ctrl+z")
  expect floor(tab) == "___ ___ ___" and tab.is_disabled("Undo")
}

fn drag_on(tab: BrowserTab, name: Str, is_finger: Bool) {
  if is_finger {
    tab.finger_move(square(name), 20.0, 20.0)
  } else {
    tab.point_at(square(name), 20.0, 20.0)
  }
}

test "a drag goes on if the window changes and the floor stays where it is" {
  tab = open_tab("/")
  tab.resize(390, 600)
  tab.hover(square("A1"))
  tab.pointer_down()
  tab.resize(390, 660)
  wait(100ms)
  tab.point_at(square("C1"), 20.0, 20.0)
  tab.pointer_up()
  expect floor(tab) == "ooo ___ ___"
}

test "an undo in the middle of a drag ends the drag" {
  tab = open_tab("/")
  tab.hover(square("A1"))
  tab.pointer_down()
  tab.press("ctrl+z")
  tab.point_at(square("B1"), 20.0, 20.0)
  tab.pointer_up()
  expect floor(tab) == "___ ___ ___"
}

test "on a phone held sideways, a press that ends a hint changes only its own square" {
  tab = open_tab("/")
  tab.resize(844, 390)
  enter_cave(tab, "Abyss")
  tab.press("h")
  (pressed, squares) = (tab.bounding_box(square("C2")), tab.bounding_box(css(".squares")))
  tab.point_at(square("C2"), 12.0, pressed.height - 6.0)
  tab.pointer_down()

  // The finger wobbles by a pixel on the screen, wherever the floor now is.
  moved_by = tab.bounding_box(css(".squares")).y - squares.y
  tab.point_at(square("C2"), 13.0, pressed.height - 6.0 - moved_by)
  tab.pointer_up()
  expect floor(tab) == "_______ __o____" + " _______".repeat(5)
}
