// Two fingers on the board zoom the page, and change nothing.
import random
import test_tabs { BrowserTab, css, wait }
import ./pixels { frames }
import ./playing {
  enter_cave, expect_hints, expect_no_chalk, first_hoard, floor, heard_chalk, lay_out, marks,
  open_still_tab, open_touch_tab, seen, speech, square, square_at,
}
import ./stored { nook_save, save_elsewhere }

with test_tabs

const bare_row = " _______"

fn open_on_phone(cave: Str) -> BrowserTab {
  tab = open_touch_tab(390, 800, is_still: true)
  enter_cave(tab, cave)
  tab
}

// Puts a finger on each, moves them apart, and lifts them.
fn pinch(tab: BrowserTab, first: Str, second: Str) {
  tab.finger_down(first, 14.0, 14.0, finger: 1)
  tab.finger_down(second, 14.0, 14.0, finger: 2)
  tab.finger_move(first, 0.0, 60.0, finger: 1)
  tab.finger_move(second, 70.0, -40.0, finger: 2)
  for finger in [1, 2] { tab.finger_up(finger: finger) }
}

test "a tap places once, and two fingers place nothing" {
  tab = open_touch_tab(1280, 800)
  tab.tap(square("B1"))
  expect floor(tab) == "_o_ ___ ___"
  tab.finger_down(square("A3"), 20.0, 20.0, finger: 1)
  tab.finger_down(square("C3"), 20.0, 20.0, finger: 2)
  tab.finger_move(square("A3"), 40.0, 40.0, finger: 1)
  tab.finger_up(finger: 1)
  tab.finger_up(finger: 2)
  expect floor(tab) == "_o_ ___ ___"
}

test "a second finger on a decided square takes back the first's mark, and makes none" {
  tab = open_touch_tab(1280, 800)
  tab.tap(square("C3"))
  tab.tap("Pencil")
  tab.finger_down(square("A1"), 20.0, 20.0, finger: 1)
  tab.finger_down(square("C3"), 20.0, 20.0, finger: 2)
  tab.finger_move(square("B3"), 20.0, 20.0, finger: 2)
  tab.finger_up(finger: 1)
  tab.finger_up(finger: 2)
  expect marks(tab) == ""
}

test "a pinch leaves the squares, the marks and the step to redo, and asks for no chalk" {
  tab = open_on_phone("Abyss")
  for name in ["B1", "C4", "A5"] { tab.tap(square(name)) }
  tab.tap("Undo")
  before = "_o_____" + bare_row.repeat(2) + " __o____" + bare_row.repeat(3)
  pinch(tab, square("C4"), square("E4"))
  expect floor(tab) == before
  tab.tap("Redo")
  expect floor(tab).split(' ').list()[4] == "o______"
  tab.tap("Undo")

  tab.tap("Pencil")
  pinch(tab, square("D4"), square("F4"))
  expect marks(tab) == ""
  tab.tap("Pencil")
  pinch(tab, square("D4"), "Chalk row 4")
  expect floor(tab) == before and speech(tab).starts_with("My oldest hoard")
}

test "a second finger ends a drag, which stays as one step" {
  tab = open_on_phone("Abyss")
  tab.finger_down(square("A1"), 14.0, 14.0, finger: 1)
  tab.finger_move(square("C1"), 14.0, 14.0, finger: 1)
  tab.finger_down(square("E4"), 14.0, 14.0, finger: 2)
  tab.finger_up(finger: 2)
  tab.finger_move(square("E1"), 14.0, 14.0, finger: 1)
  tab.finger_up(finger: 1)
  expect floor(tab) == "ooo____" + bare_row.repeat(6)
  tab.tap("Undo")
  expect floor(tab) == "_______" + bare_row.repeat(6)
  tab.tap(square("E4"))
  expect floor(tab) == "_______" + bare_row.repeat(2) + " ____o__" + bare_row.repeat(3)
}

// A square, a row of the left sketch, or the sketch by the door.
fn land_anywhere(tab: BrowserTab, finger: Int, edit rng: random.Rng) {
  match rng.below(6) {
    0 => tab.finger_down("Chalk row {rng.below(4) + 1}", 30.0, 20.0, finger: finger)
    1 => tab.finger_down(css(".board"), 250.0, 80.0, finger: finger)
    else => tab.finger_down(any_square(edit rng), 20.0, 20.0, finger: finger)
  }
}

fn any_square(edit rng: random.Rng) -> Text { square_at(rng.below(4), rng.below(4)) }

// Two fingers land. Then they and a third come, go and move at random, until all have lifted.
fn fumble(tab: BrowserTab, edit rng: random.Rng) {
  var down: List<Int> = [1, 2]
  for finger in down { land_anywhere(tab, finger, edit rng) }
  while not down.is_empty() {
    finger = rng.below(3) + 1
    if not down.has(finger) {
      if rng.chance(0.3) {
        land_anywhere(tab, finger, edit rng)
        down.push(finger)
      }
    } else if rng.chance(0.2) {
      tab.finger_move(any_square(edit rng), 20.0, 20.0, finger: finger)
    } else if rng.chance(0.1) {
      tab.cancel_touch()
      down.clear()
    } else {
      tab.finger_up(finger: finger)
      down.retain(other => other != finger)
    }
  }
}

const keys: List<Text> = ["space", "space", "space", "p", "2", "4", "h", "c", "ctrl+z"]

test "however two or three fingers come and go, the game goes as it would have without them" {
  set_time_limit(120s)
  var rng = random.new(each(1..=3))
  (touched, untouched) = (open_on_phone("Den"), open_still_tab(browser: "other"))
  enter_cave(untouched, "Den")
  for _ in 0..12 {
    (target, key) = (any_square(edit rng), keys[rng.below(keys.size)])
    for tab in [touched, untouched] { tab.press_in(target, key) }
    fumble(touched, edit rng)
    expect seen(touched) == seen(untouched)
  }

  while untouched.is_enabled("Undo") {
    for tab in [touched, untouched] { tab.press("ctrl+z") }
    expect seen(touched) == seen(untouched)
  }
}

test "a pinch costs no hint and lifts no chalk, with the pencil or without" {
  set_time_limit(120s)
  tab = open_on_phone("Nook")
  tab.tap(each("Hint", "Chalk row 1"))
  before = seen(tab)
  pinch(tab, square("A3"), square("C2"))
  expect seen(tab) == before
  tab.tap("Pencil")
  pinch(tab, square("A1"), square("C1"))
  expect seen(tab) == before
}

// Puts a finger on each, and lifts them where they landed.
fn touch_both(tab: BrowserTab, first: Str, second: Str) {
  tab.finger_down(first, 14.0, 14.0, finger: 1)
  join_and_lift(tab, second)
}

// A second finger joins the one that's down, and both lift.
fn join_and_lift(tab: BrowserTab, target: Str) {
  tab.finger_down(target, 14.0, 14.0, finger: 2)
  for finger in [1, 2] { tab.finger_up(finger: finger) }
}

test "a pinch leaves a framed mistake, and on a tilted floor only levels it" {
  tab = open_on_phone("Nook")
  for target in [square("A1"), "Hint"] { tab.tap(target) }
  for first in ["A1", "B2"] {
    if first == "B2" { tab.tap("Tilt left") }
    wait(100ms)
    touch_both(tab, square(first), square("C3"))
    expect floor(tab) == "o__ ___ ___" and tab.attribute("Tilt left", "aria-pressed") == "false"
    expect speech(tab) == "Hmph. A1 isn’t as I left it." and tab.is_visible("Take it back")
  }
}

test "a pinch doesn't bring back chalk if she has given a hint since its first finger landed" {
  tab = open_on_phone("Nook")
  tab.tap("Chalk row 1")
  tab.finger_down(square("A2"), 14.0, 14.0, finger: 1)
  tab.press("h")
  expect floor(tab) == "___ o__ ___" and speech(tab).starts_with("Row 1 reads")
  join_and_lift(tab, square("C3"))
  expect floor(tab) == "___ ___ ___" and tab.is_disabled("Undo") and tab.is_disabled("Redo")
  expect tab.is_visible("Hint") and frames(tab) == "___ ___ ___"
  expect_no_chalk(tab)
  expect_hints(tab, "2 hints")
}

test "a pinch puts back the hint's chalk that it lifted, even if another tab has taken a hint" {
  tab = open_on_phone("Nook")
  for button in ["Hint", "Pencil"] { tab.tap(button) }
  before = seen(tab)
  tab.finger_down(square("A1"), 14.0, 14.0, finger: 1)
  expect heard_chalk(tab) == ""
  save_elsewhere(tab, nook_save(`{"marks": [[{"coin": true}]], "hints": 2}`))
  join_and_lift(tab, square("C3"))
  expect seen(tab) == before
}

test "after a key has stopped a finger's drag, a pinch takes it back unless it has moved on" {
  (reached, left) = each(("A1", "___ ___ ___"), ("B1", "o__ ___ ___"))
  tab = open_on_phone("Nook")
  tab.finger_down(square("A1"), 14.0, 14.0, finger: 1)
  for _ in 0..2 { tab.press("l") }
  tab.finger_move(square(reached), 34.0, 14.0, finger: 1)
  join_and_lift(tab, square("C3"))
  expect floor(tab) == left
}

test "a hoard that the first finger restored stays restored" {
  tab = open_on_phone("Nook")
  lay_out(tab, "_go o_g ___")
  tab.tap("Cup")
  pinch(tab, square("C3"), square("A1"))
  expect floor(tab) == first_hoard and speech(tab).starts_with("Every piece")
}

test "a pinch takes back a press that had ended on its own square, and no press but its own" {
  set_time_limit(120s)
  tab = open_on_phone("Nook")
  tab.finger_down(square("A1"), 14.0, 14.0, finger: 1)
  (meanwhile, left) = each(
    ("slides off", "___ ___ ___"),
    ("resize", "___ ___ ___"),
    ("lifts", "o__ ___ ___"),
    ("key", "o__ ___ __o"),
    ("another tab", "ou_ ___ ___"),
  )

  match meanwhile {
    "slides off" => tab.finger_move(square("A1"), -10.0, 14.0, finger: 1)
    "resize" => tab.resize(380, 800)
    "lifts" => {
      tab.finger_up(finger: 1)
      tab.finger_down("Chalk row 2", 14.0, 14.0, finger: 1)
    }
    "key" => tab.press_in(square("C3"), "space")
    else => {
      save = nook_save(`{"rows": [["coin", "cup"]]}`)
      save_elsewhere(tab, save, is_heard: each(true, false))
    }
  }

  wait(100ms)
  join_and_lift(tab, square("C2"))
  tab.reload()
  expect floor(tab) == left
}

test "a finger that rests off the board doesn't stop a tap, unless the two then pinch" {
  tab = open_on_phone("Nook")
  tab.finger_down(css(".speech"), 30.0, 30.0, finger: 1)
  tab.finger_down(square("A1"), 14.0, 14.0, finger: 2)
  for finger in [2, 1] { tab.finger_up(finger: finger) }
  expect floor(tab) == "o__ ___ ___"
  (first, second) = each((css(".speech"), square("B2")), (square("B2"), css(".speech")))
  pinch(tab, first, second)
  expect floor(tab) == "o__ ___ ___"
}
