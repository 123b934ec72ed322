import test_tabs { BoundingBox, BrowserTab, css, open_tab, wait }
import ./pixels { chalk, drawn_marks, frames, has_bare_edges }
import ./playing { enter_cave, open_still_tab, speech, square }
import ./rules/caves { Cave }
import ./stored { save_elsewhere }

with test_tabs

test "the page fits a phone, a tablet and a small laptop" {
  set_time_limit(120s)
  (width, height) = each((320, 640), (390, 844), (820, 1180), (1024, 640), (1366, 640))
  tab = open_tab("/")
  tab.resize(width, height)
  enter_cave(tab, "Abyss")
  before = tab.bounding_box(css(".things"))
  tab.click("Hint")
  expect not tab.overflows_horizontally(css("html"))
  expect not tab.overflows_horizontally(css(".controls"))

  // The floor and the treasures to choose from are in view together, and a hint moves neither.
  things = tab.bounding_box(css(".things"))
  expect things == before and things.y + things.height <= F64(height)
  expect not things.overlaps(tab.bounding_box(css(".board")))
}

fn window_of(width: Int, height: Int) -> BoundingBox {
  BoundingBox { x: 0.0, y: 0.0, width: F64(width), height: F64(height) }
}

test "on a phone held sideways, the Abyss's first hint is in view with its row and its button" {
  (width, height) = each((844, 390), (667, 375))
  tab = open_still_tab()
  tab.resize(width, height, pixel_ratio: 3.0)
  enter_cave(tab, "Abyss")
  tab.press("h")
  for target in [square("A7"), square("G7"), css(".things"), "Show me"] {
    expect is_within(tab.bounding_box(target), window_of(width, height))
  }

  expect chalk(tab, 6) == [".g", ".g", ".u", ".ogu", ".ogu", ".u", ".g"]
  expect frames(tab) == "_______ ".repeat(6) + "+++++__"
}

// The board has the sketches, the floor, and its letters and numbers.
fn expect_all_in_view(tab: BrowserTab, width: Int, height: Int) {
  parts = tab.bounding_boxes(css(".board, .controls button, [role=tablist], .speech [role=status]"))
  for i, part in parts {
    expect is_within(part, window_of(width, height))
    expect not parts[..i].any(other => other.overlaps(part))
  }

  // A remark that was cut short would fill its room.
  expect tab.bounding_box(css(".speech [role=status]")).height
    < tab.bounding_box(css(".speech")).height
  expect not tab.overflows_horizontally(css("html"))
}

test "in any short, wide window, every cave can be played without scrolling" {
  set_time_limit(120s)
  (width, height) = each(
    (844, 390),
    (667, 375),
    (640, 360),
    (740, 360),
    (932, 430),
    (700, 540),
    (1280, 544),
    (1280, 545),
  )

  tab = open_still_tab()
  tab.resize(width, height)
  for cave in Cave.all {
    enter_cave(tab, cave.title)
    expect tab.bounding_box(square("A1")).width >= 24.0
    expect_all_in_view(tab, width, height)
    for key in ["h", "h", "d"] {
      tab.press(key)
      wait(100ms)
      expect_all_in_view(tab, width, height)
    }
  }

  enter_cave(tab, "Nook")
  for _ in 0..4 { tab.press("h") }
  expect tab.is_visible("Next hoard")
  expect_all_in_view(tab, width, height)
}

test "an Abyss that's full of marks is in view with its hint and every button" {
  set_time_limit(120s)
  tab = open_still_tab()
  enter_cave(tab, "Abyss")
  tab.press("p")
  for key in ["1", "2", "3", "4"] {
    tab.press(key)
    tab.point_at(square("A1"), 20.0, 20.0)
    tab.pointer_down()
    for name in "G1 G2 A2 A3 G3 G4 A4 A5 G5 G6 A6 A7 G7".split(' ') {
      tab.point_at(square(name), 20.0, 20.0)
    }

    tab.pointer_up()
  }

  tab.click("Hint")
  for (width, height) in [(1280, 800), (390, 800), (844, 390), (667, 375)] {
    tab.resize(width, height, pixel_ratio: 3.0)
    for row in 0..6 {
      expect drawn_marks(tab, row) == List.filled(7, "ogu.") and has_bare_edges(tab, row)
    }

    expect drawn_marks(tab, 6).join("") == ""
    expect chalk(tab, 6) == [".g", ".g", ".u", ".ogu", ".ogu", ".u", ".g"]
    expect tab.count(css(".controls button")) == 12
    expect_all_in_view(tab, width, height)
  }
}

test "five things and four edits fit their rows in the narrowest panels" {
  (width, height) = each((320, 640), (560, 320), (800, 780), (961, 800))
  tab = open_still_tab()
  tab.resize(width, height)
  for name in ["Coin", "Empty", "Pencil", "Undo", "Keep chalk"] {
    expect not tab.overflows_horizontally(name)
    expect is_within(tab.bounding_box(name), tab.bounding_box(css(".controls")))
  }
}

test "Tilt to door has room in its button, and Take it back fits, in the narrowest panels" {
  (width, height) = each((320, 640), (340, 700), (360, 740), (560, 320), (800, 780), (961, 800))
  tab = open_still_tab()
  tab.resize(width, height)
  tab.click(square("A1"))
  tab.click("Hint")
  expect tab.is_visible("Take it back")

  // An icon and its label are centered together, so there's as much room after them as before.
  icons = tab.bounding_boxes(css(".tries svg"))
  expect icons[1].x - tab.bounding_box("Tilt to door").x >= 6.0
  expect icons[2].x - tab.bounding_box("Take it back").x > 2.0
}

test "on a phone, the way out of the help is in view" {
  tab = open_still_tab()
  tab.resize(390, 800)
  tab.click("How to play")
  expect is_within(tab.bounding_box("Back to the hoard"), tab.bounding_box(css("dialog")))
}

fn places_to_press(tab: BrowserTab) -> List<BoundingBox> {
  tab.bounding_boxes(css(".squares, .controls > div, .controls button, [role=tablist]"))
}

test "nothing that can be pressed moves, whatever the dragon says" {
  set_time_limit(120s)
  (width, height) = each((320, 640), (390, 664), (667, 375), (844, 390), (900, 800), (1280, 577))
  tab = open_still_tab()
  tab.resize(width, height)
  enter_cave(tab, "Abyss")
  tab.focus(square("G7"))

  // A page that's scrolled to its end also moves if it gets shorter.
  tab.scroll_by(css(".speech"), 0.0, each(-2000.0, 2000.0))
  wait(1s)
  before = places_to_press(tab)

  // She gives a hint and its answer, finds a mistake and takes it back, judges a tilt, and then
  // finds wrong marks and rubs them out.
  var said = speech(tab)
  for keys in ["h", "k h", "space", "h", "h", "l", "l", "p 2 space h", "h"] {
    for key in keys.split(' ') { tab.press(key) }
    wait(100ms)
    expect replace(edit said, speech(tab)) != said
    expect places_to_press(tab) == before
  }

  expect said == "There. Think again about G7."
}

test "the notice of an unreadable save moves nothing, and hides only the dragon" {
  set_time_limit(120s)
  (width, height) = each((320, 640), (390, 844), (667, 375), (844, 390), (1280, 800))
  tab = open_still_tab()
  tab.resize(width, height)
  before = places_to_press(tab)
  save_elsewhere(tab, "spoiled")
  expect is_within(tab.bounding_box(css(".toast")), tab.bounding_box(css("#dragon")))
  expect places_to_press(tab) == before
  tab.click("Dismiss")
  expect places_to_press(tab) == before
}

// Layout rounds to a fraction of a pixel.
fn is_within(inner: BoundingBox, outer: BoundingBox) -> Bool {
  inner.x > outer.x - 0.1
    and inner.y > outer.y - 0.1
    and inner.x + inner.width < outer.x + outer.width + 0.1
    and inner.y + inner.height < outer.y + outer.height + 0.1
}

test "no run of clicks, keys and reloads breaks the page" {
  set_time_limit(120s)
  tab = open_tab("/")
  tab.set_frame_rate(10)
  tab.run_random_steps(80)
}
