// What the page tests share. The first hoard, in the Nook, is:
//
//     . g o
//     o . g
//     . . u
import test_tabs { BrowserTab, TestColor, css }

pub const first_hoard = "_go o_g __u"

pub fn square(name: Str) -> Text { css(".squares [aria-label^='{name}:']") }

// Reads the floor back in the notation of rules/notation.tests.
pub fn floor(tab: BrowserTab) -> Text {
  squares = tab.count(css(".squares button"))
  size = F64(squares).sqrt().to_int_clamped(1, 9)
  List
    .filled_by(size, row => {
      List
        .filled_by(size, column => {
          label = tab.attribute(css("#square-{row}-{column}"), "aria-label") else ""
          letter_for(label.cut(' ').1 else "")
        })
        .join("")
    })
    .join(" ")
}

fn letter_for(name: Str) -> Text {
  match name {
    "coin" => "o"
    "gem" => "g"
    "cup" => "u"
    "empty" => "."
    "undecided" => "_"
    else => panic("a square is labeled {name}")
  }
}

// Puts down everything in this floor, by the buttons.
pub fn lay_out(tab: BrowserTab, text: Str) {
  for (letter, button) in [("o", "Coin"), ("g", "Gem"), ("u", "Cup"), (".", "Empty")] {
    if not text.contains(letter) { continue }
    tab.click(button)
    for row, squares in text.split(' ').list() {
      for column, found in squares.bytes {
        if found == letter[0] { tab.click(css("#square-{row}-{column}")) }
      }
    }
  }
}

pub fn speech(tab: BrowserTab) -> Text { tab.texts(css(".speech [role=status]")).join("") }

// A canvas's color at a point in the board's own units.
pub fn color_at(tab: BrowserTab, x: F64, y: F64, canvas: Str = "#scene") -> TestColor {
  scale = tab.bounding_box(css(canvas)).width / 1000.0
  tab.color_at(css(canvas), x * scale, y * scale)
}

// Tells a treasure by its color, whether it's real or sketched.
pub fn letter_for_color(color: TestColor) -> Text {
  TestColor { r, g, b, .. } = color
  if r > 200 and g > 150 and b < 135 { return "o" }
  if r > 200 and g < 150 { return "g" }
  if b > 200 and r < b { "u" } else { "." }
}

// Reads the treasures that the canvas shows on a floor of three squares a side. The points are near
// enough to the squares' centers to find a treasure whether the floor is level or tilted.
pub fn drawn_floor(tab: BrowserTab) -> Text {
  [580.0, 748.0, 912.0]
    .map(y => {
      [530.0, 694.0, 865.0].map(x => letter_for_color(color_at(tab, x, y))).join("")
    })
    .join(" ")
}
