// What the page tests share. The first hoard, in the Nook, is:
//
//     . g o
//     o . g
//     . . u
import test_tabs { BrowserTab, css, open_blank_tab }
import ./pixels { floor_size, frames, middle_of_row }

pub const first_hoard = "_go o_g __u"

pub fn square(name: Str) -> Text { css(".squares [aria-label^='{name}:']") }

// Rows and columns are counted from 0.
pub fn square_at(row: Int, column: Int) -> Text { css("#square-{row}-{column}") }

// What a screen reader hears of a square.
pub fn label(tab: BrowserTab, name: Str) -> Text {
  tab.attribute(square(name), "aria-label") else panic("{name} has no label")
}

// Reads the floor back in the notation of rules/notation.tests.
pub fn floor(tab: BrowserTab) -> Text {
  size = floor_size(tab)
  List
    .filled_by(size, row => {
      List
        .filled_by(size, column => {
          heard = tab.attribute(square_at(row, column), "aria-label") else ""
          letter_for(heard.cut(',').0.cut(' ').1 else "")
        })
        .join("")
    })
    .join(" ")
}

fn letter_for(name: Str) -> Text {
  match name {
    "coin" => "o"
    "gem" => "g"
    "cup" => "u"
    "empty" => "."
    "undecided" => "_"
    else => panic("a square is labeled {name}")
  }
}

// Each square whose marks are read out, in reading order, as in "A1:o. B1:g".
pub fn marks(tab: BrowserTab) -> Text {
  var found = List<Text>()
  size = floor_size(tab)
  for row in 0..size {
    for column in 0..size {
      heard = tab.attribute(square_at(row, column), "aria-label") else ""
      (name, some(marked)) = heard.cut_text(": undecided, marked ") else continue
      found.push("{name}:{marked.split_text(", ").map(letter_for).join("")}")
    }
  }

  found.join(" ")
}

// Pencils these marks in this order, by the buttons, and leaves the pencil off again.
pub fn pencil(tab: BrowserTab, text: Str) {
  tab.click("Pencil")
  for marked in text.split(' ') {
    for letter in marked[3..].bytes {
      tab.click(
        ["Coin", "Gem", "Cup", "Empty"][
          "ogu.".bytes.find(letter) else panic("it's a thing's letter")
        ]
      )
      tab.click(square(marked[..2]))
    }
  }

  tab.click("Pencil")
}

// Puts down everything in this floor, by the buttons.
pub fn lay_out(tab: BrowserTab, text: Str) {
  for (letter, button) in [("o", "Coin"), ("g", "Gem"), ("u", "Cup"), (".", "Empty")] {
    if not text.contains(letter) { continue }
    tab.click(button)
    for row, squares in text.split(' ').list() {
      for column, found in squares.bytes {
        if found == letter[0] { tab.click(square_at(row, column)) }
      }
    }
  }
}

// Clicks the middle of a row of the left sketch, counting from 1.
pub fn click_row(tab: BrowserTab, row: Int) {
  (x, y) = middle_of_row(tab, row)
  tab.point_at(css(".board"), x, y)
  tab.pointer_down()
  tab.pointer_up()
}

pub fn speech(tab: BrowserTab) -> Text { tab.texts(css(".speech [role=status]")).join("") }

// What a screen reader hears of her chalk, as in "A1: empty or coin. C1: coin."
pub fn heard_chalk(tab: BrowserTab) -> Text { tab.texts(css(".speech .sr-only")).join("") }

pub fn shown_mood(tab: BrowserTab) -> Text? { tab.attribute(css("#dragon"), "data-mood") }

// Which hoard is on show, and how many have been restored.
pub fn tally(tab: BrowserTab) -> List<Text> { tab.texts(css(".tally span")) }

pub fn expect_no_chalk(tab: BrowserTab) {
  expect not speech(tab).contains("chalked") and heard_chalk(tab) == ""
  expect tab.is_disabled("Keep chalk")
}

// Lays out the rest of the hoard, to hear how many hints she has counted.
pub fn expect_hints(tab: BrowserTab, count: Str, rest: Str = first_hoard) {
  lay_out(tab, rest)
  expect speech(tab).starts_with("Every piece where it lay, with {count} from me.")
}

// All that the page tells of the cave that's on show, and of her help there.
pub fn seen(tab: BrowserTab) -> List<Text> {
  buttons = ["Keep chalk", "Undo", "Redo"].map(button => "{button}: {tab.is_enabled(button)}")
  tab.texts(css(".speech p, .tries button")) + buttons + [floor(tab), marks(tab), frames(tab)]
}

pub fn cave_tab(title: Str) -> Text { css("[role=tab] span", text: title) }

pub fn enter_cave(tab: BrowserTab, title: Str) { tab.click(cave_tab(title)) }

// With reduced motion, a tilt runs to its end at once, which saves painting the frames between.
pub fn open_still_tab(browser: Str = "tab") -> BrowserTab {
  tab = open_blank_tab(browser: browser)
  tab.set_reduced_motion(true)
  tab.visit("/")
  tab
}

pub fn open_touch_tab(
  width: Int,
  height: Int,
  pixel_ratio: F64 = 1.0,
  is_still: Bool = false,
) -> BrowserTab {
  tab = open_blank_tab()
  tab.add_touch_screen()
  tab.set_reduced_motion(is_still)
  tab.resize(width, height, pixel_ratio: pixel_ratio)
  tab.visit("/")
  tab
}
