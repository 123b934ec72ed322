import test_tabs { BrowserTab, TestColor, css, open_tab, wait }
import ./playing { color_at, floor, lay_out, letter_for_color, speech, square }

with test_tabs

// The treasures that are chalked in a square of the Nook, read off the canvas.
fn chalked(tab: BrowserTab, row: F64, column: F64) -> Text {
  [(0.3, 0.3), (0.7, 0.3), (0.3, 0.63)]
    .map(((across, down)) => {
      letter_for_color(
        color_at(tab, 434.0 + (column + across) * 173.3, 494.0 + (row + down) * 173.3)
      )
    })
    .filter(letter => letter != ".")
    .join("")
}

// The frames round the Nook's squares, as `+` for a gold one, `x` for a red one and `_` for none.
fn frames(tab: BrowserTab) -> Text {
  [580.0, 754.0, 927.0]
    .map(y => {
      [439.0, 612.3, 785.7].map(x => frame_letter(color_at(tab, x, y))).join("")
    })
    .join(" ")
}

fn frame_letter(color: TestColor) -> Text {
  if color.r < 200 { "_" } else if color.g > 150 { "+" } else { "x" }
}

test "a hint shows a row and what the columns offer, and fills it in only when asked" {
  tab = open_tab("/")
  tab.click("Hint")
  expect speech(tab).starts_with("Row 1 reads gem, coin.")
  expect speech(tab).ends_with("you can settle A1, B1 and C1.")
  expect tab.texts(css(".speech .sr-only")) == ["A1: empty or coin. B1: empty or gem. C1: coin."]
  expect [0.0, 1.0, 2.0].map(column => chalked(tab, 0.0, column)) == ["o", "g", "o"]
  expect floor(tab) == "___ ___ ___" and frames(tab) == "+++ ___ ___"
  tab.click("Show me")
  expect speech(tab).ends_with("A1 is empty, B1 has a gem and C1 has a coin.")
  expect floor(tab) == ".go ___ ___"
  tab.click("Undo")
  expect floor(tab) == "___ ___ ___" and tab.is_visible("Hint")
}

test "a hint stays while its row is being filled in, and goes when that's done" {
  tab = open_tab("/")
  tab.click("Hint")
  lay_out(tab, "_go ___ ___")
  expect tab.is_visible("Show me") and frames(tab) == "+__ ___ ___"
  tab.right_click(square("A1"))
  expect tab.is_visible("Hint")
  tab.click("Undo")
  expect tab.is_visible("Hint")
}

test "a hint goes when the player turns to another row" {
  tab = open_tab("/")
  tab.click("Hint")
  tab.click(square("A3"))
  expect tab.is_visible("Hint") and chalked(tab, 0.0, 1.0) == ""
}

test "a mistake is pointed out first, and can be taken back" {
  tab = open_tab("/")
  lay_out(tab, "_go __u ___")
  tab.click("Hint")
  expect speech(tab) == "Hmph. C2 isn’t as I left it."
  expect frames(tab) == "___ __x ___"
  tab.click("Take it back")
  expect floor(tab) == "_go ___ ___"
}

test "asking for a hint levels the floor" {
  tab = open_tab("/")
  tab.click("Tilt to door")
  wait(1s)
  tab.click("Hint")
  wait(1s)
  expect speech(tab).starts_with("Row 1 reads") and chalked(tab, 0.0, 1.0) == "g"
}

test "hints alone restore the hoard" {
  tab = open_tab("/")
  for _ in 0..3 {
    tab.click("Hint")
    tab.click("Show me")
  }

  expect floor(tab) == ".go o.g ..u" and speech(tab).contains("Every piece")
}

test "a hint goes when a square that it was worked out from is changed, even in its own row" {
  tab = open_tab("/")
  lay_out(tab, "__o o.g ..u")
  tab.click("Hint")
  expect speech(tab).ends_with("you can settle A1 and B1.")
  tab.click(each("Coin", "Cup"))
  tab.click(square("C1"))
  expect tab.is_visible("Hint") and frames(tab) == "___ ___ ___"
}

test "filling in a hint mends what's been put wrongly on its squares since" {
  tab = open_tab("/")
  tab.click("Hint")
  lay_out(tab, "u_o ___ ___")
  expect frames(tab) == "++_ ___ ___"
  tab.click("Show me")
  expect floor(tab) == ".go ___ ___"
}
