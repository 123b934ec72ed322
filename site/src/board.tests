import test_tabs { BrowserTab, css, open_tab }
import ./playing { color_at, letter_for_color, square }

with test_tabs

test "the sketches are given in words too" {
  tab = open_tab("/")
  expect tab.texts(css("#sketches li")) == [
    "Row 1: gem, coin",
    "Row 2: coin, gem",
    "Row 3: cup",
    "Column A: coin",
    "Column B: gem",
    "Column C: coin, smudge, cup",
  ]
}

// Reads a mark off a sketch, by its color at a point that no line of ink crosses.
fn drawn_mark(tab: BrowserTab, x: F64, y: F64) -> Text {
  color = color_at(tab, x + 8.5, y - 16.5, canvas: "#backdrop")
  if color.r < 40 { "#" } else if color.r < 100 { "?" } else { letter_for_color(color) }
}

fn drawn_sketch(tab: BrowserTab, wall: Wall) -> Text {
  [52.0, 156.0, 260.0, 364.0, 468.0]
    .map(along => {
      [31.6, 94.8, 158.0, 221.2, 284.4]
        .map(away => {
          if wall == :left {
            drawn_mark(tab, 48.0 + away, 494.0 + along)
          } else {
            drawn_mark(tab, 434.0 + along, 76.0 + away)
          }
        })
        .join("")
    })
    .join(" ")
}

test "the canvas shows each sketch's treasures, smudges and burns in their places" {
  tab = open_tab("/")
  tab.click(css("[role=tab] span", text: "Vault"))
  expect drawn_sketch(tab, :left) == "??u## uo?.. ugu.. ugu.. go?.."
  expect drawn_sketch(tab, :door) == "uuu## go... gu... ug?.. o??o."
  expect tab.texts(css("#sketches li"))[0] == "Row 1: smudge, smudge, cup, burn, burn"
}

test "pointing at a square lights its row in one sketch and its column in the other" {
  tab = open_tab("/")
  tab.hover(square("C2"))
  rows = [520.0, 693.0, 866.0].map(y => color_at(tab, 300.0, y, canvas: "#backdrop").b > 205)
  columns = [455.0, 628.0, 801.0].map(x => color_at(tab, x, 300.0, canvas: "#backdrop").b > 205)
  expect (rows, columns) == ([false, true, false], [false, false, true])
}
