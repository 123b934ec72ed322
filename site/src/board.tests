import test_tabs { css, open_tab }
import ./pixels { color_at, drawn_floor, drawn_sketch }
import ./playing { enter_cave, open_still_tab, square }
import ./rules/caves { Cave }
import ./rules/pinned { first_pictures }

with test_tabs

test "the sketches are given in words too" {
  tab = open_tab("/")
  expect tab.texts(css("#sketches li")) == [
    "Row 1: gem, coin",
    "Row 2: coin, gem",
    "Row 3: cup",
    "Column A: coin",
    "Column B: gem",
    "Column C: coin, smudge, cup",
  ]
}

test "in every cave, the canvas shows each sketch's treasures, smudges and burns in their places" {
  cave = each(Cave.all)
  tab = open_tab("/")
  enter_cave(tab, cave.title)
  expect drawn_sketch(tab, :left) == first_pictures(cave).left
  expect drawn_sketch(tab, :door) == first_pictures(cave).door
}

test "a line's smudges and burns are named in its words" {
  tab = open_tab("/")
  enter_cave(tab, "Vault")
  expect tab.texts(css("#sketches li"))[0]
    == "Row 1: smudge, smudge, cup, then a burn over 2 places"
  enter_cave(tab, "Hall")
  expect tab.texts(css("#sketches li"))[7] == "Column B: cup, then a burn over 5 places"
}

test "pointing at a square lights its row in one sketch and its column in the other" {
  tab = open_tab("/")
  tab.hover(square("C2"))
  rows = [520.0, 693.0, 866.0].map(y => color_at(tab, 300.0, y, canvas: "#backdrop").b > 205)
  columns = [455.0, 628.0, 801.0].map(x => color_at(tab, x, 300.0, canvas: "#backdrop").b > 205)
  expect (rows, columns) == ([false, true, false], [false, false, true])
}

test "on an upright 8K screen, a treasure is drawn on the square that was pressed" {
  set_time_limit(120s)
  tab = open_still_tab()
  enter_cave(tab, "Abyss")
  tab.click(square("G6"))
  tab.resize(2160, 3840, pixel_ratio: 2.0)
  expect drawn_floor(tab) == "....... ".repeat(5) + "......o ......."
}

test "on any screen, the sketches and the floor are drawn in line with the squares to press" {
  set_time_limit(120s)
  (width, height, pixel_ratio) = each(
    (390, 844, 3.0),
    (1536, 730, 1.25),
    (1920, 1080, 4.0),
    (1350, 2400, 3.0),
    (1440, 2560, 4.0),
  )

  tab = open_still_tab()
  enter_cave(tab, "Abyss")
  for corner in ["A1", "G1", "A7", "G7"] { tab.click(square(corner)) }
  tab.resize(width, height, pixel_ratio: pixel_ratio)
  expect drawn_floor(tab) == "o.....o " + "....... ".repeat(5) + "o.....o"
  expect drawn_sketch(tab, :left) == first_pictures(:abyss).left
}
