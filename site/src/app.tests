import test_tabs { css, open_tab }

with test_tabs

test "the sketches are given in words too" {
  tab = open_tab("/")
  expect tab.texts(css("#sketches li")) == [
    "Row 1: gem, coin",
    "Row 2: coin, gem",
    "Row 3: cup",
    "Column A: coin",
    "Column B: gem",
    "Column C: coin, smudge, cup",
  ]
}
