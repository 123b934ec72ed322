// How a row hint's chalk and the player's marks share a row.
import test_tabs { BrowserTab, open_tab, wait }
import ./pixels { chalk, drawn_marks, frames }
import ./playing { click_row, enter_cave, floor, heard_chalk, lay_out, marks, pencil, square }
import ./stored { nook_save, save_elsewhere }

with test_tabs

test "her chalk covers a row's marks until it's kept, as one step, and the hint stays" {
  tab = open_tab("/")
  enter_cave(tab, "Abyss")
  pencil(tab, "F7:ou")
  expect tab.is_disabled("Keep chalk")
  tab.click("Hint")
  expect chalk(tab, 6) == [".g", ".g", ".u", ".ogu", ".ogu", ".u", ".g"]
  expect drawn_marks(tab, 6).join("") == ""
  tab.click("Keep chalk")
  expect marks(tab) == "A7:g. B7:g. C7:u. D7:ogu. E7:ogu. F7:u G7:g."
  expect drawn_marks(tab, 6) == ["g.", "g.", "u.", "ogu.", "ogu.", "u", "g."]
  expect chalk(tab, 6).join("") == "" and tab.is_disabled("Keep chalk")
  expect frames(tab) == "_______ ".repeat(6) + "+++++__"
  tab.click("Show me")
  expect floor(tab) == "_______ ".repeat(6) + "gg.go__" and marks(tab) == "F7:u G7:g."
  for _ in 0..2 { tab.click("Undo") }
  expect floor(tab) == "_______ ".repeat(6) + "_______" and marks(tab) == "F7:ou"
}

// The Nook's first hint is for row 1.
fn expect_hint(tab: BrowserTab, has_chalk: Bool) {
  expect tab.is_visible("Show me") and frames(tab) == "+++ ___ ___"
  expect chalk(tab, 0) == if has_chalk { [".o", ".g", "o"] } else { ["", "", ""] }
  expect tab.is_enabled("Keep chalk") == has_chalk
  expect heard_chalk(tab)
    == if has_chalk { "A1: empty or coin. B1: empty or gem. C1: coin." } else { "" }
}

test "only pencilling in its own row lifts the chalk, and no change to marks closes the hint" {
  set_time_limit(120s)
  tab = open_tab("/")
  pencil(tab, "B1:g")
  tab.click("Hint")
  pencil(tab, "B2:u")
  for button in ["Clear", "Undo"] { tab.click(button) }
  tab.press_in(square("A1"), "delete")
  expect_hint(tab, true)
  expect drawn_marks(tab, 1) == ["", "u", ""]

  tab.click("Pencil")
  way = each("press", "drag", "delete")
  match way {
    "press" => tab.click(square("B1"))
    "drag" => tab.drag(square("B3"), square("B1"))
    else => tab.press_in(square("B1"), "delete")
  }

  expect drawn_marks(tab, 0) == ["", if way == "delete" { "" } else { "gu" }, ""]
  expect_hint(tab, false)
  tab.click("Undo")
  tab.press("k")
  expect_hint(tab, false)
  expect marks(tab) == "B1:g B2:u"
}

test "the next hint chalks the row again, and keeping what's already marked isn't a step" {
  tab = open_tab("/")
  tab.click("Hint")
  tab.click("Keep chalk")
  for key in ["h", "ctrl+z", "h"] { tab.press(key) }
  expect_hint(tab, true)
  tab.press("k")
  expect_hint(tab, false)
  expect marks(tab) == "A1:o. B1:g. C1:o" and tab.is_enabled("Redo")
  tab.click("Undo")
  expect marks(tab) == ""
}

test "chalk can't be kept while a tilt or the row's treasures hide it" {
  tab = open_tab("/")
  for key in ["h", "l", "k"] { tab.press(key) }
  wait(1s)
  expect tab.is_disabled("Keep chalk")
  tab.press("l")
  wait(1s)
  expect marks(tab) == "" and tab.is_enabled("Keep chalk")
  lay_out(tab, "uuu ___ ___")
  expect tab.is_visible("Show me") and tab.is_disabled("Keep chalk")
}

test "another tab's marks leave the hint and its chalk, even if this tab missed them" {
  tab = open_tab("/")
  tab.click("Hint")
  is_heard = each(true, false)
  save = nook_save(`{"marks": [[{"cup": true, "empty": true}]]}`)
  save_elsewhere(tab, save, is_heard: is_heard)
  if not is_heard { tab.click(each("Keep chalk", "Show me")) }
  expect marks(tab) == "A1:u." and floor(tab) == "___ ___ ___"
  expect_hint(tab, true)
  tab.click("Keep chalk")
  expect marks(tab) == "A1:. B1:g. C1:o"
}

test "a screen reader hears all of a hint's chalk, and asked chalk only on undecided squares" {
  tab = open_tab("/")
  tab.click("Hint")
  lay_out(tab, "_g_ ___ ___")
  expect heard_chalk(tab) == "A1: empty or coin. B1: empty or gem. C1: coin."
  tab.click("Keep chalk")
  click_row(tab, 1)
  expect heard_chalk(tab) == "A1: empty or coin. C1: coin."
}
