import test_tabs { BrowserTab, open_tab, wait }
import ./pixels { chalk, drawn_marks, seals }
import ./playing { enter_cave, floor, label, lay_out, marks, pencil, speech, square }
import ./stored { saved_text }

with test_tabs

fn is_pencil_on(tab: BrowserTab) -> Bool { tab.attribute("Pencil", "aria-pressed") == "true" }

test "the pencil adds a mark or rubs it out, and a reload keeps the marks but not the pencil" {
  tab = open_tab("/")
  expect not is_pencil_on(tab)
  pencil(tab, "A1:.o B1:g")
  expect label(tab, "A1") == "A1: undecided, marked coin, empty"
  expect label(tab, "B1") == "B1: undecided, marked gem"
  for target in ["Pencil", "Coin", square("A1")] { tab.click(target) }
  expect is_pencil_on(tab) and label(tab, "A1") == "A1: undecided, marked empty"
  tab.click("Undo")
  expect marks(tab) == "A1:o. B1:g"
  tab.reload()
  expect marks(tab) == "A1:o. B1:g" and not is_pencil_on(tab) and tab.is_disabled("Undo")
}

test "a pencil drag does as it did on its first square to each undecided one, as one step" {
  tab = open_tab("/")
  enter_cave(tab, "Den")
  lay_out(tab, "_u__ ____ ____ ____")
  pencil(tab, "C1:og")
  tab.click("Pencil")
  tab.drag(square("A1"), square("D1"))
  expect marks(tab) == "A1:g C1:og D1:g" and label(tab, "B1") == "B1: cup"
  tab.click("Undo")
  expect marks(tab) == "C1:og"
  tab.click("Redo")
  tab.drag(square("D1"), square("A1"))
  expect marks(tab) == "C1:o"
  tab.drag(square("B1"), square("D1"))
  expect marks(tab) == "C1:o" and floor(tab) == "_u__ ____ ____ ____"

  // That wasn't a step, and no drag has left a mark under the cup.
  tab.click("Undo")
  tab.press_in(square("B1"), "delete")
  expect marks(tab) == "A1:g C1:og D1:g" and label(tab, "B1") == "B1: undecided"
}

test "deciding a square hides its marks, which Delete and Clear remove and Undo brings back" {
  tab = open_tab("/")
  pencil(tab, "B1:gu")
  lay_out(tab, "_g_ ___ ___")
  expect label(tab, "B1") == "B1: gem" and drawn_marks(tab, 0) == ["", "", ""]
  tab.click(square("B1"))
  expect drawn_marks(tab, 0) == ["", "gu", ""]
  expect label(tab, "B1") == "B1: undecided, marked gem, cup" and tab.is_enabled("Clear")
  tab.press_in(square("B1"), "delete")
  expect label(tab, "B1") == "B1: undecided" and tab.is_disabled("Clear")
  for target in ["Undo", square("B1"), "Clear"] { tab.click(target) }
  expect label(tab, "B1") == "B1: undecided"
  tab.click("Undo")
  expect label(tab, "B1") == "B1: gem"
  tab.press_in(square("B1"), "delete")
  expect label(tab, "B1") == "B1: undecided, marked gem, cup"
}

test "P, Space, Delete and a right click pencil too, and a held key acts once" {
  tab = open_tab("/")
  tab.focus(square("A1"))
  for key in "p 3 space 2 space 1 space".split(' ') { tab.press(key) }
  tab.right_click(square("A1"))
  expect label(tab, "A1") == "A1: undecided, marked coin, gem, cup, empty"
  for key in "p space p space".split(' ') { tab.press(key) }
  expect label(tab, "A1") == "A1: coin"
  for key in ["delete", "p"] {
    tab.key_down(key)
    tab.key_repeat(key)
    tab.key_up(key)
  }

  expect marks(tab) == "A1:ogu." and not is_pencil_on(tab)
  for key in "p delete delete ctrl+z".split(' ') { tab.press(key) }
  expect marks(tab) == "A1:ogu."
}

test "a pencil drag outlasts the pencil's switch, but ends as one step when the floor moves" {
  tab = open_tab("/")
  tab.press("p")
  tab.hover(square("A1"))
  tab.pointer_down()
  tab.press("p")
  tab.point_at(square("B1"), 20.0, 20.0)
  tab.resize(1000, 800)
  wait(100ms)
  tab.point_at(square("C2"), 20.0, 20.0)
  tab.pointer_up()
  expect marks(tab) == "A1:o B1:o" and floor(tab) == "___ ___ ___"
  tab.click("Undo")
  expect marks(tab) == "" and tab.is_disabled("Undo")
}

test "each mark is drawn in its own place, and doesn't look like chalk" {
  tab = open_tab("/")
  enter_cave(tab, "Vault")
  pencil(tab, "A2:o B2:g C2:u D2:. E2:.ugo")
  expect drawn_marks(tab, 1) == ["o", "g", "u", ".", "ogu."]
  expect drawn_marks(tab, 0).join("") == "" and chalk(tab, 1).join("") == ""
}

test "marks count for nothing in a tilt or a win, and neither shows them" {
  tab = open_tab("/")
  lay_out(tab, "_go o_g ___")
  pencil(tab, "C3:u B2:o")
  expect drawn_marks(tab, 1) == ["", "o", ""] and not tab.is_visible("Next hoard")
  tab.click("Tilt left")
  wait(1s)
  expect speech(tab).contains("Row 3 doesn’t match") and seals(tab, :left) == "++x"
  expect marks(tab) == "" and (drawn_marks(tab, 1) + drawn_marks(tab, 2)).join("") == ""
  tab.click("Tilt left")
  wait(1s)
  expect drawn_marks(tab, 2) == ["", "", "u"]
  lay_out(tab, "___ ___ __u")
  expect speech(tab).contains("Every piece")
  expect marks(tab) == "" and drawn_marks(tab, 1) == ["", "", ""]

  saved = saved_text(tab)
  tab.focus(square("B2"))
  for key in ["delete", "p", "space"] { tab.press(key) }
  expect saved_text(tab) == saved
  tab.click("Next hoard")
  expect marks(tab) == "" and tab.is_disabled("Clear")
}

test "on a tilted floor, a pencil press or Delete only levels it, and so does undoing a mark" {
  tab = open_tab("/")
  pencil(tab, "A1:og")
  tab.click("Pencil")
  for key in ["space", "delete", "ctrl+z"] {
    tab.click("Tilt left")
    tab.click(square("A1"))
    tab.click("Tilt left")
    expect marks(tab) == ""
    tab.press_in(square("A1"), key)
    expect marks(tab) == if key == "ctrl+z" { "A1:o" } else { "A1:og" }
  }
}
