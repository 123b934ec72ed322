// Undo, Redo and Clear, and when a cave's steps end.
import test_tabs { open_tab }
import ./playing { enter_cave, first_hoard, floor, lay_out, square }
import ./stored { nook_save, save_elsewhere }

with test_tabs

const bare_den = "____ ____ ____ ____"
const den_with_cup = "_u__ ____ ____ ____"

test "clearing the floor can be undone" {
  tab = open_tab("/")
  expect ["Undo", "Redo", "Clear"].all(button => tab.is_disabled(button))
  lay_out(tab, "g__ _._ __u")
  tab.click("Clear")
  expect floor(tab) == "___ ___ ___"
  tab.click("Undo")
  expect floor(tab) == "g__ _._ __u"
}

test "each cave keeps its own steps to undo and redo" {
  tab = open_tab("/")
  lay_out(tab, "_go ___ ___")
  tab.click("Clear")
  enter_cave(tab, "Den")
  expect tab.is_disabled("Undo")
  lay_out(tab, den_with_cup)
  enter_cave(tab, "Nook")
  tab.click("Undo")
  expect floor(tab) == "_go ___ ___"
  enter_cave(tab, "Den")
  expect floor(tab) == den_with_cup and tab.is_disabled("Redo")
  tab.click("Undo")
  expect floor(tab) == bare_den
  enter_cave(tab, "Nook")
  tab.click("Redo")
  expect floor(tab) == "___ ___ ___"
}

test "going on ends one cave's steps, and a reload ends them all" {
  tab = open_tab("/")
  enter_cave(tab, "Den")
  lay_out(tab, den_with_cup)
  enter_cave(tab, "Nook")
  lay_out(tab, first_hoard)
  for title in ["Den", "Nook"] { enter_cave(tab, title) }
  expect tab.is_disabled("Undo")
  tab.click("Next hoard")
  expect tab.is_disabled("Undo") and tab.is_disabled("Redo")
  enter_cave(tab, "Den")
  tab.click("Undo")
  expect floor(tab) == bare_den and tab.is_enabled("Redo")
  tab.reload()
  expect tab.is_disabled("Redo")
}

test "another tab's change to a floor ends that cave's steps alone" {
  first = open_tab("/")
  first.click(square("A1"))
  enter_cave(first, "Den")
  lay_out(first, den_with_cup)
  second = open_tab("/")
  enter_cave(second, "Nook")
  second.click(square("C1"))
  expect floor(first) == "o_o ___ ___" and first.is_disabled("Undo")

  // They stay ended, though the floor is again as they left it.
  second.click("Undo")
  expect floor(first) == "o__ ___ ___" and first.is_disabled("Undo")
  enter_cave(first, "Den")
  first.click("Undo")
  expect floor(first) == bare_den
}

test "another tab's hint leaves the steps be" {
  first = open_tab("/")
  first.click(square("A1"))
  open_tab("/").click("Hint")
  first.click("Undo")
  expect floor(first) == "___ ___ ___"
}

test "a cave's steps end if its floor or its hoard changes while it's out of sight" {
  tab = open_tab("/")
  tab.click(square("A1"))
  tab.click(each("Clear", "Undo"))
  enter_cave(tab, "Den")
  nook = each(`{"number": 2}`, `{"rows": [["gem"]]}`)
  save_elsewhere(tab, nook_save(nook, shown: :den), is_heard: each(true, false))
  enter_cave(tab, "Nook")
  expect tab.is_disabled("Undo") and tab.is_disabled("Redo")
}

test "a tab that has missed a hint and a change of cave keeps its steps where it made them" {
  tab = open_tab("/")
  tab.click(square("A1"))
  save = nook_save(`{"rows": [["coin"]], "hints": 1}`, shown: :den)
  save_elsewhere(tab, save, is_heard: false)
  tab.hover(square("B1"))
  tab.pointer_down()
  tab.pointer_up()
  expect floor(tab) == bare_den and tab.is_disabled("Undo")
  enter_cave(tab, "Nook")
  for earlier in ["o__ ___ ___", "___ ___ ___"] {
    tab.click("Undo")
    expect floor(tab) == earlier
  }
}
