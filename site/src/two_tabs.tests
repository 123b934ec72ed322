// Tabs share one game, even when one of them has missed what another saved.
import test_tabs { open_tab }
import ./playing { enter_cave, first_hoard, floor, label, lay_out, speech, square, tally }
import ./stored { nook_save, save_elsewhere }

with test_tabs

test "two tabs share one game, and neither can undo the other's work" {
  first = open_tab("/")
  second = open_tab("/")
  first.click(square("A1"))
  second.click(square("B2"))
  expect floor(first) == "o__ _o_ ___" and first.is_disabled("Undo")
}

test "a drag ends if another tab changes the cave" {
  first = open_tab("/")
  enter_cave(first, "Den")
  first.hover(square("D4"))
  first.pointer_down()
  save_elsewhere(first, `{"cave": "nook"}`)
  first.point_at(square("A1"), 20.0, 20.0)
  first.pointer_up()
  expect floor(first) == "___ ___ ___"
}

test "a tab that's behind can't spoil a hoard that another has restored" {
  tab = open_tab("/")
  tab.click(square("A3"))
  restored = `{"rows": [[null, "gem", "coin"], ["coin", null, "gem"], [null, null, "cup"]], `
    + `"is_restored": true}`
  save_elsewhere(tab, nook_save(restored), is_heard: false)
  tab.click(each(square("A1"), "Undo", "Clear", "Hint"))
  tab.reload()
  expect floor(tab) == first_hoard and tally(tab)[1] == "1 hoard restored"
  expect speech(tab).contains("not a whisper of help")
}

test "a tab that's behind catches up, and doesn't erase what it hadn't seen" {
  tab = open_tab("/")
  tab.click(square("A3"))
  save_elsewhere(tab, nook_save(`{"rows": [[null, "gem", null], [], ["coin"]]}`), is_heard: false)
  tab.click(each(square("A1"), "Undo", "Clear"))
  expect floor(tab) == "_g_ ___ o__" and tab.is_disabled("Undo") and tab.is_disabled("Redo")
  tab.click(square("C1"))
  expect floor(tab) == "_go ___ o__"
}

test "a tab that has missed only a mark catches up, and doesn't erase it" {
  tab = open_tab("/")
  tab.click(square("A1"))
  save = nook_save(`{"rows": [["coin"]], "marks": [[{}, {"gem": true}]]}`)
  save_elsewhere(tab, save, is_heard: false)
  tab.click(each(square("C3"), "Undo", "Clear", "Hint"))
  expect floor(tab) == "o__ ___ ___" and label(tab, "B1") == "B1: undecided, marked gem"
  expect tab.is_disabled("Undo") and tab.is_visible("Hint")
}

test "a tab that has missed the next hoard puts nothing on it" {
  tab = open_tab("/")
  save_elsewhere(tab, nook_save(`{"number": 2}`), is_heard: false)
  tab.click(square("A1"))
  expect tally(tab)[0] == "Nook hoard no. 2" and floor(tab) == "___ ___ ___"
  expect tab.is_disabled("Undo")
}

test "a tab that's behind isn't charged for a hint that it never shows" {
  tab = open_tab("/")
  save_elsewhere(tab, nook_save(`{"rows": [[], [], [null, null, "cup"]]}`), is_heard: false)
  tab.click("Hint")
  expect floor(tab) == "___ ___ __u" and tab.is_visible("Hint")
  lay_out(tab, "_go o_g ___")
  expect speech(tab).contains("not a whisper of help")
}

test "a tab that has missed a change of cave isn't charged for a hint in the old one" {
  tab = open_tab("/")
  save_elsewhere(tab, `{"cave": "den"}`, is_heard: false)
  tab.click("Hint")
  expect tally(tab)[0] == "Den hoard no. 1" and tab.is_visible("Hint")
  enter_cave(tab, "Nook")
  lay_out(tab, first_hoard)
  expect speech(tab).contains("not a whisper of help")
}
