import test_tabs { BrowserTab, css, open_tab, wait }
import ./playing { cave_tab, enter_cave, first_hoard, floor, label, lay_out, speech, square, tally }
import ./stored { nook_save, open_saved, save_elsewhere, unread_text }

with test_tabs

test "a restored hoard is counted once, and leads on to the next" {
  tab = open_tab("/")
  lay_out(tab, "_go o_g ___")
  expect tally(tab) == ["Nook hoard no. 1", "0 hoards restored"]
  lay_out(tab, "___ ___ __u")
  expect speech(tab).contains("not a whisper of help")
  tab.reload()
  expect tally(tab) == ["Nook hoard no. 1", "1 hoard restored"]
  tab.double_click("Next hoard")
  expect tally(tab) == ["Nook hoard no. 2", "1 hoard restored"]
  expect floor(tab) == "___ ___ ___" and tab.is_disabled("Undo")
  lay_out(tab, "g__ ou_ _uo")
  tab.click("On to the Den")
  expect tally(tab) == ["Den hoard no. 1", "2 hoards restored"]
}

test "a hint counts once, whether or not it's filled in, and only against its own hoard" {
  tab = open_tab("/")
  tab.click("Hint")
  tab.click("Show me")
  tab.click("Hint")
  lay_out(tab, "___ o_g __u")
  expect speech(tab).contains("with 2 hints from me")
  tab.click("Next hoard")
  lay_out(tab, "g__ ou_ _uo")
  expect speech(tab).contains("not a whisper of help")
}

test "each cave keeps its own floor, through a reload too" {
  tab = open_tab("/")
  lay_out(tab, "_g_ ___ .__")
  enter_cave(tab, "Den")
  expect floor(tab) == "____ ____ ____ ____" and tab.is_disabled("Undo")
  lay_out(tab, "____ ____ ____ ___u")
  tab.reload()
  expect floor(tab) == "____ ____ ____ ___u"
  enter_cave(tab, "Nook")
  expect floor(tab) == "_g_ ___ .__"
}

test "a tilt and a hint are left behind in their cave" {
  tab = open_tab("/")
  enter_cave(tab, "Abyss")
  tab.click(square("G7"))
  tab.click("Hint")
  tab.click("Tilt left")
  wait(1s)
  enter_cave(tab, "Nook")
  expect speech(tab).starts_with("My floor tilted") and tab.is_visible("Hint")
  expect tab.attribute("Tilt left", "aria-pressed") == "false"
  expect tab.attribute(square("A1"), "tabindex") == "0"
}

test "two tabs share one game, and neither can undo the other's work" {
  first = open_tab("/")
  second = open_tab("/")
  first.click(square("A1"))
  second.click(square("B2"))
  expect floor(first) == "o__ _o_ ___" and first.is_disabled("Undo")
}

test "a drag ends if another tab changes the cave" {
  first = open_tab("/")
  enter_cave(first, "Den")
  first.hover(square("D4"))
  first.pointer_down()
  save_elsewhere(first, `{"cave": "nook"}`)
  first.point_at(square("A1"), 20.0, 20.0)
  first.pointer_up()
  expect floor(first) == "___ ___ ___"
}

test "a save that can't be read gives a fresh game" {
  tab = open_tab("/")
  save_elsewhere(tab, nook_save(`{"number": 0}`))
  tab.reload()
  tab.click(square("A1"))
  expect floor(tab) == "o__ ___ ___" and tally(tab)[0] == "Nook hoard no. 1"
}

const unreadable_save =
  `{"cave": "den", "attempts": [["den", {"number": 12}], ["nook", {"number": 0}]]}`

const notice = "Your saved game couldn’t be read, so every cave starts afresh."

// The notices that a screen reader is told of.
fn notices(tab: BrowserTab) -> Int { tab.count(css("[role=alert] .toast"), showing: notice) }

test "an unreadable save is announced once, and its text is kept" {
  tab = open_saved(unreadable_save)
  expect tally(tab)[0] == "Nook hoard no. 1" and notices(tab) == 1
  squares = tab.bounding_box(css(".squares"))
  for target in each([square("A1"), "Dismiss"], ["Dismiss", square("A1")]) {
    wait(10s)
    tab.click(target)
  }

  expect notices(tab) == 0 and tab.bounding_box(css(".squares")) == squares
  expect unread_text(tab) == unreadable_save
  tab.reload()
  expect floor(tab) == "o__ ___ ___" and notices(tab) == 0
}

test "a save that's spoiled during play is announced, whichever move replaces it" {
  set_time_limit(120s)
  is_heard = each(true, false)
  tab = open_tab("/")
  expect notices(tab) == 0
  for target in ["Hint", square("B2"), "Undo", "Clear", cave_tab("Den")] {
    tab.click(square("A1"))
    expect notices(tab) == 0
    save_elsewhere(tab, unreadable_save, is_heard: is_heard)
    if is_heard { expect notices(tab) == 1 }
    tab.click(if tab.is_enabled(target) { target } else { square("C3") })
    expect notices(tab) == 1
    tab.click("Dismiss")
  }
}

test "each unreadable save is announced, by one notice at a time" {
  is_dismissed = each(true, false)
  tab = open_saved(each("", "null", `{"cave": "attic"}`))
  expect notices(tab) == 1
  if is_dismissed { tab.click("Dismiss") }
  save_elsewhere(tab, unreadable_save)
  tab.click(square("A1"))
  expect notices(tab) == 1 and floor(tab) == "o__ ___ ___"
}

test "a save that's spoiled in the same way again is announced again" {
  is_heard = each(true, false)
  tab = open_tab("/")
  for _ in 0..2 {
    save_elsewhere(tab, unreadable_save, is_heard: is_heard)
    tab.click(square("A1"))
    expect notices(tab) == 1
    tab.click("Dismiss")
  }
}

test "an unreadable save that can't be replaced is announced once, and play goes on" {
  tab = open_tab("/")
  save_elsewhere(tab, unreadable_save)
  tab.set_storage_full(true)
  tab.click("Dismiss")
  lay_out(tab, "_go o__ ___")
  tab.press("ctrl+z")
  expect floor(tab) == "__o o__ ___" and notices(tab) == 0
}

test "the game goes on when nothing can be saved" {
  tab = open_tab("/")
  tab.set_storage_full(true)
  lay_out(tab, first_hoard)
  expect speech(tab).contains("Every piece")
}

fn restore_by_hints(tab: BrowserTab) {
  while tab.is_enabled("Hint") {
    tab.click("Hint")
    tab.click("Show me")
  }
}

test "the last hoard that can be numbered is played like any other, and has no next" {
  tab = open_saved(nook_save(`{"number": 4294967294}`))
  restore_by_hints(tab)
  expect speech(tab).ends_with("about my next hoard…")
  tab.click("Next hoard")
  restore_by_hints(tab)
  expect tally(tab) == ["Nook hoard no. 4294967295", "4,294,967,295 hoards restored"]
  expect not tab.is_visible("Next hoard")
    and speech(tab).ends_with("That was the last in this cave.")
  tab.click("On to the Den")
  expect tally(tab)[0] == "Den hoard no. 1"
}

test "hints are still given once their count can go no higher" {
  tab = open_saved(nook_save(`{"hints": 4294967295}`))
  restore_by_hints(tab)
  expect speech(tab).contains("with 4,294,967,295 hints from me")
}

test "a tab that's behind can't spoil a hoard that another has restored" {
  tab = open_tab("/")
  tab.click(square("A3"))
  restored = `{"rows": [[null, "gem", "coin"], ["coin", null, "gem"], [null, null, "cup"]], `
    + `"is_restored": true}`
  save_elsewhere(tab, nook_save(restored), is_heard: false)
  tab.click(each(square("A1"), "Undo", "Clear", "Hint"))
  tab.reload()
  expect floor(tab) == first_hoard and tally(tab)[1] == "1 hoard restored"
  expect speech(tab).contains("not a whisper of help")
}

test "a tab that's behind catches up, and doesn't erase what it hadn't seen" {
  tab = open_tab("/")
  tab.click(square("A3"))
  save_elsewhere(tab, nook_save(`{"rows": [[null, "gem", null], [], ["coin"]]}`), is_heard: false)
  tab.click(each(square("A1"), "Undo", "Clear"))
  expect floor(tab) == "_g_ ___ o__" and tab.is_disabled("Undo") and tab.is_disabled("Redo")
  tab.click(square("C1"))
  expect floor(tab) == "_go ___ o__"
}

test "a tab that has missed the next hoard puts nothing on it" {
  tab = open_tab("/")
  save_elsewhere(tab, nook_save(`{"number": 2}`), is_heard: false)
  tab.click(square("A1"))
  expect tally(tab)[0] == "Nook hoard no. 2" and floor(tab) == "___ ___ ___"
  expect tab.is_disabled("Undo")
}

test "a tab that's behind isn't charged for a hint that it never shows" {
  tab = open_tab("/")
  save_elsewhere(tab, nook_save(`{"rows": [[], [], [null, null, "cup"]]}`), is_heard: false)
  tab.click("Hint")
  expect floor(tab) == "___ ___ __u" and tab.is_visible("Hint")
  lay_out(tab, "_go o_g ___")
  expect speech(tab).contains("not a whisper of help")
}

test "a tab that has missed a change of cave isn't charged for a hint in the old one" {
  tab = open_tab("/")
  save_elsewhere(tab, `{"cave": "den"}`, is_heard: false)
  tab.click("Hint")
  expect tally(tab)[0] == "Den hoard no. 1" and tab.is_visible("Hint")
  enter_cave(tab, "Nook")
  lay_out(tab, first_hoard)
  expect speech(tab).contains("not a whisper of help")
}

const marked_nook =
  `{"rows": [[null, "gem"]], "marks": [[{"empty": true, "coin": true}, {"cup": true}]]}`

test "saved marks are read out on undecided squares, and are cleared and brought back with the floor" {
  tab = open_saved(nook_save(marked_nook))
  expect label(tab, "A1") == "A1: undecided, marked coin, empty" and label(tab, "B1") == "B1: gem"
  tab.click("Clear")
  expect label(tab, "A1") == "A1: undecided" and label(tab, "B1") == "B1: undecided"
  tab.click("Undo")
  tab.reload()
  tab.press_in(square("B1"), "delete")
  expect label(tab, "A1") == "A1: undecided, marked coin, empty"
  expect label(tab, "B1") == "B1: undecided, marked cup"
}

test "a tab that has missed only a mark catches up, and doesn't erase it" {
  tab = open_tab("/")
  tab.click(square("A1"))
  save = nook_save(`{"rows": [["coin"]], "marks": [[{}, {"gem": true}]]}`)
  save_elsewhere(tab, save, is_heard: false)
  tab.click(each(square("C3"), "Undo", "Clear", "Hint"))
  expect floor(tab) == "o__ ___ ___" and label(tab, "B1") == "B1: undecided, marked gem"
  expect tab.is_disabled("Undo") and tab.is_visible("Hint")
}
