import test_tabs { BrowserTab, open_tab, wait }
import ./playing { first_hoard, floor, lay_out, speech, square, tally }
import ./stored { nook_save, open_saved }

with test_tabs

test "the example in README.md goes as it says" {
  tab = open_tab("/")
  for target in [square("C1"), square("A2"), "Gem", square("B1"), square("C2"), "Tilt left"] {
    tab.click(target)
  }

  wait(1s)
  expect speech(tab) == "Hmph. Row 3 doesn’t match my sketch. Touch the floor to level it."
  for target in ["Tilt left", "Cup", square("C3")] { tab.click(target) }
  expect floor(tab) == first_hoard and tab.is_visible("Next hoard")
  expect speech(tab)
    == "Every piece where it lay, and not a whisper of help! I may not eat you after all."
}

test "the hoard is restored by its last treasure, and then stays as it is" {
  tab = open_tab("/")
  lay_out(tab, "_go o_g ___")
  expect not speech(tab).contains("Every piece")
  lay_out(tab, "___ ___ __u")
  expect speech(tab).contains("Every piece")
  tab.click(square("A1"))
  expect floor(tab) == first_hoard
}

test "a restored hoard is counted once, and leads on to the next" {
  tab = open_tab("/")
  lay_out(tab, "_go o_g ___")
  expect tally(tab) == ["Nook hoard no. 1", "0 hoards restored"]
  lay_out(tab, "___ ___ __u")
  expect speech(tab).contains("not a whisper of help")
  tab.reload()
  expect tally(tab) == ["Nook hoard no. 1", "1 hoard restored"]
  tab.double_click("Next hoard")
  expect tally(tab) == ["Nook hoard no. 2", "1 hoard restored"]
  expect floor(tab) == "___ ___ ___" and tab.is_disabled("Undo")
  lay_out(tab, "g__ ou_ _uo")
  tab.click("On to the Den")
  expect tally(tab) == ["Den hoard no. 1", "2 hoards restored"]
}

test "a hint counts once, whether or not it's filled in, and only against its own hoard" {
  tab = open_tab("/")
  tab.click("Hint")
  tab.click("Show me")
  tab.click("Hint")
  lay_out(tab, "___ o_g __u")
  expect speech(tab).contains("with 2 hints from me")
  tab.click("Next hoard")
  lay_out(tab, "g__ ou_ _uo")
  expect speech(tab).contains("not a whisper of help")
}

fn restore_by_hints(tab: BrowserTab) {
  while tab.is_enabled("Hint") {
    tab.click("Hint")
    tab.click("Show me")
  }
}

test "the last hoard that can be numbered is played like any other, and has no next" {
  tab = open_saved(nook_save(`{"number": 4294967294}`))
  restore_by_hints(tab)
  expect speech(tab).ends_with("about my next hoard…")
  tab.click("Next hoard")
  restore_by_hints(tab)
  expect tally(tab) == ["Nook hoard no. 4294967295", "4,294,967,295 hoards restored"]
  expect not tab.is_visible("Next hoard")
    and speech(tab).ends_with("That was the last in this cave.")
  tab.click("On to the Den")
  expect tally(tab)[0] == "Den hoard no. 1"
}

test "hints are still given once their count can go no higher" {
  tab = open_saved(nook_save(`{"hints": 4294967295}`))
  restore_by_hints(tab)
  expect speech(tab).contains("with 4,294,967,295 hints from me")
}
