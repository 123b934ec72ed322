import test_tabs { open_tab, wait }
import ./playing { first_hoard, floor, lay_out, speech, square }

with test_tabs

test "a hoard can be restored by the keyboard alone" {
  tab = open_tab("/")
  tab.focus(square("A1"))
  for key in "4 space right 2 space right 1 space down 2 space left left 1 space".split(' ') {
    tab.press(key)
  }

  for key in "down right right 3 space".split(' ') { tab.press(key) }
  expect floor(tab) == ".go o_g __u" and speech(tab).contains("Every piece")
}

test "the arrows move over the floor and stop at its walls" {
  tab = open_tab("/")
  tab.focus(square("A1"))
  for key in ["left", "up", "right", "down", "down", "down", "space", "right", "right", "enter"] {
    tab.press(key)
  }

  expect floor(tab) == "___ ___ _oo"
  tab.press("backspace")
  tab.press("backspace")
  expect floor(tab) == "___ ___ _o_"
  tab.press("home")
  expect tab.is_focused(square("A3"))
}

test "keys tilt, hint, undo and redo" {
  tab = open_tab("/")
  tab.press("l")
  wait(1s)
  expect speech(tab).contains("Rows 1, 2 and 3 don’t match")
  tab.press("d")
  wait(1.5s)
  expect speech(tab).contains("Columns A, B and C don’t match")
  tab.press("h")
  tab.press("h")
  tab.press("ctrl+z")
  expect floor(tab) == "___ ___ ___"
  tab.press("ctrl+shift+z")
  expect floor(tab) == ".go ___ ___"
}

test "a held key doesn't rock the floor, or spend hint after hint" {
  tab = open_tab("/")
  tab.key_down("l")
  tab.key_repeat("l")
  tab.key_up("l")
  expect tab.attribute("Tilt left", "aria-pressed") == "true"
  tab.key_down("h")
  tab.key_repeat("h")
  tab.key_up("h")
  expect tab.is_visible("Show me") and floor(tab) == "___ ___ ___"
}

test "no key changes a restored hoard" {
  tab = open_tab("/")
  lay_out(tab, first_hoard)
  tab.focus(square("B1"))
  for key in ["h", "h", "ctrl+z", "delete", "space"] {
    tab.press(key)
    expect floor(tab) == first_hoard and speech(tab).contains("not a whisper of help")
  }
}
