// Asking for her chalk on a row that the player chooses.
import test_tabs { BrowserTab, open_tab, wait }
import ./pixels { chalk, drawn_floor, drawn_marks, frames }
import ./playing {
  click_row, enter_cave, expect_hints, expect_no_chalk, floor, heard_chalk, lay_out, marks,
  open_still_tab, pencil, shown_mood, speech, square,
}
import ./stored { nook_save, save_elsewhere }

with test_tabs

fn ask_by_key(tab: BrowserTab, row: Int) { tab.press_in(square("A{row}"), "c") }

fn expect_asked(tab: BrowserTab, row: Size, chalked: [Text]) {
  expect speech(tab) == "I’ve chalked what each column could leave in row {row}."
  expect chalk(tab, row - 1) == chalked
  expect tab.is_visible("Hint") and tab.is_enabled("Keep chalk")
}

test "C chalks the focused square's row over its marks, and keeping that is one step" {
  tab = open_tab("/")
  enter_cave(tab, "Abyss")
  pencil(tab, "F4:ou")
  tab.press_in(square("F4"), "c")

  // Column F has six treasures, and its one gap could be at F4, beside the gem and the cup.
  expect_asked(tab, 4, [".og", ".ogu", ".ogu", ".gu", ".ogu", ".gu", ".ogu"])
  expect drawn_marks(tab, 3).join("") == "" and marks(tab) == "F4:ou"
  expect shown_mood(tab) == "thoughtful"
  tab.click("Keep chalk")
  expect marks(tab) == "A4:og. B4:ogu. C4:ogu. D4:gu. E4:ogu. F4:u G4:ogu."
  expect_no_chalk(tab)
  tab.click("Undo")
  expect marks(tab) == "F4:ou"
  expect_no_chalk(tab)
}

test "C asks nothing off the floor, with Ctrl or while it's held" {
  tab = open_tab("/")
  tab.press_in(square("A1"), "ctrl+c")
  tab.press_in("Coin", "c")
  expect_no_chalk(tab)
  tab.focus(square("A1"))
  tab.key_down("c")
  tab.click("Keep chalk")
  tab.focus(square("A1"))
  tab.key_repeat("c")
  tab.key_up("c")
  expect_no_chalk(tab)
  expect_hints(tab, "1 hint")
}

test "asking changes no square or mark, and leaves the steps to undo and redo" {
  tab = open_tab("/")
  pencil(tab, "A3:o")
  lay_out(tab, "_go ___ ___")
  tab.click("Undo")
  ask_by_key(tab, 3)
  expect floor(tab) == "__o ___ ___" and marks(tab) == "A3:o" and tab.is_enabled("Redo")
  tab.click("Undo")
  expect floor(tab) == "___ ___ ___"
}

test "a screen reader hears the chalk of the squares that are still undecided" {
  tab = open_tab("/")
  lay_out(tab, "u__ ___ ___")
  ask_by_key(tab, 1)
  expect heard_chalk(tab) == "B1: empty or gem. C1: coin."
  lay_out(tab, "__o ___ ___")
  expect heard_chalk(tab) == "B1: empty or gem."
}

test "the chalk stays while its row is worked on, and other rows are pencilled in" {
  tab = open_tab("/")
  ask_by_key(tab, 3)
  lay_out(tab, "___ ___ gg_")
  tab.click("Undo")
  tab.press_in(square("A3"), "delete")
  pencil(tab, "A1:o")
  tab.click("Clear")
  expect_asked(tab, 3, [".o", ".g", "u"])
}

test "the chalk and her remark go for good on each change that closes it" {
  set_time_limit(120s)
  tab = open_still_tab()
  lay_out(tab, "_go o__ __u")
  pencil(tab, "B2:g")
  ask_by_key(tab, 2)
  expect heard_chalk(tab) == "B2: empty. C2: coin or gem or cup."
  match each("full", "its own square", "another row", "delete", "reload", "restored") {
    "full" => lay_out(tab, "___ _uu ___")
    "its own square" => tab.press_in(square("A2"), "delete")
    "another row" => tab.right_click(square("A1"))
    "delete" => tab.press_in(square("B2"), "delete")
    "reload" => tab.reload()
    else => lay_out(tab, "___ __g ___")
  }

  expect_no_chalk(tab)
  tab.press("ctrl+z")
  expect_no_chalk(tab)
}

test "a hint's chalk that was lifted can be asked for again, in place of the hint" {
  tab = open_tab("/")
  tab.click("Hint")
  tab.click("Keep chalk")
  ask_by_key(tab, 1)
  expect_asked(tab, 1, [".o", ".g", "o"])
  expect frames(tab) == "___ ___ ___"
  expect_hints(tab, "2 hints")
}

test "asking for chalk that a tilt hides only levels the floor" {
  tab = open_still_tab()
  ask_by_key(tab, 3)
  tab.press("d")
  wait(100ms)
  expect tab.is_disabled("Keep chalk")
  ask_by_key(tab, 3)
  wait(100ms)
  expect_asked(tab, 3, [".o", ".g", "u"])
  expect_hints(tab, "1 hint")
}

test "she points out a mistake only in place of chalk that would leave out what lay there" {
  tab = open_tab("/")
  lay_out(tab, "o__ ___ ___")
  ask_by_key(tab, 3)
  expect_asked(tab, 3, [".", ".g", "u"])
  ask_by_key(tab, 2)
  expect speech(tab) == "Hmph. A1 isn’t as I left it." and frames(tab) == "x__ ___ ___"
  expect_no_chalk(tab)
  ask_by_key(tab, 2)
  tab.click("Take it back")
  ask_by_key(tab, 2)
  expect_asked(tab, 2, [".o", ".g", "ogu"])
  expect_hints(tab, "3 hints")
}

test "a mistake stays framed beside the chalk, and Hint goes back to it without counting it again" {
  tab = open_tab("/")
  if each(true, false) { pencil(tab, "A1:g") } else { lay_out(tab, "o__ ___ ___") }
  tab.click("Hint")
  said = speech(tab)
  ask_by_key(tab, 3)
  expect speech(tab).ends_with("in row 3.") and frames(tab) == "x__ ___ ___"
  tab.click("Hint")
  expect speech(tab) == said
  expect_no_chalk(tab)
  tab.click("Take it back")
  expect_hints(tab, "2 hints")
}

test "a tab that's behind gets no chalk, and doesn't bring back a hint's that was lifted" {
  tab = open_tab("/")
  tab.click("Hint")
  tab.click("Keep chalk")
  save_elsewhere(tab, nook_save(`{"hints": 1}`), is_heard: false)
  ask_by_key(tab, 3)
  expect marks(tab) == "" and tab.is_visible("Show me") and tab.is_disabled("Keep chalk")
  expect_hints(tab, "1 hint")
}

test "a click on the sketch chalks that row, once, until another row changes" {
  tab = open_tab("/")
  for _ in 0..2 {
    click_row(tab, 3)
    expect_asked(tab, 3, [".o", ".g", "u"])
    expect frames(tab) == "___ ___ ___" and tab.is_disabled("Undo")
  }

  lay_out(tab, "___ ___ __u")
  expect chalk(tab, 2)[..2] == [".o", ".g"]
  lay_out(tab, "_g_ ___ ___")
  expect_no_chalk(tab)
  expect chalk(tab, 2)[..2] == ["", ""]
  expect_hints(tab, "1 hint", rest: "__o o_g ___")
  click_row(tab, 2)
  expect_no_chalk(tab)
  expect speech(tab).contains("with 1 hint from me")
}

test "a full row asks nothing, and pencilling in a chalked row ends its chalk" {
  tab = open_tab("/")
  enter_cave(tab, "Den")
  lay_out(tab, ".u.u ____ ____ ____")
  click_row(tab, 1)
  expect_no_chalk(tab)
  click_row(tab, 2)
  expect_asked(tab, 2, ["ogu", ".g", ".ogu", ".o"])
  pencil(tab, "A2:g")
  expect_no_chalk(tab)
  expect chalk(tab, 1).join("") == "" and drawn_marks(tab, 1) == ["g", "", "", ""]
  expect_hints(tab, "1 hint", rest: "____ gg_o ogg_ g___")
}

test "a hint and asked chalk take each other's place, unless that row's chalk already shows" {
  tab = open_tab("/")
  enter_cave(tab, "Den")
  click_row(tab, 1)
  expect_asked(tab, 1, [".ogu", ".u", ".ogu", ".u"])
  tab.click("Hint")
  said = speech(tab)
  expect chalk(tab, 0).join("") == "" and said.starts_with("Row 3 reads")
  click_row(tab, 3)
  expect frames(tab) == "____ ____ ++++ ____" and tab.is_visible("Show me") and speech(tab) == said
  click_row(tab, 4)
  expect_asked(tab, 4, [".g", ".g", ".ogu", ".o"])
  expect frames(tab) == "____ ____ ____ ____" and chalk(tab, 2).join("") == ""
  expect_hints(tab, "3 hints", rest: "_u_u gg_o ogg_ g___")
}

test "asking levels a tilted floor, unless there's nothing to chalk" {
  tab = open_tab("/")
  lay_out(tab, "_g_ ___ ___")
  tab.click("Tilt left")
  wait(1s)
  click_row(tab, 2)
  wait(1s)
  expect drawn_floor(tab).starts_with(".g.") and floor(tab) == "_g_ ___ ___"
  expect_asked(tab, 2, [".o", ".", "ogu"])
  lay_out(tab, "._o ___ ___")
  tab.click("Tilt left")
  click_row(tab, 1)
  expect tab.attribute("Tilt left", "aria-pressed") == "true"
}
