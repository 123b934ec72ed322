// The save: what it keeps, a save that can't be read, and storage that fills up and empties.
import json
import random
import test_tabs { BrowserTab, css, open_tab, wait }
import ./playing {
  cave_tab, enter_cave, expect_hints, first_hoard, floor, label, lay_out, marks, open_still_tab,
  pencil, speech, square, square_at, tally,
}
import ./rules/caves { Cave }
import ./rules/notation { notes_text }
import ./rules/progress { Progress }
import ./stored { nook_save, open_saved, save_elsewhere, saved_text, unread_text }

with test_tabs

test "each cave keeps its own floor, through a reload too" {
  tab = open_tab("/")
  lay_out(tab, "_g_ ___ .__")
  enter_cave(tab, "Den")
  expect floor(tab) == "____ ____ ____ ____" and tab.is_disabled("Undo")
  lay_out(tab, "____ ____ ____ ___u")
  tab.reload()
  expect floor(tab) == "____ ____ ____ ___u"
  enter_cave(tab, "Nook")
  expect floor(tab) == "_g_ ___ .__"
}

const marked_nook =
  `{"rows": [[null, "gem"]], "marks": [[{"empty": true, "coin": true}, {"cup": true}]]}`

test "saved marks are read out on undecided squares, and are cleared and brought back with the floor" {
  tab = open_saved(nook_save(marked_nook))
  expect label(tab, "A1") == "A1: undecided, marked coin, empty" and label(tab, "B1") == "B1: gem"
  tab.click("Clear")
  expect label(tab, "A1") == "A1: undecided" and label(tab, "B1") == "B1: undecided"
  tab.click("Undo")
  tab.reload()
  tab.press_in(square("B1"), "delete")
  expect label(tab, "A1") == "A1: undecided, marked coin, empty"
  expect label(tab, "B1") == "B1: undecided, marked cup"
}

const save_from_before_marks = `{"cave":"nook","attempts":[["nook",{"number":1,`
  + `"rows":[[null,null,null],["coin",null,null],[null,null,null]],"hints":0,"is_restored":false}]]}`

test "an older save opens with no marks, and another tab's mark ends this one's steps" {
  first = open_saved(save_from_before_marks)
  expect floor(first) == "___ o__ ___" and marks(first) == "" and first.count(css(".toast")) == 0
  first.click(square("C1"))
  pencil(open_tab("/"), "B1:g")
  expect floor(first) == "__o o__ ___" and marks(first) == "B1:g" and first.is_disabled("Undo")
}

const sparse_save = `{"cave":"den","attempts":[["nook",{"number":3}],["den",{"rows":[[null,"cup"]],`
  + `"marks":[[{"coin":true,"empty":true},{"gem":true}]],"hints":2}]]}`

test "a save that leaves things out opens as it is, and the next move writes it in full" {
  tab = open_saved(sparse_save)
  expect tally(tab) == ["Den hoard no. 1", "2 hoards restored"] and tab.count(css(".toast")) == 0
  expect marks(tab) == "A1:o." and label(tab, "B1") == "B1: cup"
  tab.press_in(square("B1"), "delete")
  expect marks(tab) == "A1:o. B1:g"
  expect (saved_text(tab) else panic("a move is saved")).starts_with(
    `{"cave":"den","attempts":[["nook",{"number":3,"rows":[],"marks":[],"hints":0,`
      + `"is_restored":false}],["den",{"number":1,"rows":[[null,null,null,null],`
  )

  expect_hints(tab, "2 hints", rest: "_u_u gg_o ogg_ g___")
  expect tally(tab)[1] == "3 hoards restored"
}

test "a save that can't be read gives a fresh game" {
  tab = open_tab("/")
  save_elsewhere(tab, nook_save(`{"number": 0}`))
  tab.reload()
  tab.click(square("A1"))
  expect floor(tab) == "o__ ___ ___" and tally(tab)[0] == "Nook hoard no. 1"
}

const unreadable_save =
  `{"cave": "den", "attempts": [["den", {"number": 12}], ["nook", {"number": 0}]]}`

const unreadable_words = "Your saved game couldn’t be read, so every cave starts afresh."

// The notices that a screen reader is told of.
fn notices(tab: BrowserTab) -> Int {
  tab.count(css("[role=alert] .toast"), showing: unreadable_words)
}

test "an unreadable save is announced once, and its text is kept" {
  tab = open_saved(unreadable_save)
  expect tally(tab)[0] == "Nook hoard no. 1" and notices(tab) == 1
  squares = tab.bounding_box(css(".squares"))
  for target in each([square("A1"), "Dismiss"], ["Dismiss", square("A1")]) {
    wait(10s)
    tab.click(target)
  }

  expect notices(tab) == 0 and tab.bounding_box(css(".squares")) == squares
  expect unread_text(tab) == unreadable_save
  tab.reload()
  expect floor(tab) == "o__ ___ ___" and notices(tab) == 0
}

test "a save that's spoiled during play is announced, whichever move replaces it" {
  set_time_limit(120s)
  is_heard = each(true, false)
  tab = open_tab("/")
  expect notices(tab) == 0
  for target in ["Hint", square("B2"), "Undo", "Clear", cave_tab("Den")] {
    tab.click(square("A1"))
    expect notices(tab) == 0
    save_elsewhere(tab, unreadable_save, is_heard: is_heard)
    if is_heard { expect notices(tab) == 1 }
    tab.click(if tab.is_enabled(target) { target } else { square("C3") })
    expect notices(tab) == 1
    tab.click("Dismiss")
  }
}

test "each unreadable save is announced, by one notice at a time" {
  is_dismissed = each(true, false)
  tab = open_saved(each("", "null", `{"cave": "attic"}`))
  expect notices(tab) == 1
  if is_dismissed { tab.click("Dismiss") }
  save_elsewhere(tab, unreadable_save)
  tab.click(square("A1"))
  expect notices(tab) == 1 and floor(tab) == "o__ ___ ___"
}

test "a save that's spoiled in the same way again is announced again" {
  is_heard = each(true, false)
  tab = open_tab("/")
  for _ in 0..2 {
    save_elsewhere(tab, unreadable_save, is_heard: is_heard)
    tab.click(square("A1"))
    expect notices(tab) == 1
    tab.click("Dismiss")
  }
}

test "an unreadable save that can't be replaced is announced once, and play goes on" {
  tab = open_tab("/")
  save_elsewhere(tab, unreadable_save)
  tab.set_storage_full(true)
  tab.click("Dismiss")
  lay_out(tab, "_go o__ ___")
  tab.press("ctrl+z")
  expect floor(tab) == "__o o__ ___" and notices(tab) == 0
}

test "the game goes on when nothing can be saved" {
  tab = open_tab("/")
  tab.set_storage_full(true)
  lay_out(tab, first_hoard)
  expect speech(tab).contains("Every piece")
}

const full_notice = "Your changes couldn't be saved on this device."
const den_with_cup = "_u__ ____ ____ ____"

// Puts a gem on the Nook's B1 while storage is full, and then makes room.
fn miss_a_save(tab: BrowserTab) {
  tab.set_storage_full(true)
  lay_out(tab, "_g_ ___ ___")
  expect floor(tab).starts_with("_g_") and tab.is_visible(full_notice)
  tab.click("Dismiss")
  tab.set_storage_full(false)
}

test "a tab whose save failed catches up with another tab, and saves from there" {
  first = open_tab("/")
  miss_a_save(first)
  second = open_tab("/")
  enter_cave(second, "Den")
  lay_out(second, den_with_cup)
  second.close()
  enter_cave(first, "Nook")

  // The gem that couldn't be saved may have gone.
  lay_out(first, if floor(first) == "___ ___ ___" { first_hoard } else { "__o o_g __u" })
  first.click("Next hoard")
  lay_out(first, "u__ ___ ___")
  first.reload()
  expect tally(first) == ["Nook hoard no. 2", "1 hoard restored"]
  expect floor(first) == "u__ ___ ___"
  enter_cave(first, "Den")
  expect floor(first) == den_with_cup
}

test "if no other tab has saved, a move that couldn't be saved goes in with the next" {
  tab = open_tab("/")
  miss_a_save(tab)
  tab.click(square("C2"))
  tab.reload()
  expect floor(tab) == "_g_ __g ___"
}

test "hints, caves and Undo all work while storage is full, and the next save has all of it" {
  tab = open_tab("/")
  tab.set_storage_full(true)
  for target in ["Hint", "Show me", cave_tab("Den"), cave_tab("Nook"), "Undo", "Redo"] {
    tab.click(target)
  }

  tab.set_storage_full(false)
  tab.click(square("A2"))
  tab.reload()
  expect floor(tab) == ".go o__ ___"
  expect_hints(tab, "1 hint", rest: "___ __g __u")
}

test "a notice that's been dismissed stays away while storage stays full" {
  tab = open_tab("/")
  miss_a_save(tab)
  tab.set_storage_full(true)
  tab.click(square("C2"))
  expect floor(tab) == "_g_ __g ___" and not tab.is_visible(full_notice)
}

const two_caves: List<Cave> = [:nook, :den]

// A game in which only coins are put down, so that no hoard is ever restored.
data Game { shown: Size = 0, floors: List<Text> = ["___ ___ ___", "____ ____ ____ ____"] }

fn saved_game(tab: BrowserTab) -> Game {
  text = saved_text(tab) else return Game {}
  saved = json.try_decode<Progress>(text) else panic("the save can be read")
  Game {
    shown: two_caves.find(saved.cave) else panic("no other cave is entered"),
    floors: two_caves.map(cave => notes_text(saved.attempt(cave).notes(cave.size))),
  }
}

// Enters the other cave, or presses a square of the first row.
fn Game.take_turn(edit self, tab: BrowserTab, edit rng: random.Rng) {
  if rng.chance(0.3) {
    @shown = 1 - @shown
    enter_cave(tab, two_caves[@shown].title)
  } else {
    column = rng.below(3)
    tab.click(square_at(0, column))
    was = copy @floors[@shown]
    @floors[@shown] =
      "{was[..column]}{if was[column] == 'o' { "_" } else { "o" }}{was[column + 1..]}"
  }
}

test "however storage fills and empties, a move is saved if there's room, and erases no other tab's" {
  set_time_limit(120s)
  var rng = random.new(each(1..=4)), is_full = false
  var saved = Game {}, shown = [Game {}, Game {}]
  tabs = [open_still_tab(), open_still_tab()]
  for _ in 0..30 {
    if rng.chance(0.4) {
      is_full = not is_full
      for tab in tabs { tab.set_storage_full(is_full) }
    }

    player = rng.below(2)
    if rng.chance(0.1) {
      tabs[player].reload()
      shown[player] = saved
    } else {
      text_before = saved_text(tabs[player])
      shown[player].take_turn(tabs[player], edit rng)
      if not is_full { saved = shown[player] }

      // A tab only loses the moves that it couldn't save when another has changed the save.
      if saved_text(tabs[player]) != text_before { shown[1 - player] = saved }
    }

    expect saved_game(tabs[0]) == saved
    for i, tab in tabs { expect floor(tab) == shown[i].floors[shown[i].shown] }
  }
}

test "a tab whose save failed, and that missed another's, loses one press and none of that work" {
  tab = open_tab("/")
  tab.click(square("A3"))
  miss_a_save(tab)
  save_elsewhere(tab, nook_save(`{"rows": [["cup"]]}`), is_heard: false)
  tab.click(each(square("C1"), "Undo", "Clear", "Hint"))
  expect floor(tab) == "u__ ___ ___" and tab.is_disabled("Undo") and tab.is_visible("Hint")
  tab.click(square("C2"))
  tab.reload()
  expect floor(tab) == "u__ __g ___"
}

test "a tab that catches up while storage is still full saves its later moves once there's room" {
  tab = open_tab("/")
  miss_a_save(tab)
  save_elsewhere(tab, nook_save(`{"rows": [["cup"]]}`))
  tab.set_storage_full(true)
  for name in ["A2", "B2"] { tab.click(square(name)) }
  expect tab.is_visible(full_notice)
  tab.set_storage_full(false)
  tab.click(square("C2"))
  tab.reload()
  expect floor(tab) == "u__ ggg ___"
}

test "a tab whose save failed loses nothing if the save is then removed or spoiled" {
  (replacement, is_heard) = (each(none, some("spoiled")), each(true, false))
  tab = open_tab("/")
  tab.click(square("A3"))
  miss_a_save(tab)
  save_elsewhere(tab, replacement, is_heard: is_heard)
  tab.click(square("C2"))
  expect tab.count(css(".toast"), showing: "couldn’t be read")
    == if replacement is none { 0 } else { 1 }
  expect unread_text(tab) == replacement
  tab.reload()
  expect floor(tab) == "_g_ __g o__"
}
