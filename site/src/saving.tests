// What's kept when the browser's storage fills up, and then has room again.
import json
import random
import test_tabs { BrowserTab, css, open_tab }
import ./playing {
  enter_cave, first_hoard, floor, lay_out, open_still_tab, square, square_at, tally,
}
import ./rules/caves { Cave }
import ./rules/notation { notes_text }
import ./rules/progress { Progress }
import ./stored { nook_save, save_elsewhere, saved_text, unread_text }

with test_tabs

const full_notice = "Your changes couldn't be saved on this device."
const den_with_cup = "_u__ ____ ____ ____"

// Puts a gem on the Nook's B1 while storage is full, and then makes room.
fn miss_a_save(tab: BrowserTab) {
  tab.set_storage_full(true)
  lay_out(tab, "_g_ ___ ___")
  expect floor(tab).starts_with("_g_") and tab.is_visible(full_notice)
  tab.click("Dismiss")
  tab.set_storage_full(false)
}

test "a tab whose save failed catches up with another tab, and saves from there" {
  first = open_tab("/")
  miss_a_save(first)
  second = open_tab("/")
  enter_cave(second, "Den")
  lay_out(second, den_with_cup)
  second.close()
  enter_cave(first, "Nook")

  // The gem that couldn't be saved may have gone.
  lay_out(first, if floor(first) == "___ ___ ___" { first_hoard } else { "__o o_g __u" })
  first.click("Next hoard")
  lay_out(first, "u__ ___ ___")
  first.reload()
  expect tally(first) == ["Nook hoard no. 2", "1 hoard restored"]
  expect floor(first) == "u__ ___ ___"
  enter_cave(first, "Den")
  expect floor(first) == den_with_cup
}

test "if no other tab has saved, a move that couldn't be saved goes in with the next" {
  tab = open_tab("/")
  miss_a_save(tab)
  tab.click(square("C2"))
  tab.reload()
  expect floor(tab) == "_g_ __g ___"
}

test "a notice that's been dismissed stays away while storage stays full" {
  tab = open_tab("/")
  miss_a_save(tab)
  tab.set_storage_full(true)
  tab.click(square("C2"))
  expect floor(tab) == "_g_ __g ___" and not tab.is_visible(full_notice)
}

const two_caves: List<Cave> = [:nook, :den]

// A game in which only coins are put down, so that no hoard is ever restored.
data Game { shown: Size = 0, floors: List<Text> = ["___ ___ ___", "____ ____ ____ ____"] }

fn saved_game(tab: BrowserTab) -> Game {
  text = saved_text(tab) else return Game {}
  progress = json.try_decode<Progress>(text) else panic("the save can be read")
  Game {
    shown: two_caves.find(progress.cave) else panic("no other cave is entered"),
    floors: two_caves.map(cave => notes_text(progress.attempt(cave).notes(cave.size))),
  }
}

// Enters the other cave, or presses a square of the first row.
fn Game.take_turn(edit self, tab: BrowserTab, edit rng: random.Rng) {
  if rng.chance(0.3) {
    @shown = 1 - @shown
    enter_cave(tab, two_caves[@shown].title)
  } else {
    column = rng.below(3)
    tab.click(square_at(0, column))
    was = copy @floors[@shown]
    @floors[@shown] =
      "{was[..column]}{if was[column] == 'o' { "_" } else { "o" }}{was[column + 1..]}"
  }
}

test "however storage fills and empties, a move is saved if there's room, and erases no other tab's" {
  set_time_limit(120s)
  var rng = random.new(each(1..=4)), is_full = false
  var saved = Game {}, shown = [Game {}, Game {}]
  tabs = [open_still_tab(), open_still_tab()]
  for _ in 0..30 {
    if rng.chance(0.4) {
      is_full = not is_full
      for tab in tabs { tab.set_storage_full(is_full) }
    }

    player = rng.below(2)
    if rng.chance(0.1) {
      tabs[player].reload()
      shown[player] = saved
    } else {
      text_before = saved_text(tabs[player])
      shown[player].take_turn(tabs[player], edit rng)
      if not is_full { saved = shown[player] }

      // A tab only loses the moves that it couldn't save when another has changed the save.
      if saved_text(tabs[player]) != text_before { shown[1 - player] = saved }
    }

    expect saved_game(tabs[0]) == saved
    for i, tab in tabs { expect floor(tab) == shown[i].floors[shown[i].shown] }
  }
}

test "a tab whose save failed, and that missed another's, loses one press and none of that work" {
  tab = open_tab("/")
  tab.click(square("A3"))
  miss_a_save(tab)
  save_elsewhere(tab, nook_save(`{"rows": [["cup"]]}`), is_heard: false)
  tab.click(each(square("C1"), "Undo", "Clear", "Hint"))
  expect floor(tab) == "u__ ___ ___" and tab.is_disabled("Undo") and tab.is_visible("Hint")
  tab.click(square("C2"))
  tab.reload()
  expect floor(tab) == "u__ __g ___"
}

test "a tab that catches up while storage is still full saves its later moves once there's room" {
  tab = open_tab("/")
  miss_a_save(tab)
  save_elsewhere(tab, nook_save(`{"rows": [["cup"]]}`))
  tab.set_storage_full(true)
  for name in ["A2", "B2"] { tab.click(square(name)) }
  expect tab.is_visible(full_notice)
  tab.set_storage_full(false)
  tab.click(square("C2"))
  tab.reload()
  expect floor(tab) == "u__ ggg ___"
}

test "a tab whose save failed loses nothing if the save is then removed or spoiled" {
  (replacement, is_heard) = (each(none, some("spoiled")), each(true, false))
  tab = open_tab("/")
  tab.click(square("A3"))
  miss_a_save(tab)
  save_elsewhere(tab, replacement, is_heard: is_heard)
  tab.click(square("C2"))
  expect tab.count(css(".toast"), showing: "couldn’t be read")
    == if replacement is none { 0 } else { 1 }
  expect unread_text(tab) == replacement
  tab.reload()
  expect floor(tab) == "_g_ __g o__"
}
