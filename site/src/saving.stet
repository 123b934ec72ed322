// The player's progress, which the browser's storage holds so that it outlasts a reload.
//
// Every tab shares the one save, under one key. A move is made on the newest save, and the rules
// drop it if this tab was behind. Two things can go wrong:
//
// - Storage is full. The slot that tried to save then holds on to its own moves, and no longer
//   follows the storage. Play goes on from those moves, and each tries to save them all. But if
//   another tab saves meanwhile, this one gives them up and goes on from that tab's save. It takes
//   a second slot to see that, which never saves and so always follows the storage.
// - The save can't be read. Both slots then give a fresh game, and the player is told before a
//   move replaces the save. The slot keeps the old text under another key.
import page
import storage
import widgets/toasts
import ./game
import ./rules/caves { Stage }
import ./rules/progress { Move, Progress }

const storage_key = "sliding-hoard"
const unreadable_notice = "Your saved game couldn’t be read, so every cave starts afresh."

live writer = storage.slot(storage_key, Progress(), on.outside_change: game.catch_up())
live watcher = storage.slot(storage_key, Progress(), on.outside_change: give_up_unsaved_moves())

// The writer is still holding moves that have been given up, until the next move replaces them.
var is_writer_stale = false

// The unreadable text that the player has been told about, for as long as it's the save.
var announced: Text? = none

pub live progress = if @is_writer_stale { @watcher.value } else { @writer.value }

// Makes a move at the stage that this tab was showing, and saves it if there's room. Returns
// whether the move was made.
pub fn play(take shown: Stage, move: Move) -> ignorable Bool {
  read_storage_again()
  is_made = if @writer.has_failed {
    play_after_failure(shown, move)
  } else {
    @writer.change(it => it.play(shown, move))
  }

  // The watcher would otherwise go on calling the save unreadable until it had heard of this one.
  @watcher.read_again()
  is_made
}

// This tab may have missed another's save, or the write that spoiled the one that it's about to
// replace.
fn read_storage_again() {
  @writer.read_again()
  @watcher.read_again()
  announce_if_unreadable()
}

// By now `change` would refuse for good if anything else had touched the save.
fn play_after_failure(shown: Stage, move: Move) -> Bool {
  var played = copy @progress
  is_made = played.play(shown, move)
  @writer.set(played)
  @is_writer_stale = false
  is_made
}

fn give_up_unsaved_moves() {
  // A save that has been removed or spoiled holds nobody's work.
  if not @writer.has_failed or @watcher.found is none { return }
  @is_writer_stale = true
  game.catch_up()
}

task watch_for_unreadable_save {
  restart on @watcher.is_unreadable, @announced

  announce_if_unreadable()
}

fn announce_if_unreadable() {
  unreadable = if @watcher.is_unreadable { Storage.get(:local, storage_key) } else { none }
  is_news = unreadable is not none and unreadable != @announced
  @announced = unreadable

  // A notice that's still up will do for this save too.
  if is_news and page.rect(".toast") is none {
    toasts.show(unreadable_notice, kind: :error, duration: 0s)
  }
}
