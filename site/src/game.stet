// The game that's being played. The browser's storage holds it, so it outlasts a reload.
import storage
import extra/undo
import ./rules/caves { Cave, Level }
import ./rules/grid { Spot }
import ./rules/notes { Notes, blank_notes }
import ./rules/progress { Move, Progress }
import ./rules/slide { Thing }
import ./rules/stroke { Stroke }
import ./sound

live saved = storage.slot("sliding-hoard", Progress(), on.outside_change: forget_steps())
live attempt = @saved.value.attempt(@cave)
live level = Level(@cave, @number)

pub live cave = @saved.value.cave
pub live number = Int(@attempt.number)
pub live puzzle = @level.puzzle
pub live notes = @attempt.notes(@cave.size)
pub live is_restored = @puzzle.is_solved_by(@notes)
pub live is_last_hoard = @attempt.is_last()
pub live hints_taken = Int(@attempt.hints)
pub live restored_count = @saved.value.restored_count()

// What a press on the floor puts down.
pub var chosen = Thing.coin

var stroke: Stroke? = none
var history = undo.History<Notes>.new()

// A restored hoard stays as it is, so that a stray press can't spoil it.
pub live can_undo = @history.can_undo() and not @is_restored
pub live can_redo = @history.can_redo() and not @is_restored
pub live can_clear = @notes != blank_notes(@notes.size()) and not @is_restored

pub fn enter(other: Cave) {
  if other == @cave { return }
  forget_steps()
  play(:enter(other))
}

pub fn next_hoard() {
  if play(:go_on) { forget_steps() }
}

// Returns false if this tab was behind, so that its hint is for a floor that has gone.
pub fn count_hint() -> Bool { play(:take_hint(on: @notes)) }

pub fn choose(thing: Thing) { @chosen = thing }

pub fn begin_stroke(spot: Spot, thing: Thing) {
  if @is_restored { return }
  @history.record(@notes)
  @stroke = Stroke(@notes, spot, thing)
  extend_stroke(spot)
}

pub fn extend_stroke(spot: Spot) {
  var going = @stroke else return
  var changed = copy @notes
  going.extend_to(edit changed, spot)
  @stroke = going
  write(changed)
}

pub fn end_stroke() { @stroke = none }

pub fn press(spot: Spot, thing: Thing) {
  begin_stroke(spot, thing)
  end_stroke()
}

pub fn take_back(spot: Spot) {
  if @notes.at(spot) is some(thing) { press(spot, thing) }
}

pub fn clear() {
  if @can_clear { step_to(blank_notes(@notes.size())) }
}

pub fn undo_step() {
  var earlier = copy @notes
  if @can_undo and @history.undo(edit earlier) { jump_to(earlier) }
}

pub fn redo_step() {
  var later = copy @notes
  if @can_redo and @history.redo(edit later) { jump_to(later) }
}

// Changes the floor as one step, which can be undone.
pub fn step_to(changed: Notes) {
  @history.record(@notes)
  jump_to(changed)
}

// A key can be pressed in the middle of a drag, and the drag mustn't go on over what it did.
fn jump_to(changed: Notes) {
  end_stroke()
  write(changed)
}

// Every change to the floor comes through here.
fn write(changed: Notes) {
  before = copy @notes
  if changed == before or not play(:change_floor(from: before, to: changed)) { return }
  sound_change(before, changed)
  if @is_restored { sound.fanfare() }
}

// Several squares can change at once, and then they sound one after another.
fn sound_change(before: Notes, changed: Notes) {
  placed = changed.spots()
    .filter(spot => changed.at(spot) != before.at(spot))
    .filter_map(spot => changed.at(spot))
  for i, thing in placed { sound.clink(thing, delay: 0.03 * F64(i)) }
}

// Every change to the saved game comes through here. Returns whether the move was made.
fn play(move: Move) -> ignorable Bool {
  shown = @level
  @saved.change(it => it.play(shown, move))
}

// Undo mustn't bring in another hoard's notes, or erase what another tab has done.
fn forget_steps() {
  end_stroke()
  @history.clear()
}
