// The cave that's on show, its floor, and the steps that change that floor and can be undone.
// saving.stet keeps the progress in the browser.
import extra/undo { History }
import ./rules/caves { Cave, Stage }
import ./rules/grid { Spot }
import ./rules/marks { no_marks }
import ./rules/steps { Steps, Trail }
import ./rules/work { Work, blank_work }
import ./saving
import ./sound

live attempt = saving.progress.attempt(@cave)

pub live stage = Stage(@cave, @number)
pub live cave = saving.progress.cave
pub live number = Int(@attempt.number)
pub live puzzle = @stage.puzzle
pub live work = @attempt.work(@cave)
pub live notes = @work.notes
pub live is_restored = @puzzle.is_solved_by(@notes)
pub live shown_marks = if @is_restored { blank_work(@cave.size).marks } else { @work.shown_marks() }
pub live is_last_hoard = @attempt.is_last()
pub live hints_taken = Int(@attempt.hints)
pub live restored_count = saving.progress.restored_count()

var steps = Steps()

// Whether a drag can still add to the latest step.
pub var is_step_open = false

live history = @steps.history(@cave)

// A restored hoard stays as it is, so that a stray press can't spoil it.
pub live can_undo = @history.can_undo() and not @is_restored
pub live can_redo = @history.can_redo() and not @is_restored
pub live can_clear = @work != blank_work(@work.size()) and not @is_restored

pub fn enter(other: Cave) {
  if other == @cave { return }
  close_step()
  saving.play(@stage, :enter(other))
}

pub fn next_hoard() {
  if saving.play(@stage, :go_on) { catch_up() }
}

// Returns false if this tab was behind, so that its hint is for a floor that has gone.
pub fn count_hint() -> Bool { saving.play(@stage, :take_hint(on: @work)) }

// Makes a square undecided, or if it already is, rubs out its marks.
pub fn erase(spot: Spot) -> Change? {
  if @is_restored { return none }
  var changed = copy @work
  if @notes.at(spot) is not none {
    changed.set_note(spot, none)
  } else if @work.marks.at(spot) != no_marks {
    changed.set_marks(spot, no_marks)
  } else {
    return none
  }

  step_to(changed)
}

pub fn clear() {
  if @can_clear { step_to(blank_work(@work.size())) }
}

pub fn undo_step() {
  var earlier = copy @work, rewound = copy @history
  if @can_undo and rewound.undo(edit earlier) { jump_to(earlier, rewound) }
}

pub fn redo_step() {
  var later = copy @work, replayed = copy @history
  if @can_redo and replayed.redo(edit later) { jump_to(later, replayed) }
}

// The floor and its steps as they were before a press.
pub type Bookmark { cave: Cave, number: Int, work: Work, history: History<Work> }

pub fn bookmark() -> Bookmark {
  Bookmark { cave: @cave, number: @number, work: @work, history: @history }
}

// Takes back the press that was made since the bookmark and left this floor, as if it had never
// been. Returns false if anything else has changed the floor, or the hoard is restored.
pub fn go_back(bookmark: Bookmark, left: Work) -> Bool {
  // Another tab's change has ended the steps to undo, even if it came before the press.
  if (@cave, @number, @work) != (bookmark.cave, bookmark.number, left) or not @can_undo {
    return false
  }

  jump_to(bookmark.work, bookmark.history) is not none
}

// Changes the floor as one step, which can be undone.
pub fn step_to(changed: Work) -> ignorable Change? { jump_to(changed, with_new_step()) }

// The same, but a drag can add to this step until it's closed.
pub fn open_step(changed: Work) -> Change? {
  @is_step_open = true
  write(changed, with_new_step())
}

pub fn add_to_step(changed: Work) -> Change? {
  if not @is_step_open { panic("a drag only adds to its own step") }
  write(changed, @history)
}

pub fn close_step() { @is_step_open = false }

fn with_new_step() -> History<Work> {
  var longer = copy @history
  longer.record(@work)
  longer
}

// A key can be pressed in the middle of a drag, and the drag mustn't go on over what it did.
fn jump_to(changed: Work, history_after: History<Work>) -> ignorable Change? {
  close_step()
  write(changed, history_after)
}

// A change that has been made to a floor. A tab that was behind may be showing another cave once it
// has played, so whatever follows from a change goes by this stage, and not by the one on show.
pub data Change { stage: Stage, before: Work, after: Work }

// Every change to the floor comes through here, and the cave's steps only change along with it.
// Gives none if this tab was behind, so that the change was dropped.
fn write(changed: Work, history_after: History<Work>) -> Change? {
  change = Change { stage: @stage, before: @work, after: changed }
  if change.after == change.before { return change }
  if not saving.play(change.stage, :change_floor(from: change.before, to: changed)) { return none }
  trail = Trail { number: change.stage.number, floor: changed, history: history_after }
  @steps.keep(change.stage.cave, trail)
  sound.clink_placed(change.before.notes, changed.notes)
  if @is_restored { sound.fanfare() }
  change
}

// The floor or the hoard may no longer be as this tab's own steps left it.
pub fn catch_up() {
  close_step()
  @steps.catch_up(saving.progress)
}
