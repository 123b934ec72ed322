// Asking the dragon for help. She first shows where to look, and only then gives the answer.
import ./game
import ./rules/hints { Hint, hint_for }
import ./rules/notes { has_undecided }
import ./rules/puzzle { Puzzle }
import ./rules/sketch { Sketches }
import ./rules/work { Work }
import ./tilt

// A hint, with the sketches and the floor that it was given for.
data Advice { hint: Hint, sketches: Sketches, work: Work, is_carried_out: Bool = false }

var advice: Advice? = none

live current = if @advice is some(given) and given.applies_to(game.puzzle, game.work) {
  some(given)
} else {
  none
}

pub live open_hint = if @current is some(given) and not given.is_carried_out {
  some(given.hint)
} else {
  none
}

pub live carried_out = if @current is some(given) and given.is_carried_out {
  some(given.hint)
} else {
  none
}

// A row's hint, for as long as its chalk covers that row's marks.
pub live chalk = if @open_hint is some(:row(matched))
    and not game.pencilled_rows.has(matched.chalk.row) {
  some(matched.chalk)
} else {
  none
}

// Chalk only shows on a level floor, and on undecided squares.
pub live can_keep_chalk = @chalk is some(chalk)
  and tilt.toward is none
  and tilt.lean.has_reached(none)
  and has_undecided(game.notes, chalk.row)

fn Advice.applies_to(self, puzzle: Puzzle, work: Work) -> Bool {
  if puzzle.sketches != @sketches { return false }
  if @is_carried_out { work == @work } else { @hint.is_still_open(puzzle, @work, work) }
}

// Otherwise an undo would bring back advice that the player had moved on from.
task forget_stale_advice {
  run while @advice is not none and @current is none

  @advice = none
}

pub fn ask() {
  if game.is_restored { return }
  tilt.level()
  if @open_hint is some(hint) { return carry_out(hint) }
  hint = hint_for(game.puzzle, game.work) else panic("an unfinished hoard always has a hint")
  if game.count_hint() {
    @advice = Advice { hint, sketches: game.puzzle.sketches, work: game.work }
  }
}

pub fn keep_chalk() {
  if @can_keep_chalk and @chalk is some(chalk) { game.keep_chalk(chalk) }
}

fn carry_out(hint: Hint) {
  var work = copy game.work
  hint.carry_out(edit work)

  // A tab that had only missed some marks still has its row's hint once it has caught up.
  if not game.step_to(work) { return }
  @advice = Advice { hint, sketches: game.puzzle.sketches, work, is_carried_out: true }
}
