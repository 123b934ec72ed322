// Asking the dragon for help. She first shows where to look, and only then gives the answer.
import ./game
import ./rules/chalk { Chalk, chalk_for }
import ./rules/hints { Hint, hint_for }
import ./rules/notes { Notes, has_undecided }
import ./rules/puzzle { Puzzle }
import ./rules/sketch { Sketches }
import ./rules/work { Work }
import ./tilt

// A hint, with the sketches and the floor that it was given for.
data Advice { hint: Hint, sketches: Sketches, work: Work, is_carried_out: Bool = false }

// Chalk on a row that the player chose, with the sketches and the squares that it was given for.
data Asked { chalk: Chalk, sketches: Sketches, notes: Notes }

var advice: Advice? = none
var asked: Asked? = none

live current = if @advice is some(given) and given.applies_to(game.puzzle, game.work) {
  some(given)
} else {
  none
}

pub live asked_chalk = if @asked is some(given)
    and given.applies_to(game.puzzle, game.notes)
    and not game.pencilled_rows.has(given.chalk.row) {
  some(given.chalk)
} else {
  none
}

pub live framed_hint = if @current is some(given) and not given.is_carried_out {
  some(given.hint)
} else {
  none
}

// A mistake stays framed while she chalks a row, but her remark and the Hint button leave it be.
pub live open_hint = if @asked_chalk is none { @framed_hint } else { none }

live is_mistake_framed = @framed_hint is some(:mistake(_) | :wrong_marks(_))

pub live carried_out = if @current is some(given) and given.is_carried_out {
  some(given.hint)
} else {
  none
}

// The chalk of a row's hint, or that was asked for, for as long as it covers that row's marks.
pub live chalk = if @open_hint is some(:row(matched))
    and not game.pencilled_rows.has(matched.chalk.row) {
  some(matched.chalk)
} else {
  @asked_chalk
}

// Chalk only shows on a level floor, and on undecided squares.
pub live can_keep_chalk = @chalk is some(chalk)
  and tilt.toward is none
  and tilt.lean.has_reached(none)
  and has_undecided(game.notes, chalk.row)

fn Advice.applies_to(self, puzzle: Puzzle, work: Work) -> Bool {
  if puzzle.sketches != @sketches { return false }
  if @is_carried_out { work == @work } else { @hint.is_still_open(puzzle, @work, work) }
}

fn Asked.applies_to(self, puzzle: Puzzle, notes: Notes) -> Bool {
  puzzle.sketches == @sketches and @chalk.is_still_open(puzzle, @notes, notes)
}

// Otherwise an undo would bring back advice that the player had moved on from.
task forget_stale_advice {
  run while @advice is not none and @current is none

  @advice = none
}

task forget_stale_chalk {
  run while @asked is not none and @asked_chalk is none

  @asked = none
}

pub fn ask() {
  if game.is_restored { return }
  tilt.level()
  if @open_hint is some(hint) { carry_out(hint) } else { give_hint() }
}

fn give_hint() {
  // She goes back to a mistake that's still framed, which has been counted already.
  if @is_mistake_framed {
    @asked = none
    return
  }

  hint = hint_for(game.puzzle, game.work) else panic("an unfinished hoard always has a hint")
  if game.count_hint() {
    @advice = Advice { hint, sketches: game.puzzle.sketches, work: game.work }
    @asked = none
  }
}

pub fn can_chalk(row: Size) -> Bool { not game.is_restored and has_undecided(game.notes, row) }

pub fn ask_for_chalk(row: Size) {
  // All that it saves is the count of hints, so it changes no square or mark, and makes no step.
  claim never uses Storage.set except [game.count_hint]

  if not can_chalk(row) { return }
  tilt.level()
  if @chalk?.row == row { return }

  // There's no chalk only if a wrong square has spoiled it, and then her hint is a mistake.
  chalked = chalk_for(game.puzzle, game.notes, row) else return give_hint()
  if not game.count_hint() { return }
  @asked = Asked { chalk: chalked, sketches: game.puzzle.sketches, notes: game.notes }
  if not @is_mistake_framed { @advice = none }
}

pub fn keep_chalk() {
  if @can_keep_chalk and @chalk is some(chalk) { game.keep_chalk(chalk) }
}

fn carry_out(hint: Hint) {
  var work = copy game.work
  hint.carry_out(edit work)

  // A tab that had only missed some marks still has its row's hint once it has caught up.
  if not game.step_to(work) { return }
  @advice = Advice { hint, sketches: game.puzzle.sketches, work, is_carried_out: true }
}
