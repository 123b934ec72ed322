// The hints and the chalk that the dragon gives. Each cave has its own Advice. `Advice.standing`
// says what ends it, and `Advice.showing` says what she shows of the rest. The views go by that.
import ./game { Change }
import ./rules/caves { Cave }
import ./rules/chalk { Chalk, chalk_for }
import ./rules/given { AskedChalk, GivenHint }
import ./rules/grid { indexes }
import ./rules/hints { Hint, hint_for }
import ./rules/notes { Notes, has_undecided }
import ./rules/progress { Progress }
import ./saving
import ./tilt

// What she has given in one cave, and the rows that have been pencilled in since. Whenever she
// counts a hint she starts a new one, and only a mistake that's still framed is carried over.
data Advice {
  hint: GivenHint? = none,
  asked: AskedChalk? = none,
  pencilled_rows: Set<Size> = Set(),
}

// Leaves out what has ended. Restoring or leaving the hoard ends everything, and before that:
// - A mistake ends when its square changes, or its marks if they're what was wrong.
// - A row's hint ends when its framed squares are right, and asked chalk when its row is full or is
//   pencilled in. Both end when any square changes, but for those of their row that were undecided.
// - The answer to a hint ends with any change to the floor.
// All of that but the pencilling is in `applies_to`, where the rules can prove things of it.
fn Advice.standing(self, progress: Progress) -> Advice {
  has_hint = @hint is some(hint) and hint.applies_to(progress)
  has_asked = @asked is some(asked)
    and asked.applies_to(progress)
    and not @pencilled_rows.has(asked.chalk.row)
  Advice {
    hint: if has_hint { @hint } else { none },
    asked: if has_asked { @asked } else { none },
    pencilled_rows: @pencilled_rows,
  }
}

// What she's talking about. A hint shows where to look, and its answer takes a second press.
pub type Topic = nothing | hint(Hint) | answer(Hint) | asked_chalk(row: Size)

pub data Showing {
  topic: Topic = :nothing,  // Her remark, her mood and the Hint button go by this.
  framed: Hint? = none,
  lit_row: Size? = none,
  chalk: Chalk? = none,
  spoken_columns: List<Size> = [],  // Where a screen reader is told of the chalk.
}

fn Advice.showing(self, notes: Notes) -> Showing {
  // Asked chalk comes first. A mistake stays framed beside it, but she doesn't speak of that.
  if @asked?.chalk is some(chalk) {
    return Showing {
      topic: :asked_chalk(chalk.row),
      framed: if @hint is some(given) and not given.is_carried_out { given.hint } else { none },
      lit_row: chalk.row,
      chalk,
      // A row that was asked for may have a wrong square, where its column could leave nothing.
      spoken_columns: indexes(notes.size()).filter(column => notes.rows[chalk.row][column] is none),
    }
  }

  GivenHint { hint, is_carried_out, .. } = @hint else return Showing {}
  if is_carried_out { return Showing { topic: :answer(hint) } }
  :row(matched) = hint else return Showing { topic: :hint(hint), framed: hint }

  // Pencilling in a hint's row lifts its chalk, and leaves the rest of it up.
  Showing {
    topic: :hint(hint),
    framed: hint,
    lit_row: matched.chalk.row,
    chalk: if @pencilled_rows.has(matched.chalk.row) { none } else { matched.chalk },
    spoken_columns: indexes(notes.size()),
  }
}

var given = Map.of(Cave.all, cave => (cave, Advice {}))

live standing = Map.of(Cave.all, cave => (cave, @given[cave].standing(saving.progress)))

// Otherwise an undo would bring back what the player had moved on from.
task forget_what_has_ended {
  run while @given != @standing

  @given = @standing
}

pub live showing = @standing[game.cave].showing(game.notes)

live is_mistake_framed = @showing.framed is some(:mistake(_) | :wrong_marks(_))

// The Hint button gives a hint, or carries out the one that she's talking about.
pub fn ask() {
  if game.is_restored { return }
  tilt.level()
  if @showing.topic is :hint(hint) { carry_out(hint) } else { give_hint() }
}

fn give_hint() {
  // She goes back to a mistake that's still framed, which has been counted already.
  if @is_mistake_framed {
    @given[game.cave].asked = none
    return
  }

  hint = hint_for(game.puzzle, game.work) else panic("an unfinished hoard always has a hint")
  if not game.count_hint() { return }
  @given[game.cave] = Advice { hint: GivenHint { hint, stage: game.stage, work: game.work } }
}

fn carry_out(hint: Hint) {
  var work = copy game.work
  hint.carry_out(edit work)

  // A tab that had only missed some marks still has its row's hint once it has caught up.
  Change { stage, .. } = game.step_to(work) else return
  @given[stage.cave].hint = GivenHint { hint, stage, work, is_carried_out: true }
}

pub fn can_chalk(row: Size) -> Bool { not game.is_restored and has_undecided(game.notes, row) }

pub fn ask_for_chalk(row: Size) {
  // All that it saves is the count of hints, so it changes no square or mark, and makes no step.
  claim never uses Storage.set except [game.count_hint]

  if not can_chalk(row) { return }
  tilt.level()
  if @showing.chalk?.row == row { return }

  // There's no chalk only if a wrong square has spoiled it, and then her hint is a mistake.
  chalk = chalk_for(game.puzzle, game.notes, row) else return give_hint()
  if not game.count_hint() { return }
  @given[game.cave] = Advice {
    hint: if @is_mistake_framed { @given[game.cave].hint } else { none },
    asked: AskedChalk { chalk, stage: game.stage, notes: game.notes },
  }
}

// Chalk only shows on a level floor, and on undecided squares.
pub live can_keep_chalk = @showing.chalk is some(chalk)
  and tilt.toward is none
  and tilt.lean.has_reached(none)
  and has_undecided(game.notes, chalk.row)

// This counts as pencilling in the row, even if its marks were just the chalk already.
pub fn keep_chalk() {
  if not @can_keep_chalk { return }
  chalk = @showing.chalk else return
  var work = copy game.work
  chalk.keep(edit work)
  Change { stage, .. } = game.step_to(work) else return
  @given[stage.cave].pencilled_rows.add(chalk.row)
}

// A press, a drag or Delete lifts her chalk from each row whose marks it has changed.
pub fn lift_chalk(change: Change) {
  for row, marks in change.after.marks.rows {
    if marks != change.before.marks.rows[row] { @given[change.stage.cave].pencilled_rows.add(row) }
  }
}

// Her advice as it was before a press.
pub type Bookmark { cave: Cave, hints_taken: Int, given: Map<Cave, Advice> }

pub fn bookmark() -> Bookmark {
  Bookmark { cave: game.cave, hints_taken: game.hints_taken, given: @given }
}

// When a pinch takes a press back, the rows that have been pencilled in since no longer count. What
// the press ended comes back too, unless she has counted another hint.
pub fn go_back(bookmark: Bookmark) {
  for cave, earlier in bookmark.given {
    @given[cave].pencilled_rows.retain(row => earlier.pencilled_rows.has(row))
  }

  if saving.progress.attempt(bookmark.cave).hints != bookmark.hints_taken { return }
  Advice { hint, asked, .. } = bookmark.given[bookmark.cave]
  if hint is not none { @given[bookmark.cave].hint = hint }
  if asked is not none { @given[bookmark.cave].asked = asked }
}
