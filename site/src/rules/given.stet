// A hint or chalk that the dragon has given, and how long it applies. That goes by its own cave's
// progress, whichever cave is on show.
import ./caves { Stage }
import ./chalk { Chalk }
import ./hints { Hint, hint_for }
import ./notes { Notes, has_undecided }
import ./progress { Move, Progress }
import ./work { Work }

// A hint, with the hoard and the floor that it was given for.
pub data GivenHint { hint: Hint, stage: Stage, work: Work, is_carried_out: Bool = false }
  where work.size() == stage.cave.size and hint.lies_on(work.notes)

// Chalk on a row that the player chose, with the hoard and the squares that it was given for.
pub data AskedChalk { chalk: Chalk, stage: Stage, notes: Notes }
  where chalk.row < notes.size() == stage.cave.size

// The stage is still being played, and its squares are just these.
spec fn is_untouched(progress: Progress, stage: Stage, notes: Notes) -> Bool {
  attempt = progress.attempt(stage.cave)
  attempt.number == stage.number
    and attempt.notes(stage.cave.size) == notes
    and not stage.puzzle.is_solved_by(notes)
}

pub fn GivenHint.applies_to(self, progress: Progress) -> Bool {
  claim never panics

  // It's never taken for another hoard's.
  claim if result { progress.attempt(@stage.cave).number == @stage.number }

  // A hint of hers lasts for as long as its unfinished floor is left alone.
  claim if is_untouched(progress, @stage, @work.notes)
      and progress.attempt(@stage.cave).work(@stage.cave) == @work
      and hint_for(@stage.puzzle, @work) == @hint {
    result
  }

  attempt = progress.attempt(@stage.cave)
  if attempt.number != @stage.number { return false }
  now = attempt.work(@stage.cave)
  if @is_carried_out { now == @work } else { @hint.is_still_open(@stage.puzzle, @work, now) }
}

pub fn AskedChalk.applies_to(self, progress: Progress) -> Bool {
  claim never panics
  claim if result { progress.attempt(@stage.cave).number == @stage.number }
  claim if is_untouched(progress, @stage, @notes) and has_undecided(@notes, @chalk.row) { result }

  attempt = progress.attempt(@stage.cave)
  attempt.number == @stage.number
    and @chalk.is_still_open(@stage.puzzle, @notes, attempt.notes(@stage.cave.size))
}

// Neither entering a cave nor any move in another ends a hint or chalk, or brings one back.
pub fn a_detour_ends_nothing(
  given: GivenHint,
  asked: AskedChalk,
  before: Progress,
  played: Stage,
  move: Move,
) -> ProofOnly<Bool> {
  require move is :enter(_) or (played.cave != given.stage.cave and played.cave != asked.stage.cave)
  claim result

  var after = copy before
  _ = after.play(played, move)
  prove after.attempt(given.stage.cave) == before.attempt(given.stage.cave)
  prove after.attempt(asked.stage.cave) == before.attempt(asked.stage.cave)
  proof_only(
    given.applies_to(after) == given.applies_to(before)
      and asked.applies_to(after) == asked.applies_to(before)
  )
}
