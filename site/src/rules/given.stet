// The help that the dragon has given. It goes by its own cave's progress, whichever cave is on
// show.
import ./caves { Level }
import ./chalk { Chalk }
import ./hints { Hint, hint_for }
import ./notes { Notes, has_undecided }
import ./progress { Move, Progress }
import ./work { Work }

// A hint, with the hoard and the floor that it was given for.
pub data Advice { hint: Hint, level: Level, work: Work, is_carried_out: Bool = false }
  where work.size() == level.cave.size and hint.lies_on(work.notes)

// Chalk on a row that the player chose, with the hoard and the squares that it was given for.
pub data Asked { chalk: Chalk, level: Level, notes: Notes }
  where chalk.row < notes.size() == level.cave.size

// The level is still being played, and its squares are just these.
spec fn is_untouched(progress: Progress, level: Level, notes: Notes) -> Bool {
  attempt = progress.attempt(level.cave)
  attempt.number == level.number
    and attempt.notes(level.cave.size) == notes
    and not level.puzzle.is_solved_by(notes)
}

pub fn Advice.applies_to(self, progress: Progress) -> Bool {
  claim never panics

  // It's never taken for another hoard's.
  claim if result { progress.attempt(@level.cave).number == @level.number }

  // A hint of hers lasts for as long as its unfinished floor is left alone.
  claim if is_untouched(progress, @level, @work.notes)
      and progress.attempt(@level.cave).work(@level.cave) == @work
      and hint_for(@level.puzzle, @work) == @hint {
    result
  }

  attempt = progress.attempt(@level.cave)
  if attempt.number != @level.number { return false }
  now = attempt.work(@level.cave)
  if @is_carried_out { now == @work } else { @hint.is_still_open(@level.puzzle, @work, now) }
}

pub fn Asked.applies_to(self, progress: Progress) -> Bool {
  claim never panics
  claim if result { progress.attempt(@level.cave).number == @level.number }
  claim if is_untouched(progress, @level, @notes) and has_undecided(@notes, @chalk.row) { result }

  attempt = progress.attempt(@level.cave)
  attempt.number == @level.number
    and @chalk.is_still_open(@level.puzzle, @notes, attempt.notes(@level.cave.size))
}

// Neither entering a cave nor any move in another ends a hint or chalk, or brings one back.
pub fn a_detour_ends_nothing(
  advice: Advice,
  asked: Asked,
  before: Progress,
  played: Level,
  move: Move,
) -> ProofOnly<Bool> {
  require move is :enter(_)
    or (played.cave != advice.level.cave and played.cave != asked.level.cave)
  claim result

  var after = copy before
  _ = after.play(played, move)
  prove after.attempt(advice.level.cave) == before.attempt(advice.level.cave)
  prove after.attempt(asked.level.cave) == before.attempt(asked.level.cave)
  proof_only(
    advice.applies_to(after) == advice.applies_to(before)
      and asked.applies_to(after) == asked.applies_to(before)
  )
}
