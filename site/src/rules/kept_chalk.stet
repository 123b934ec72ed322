// The proofs that Keep chalk does no harm. What it does is Chalk.keep, in chalk.stet.
import ./chalk { chalk_for }
import ./grid { Spot }
import ./hints { hint_for, is_marked_wrongly }
import ./notes { Notes }
import ./puzzle { Puzzle }
import ./work { Work }

// Whatever has been done since a hint was given, keeping its chalk makes no new mistake, and rubs
// out no mark for what really lay there.
pub fn kept_chalk_does_no_harm(puzzle: Puzzle, given_for: Work, now: Work) -> ProofOnly<Bool> {
  require now.size() == given_for.size() == puzzle.size()
  claim result

  some(:row(matched)) = hint_for(puzzle, given_for) else return proof_only(true)
  var after = copy now
  matched.chalk.keep(edit after)
  proof_only(is_unharmed(puzzle, now, after))
}

// The same goes for chalk that was asked for, while it's open, whatever mistakes the floor had.
pub fn kept_asked_chalk_does_no_harm(
  puzzle: Puzzle,
  given_for: Notes,
  row: Size,
  now: Work,
) -> ProofOnly<Bool> {
  require row < puzzle.size() and now.size() == given_for.size() == puzzle.size()
  claim result

  chalk = chalk_for(puzzle, given_for, row) else return proof_only(true)
  if not chalk.is_still_open(puzzle, given_for, now.notes) { return proof_only(true) }
  var after = copy now
  chalk.keep(edit after)
  proof_only(is_unharmed(puzzle, now, after))
}

spec fn is_unharmed(puzzle: Puzzle, before: Work, after: Work) -> Bool {
  every spot: Spot {
    if before.notes.has_spot(spot) {
      truth = puzzle.hoard.at(spot)
      (is_marked_wrongly(puzzle, before, spot) or not is_marked_wrongly(puzzle, after, spot))
        and (after.marks.at(spot).has(truth) or not before.marks.at(spot).has(truth))
    }
  }
}
