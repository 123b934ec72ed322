// The dragon's chalk, which shows what each column could leave in one row.
import ./deduce { column_offers, could_leave }
import ./grid { Spot, indexes }
import ./marks { marks_where, no_marks }
import ./narrow { Choices }
import ./notes { Notes, floor_from, has_undecided, is_part_of, is_true_of }
import ./puzzle { Puzzle }
import ./sketch { Sketches }
import ./slide { Thing }
import ./work { Work }

pub data Chalk { row: Size, offers: List<Choices> }

pub fn Chalk.of(sketches: Sketches, notes: Notes, row: Size) -> Chalk {
  require row < notes.size() == sketches.size()

  Chalk { row, offers: column_offers(sketches, notes).line(:left, row) }
}

// Each square of the row is chalked with all that its column could leave there, and nothing else.
pub spec fn Chalk.is_chalked_from(self, sketches: Sketches, notes: Notes) -> Bool {
  @row < notes.size() == @offers.size and every column in 0..notes.size() {
    every thing: Thing {
      @offers[column].has(thing) == could_leave(sketches, notes, Spot { row: @row, column }, thing)
    }
  }
}

// The chalk for a row that the player has chosen. There's none if it would leave out what lay on an
// undecided square, since keeping it could then turn good marks into a mistake.
pub fn chalk_for(puzzle: Puzzle, notes: Notes, row: Size) -> Chalk? {
  require row < notes.size() == puzzle.size()
  claim if result is some(chalk) {
    chalk.row == row and chalk.is_chalked_from(puzzle.sketches, notes)
  }

  claim (result is not none) == every column in 0..notes.size() {
    spot = Spot { row, column }
    notes.at(spot) is not none or could_leave(puzzle.sketches, notes, spot, puzzle.hoard.at(spot))
  }

  // So whenever there's no chalk, there's a wrong square for a hint to point out.
  claim if result is none { not is_true_of(notes, puzzle.hoard) }

  chalk = Chalk.of(puzzle.sketches, notes, row)
  would_mislead = indexes(notes.size()).any(column => {
    spot = Spot { row, column }
    notes.at(spot) is none and not chalk.offers[column].has(puzzle.hoard.at(spot))
  })

  if would_mislead { none } else { chalk }
}

// Chalk that was asked for stays while the player fills in its row.
pub fn Chalk.is_still_open(self, puzzle: Puzzle, given_for: Notes, now: Notes) -> Bool {
  require @row < now.size() == given_for.size()
  claim result
    == (floor_from(now) != puzzle.hoard
      and any column in 0..now.size() { now.at(Spot { row: @row, column }) is none }
      and @still_applies(given_for, now))

  // All that it was worked out from is still on the floor, and no other row has changed.
  claim if result {
    is_part_of(given_for, now)
      and every row in 0..now.size() { row == @row or now.rows[row] == given_for.rows[row] }
  }

  not puzzle.is_solved_by(now) and has_undecided(now, @row) and @still_applies(given_for, now)
}

// No square has changed since the chalk was given, but for those of its row that were undecided.
pub fn Chalk.still_applies(self, given_for: Notes, now: Notes) -> Bool {
  every row in 0..now.size() {
    every column in 0..now.size() {
      now.rows[row][column] == given_for.rows[row][column]
        or (row == @row and given_for.rows[row][column] is none)
    }
  }
}

// Each undecided square of the row gets its chalk as marks, or keeps only the marks that are
// chalked.
pub fn Chalk.keep(self, edit work: Work) {
  require @row < work.size() == @offers.size
  claim work.notes == old work.notes
  claim @is_kept(old work, work, work.size())

  for column, offer in @offers {
    invariant work.notes == old work.notes and @is_kept(old work, work, column)

    spot = Spot { row: @row, column }
    if work.notes.at(spot) is not none { continue }
    marks = work.marks.at(spot)
    work.set_marks(
      spot,
      marks_where(thing => offer.has(thing) and (marks == no_marks or marks.has(thing))),
    )
  }
}

// The chalk has been kept in the row's first few columns, and no other square's marks have changed.
spec fn Chalk.is_kept(self, before: Work, now: Work, columns: Size) -> Bool {
  every spot: Spot {
    if now.notes.has_spot(spot) {
      had = before.marks.at(spot)
      if spot.row == @row and spot.column < columns and now.notes.at(spot) is none {
        every thing: Thing {
          now.marks.at(spot).has(thing)
            == (@offers[spot.column].has(thing) and (had == no_marks or had.has(thing)))
        }
      } else {
        now.marks.at(spot) == had
      }
    }
  }
}
