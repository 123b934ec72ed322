// The one kind of reasoning that every puzzle yields to: see what each column could leave in a row,
// and then match the row's sequence against that. The solver and the hints both use it.
import ./grid { Grid }
import ./narrow { Choices, is_among, narrow }
import ./notes { Notes, blank_notes, is_true_of }
import ./sketch { Sketches }
import ./slide { Floor, Thing }

// What each square could hold, going only by its column's sketch and its column's notes.
pub fn column_offers(sketches: Sketches, notes: Notes) -> Grid<Choices> {
  require notes.size() == sketches.size()
  claim result.size() == sketches.size()
  claim every floor: Floor {
    if sketches.fit(floor) and is_true_of(notes, floor) {
      every row in 0..floor.size() { is_among(floor.line(:left, row), result.line(:left, row)) }
    }
  }

  columns = List.filled_by(notes.size(), column => narrow_column(sketches, notes, column))
  Grid.filled_by(notes.size(), spot => columns[spot.column][spot.row])
}

fn narrow_column(sketches: Sketches, notes: Notes, column: Size) -> List<Choices> {
  require column < notes.size() == sketches.size()
  claim result.size == sketches.size()
  claim every floor: Floor {
    if sketches.fit(floor) and is_true_of(notes, floor) {
      is_among(floor.line(:door, column), result)
    }
  }

  narrow(notes.line(:door, column).map(choices_for), sketches.line(:door, column))
}

fn choices_for(note: Thing?) -> Choices {
  if note is some(thing) { [thing] } else { [:empty, :coin, :gem, :cup] }
}

// The notes, with each square that matching the rows against the columns settles.
pub fn deduce(sketches: Sketches, notes: Notes) -> Notes {
  require notes.size() == sketches.size()
  claim result.size() == sketches.size()
  claim every floor: Floor {
    if sketches.fit(floor) and is_true_of(notes, floor) { is_true_of(result, floor) }
  }

  offers = column_offers(sketches, notes)
  rows =
    List.filled_by(notes.size(), row => narrow(offers.line(:left, row), sketches.line(:left, row)))
  Grid.filled_by(notes.size(), spot => only_choice(rows[spot.row][spot.column]))
}

fn only_choice(choices: Choices) -> Thing? {
  if choices.size == 1 { choices[0] } else { none }
}

// Deduces from a blank floor until there's nothing more to learn. It never guesses.
pub fn solve(sketches: Sketches) -> Notes {
  claim result.size() == sketches.size()
  claim every floor: Floor {
    if sketches.fit(floor) { is_true_of(result, floor) }
  }

  var notes = blank_notes(sketches.size())

  // Each round that learns anything settles at least one square.
  for _ in 0..sketches.size() * sketches.size() {
    invariant notes.size() == sketches.size()
    invariant every floor: Floor {
      if sketches.fit(floor) { is_true_of(notes, floor) }
    }

    next = deduce(sketches, notes)
    if next == notes { break }
    notes = next
  }

  notes
}
