// The one kind of reasoning that every puzzle yields to: see what each column could leave in a row,
// and then match the row's sequence against that. The solver and the hints both use it.
import ./grid { Grid, Spot }
import ./narrow { Choices, is_among, is_possible, is_within, narrow, narrowing_keeps_order }
import ./notes { Notes, blank_notes, is_part_of, is_true_of }
import ./sketch { Clue, Sketches, slides_into }
import ./slide { Floor, Thing }

// The spot's column could be laid out with this thing there, and still agree with its notes and fit
// its sketch.
pub spec fn could_leave(sketches: Sketches, notes: Notes, spot: Spot, thing: Thing) -> Bool {
  notes.has_spot(spot) and notes.size() == sketches.size() and any column: List<Thing> {
    column.size == notes.size()
      and column[spot.row] == thing
      and slides_into(column, sketches.line(:door, spot.column))
      and every row in 0..notes.size() {
        if notes.rows[row][spot.column] is some(noted) { column[row] == noted }
      }
  }
}

// However a row is laid out from what's offered, it only fits its clues with this thing here.
pub spec fn is_forced(offers: [Choices], clues: [Clue], column: Size, thing: Thing) -> Bool {
  column < offers.size and every row: List<Thing> {
    if is_among(row, offers) and slides_into(row, clues) { row[column] == thing }
  }
}

// What each square could hold, going only by its column's sketch and its column's notes.
pub fn column_offers(sketches: Sketches, notes: Notes) -> Grid<Choices> {
  require notes.size() == sketches.size()
  claim result.size() == sketches.size()
  claim every floor: Floor {
    if sketches.fit(floor) and is_true_of(notes, floor) {
      every row in 0..floor.size() { is_among(floor.line(:left, row), result.line(:left, row)) }
    }
  }

  claim every spot: Spot {
    every thing: Thing {
      if notes.has_spot(spot) {
        result.at(spot).has(thing) == could_leave(sketches, notes, spot, thing)
      }
    }
  }

  columns = List.filled_by(notes.size(), column => narrow_column(sketches, notes, column))
  Grid.filled_by(notes.size(), spot => columns[spot.column][spot.row])
}

fn narrow_column(sketches: Sketches, notes: Notes, column: Size) -> List<Choices> {
  require column < notes.size() == sketches.size()
  claim result.size == sketches.size()
  claim every floor: Floor {
    if sketches.fit(floor) and is_true_of(notes, floor) {
      is_among(floor.line(:door, column), result)
    }
  }

  claim every row in 0..notes.size() {
    every thing: Thing {
      result[row].has(thing) == could_leave(sketches, notes, Spot { row, column }, thing)
    }
  }

  narrow(notes.line(:door, column).map(choices_for), sketches.line(:door, column))
}

fn choices_for(note: Thing?) -> Choices {
  if note is some(thing) { [thing] } else { [:empty, :coin, :gem, :cup] }
}

// The notes, with each square that matching the rows against the columns settles.
pub fn deduce(sketches: Sketches, notes: Notes) -> Notes {
  require notes.size() == sketches.size()
  claim result.size() == sketches.size()
  claim every floor: Floor {
    if sketches.fit(floor) and is_true_of(notes, floor) { is_true_of(result, floor) }
  }

  // If the notes have no mistake, a square is settled just when its row's sequence forces it.
  claim if has_no_mistake(sketches, notes) {
    every spot: Spot {
      every thing: Thing {
        if notes.has_spot(spot) {
          (result.at(spot) == thing) == is_forced(
            column_offers(sketches, notes).line(:left, spot.row),
            sketches.line(:left, spot.row),
            spot.column,
            thing,
          )
        }
      }
    }
  }

  rows = narrow_rows(sketches, notes)
  Grid.filled_by(notes.size(), spot => only_choice(rows[spot.row][spot.column]))
}

fn narrow_rows(sketches: Sketches, notes: Notes) -> List<List<Choices>> {
  require notes.size() == sketches.size()
  claim result.size == sketches.size() and every row in result { row.size == sketches.size() }
  claim every floor: Floor {
    if sketches.fit(floor) and is_true_of(notes, floor) {
      every row in 0..floor.size() { is_among(floor.line(:left, row), result[row]) }
    }
  }

  offers = column_offers(sketches, notes)
  List.filled_by(notes.size(), row => narrow(offers.line(:left, row), sketches.line(:left, row)))
}

fn only_choice(choices: Choices) -> Thing? {
  first = try choices.first()
  if choices.all(choice => choice == first) { first } else { none }
}

// Deduces from a blank floor until there's nothing more to learn. It never guesses.
pub fn solve(sketches: Sketches) -> Notes {
  claim result.size() == sketches.size()
  claim every floor: Floor {
    if sketches.fit(floor) { is_true_of(result, floor) }
  }

  // Wherever a player's reasoning runs out, they already know all that this finds.
  claim every other: Notes {
    if is_dead_end(sketches, other) { is_part_of(result, other) }
  }

  var notes = blank_notes(sketches.size())

  // Each round that learns anything settles at least one square.
  for _ in 0..sketches.size() * sketches.size() {
    invariant every floor: Floor {
      if sketches.fit(floor) { is_true_of(notes, floor) }
    }

    invariant every other: Notes {
      if is_dead_end(sketches, other) { is_part_of(notes, other) }
    }

    prove every other: Notes {
      if is_dead_end(sketches, other) {
        is_part_of(deduce(sketches, notes), deduce(sketches, other))
      }
    } by {
      knowing_more_never_hurts(sketches, notes, other)
    }

    next = deduce(sketches, notes)
    if next == notes { break }
    notes = next
  }

  notes
}

spec fn has_no_mistake(sketches: Sketches, notes: Notes) -> Bool {
  notes.size() == sketches.size()
    and any floor: Floor { sketches.fit(floor) and is_true_of(notes, floor) }
}

// The notes are right so far, but nothing new can be deduced from them.
pub spec fn is_dead_end(sketches: Sketches, notes: Notes) -> Bool {
  has_no_mistake(sketches, notes) and is_part_of(deduce(sketches, notes), notes)
}

proof fn knowing_more_never_hurts(sketches: Sketches, fewer: Notes, more: Notes) {
  require is_part_of(fewer, more) and has_no_mistake(sketches, more)
  claim is_part_of(deduce(sketches, fewer), deduce(sketches, more))

  spec (wide, tight) = (narrow_rows(sketches, fewer), narrow_rows(sketches, more))
  prove every row in 0..sketches.size() { is_within(tight[row], wide[row]) } by {
    rows_only_narrow(sketches, fewer, more, row)
  }

  prove every row in 0..sketches.size() {
    every column in 0..sketches.size() { not tight[row][column].is_empty() }
  }

  prove every row in 0..sketches.size() {
    every column in 0..sketches.size() {
      only_choice(wide[row][column]) is none
        or only_choice(wide[row][column]) == only_choice(tight[row][column])
    }
  } by {
    only_choice_stays(tight[row][column], wide[row][column])
  }
}

proof fn only_choice_stays(tight: Choices, wide: Choices) {
  require not tight.is_empty() and every thing: Thing {
    if tight.has(thing) { wide.has(thing) }
  }

  claim only_choice(wide) is none or only_choice(wide) == only_choice(tight)
}

proof fn rows_only_narrow(sketches: Sketches, fewer: Notes, more: Notes, row: Size) {
  require is_part_of(fewer, more) and row < more.size() == sketches.size()
  claim is_within(narrow_rows(sketches, more)[row], narrow_rows(sketches, fewer)[row])

  prove every column in 0..sketches.size() {
    is_within(narrow_column(sketches, more, column), narrow_column(sketches, fewer, column))
  } by {
    narrowing_keeps_order(
      more.line(:door, column).map(choices_for),
      fewer.line(:door, column).map(choices_for),
      sketches.line(:door, column),
    )
  }

  narrowing_keeps_order(
    column_offers(sketches, more).line(:left, row),
    column_offers(sketches, fewer).line(:left, row),
    sketches.line(:left, row),
  )
}
