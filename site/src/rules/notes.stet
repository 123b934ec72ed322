// What a player, or the solver, has decided about each square so far.
import ./grid { Grid, Spot }
import ./slide { Floor, Thing }

// A square is none until it's decided, which isn't the same as deciding that it's empty.
pub type Notes = Grid<Thing?>

pub fn blank_notes(size: Size) -> Notes { Grid<Thing?>.filled_by(size, _ => none) }

// The floor that the notes describe, with nothing on the undecided squares.
pub fn floor_from(notes: Notes) -> Floor {
  claim is_true_of(notes, result)
  claim every spot: Spot {
    if notes.has_spot(spot) and notes.at(spot) is none { result.at(spot) == :empty }
  }

  Grid.filled_by(notes.size(), spot => notes.at(spot) else :empty)
}

pub fn is_complete(notes: Notes) -> Bool {
  notes.rows.all(row => row.all(note => note is not none))
}

pub fn has_undecided(notes: Notes, row: Size) -> Bool { notes.rows[row].any(note => note is none) }

// All that's been decided is true of this floor.
pub spec fn is_true_of(notes: Notes, floor: Floor) -> Bool {
  notes.size() == floor.size() and every row in 0..notes.size() {
    every column in 0..notes.size() {
      if notes.rows[row][column] is some(thing) { floor.rows[row][column] == thing }
    }
  }
}

// Every square that's decided in `fewer` is decided in the same way in `more`.
pub spec fn is_part_of(fewer: Notes, more: Notes) -> Bool {
  fewer.size() == more.size() and every row in 0..fewer.size() {
    every column in 0..fewer.size() {
      fewer.rows[row][column] is none or fewer.rows[row][column] == more.rows[row][column]
    }
  }
}
