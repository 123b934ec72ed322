// One press on the floor, and the drag that may follow it.
import ./grid { Spot }
import ./notes { Notes }
import ./slide { Thing }
import ./work { Work }

// A stroke only changes squares that are as its first one was. So dragging a run of gaps along a
// row leaves the row's treasures alone.
pub type Stroke { replaces: Thing?, leaves: Thing?, reached: Spot }
  claim @replaces != @leaves

// Pressing a square that already has the chosen thing takes it back.
pub fn Stroke.new(notes: Notes, spot: Spot, chosen: Thing) -> Stroke {
  claim result.reached == spot and result.replaces == notes.at(spot)
  claim result.leaves != notes.at(spot)
    and (result.leaves == chosen or (result.leaves is none and notes.at(spot) == chosen))

  replaces = notes.at(spot)
  Stroke { replaces, leaves: if replaces == chosen { none } else { chosen }, reached: spot }
}

// A quick drag is reported only now and then, so this also covers the squares that it jumped.
pub fn Stroke.extend_to(edit self, edit work: Work, spot: Spot) {
  require work.notes.has_spot(@reached) and work.notes.has_spot(spot)
  claim terminates
  claim never panics
  claim identical(self, Stroke { ..old self, reached: spot })
  claim is_painted(old work.notes, work.notes, old self, spot) and work.marks == old work.marks

  loop {
    decreases (spot.row - @reached.row).abs() + (spot.column - @reached.column).abs()
    invariant work.marks == old work.marks and is_on_way(@reached, old @reached, spot)
    invariant every square: Spot {
      if work.notes.has_spot(square) {
        work.notes.at(square)
          == if square != @reached
              and is_on_way(square, old @reached, @reached)
              and (old work).notes.at(square) == @replaces {
                @leaves
              } else {
                (old work).notes.at(square)
              }
      }
    }

    if work.notes.at(@reached) == @replaces { work.set_note(@reached, @leaves) }
    if @reached == spot { return }
    @reached = Spot {
      row: toward(@reached.row, spot.row),
      column: toward(@reached.column, spot.column),
    }
  }
}

// Each square on the way that's as the stroke's first was has been changed, and no other has.
spec fn is_painted(before: Notes, now: Notes, stroke: Stroke, to: Spot) -> Bool {
  now.size() == before.size() and every spot: Spot {
    if now.has_spot(spot) {
      now.at(spot)
        == if is_on_way(spot, stroke.reached, to) and before.at(spot) == stroke.replaces {
          stroke.leaves
        } else {
          before.at(spot)
        }
    }
  }
}

// The way between two spots goes diagonally until it's level with the second, and then straight.
spec fn is_on_way(spot: Spot, from: Spot, to: Spot) -> Bool {
  down = (spot.row - from.row).abs()
  across = (spot.column - from.column).abs()
  min(from.row, to.row) <= spot.row <= max(from.row, to.row)
    and min(from.column, to.column) <= spot.column <= max(from.column, to.column)
    and (down == across
      or (down < across and spot.row == to.row)
      or (across < down and spot.column == to.column))
}

fn toward(from: Size, to: Size) -> Size {
  if from < to { from + 1 } else if from > to { from - 1 } else { from }
}
