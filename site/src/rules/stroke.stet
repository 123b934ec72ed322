// One press on the floor, and the drag that may follow it.
import ./grid { Spot }
import ./notes { Notes }
import ./slide { Thing }

// A stroke only changes squares that are as its first one was. So dragging a run of gaps along a
// row leaves the row's treasures alone.
pub type Stroke { replaces: Thing?, leaves: Thing?, reached: Spot }
  claim @replaces != @leaves

// Pressing a square that already has the chosen thing takes it back.
pub fn Stroke.new(notes: Notes, spot: Spot, chosen: Thing) -> Stroke {
  claim result.reached == spot and result.replaces == notes.at(spot)
  claim result.leaves != notes.at(spot)
    and (result.leaves == chosen or (result.leaves is none and notes.at(spot) == chosen))

  replaces = notes.at(spot)
  Stroke { replaces, leaves: if replaces == chosen { none } else { chosen }, reached: spot }
}

// A quick drag is reported only now and then, so this also covers the squares that it jumped.
pub fn Stroke.extend_to(edit self, edit notes: Notes, spot: Spot) {
  require notes.has_spot(@reached) and notes.has_spot(spot)
  claim terminates
  claim never panics
  claim identical(self, Stroke { ..old self, reached: spot })
  claim is_painted(old notes, notes, old self, spot)

  loop {
    decreases (spot.row - @reached.row).abs() + (spot.column - @reached.column).abs()
    invariant notes.size() == old notes.size() and is_on_way(@reached, old @reached, spot)
    invariant every square: Spot {
      if notes.has_spot(square) {
        notes.at(square)
          == if square != @reached
              and is_on_way(square, old @reached, @reached)
              and (old notes).at(square) == @replaces {
                @leaves
              } else {
                (old notes).at(square)
              }
      }
    }

    if notes.at(@reached) == @replaces { notes.set(@reached, @leaves) }
    if @reached == spot { return }
    @reached = Spot {
      row: toward(@reached.row, spot.row),
      column: toward(@reached.column, spot.column),
    }
  }
}

// Each square on the way that's as the stroke's first was has been changed, and no other has.
spec fn is_painted(before: Notes, now: Notes, stroke: Stroke, to: Spot) -> Bool {
  now.size() == before.size() and every spot: Spot {
    if now.has_spot(spot) {
      now.at(spot)
        == if is_on_way(spot, stroke.reached, to) and before.at(spot) == stroke.replaces {
          stroke.leaves
        } else {
          before.at(spot)
        }
    }
  }
}

// The way between two spots goes diagonally until it's level with the second, and then straight.
spec fn is_on_way(spot: Spot, from: Spot, to: Spot) -> Bool {
  down = (spot.row - from.row).abs()
  across = (spot.column - from.column).abs()
  min(from.row, to.row) <= spot.row <= max(from.row, to.row)
    and min(from.column, to.column) <= spot.column <= max(from.column, to.column)
    and (down == across
      or (down < across and spot.row == to.row)
      or (across < down and spot.column == to.column))
}

fn toward(from: Size, to: Size) -> Size {
  if from < to { from + 1 } else if from > to { from - 1 } else { from }
}
