// One press on the floor, and the drag that may follow it.
import ./grid { Spot }
import ./notes { Notes }
import ./slide { Thing }

// A stroke only changes squares that are as its first one was. So dragging a run of gaps along a
// row leaves the row's treasures alone.
pub type Stroke { replaces: Thing?, leaves: Thing?, reached: Spot }

// Pressing a square that already has the chosen thing takes it back.
pub fn Stroke.new(notes: Notes, spot: Spot, chosen: Thing) -> Stroke {
  replaces = notes.at(spot)
  Stroke { replaces, leaves: if replaces == chosen { none } else { chosen }, reached: spot }
}

// A quick drag is reported only now and then, so this also covers the squares that it jumped.
pub fn Stroke.extend_to(edit self, edit notes: Notes, spot: Spot) {
  loop {
    if notes.at(@reached) == @replaces { notes.set(@reached, @leaves) }
    if @reached == spot { return }
    @reached = Spot {
      row: toward(@reached.row, spot.row),
      column: toward(@reached.column, spot.column),
    }
  }
}

fn toward(from: Size, to: Size) -> Size {
  if from < to { from + 1 } else if from > to { from - 1 } else { from }
}
