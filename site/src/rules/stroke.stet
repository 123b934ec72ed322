// One press on the floor, and the drag that may follow it.
import ./grid { Spot }
import ./marks { marks_where }
import ./notes { Notes }
import ./slide { Thing }
import ./work { Work }

// Putting only changes squares that are as its first one was. So dragging a run of gaps along a row
// leaves the row's treasures alone.
type Effect = put(replaces: Thing?, leaves: Thing?) | pencil(mark: Thing, is_added: Bool)

pub type Stroke { effect: Effect, reached: Spot }
  claim if @effect is :put(replaces, leaves) { replaces != leaves }

// Pressing a square that already has the chosen thing takes it back.
pub fn Stroke.new(notes: Notes, spot: Spot, chosen: Thing) -> Stroke {
  claim result.reached == spot
  claim result.effect is :put(replaces, leaves)
    and replaces == notes.at(spot)
    and leaves != notes.at(spot)
    and (leaves == chosen or (leaves is none and notes.at(spot) == chosen))

  replaces = notes.at(spot)
  Stroke {
    effect: :put(replaces, leaves: if replaces == chosen { none } else { chosen }),
    reached: spot,
  }
}

// Pencilling a mark that's already there rubs it out. No such stroke begins on a decided square.
pub fn Stroke.of_pencil(work: Work, spot: Spot, chosen: Thing) -> Stroke? {
  claim (result is none) == (work.notes.at(spot) is not none)
  claim if result is some(stroke) {
    stroke.reached == spot
      and stroke.effect == :pencil(mark: chosen, is_added: not work.marks.at(spot).has(chosen))
  }

  if work.notes.at(spot) is not none { return none }
  Stroke {
    effect: :pencil(mark: chosen, is_added: not work.marks.at(spot).has(chosen)),
    reached: spot,
  }
}

// A quick drag is reported only now and then, so this also covers the squares that it jumped.
pub fn Stroke.extend_to(edit self, edit work: Work, spot: Spot) {
  require work.notes.has_spot(@reached) and work.notes.has_spot(spot)
  claim terminates
  claim never panics
  claim identical(self, Stroke { ..old self, reached: spot })
  claim work.size() == old work.size()
  claim every square: Spot {
    if work.notes.has_spot(square) {
      is_painted(old work, work, square, @effect, is_on_way(square, old @reached, spot))
    }
  }

  // The pencil never decides a square, and deciding one never loses its marks.
  claim if @effect is :pencil(_, _) {
    work.notes == old work.notes
  } else {
    work.marks == old work.marks
  }

  loop {
    decreases (spot.row - @reached.row).abs() + (spot.column - @reached.column).abs()
    invariant work.size() == old work.size() and is_on_way(@reached, old @reached, spot)
    invariant every square: Spot {
      if work.notes.has_spot(square) {
        is_painted(
          old work,
          work,
          square,
          @effect,
          square != @reached and is_on_way(square, old @reached, @reached),
        )
      }
    }

    @effect.apply(edit work, @reached)
    if @reached == spot { return }
    @reached = Spot {
      row: toward(@reached.row, spot.row),
      column: toward(@reached.column, spot.column),
    }
  }
}

fn Effect.apply(self, edit work: Work, spot: Spot) {
  match self {
    :put(replaces, leaves) => if work.notes.at(spot) == replaces { work.set_note(spot, leaves) }
    :pencil(mark, is_added) => if work.notes.at(spot) is none {
      marks = work.marks.at(spot)
      work.set_marks(spot, marks_where(thing => if thing == mark {
        is_added
      } else {
        marks.has(thing)
      }))
    }
  }
}

// A square that a stroke has crossed is changed if it was as the first one was, or for the pencil,
// has that one mark changed if it's undecided. Nothing else about any square changes.
spec fn is_painted(before: Work, now: Work, spot: Spot, effect: Effect, is_crossed: Bool) -> Bool {
  (note, marks) = (before.notes.at(spot), before.marks.at(spot))
  match effect {
    :put(replaces, leaves) => now.marks.at(spot) == marks
      and now.notes.at(spot) == if is_crossed and note == replaces { leaves } else { note }
    :pencil(mark, is_added) => now.notes.at(spot) == note and every thing: Thing {
      now.marks.at(spot).has(thing)
        == if is_crossed and note is none and thing == mark { is_added } else { marks.has(thing) }
    }
  }
}

// The way between two spots goes diagonally until it's level with the second, and then straight.
spec fn is_on_way(spot: Spot, from: Spot, to: Spot) -> Bool {
  down = (spot.row - from.row).abs()
  across = (spot.column - from.column).abs()
  min(from.row, to.row) <= spot.row <= max(from.row, to.row)
    and min(from.column, to.column) <= spot.column <= max(from.column, to.column)
    and (down == across
      or (down < across and spot.row == to.row)
      or (across < down and spot.column == to.column))
}

fn toward(from: Size, to: Size) -> Size {
  if from < to { from + 1 } else if from > to { from - 1 } else { from }
}
