// Where everything is on the board. The floor is at the bottom right, and each sketch lies beyond
// its own wall, so that its lines continue the floor's.
import ../rules/grid { Spot, Wall }
import ../rules/slide { Thing }

// The board is drawn in these units, whatever size it's shown at.
pub const width = 1000.0
pub const height = 1060.0

pub const floor_left = 434.0
pub const floor_top = 494.0
pub const floor_side = 520.0

// How far across the board the left sketch's paper reaches.
pub const left_sheet_from = 10.0
pub const left_sheet_to = 392.0

// A sketch's lines are shorter than the floor's, since their treasures are packed together.
pub const sketch_length = 316.0

pub data Point { x: F64, y: F64 }

pub fn square_side(size: Size) -> F64 { floor_side / F64(size) }

// The point that's this many squares across and down the floor.
pub fn floor_point(size: Size, across: F64, down: F64) -> Point {
  Point { x: floor_left + across * square_side(size), y: floor_top + down * square_side(size) }
}

// A thing that a square could hold is chalked or pencilled in the same corner every time, so that
// it can't be taken for something that's been put down.
pub fn corner_for(size: Size, spot: Spot, thing: Thing) -> Point {
  (across, down) = match thing {
    :coin => (0.3, 0.3)
    :gem => (0.7, 0.3)
    :cup => (0.3, 0.7)
    :empty => (0.7, 0.7)
  }

  floor_point(size, F64(spot.column) + across, F64(spot.row) + down)
}

pub fn clue_spacing(size: Size) -> F64 { sketch_length / F64(size) }

// The point in a sketch that's this many lines along its wall, and this many clues away from it.
pub fn sketch_point(size: Size, wall: Wall, along: F64, away: F64) -> Point {
  on_floor = floor_point(size, along, along)
  match wall {
    :left => Point { x: 48.0 + away * clue_spacing(size), y: on_floor.y }
    :door => Point { x: on_floor.x, y: 76.0 + away * clue_spacing(size) }
  }
}

pub fn clue_center(size: Size, wall: Wall, line: Size, depth: Size) -> Point {
  sketch_point(size, wall, F64(line) + 0.5, F64(depth) + 0.5)
}

// A line's seal is on the edge of its sheet that's next to the floor.
pub fn seal_center(size: Size, wall: Wall, line: Size) -> Point {
  sketch_point(size, wall, F64(line) + 0.5, F64(size) + 24.0 / clue_spacing(size))
}

// The corners of a square of the floor, drawn in by some units, in squares across and down.
pub fn square_corners(size: Size, spot: Spot, inset: F64) -> List<(F64, F64)> {
  near = inset / square_side(size)
  far = 1.0 - near
  [(near, near), (far, near), (far, far), (near, far)].map(((across, down)) => {
    (F64(spot.column) + across, F64(spot.row) + down)
  })
}
