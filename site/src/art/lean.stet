// How far a tilt has got. The floor sinks first, and then the treasures gather speed.
import ../rules/grid { Wall }

const seconds_to_tilt = 0.9
const seconds_to_level = 0.4

// `progress` goes from 0, when the floor is level, to 1, when everything has come to rest.
pub data Lean { wall: Wall = :left, progress: F64 = 0.0 }

pub fn Lean.has_reached(self, goal: Wall?) -> Bool {
  if goal is some(wall) { @wall == wall and @progress == 1.0 } else { @progress == 0.0 }
}

// Everything goes back to where it lay before the floor tilts the other way.
pub fn Lean.advanced(self, goal: Wall?, seconds: F64) -> Lean {
  if goal is some(wall) and (wall == @wall or @progress == 0.0) {
    return Lean { wall, progress: min(@progress + seconds / seconds_to_tilt, 1.0) }
  }

  Lean { ..self, progress: max(@progress - seconds / seconds_to_level, 0.0) }
}

// From 0 for a level floor to 1 for the steepest.
pub fn Lean.steepness(self) -> F64 {
  part = min(@progress / 0.4, 1.0)
  part * part * (3.0 - 2.0 * part)
}

// How many squares a treasure has slid by now, unless something has stopped it. They all move at
// one speed, so none can overtake another.
pub fn Lean.travel(self, size: Size) -> F64 {
  part = max(@progress - 0.2, 0.0) / 0.8
  F64(size) * part * part
}
