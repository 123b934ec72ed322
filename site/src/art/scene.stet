// The whole board, drawn from one value.
import browser
import ../rules/grid { Wall }
import ../rules/notes { floor_from }
import ../rules/sketch { Sketches }
import ../rules/trial { Trial }
import ./chamber { draw_chamber }
import ./parchment { draw_sketch }
import ./pen { Pen }
import ./seals { draw_seals, ring_clashes }
import ./slab { Slab }

// The hoard itself is left out, so no drawing can give it away.
pub data Scene { sketches: Sketches, slab: Slab, trials: List<Trial> }

pub fn Scene.draw(self, pen: Pen) {
  for wall in Wall.all {
    draw_sketch(pen, @sketches, wall, @slab.pointed.map(spot => wall.line_through(spot)))
  }

  draw_chamber(pen, @sketches.size())
  @slab.draw(pen)
  for trial in @trials {
    draw_seals(pen, trial, floor_from(@slab.notes))
    if @slab.lean.has_reached(trial.wall) { ring_clashes(pen, trial) }
  }
}
