// The whole board, drawn from one value.
import browser
import ../rules/grid { Wall }
import ../rules/hints { Hint }
import ../rules/notes { floor_from }
import ../rules/sketch { Sketches }
import ../rules/trial { Trial }
import ./chalk { draw_hint }
import ./chamber { draw_chamber }
import ./parchment { draw_sketch }
import ./pen { Pen }
import ./seals { draw_seals, ring_clashes }
import ./slab { Slab }

// The hoard itself is left out, so no drawing can give it away.
pub data Scene { sketches: Sketches, slab: Slab, trials: List<Trial>, hint: Hint? }

pub fn Scene.draw(self, pen: Pen) {
  for wall in Wall.all { draw_sketch(pen, @sketches, wall, @lit_line(wall)) }

  draw_chamber(pen, @sketches.size())
  @slab.draw(pen)
  if @hint is some(hint) and @slab.lean.has_reached(none) { draw_hint(pen, hint, @slab.notes) }
  for trial in @trials {
    draw_seals(pen, trial, floor_from(@slab.notes))
    if @slab.lean.has_reached(trial.wall) { ring_clashes(pen, trial) }
  }
}

fn Scene.lit_line(self, wall: Wall) -> Size? {
  if wall == :left and @hint is some(:row(matched)) { return matched.row }
  @slab.pointed.map(spot => wall.line_through(spot))
}
