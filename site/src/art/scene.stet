// The floor with its pencil marks, her chalk and her frames, and the seals and rings that a tilt
// leaves on the sketches.
import browser
import ../rules/chalk { Chalk }
import ../rules/grid { Grid }
import ../rules/hints { Hint }
import ../rules/marks { Marks }
import ../rules/notes { floor_from }
import ../rules/trial { Trial }
import ./chalk as chalk_art { draw_chalk, draw_frames }
import ./pen { Pen }
import ./seals { draw_seals, ring_clashes }
import ./slab { Slab }
import ./slips { draw_marks }

pub data Scene { slab: Slab, marks: Grid<Marks>, trials: List<Trial>, framed: Hint?, chalk: Chalk? }

pub fn Scene.draw(self, pen: Pen) {
  @slab.draw(pen)
  if @slab.lean.has_reached(none) { @draw_marks_and_advice(pen) }
  for trial in @trials {
    draw_seals(pen, trial, floor_from(@slab.notes))
    if @slab.lean.has_reached(trial.wall) { ring_clashes(pen, trial) }
  }
}

fn Scene.draw_marks_and_advice(self, pen: Pen) {
  for spot in @marks.spots() {
    if @chalk?.row != spot.row { draw_marks(pen, @marks.size(), spot, @marks.at(spot)) }
  }

  if @chalk is some(chalk) { draw_chalk(pen, chalk, @slab.notes) }
  if @framed is some(hint) { draw_frames(pen, hint, @slab.notes) }
}
