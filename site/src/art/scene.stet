// The floor, and the marks that tilts and hints leave on the board.
import browser
import ../rules/hints { Hint }
import ../rules/notes { floor_from }
import ../rules/trial { Trial }
import ./chalk { draw_hint }
import ./pen { Pen }
import ./seals { draw_seals, ring_clashes }
import ./slab { Slab }

pub data Scene { slab: Slab, trials: List<Trial>, hint: Hint? }

pub fn Scene.draw(self, pen: Pen) {
  @slab.draw(pen)
  if @hint is some(hint) and @slab.lean.has_reached(none) { draw_hint(pen, hint, @slab.notes) }
  for trial in @trials {
    draw_seals(pen, trial, floor_from(@slab.notes))
    if @slab.lean.has_reached(trial.wall) { ring_clashes(pen, trial) }
  }
}
