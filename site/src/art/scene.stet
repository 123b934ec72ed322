// The whole board, drawn from one value.
import browser
import ../rules/grid { Spot, Wall }
import ../rules/notes { Notes }
import ../rules/sketch { Sketches }
import ./chamber { draw_chamber }
import ./parchment { draw_sketch }
import ./pen { Pen }
import ./slab { draw_slab }

// The hoard itself is left out, so no drawing can give it away.
pub data Scene { sketches: Sketches, notes: Notes, pointed: Spot? }

pub fn Scene.draw(self, pen: Pen) {
  for wall in Wall.all {
    draw_sketch(pen, @sketches, wall, @pointed.map(spot => wall.line_through(spot)))
  }

  draw_chamber(pen, @notes.size())
  draw_slab(pen, @notes, @pointed)
}
