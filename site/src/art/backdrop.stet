// The sketches and the walls. They have a canvas of their own, so a tilt needn't paint them again.
import browser
import ../rules/sketch { Sketches }
import ./chamber { draw_chamber }
import ./parchment { draw_sketch, outline_row }
import ./pen { Pen }

pub data Backdrop {
  sketches: Sketches,
  lit_row: Size?,
  lit_column: Size?,
  rows_to_press: List<Size>,
}

pub fn Backdrop.draw(self, pen: Pen) {
  draw_sketch(pen, @sketches, :left, @lit_row)
  for row in @rows_to_press { outline_row(pen, @sketches.size(), row) }
  draw_sketch(pen, @sketches, :door, @lit_column)
  draw_chamber(pen, @sketches.size())
}
