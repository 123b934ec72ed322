// The floor's flagstones, and what's been put on them.
import browser
import ../rules/grid { Spot, Wall }
import ../rules/notes { Notes }
import ./layout { Point, floor_point, square_center, square_side }
import ./pen { Pen, noise, outline, polygon }
import ./treasure { draw_thing }

pub fn draw_slab(pen: Pen, notes: Notes, pointed: Spot?) {
  size = notes.size()
  for spot in notes.spots() {
    color = "hsl(254 20% {lightness(spot, pointed)}%)"
    outline(pen, flagstone(size, spot), color, color, 10.0)
  }

  for spot in notes.spots() {
    thing = notes.at(spot) else continue
    draw_thing(pen, thing, square_center(size, spot), 0.8 * square_side(size))
  }
}

fn flagstone(size: Size, spot: Spot) -> Text {
  near = 7.0 / square_side(size)
  far = 1.0 - near
  polygon([(near, near), (far, near), (far, far), (near, far)].map(((across, down)) => {
    floor_point(size, F64(spot.column) + across, F64(spot.row) + down)
  }))
}

// The row and the column that are pointed at are lit, to lead the eye to their sketches.
fn lightness(spot: Spot, pointed: Spot?) -> F64 {
  lit_lines = Wall.all.count(
    wall => pointed is some(other) and wall.line_through(other) == wall.line_through(spot)
  )
  26.0
    + 2.5 * F64((spot.row + spot.column) % 2)
    + 2.0 * noise(spot.row * 9 + spot.column)
    + 6.0 * F64(lit_lines)
}
