// The floor's flagstones, and what's been put on them.
import browser
import ../rules/grid { Spot, Wall }
import ../rules/notes { Notes, floor_from }
import ../rules/slide { Thing, gaps_before }
import ./cheer { draw_sparkles, hop, wave_at }
import ./layout { Point, floor_point, square_corners, square_side }
import ./lean { Lean }
import ./pen { Pen, fill, noise, outline, oval, polygon }
import ./treasure { draw_thing }

// How much farther from the eye the floor's lower edge is, at its steepest.
const deepest_sink = 0.13

// `cheer` is how far the wave that greets a restored hoard has run, from 0 to 1.
pub data Slab { notes: Notes, lean: Lean, pointed: Spot?, cheer: F64 }

pub fn Slab.draw(self, pen: Pen) {
  for spot in @notes.spots() {
    color = @color_of(spot)
    outline(pen, @flagstone(spot), color, color, 10.0)
  }

  for spot in @notes.spots() {
    if @notes.at(spot) is some(thing) { @draw_note(pen, spot, thing) }
  }
}

fn Slab.draw_note(self, pen: Pen, spot: Spot, thing: Thing) {
  (across, down) = @position_of(spot)
  center = @project(across, down)
  side = 0.8 * square_side(@notes.size()) * @scale_at(across, down)
  wave = wave_at(spot, @notes.size(), @cheer)
  if thing == :empty {
    // A chalk cross fades while treasures slide over it, and for good once the hoard is restored.
    pen.global_alpha = (1.0 - @lean.steepness()) * (1.0 - wave)
    draw_thing(pen, thing, center, side)
    pen.global_alpha = 1.0
  } else {
    fill(pen, oval(center.x, center.y + 0.42 * side, 0.36 * side, 0.09 * side), "rgb(0 0 0 / 0.3)")
    draw_thing(pen, thing, @project(across, down - hop(wave)), side)
    draw_sparkles(pen, center, side, wave, spot.row * 9 + spot.column)
  }
}

// Where the thing that belongs on a square has slid to, in squares across and down.
fn Slab.position_of(self, spot: Spot) -> (F64, F64) {
  (across, down) = (F64(spot.column) + 0.5, F64(spot.row) + 0.5)
  if @notes.at(spot) == some(:empty) { return (across, down) }
  wall = @lean.wall
  line = floor_from(@notes).line(wall, wall.line_through(spot))
  slid = min(F64(gaps_before(line, wall.depth_of(spot))), @lean.travel(line.size))
  if wall == :left { (across - slid, down) } else { (across, down - slid) }
}

// The floor is hinged at its far edge, so things look smaller the nearer they are to the wall.
fn Slab.scale_at(self, across: F64, down: F64) -> F64 {
  from_wall = if @lean.wall == :left { across } else { down }
  1.0 / (1.0 + deepest_sink * @lean.steepness() * (1.0 - from_wall / F64(@notes.size())))
}

fn Slab.project(self, across: F64, down: F64) -> Point {
  middle = F64(@notes.size()) / 2.0
  scale = @scale_at(across, down)
  floor_point(@notes.size(), middle + (across - middle) * scale, middle + (down - middle) * scale)
}

fn Slab.flagstone(self, spot: Spot) -> Text {
  polygon(square_corners(@notes.size(), spot, 7.0).map(((across, down)) => @project(across, down)))
}

fn Slab.color_of(self, spot: Spot) -> Text {
  wave = wave_at(spot, @notes.size(), @cheer)
  "hsl({254.0 + 144.0 * wave} {20.0 + 42.0 * wave}% {@lightness(spot) + 8.0 * wave}%)"
}

// The row and the column that are pointed at are lit, to lead the eye to their sketches.
fn Slab.lightness(self, spot: Spot) -> F64 {
  stone = 26.0 + 2.5 * F64((spot.row + spot.column) % 2) + 2.0 * noise(spot.row * 9 + spot.column)
  shadow = 90.0 * (1.0 - @scale_at(F64(spot.column), F64(spot.row)))
  lit_lines = Wall.all.count(wall => {
    @pointed is some(pointed) and wall.line_through(pointed) == wall.line_through(spot)
  })

  stone - shadow + 6.0 * F64(lit_lines)
}
