// Short ways to say the things that every drawing does.
import browser
import math { tau }
import ./layout { Point }

pub type Pen = CanvasRenderingContext2D

pub const serif =
  `"Iowan Old Style", "Palatino Linotype", Palatino, Georgia, "Liberation Serif", serif`

// The most that a canvas has along one side.
const most_pixels = 4096

// Gives a wiped pen that draws sharply on this canvas, as if it were `units` wide.
pub fn pen_for(canvas: HTMLCanvasElement, units: F64) -> Pen? {
  pen = try canvas.get_context("2d")

  // Both sides of a very large canvas lose pixels alike, so that the drawing isn't stretched.
  longer_side = max(max(canvas.client_width, canvas.client_height), 1)
  density = min(window.device_pixel_ratio, F64(most_pixels) / F64(longer_side))
  width = pixels(canvas.client_width, density)
  height = pixels(canvas.client_height, density)
  if canvas.width != width or canvas.height != height {
    canvas.width = width
    canvas.height = height
  }

  pen.reset_transform()
  pen.clear_rect(0, 0, width, height)
  pen.scale(F64(width) / units, F64(width) / units)
  pen.line_cap = :round
  pen.line_join = :round
  pen
}

fn pixels(length: Int, density: F64) -> Int {
  (F64(length) * density).round().to_int_clamped(1, most_pixels)
}

// Draws with the origin moved to a point, and then puts the pen back as it was.
pub fn at(pen: Pen, point: Point, draw: fn(), scale: F64 = 1.0, turn: F64 = 0.0) {
  pen.save()
  pen.translate(point.x, point.y)
  pen.rotate(turn)
  pen.scale(scale, scale)
  draw()
  pen.restore()
}

// Shapes are written as SVG paths.
pub fn fill(pen: Pen, shape: Str, color: Str) {
  pen.fill_style = color
  pen.fill(Path2D(shape))
}

pub fn stroke(pen: Pen, shape: Str, color: Str, width: F64) {
  pen.stroke_style = color
  pen.line_width = width
  pen.stroke(Path2D(shape))
}

pub fn outline(pen: Pen, shape: Str, inside: Str, edge: Str, width: F64) {
  fill(pen, shape, inside)
  stroke(pen, shape, edge, width)
}

// Fills a shape with colors that run evenly from one point to another.
pub fn shade(pen: Pen, shape: Str, from: Point, to: Point, colors: [Str]) {
  gradient = pen.create_linear_gradient(from.x, from.y, to.x, to.y)
  for i, color in colors {
    gradient.add_color_stop(F64(i) / F64(colors.size - 1), color)
  }

  pen.fill_style = gradient
  pen.fill(Path2D(shape))
}

// A round light, whose color is written as its red, green and blue.
pub fn glow(pen: Pen, center: Point, radius: F64, rgb: Str, strength: F64) {
  gradient = pen.create_radial_gradient(center.x, center.y, 0, center.x, center.y, radius)
  gradient.add_color_stop(0, "rgb({rgb} / {strength})")
  gradient.add_color_stop(1, "rgb({rgb} / 0)")
  pen.fill_style = gradient
  pen.fill(Path2D(circle(center.x, center.y, radius)))
}

pub fn write(pen: Pen, text: Str, center: Point, style: Str, color: Str) {
  pen.font = "{style} {serif}"
  pen.text_align = :center
  pen.text_baseline = :middle
  pen.fill_style = color
  pen.fill_text(text, center.x, center.y)
}

pub fn oval(x: F64, y: F64, across: F64, down: F64) -> Text {
  "M{x - across} {y}a{across} {down} 0 1 0 {2.0 * across} 0a{across} {down} 0 1 0 {-2.0 * across} 0Z"
}

pub fn circle(x: F64, y: F64, radius: F64) -> Text { oval(x, y, radius, radius) }

pub fn segment(from: Point, to: Point) -> Text { "M{from.x} {from.y}L{to.x} {to.y}" }

pub fn polygon(corners: [Point]) -> Text {
  "M" + corners.map(corner => "{corner.x} {corner.y}").join("L") + "Z"
}

// A ragged circle, which is the same each time for the same seed.
pub fn blob(center: Point, radius: F64, seed: Int) -> Text {
  corners = 22
  polygon(List.filled_by(corners, i => {
    angle = tau * F64(i) / F64(corners)
    reach =
      radius * (0.94 + 0.07 * (3.0 * angle + F64(seed)).sin() + 0.11 * noise(seed * corners + i))
    Point { x: center.x + reach * angle.cos(), y: center.y + reach * angle.sin() }
  }))
}

// A number from 0 to 1 that looks random, but doesn't flicker from one frame to the next.
pub fn noise(seed: Int) -> F64 {
  wave = (F64(seed) * 12.9898 + 4.1).sin() * 43758.5453
  wave - wave.floor()
}
