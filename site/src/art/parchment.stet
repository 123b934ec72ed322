// The two sketches, each on its own sheet.
import browser
import ../rules/grid { Wall }
import ../rules/sketch { Clue, Sketches }
import ./layout { Point, clue_center, clue_spacing, sketch_point }
import ./pen { Pen, at, blob, circle, fill, noise, outline, polygon, segment, shade, stroke, write }
import ./treasure { ink, sketch_thing }

data Sheet { title: Str, title_at: Point, from: Point, to: Point }

fn sheet_for(wall: Wall) -> Sheet {
  match wall {
    :left => Sheet {
      title: "← After it slid left",
      title_at: Point { x: 200.0, y: 464.0 },
      from: Point { x: layout.left_sheet_from, y: 434.0 },
      to: Point { x: layout.left_sheet_to, y: 1036.0 },
    }
    :door => Sheet {
      title: "↑ After it slid to the door",
      title_at: Point { x: 694.0, y: 33.0 },
      from: Point { x: 414.0, y: 6.0 },
      to: Point { x: 976.0, y: 412.0 },
    }
  }
}

pub fn draw_sketch(pen: Pen, sketches: Sketches, wall: Wall, lit_line: Size?) {
  sheet = sheet_for(wall)
  draw_paper(pen, sheet)
  write(pen, sheet.title, sheet.title_at, "italic 600 30px", ink)
  if lit_line is some(line) {
    fill(pen, band(sketches.size(), wall, line), "rgb(255 255 255 / 0.5)")
  }

  draw_ruling(pen, sketches.size(), wall)
  burn(pen, burn_centers(sketches, wall), clue_spacing(sketches.size()))
  for line in 0..sketches.size() {
    for depth, clue in sketches.line(wall, line) {
      center = clue_center(sketches.size(), wall, line, depth)
      draw_clue(pen, clue, center, clue_spacing(sketches.size()), line * 9 + depth)
    }
  }
}

// A row that can be pressed is outlined like a button, with an arrowhead toward its squares.
pub fn outline_row(pen: Pen, size: Size, row: Size) {
  (left, right) = (layout.left_sheet_from + 12.0, layout.left_sheet_to - 5.0)
  top = sketch_point(size, :left, F64(row), 0.0).y + 4.0
  bottom = sketch_point(size, :left, F64(row + 1), 0.0).y - 4.0
  edge = "M{left + 12.0} {top}H{right - 12.0}q12 0 12 12V{bottom - 12.0}q0 12-12 12"
    + "H{left + 12.0}q-12 0-12-12V{top + 12.0}q0-12 12-12Z"
  stroke(pen, edge, "rgb(120 80 30 / 0.75)", 2.5)
  fill(pen, "M{right - 16.0} {(top + bottom) / 2.0 - 12.0}l12 12-12 12Z", ink)
}

fn draw_paper(pen: Pen, sheet: Sheet) {
  edge = torn_edge(sheet.from, sheet.to)
  at(pen, Point { x: 3.0, y: 7.0 }, () => fill(pen, edge, "rgb(0 0 0 / 0.4)"))
  shade(pen, edge, sheet.from, sheet.to, ["#ecd9ab", "#f6e9c6", "#e6cf9c"])
  pen.save()
  pen.clip(Path2D(edge))
  for width in [36.0, 22.0, 10.0, 3.0] { stroke(pen, edge, "rgb(140 90 30 / 0.1)", width) }
  pen.restore()
}

fn torn_edge(from: Point, to: Point) -> Text {
  corners = [from, Point { x: to.x, y: from.y }, to, Point { x: from.x, y: to.y }]
  steps = 24
  polygon(List.filled_by(4 * steps, i => {
    (start, end) = (corners[i / steps], corners[(i / steps + 1) % 4])
    part = F64(i % steps) / F64(steps)
    Point {
      x: start.x + (end.x - start.x) * part + 5.0 * (noise(i) - 0.5),
      y: start.y + (end.y - start.y) * part + 5.0 * (noise(i + 200) - 0.5),
    }
  }))
}

fn band(size: Size, wall: Wall, line: Size) -> Text {
  corners = [(line, 0), (line + 1, 0), (line + 1, size), (line, size)]
  polygon(corners.map(((along, away)) => sketch_point(size, wall, F64(along), F64(away))))
}

// Faint rules keep the lines apart, and a hatched one stands for the wall.
fn draw_ruling(pen: Pen, size: Size, wall: Wall) {
  for line in 0..=size {
    rule = segment(
      sketch_point(size, wall, F64(line), 0.0),
      sketch_point(size, wall, F64(line), F64(size)),
    )
    stroke(pen, rule, "rgb(120 80 30 / 0.3)", 1.5)
  }

  face = -3.0 / clue_spacing(size)
  back = -16.0 / clue_spacing(size)
  stroke(
    pen,
    segment(sketch_point(size, wall, 0.0, face), sketch_point(size, wall, F64(size), face)),
    ink,
    3.5,
  )
  strokes = 40
  step = F64(size) / F64(strokes)
  for i in 0..strokes {
    hatch = segment(
      sketch_point(size, wall, F64(i) * step, face),
      sketch_point(size, wall, F64(i + 1) * step, back),
    )
    stroke(pen, hatch, ink, 1.5)
  }
}

// How far each ring of a burn reaches, from the faintest scorching in to the hole.
const burn_rings: List<(F64, Text)> = [
  (0.6, "rgb(150 90 25 / 0.22)"),
  (0.52, "#7a4416"),
  (0.45, "#e0701c"),
  (0.42, "#1a1016"),
]

// Each ring goes round all the burns before the next does, so that neighbors merge into one hole.
fn burn(pen: Pen, centers: [Point], side: F64) {
  for (reach, color) in burn_rings {
    for i, center in centers { fill(pen, blob(center, reach * side, i), color) }
  }
}

fn burn_centers(sketches: Sketches, wall: Wall) -> List<Point> {
  var centers = List<Point>()
  for line in 0..sketches.size() {
    clues = sketches.line(wall, line)
    for depth, clue in clues {
      if clue != :burnt { continue }
      centers.push(clue_center(clues.size, wall, line, depth))
      if clues.get(depth + 1) == some(:burnt) {
        centers.push(sketch_point(clues.size, wall, F64(line) + 0.5, F64(depth) + 1.0))
      }
    }
  }

  centers
}

// One clue by itself, for a legend.
pub fn draw_lone_clue(pen: Pen, clue: Clue, center: Point, side: F64) {
  if clue == :burnt { burn(pen, [center], side) } else { draw_clue(pen, clue, center, side, 0) }
}

// Burns aren't drawn here, since a line's burns make one hole together.
fn draw_clue(pen: Pen, clue: Clue, center: Point, side: F64, seed: Int) {
  match clue {
    :clear(thing) => sketch_thing(pen, thing, center, side, 0.24 * (noise(seed) - 0.5))
    :smudged => draw_smudge(pen, center, side, seed)
    :burnt => {}
  }
}

fn draw_smudge(pen: Pen, center: Point, side: F64, seed: Int) {
  fill(pen, blob(center, 0.47 * side, seed + 1), "rgb(84 66 104 / 0.3)")
  outline(pen, blob(center, 0.36 * side, seed), "#544268", "#544268", 0.06 * side)
  write(pen, "?", Point { ..center, y: center.y + 0.03 * side }, "bold {0.56 * side}px", "#f3e5c0")
}
