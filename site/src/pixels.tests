// Reads the board back from its canvases, at any size, in the notation of rules/notation.tests. The
// measurements are written out again here, so that a slip in art/layout.stet isn't shared.
import test_tabs { BrowserTab, TestColor, css }
import ./rules/grid { Wall, indexes }

// Points are in the board's own units, of which there are 1000 across it.
data Canvas { tab: BrowserTab, id: Text, scale: F64, size: Size }

// How many squares there are along one side of the floor that's on show.
pub fn floor_size(tab: BrowserTab) -> Size {
  F64(tab.count(css(".squares button"))).sqrt().to_int_clamped(1, 9)
}

fn canvas_of(tab: BrowserTab, id: Str) -> Canvas {
  Canvas { tab, id, scale: tab.bounding_box(css(id)).width / 1000.0, size: floor_size(tab) }
}

fn Canvas.color(self, x: F64, y: F64) -> TestColor {
  @tab.color_at(css(@id), x * @scale, y * @scale)
}

fn Canvas.on_floor(self, across: F64, down: F64) -> TestColor {
  side = 520.0 / F64(@size)
  @color(434.0 + across * side, 494.0 + down * side)
}

// The color near a sketch's clue. The offsets are in clues, right and down from its center.
fn Canvas.near_clue(self, wall: Wall, line: F64, depth: F64, right: F64, down: F64) -> TestColor {
  spacing = 316.0 / F64(@size)
  (along, away) = ((line + 0.5) * 520.0 / F64(@size), (depth + 0.5) * spacing)
  (x, y) = if wall == :left { (48.0 + away, 494.0 + along) } else { (434.0 + along, 76.0 + away) }
  @color(x + right * spacing, y + down * spacing)
}

fn Canvas.each_line(self, read_line: fn(F64) -> Text) -> List<Text> {
  List.filled_by(@size, line => read_line(F64(line)))
}

fn Canvas.each_place(self, read_place: fn(F64, F64) -> Text) -> Text {
  @each_line(line => @each_line(depth => read_place(line, depth)).join("")).join(" ")
}

pub fn color_at(tab: BrowserTab, x: F64, y: F64, canvas: Str = "#scene") -> TestColor {
  canvas_of(tab, canvas).color(x, y)
}

// Tells a treasure by its color, whether it's real or sketched.
fn letter_for_color(color: TestColor) -> Text {
  TestColor { r, g, b, .. } = color
  if r > 200 and g > 150 and b < 135 { return "o" }
  if r > 200 and g < 150 { return "g" }
  if b > 200 and r < b { "u" } else { "." }
}

// Each clue is read at a point that no line of ink crosses.
pub fn drawn_sketch(tab: BrowserTab, wall: Wall) -> Text {
  canvas = canvas_of(tab, "#backdrop")
  canvas.each_place((line, depth) => {
    color = canvas.near_clue(wall, line, depth, 0.134, -0.261)
    if color.r < 40 { "#" } else if color.r < 100 { "?" } else { letter_for_color(color) }
  })
}

// The treasures on the floor. When it's tilted, its squares shrink toward the wall.
pub fn drawn_floor(tab: BrowserTab, tilted: Wall? = none) -> Text {
  canvas = canvas_of(tab, "#scene")
  size = F64(canvas.size)
  canvas.each_place((row, column) => {
    (across, down) = (column + 0.5 - size / 2.0, row + 0.5 - size / 2.0)
    sunk = match tilted {
      none => 0.0
      some(:left) => 0.5 - across / size
      some(:door) => 0.5 - down / size
    }

    shrink = 1.0 + 0.13 * sunk
    letter_for_color(canvas.on_floor(size / 2.0 + across / shrink, size / 2.0 + down / shrink))
  })
}

// A sketch's seals, as `+` for a tick, `x` for a cross and `_` for none.
pub fn seals(tab: BrowserTab, wall: Wall) -> Text {
  canvas = canvas_of(tab, "#scene")
  letters = canvas.each_line(line => {
    along = (line + 0.5) * 520.0 / F64(canvas.size)
    color = if wall == :left {
      canvas.color(374.0, 494.0 + along)
    } else {
      canvas.color(420.0 + along, 416.0)
    }

    if color.r > 190 and color.g < 80 { return "x" }
    if color.g > 140 and color.r < 60 { "+" } else { "_" }
  })

  letters.join("")
}

// The rows of the left sketch that are shown as ones to press, as `>`.
pub fn arrowheads(tab: BrowserTab) -> Text {
  canvas = canvas_of(tab, "#backdrop")
  letters = canvas.each_line(line => {
    if canvas.color(375.0, 494.0 + (line + 0.5) * 520.0 / F64(canvas.size)).r < 100 {
      ">"
    } else {
      "_"
    }
  })

  letters.join("")
}

// The places in a sketch that are ringed in red, as `x`.
pub fn rings(tab: BrowserTab, wall: Wall) -> Text {
  canvas = canvas_of(tab, "#scene")
  canvas.each_place((line, depth) => {
    if canvas.near_clue(wall, line, depth, 0.34, -0.34).a > 100 { "x" } else { "_" }
  })
}

// What's chalked in each square of a row, with `.` for the cross that says it could be empty.
pub fn chalk(tab: BrowserTab, row: Size) -> List<Text> {
  canvas = canvas_of(tab, "#scene")
  canvas.each_line(column => {
    cross = if canvas.on_floor(column + 0.7, F64(row) + 0.7).g > 130 { "." } else { "" }
    cross
      + [(0.3, 0.3), (0.7, 0.3), (0.3, 0.63)]
        .map(
          ((across, down)) => letter_for_color(canvas.on_floor(column + across, F64(row) + down))
        )
        .filter(letter => letter != ".")
        .join("")
  })
}

// A pencil mark's slip of paper has a tint and a corner of its own.
const slips: List<(Text, TestColor, F64, F64)> = [
  ("o", TestColor { r: 243, g: 221, b: 155 }, 0.3, 0.3),
  ("g", TestColor { r: 245, g: 198, b: 203 }, 0.7, 0.3),
  ("u", TestColor { r: 195, g: 220, b: 243 }, 0.3, 0.7),
  (".", TestColor { r: 220, g: 217, b: 214 }, 0.7, 0.7),
]

// What's pencilled in each square of a row. A slip is read at a corner that its shape leaves bare.
pub fn drawn_marks(tab: BrowserTab, row: Size) -> List<Text> {
  canvas = canvas_of(tab, "#scene")
  canvas.each_line(column => {
    var letters = ""
    for (letter, paper, across, down) in slips {
      TestColor { r, g, b, .. } = canvas.on_floor(column + across - 0.14, F64(row) + down + 0.13)
      if (r - paper.r).abs() + (g - paper.g).abs() + (b - paper.b).abs() < 20 {
        letters.add(letter)
      }
    }

    letters
  })
}

// Whether there's only stone and shadow round the slips of each square in a row.
pub fn has_bare_edges(tab: BrowserTab, row: Size) -> Bool {
  canvas = canvas_of(tab, "#scene")
  indexes(canvas.size).all(column => {
    [(0.06, 0.3), (0.7, 0.06), (0.94, 0.7), (0.3, 0.94)].all(((across, down)) => {
      canvas.on_floor(F64(column) + across, F64(row) + down).g < 110
    })
  })
}

// The frames round the squares, as `+` for a gold one, `x` for a red one and `_` for none.
pub fn frames(tab: BrowserTab) -> Text {
  canvas = canvas_of(tab, "#scene")
  canvas.each_place((row, column) => {
    color = canvas.on_floor(column + 5.0 * F64(canvas.size) / 520.0, row + 0.5)
    if color.r < 200 { "_" } else if color.g > 150 { "+" } else { "x" }
  })
}

// Where a point in the board's own units is, in pixels from the board's corner.
pub fn on_board(tab: BrowserTab, x: F64, y: F64) -> (F64, F64) {
  scale = tab.bounding_box(css(".board")).width / 1000.0
  (x * scale, y * scale)
}

// The middle of a row of the left sketch, counting from 1.
pub fn middle_of_row(tab: BrowserTab, row: Int) -> (F64, F64) {
  size = F64(floor_size(tab))
  on_board(tab, 206.0, 494.0 + (F64(row) - 0.5) * 520.0 / size)
}
