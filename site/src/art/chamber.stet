// The cave's walls and its door, which stay still while the floor moves.
import browser
import ../words { column_name, row_name }
import ./layout { Point, floor_left, floor_point, floor_side, floor_top }
import ./pen { Pen, at, circle, fill, glow, noise, outline, shade, stroke, write }

const wall_left = floor_left - 20.0
const wall_top = floor_top - 66.0
const wall_right = floor_left + floor_side + 38.0
const wall_bottom = floor_top + floor_side + 40.0

pub fn draw_chamber(pen: Pen, size: Size) {
  draw_walls(pen)
  middle = floor_left + floor_side / 2.0
  at(pen, Point { x: middle, y: floor_top - 3.0 }, () => draw_door(pen))
  for x in [middle - 110.0, middle + 110.0] {
    at(pen, Point { x, y: floor_top - 30.0 }, () => draw_torch(pen))
  }

  for i in 0..size {
    line = floor_point(size, F64(i) + 0.5, F64(i) + 0.5)
    write(pen, row_name(i), Point { ..line, x: wall_right - 18.0 }, "bold 26px", "#cfc4e6")
    write(pen, column_name(i), Point { ..line, y: wall_bottom - 18.0 }, "bold 26px", "#cfc4e6")
  }
}

fn draw_walls(pen: Pen) {
  walls = "M{wall_left} {wall_top}H{wall_right}V{wall_bottom}H{wall_left}Z"
  outline(pen, walls, "#2b2340", "#2b2340", 10.0)

  // The back wall is three courses of stones, with every other course set off by half a stone.
  stone = (wall_right - wall_left) / 12.0
  for course in 0..3 {
    for i in 0..13 {
      start = wall_left + stone * (F64(i) - 0.5 * F64(course % 2))
      (left, right) = (max(start, wall_left) + 3.0, min(start + stone, wall_right) - 3.0)
      if left >= right { continue }
      color = "hsl(258 22% {27.0 + 8.0 * noise(course * 13 + i)}%)"
      outline(
        pen,
        "M{left} {wall_top + 3.0 + 21.0 * F64(course)}H{right}v15H{left}Z",
        color,
        color,
        3.0,
      )
    }
  }

  // The pit under the floor shows when the floor tilts.
  outline(
    pen,
    "M{floor_left} {floor_top}h{floor_side}v{floor_side}h{-floor_side}Z",
    "#0b0712",
    "#0b0712",
    5.0,
  )
}

fn draw_door(pen: Pen) {
  outline(pen, "M-52 0V-24C-52-76 52-76 52-24V0Z", "#6b5f86", "#1b1428", 3.0)
  door = "M-41 0V-23C-41-63 41-63 41-23V0Z"
  shade(pen, door, Point { x: 0.0, y: -55.0 }, Point { x: 0.0, y: 0.0 }, ["#a8672f", "#6d3d19"])
  stroke(pen, "{door}M0 0V-53M-21 0V-48M21 0V-48", "#34190a", 2.0)
  stroke(pen, "M-40-31H-16M40-31H16M-40-9H-16M40-9H16", "#27202e", 4.0)
  stroke(pen, circle(-8.0, -20.0, 4.0) + circle(8.0, -20.0, 4.0), "#f2c14e", 2.0)
}

fn draw_torch(pen: Pen) {
  glow(pen, Point { x: 0.0, y: -8.0 }, 46.0, "255 170 60", 0.5)
  outline(pen, "M-7 2H7L2 22H-2Z", "#5b3a1e", "#1b1428", 2.0)
  fill(pen, "M0 2C-14-2-9-14-2-19-1-23 0-26 2-29 4-20 16-4 0 2Z", "#ff8a2a")
  fill(pen, "M0 1C-7-2-4-9 1-15 2-9 8-3 0 1Z", "#ffe58a")
}
