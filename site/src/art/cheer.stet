// The wave that runs across the floor, from the corner by the dragon, when a hoard is restored.
import browser
import math { pi }
import ../rules/grid { Spot }
import ./layout { Point }
import ./pen { Pen, at, fill, noise }

// How far the wave has passed over one square, from 0 to 1, when it's this far across the floor.
pub fn wave_at(spot: Spot, size: Size, progress: F64) -> F64 {
  distance = F64(spot.row + spot.column) / F64(2 * size)
  ((progress - 0.6 * distance) / 0.4).clamp(0.0, 1.0)
}

// A treasure hops as the wave goes by. This is its height, in squares.
pub fn hop(wave: F64) -> F64 { 0.22 * (pi * wave).sin() }

pub fn draw_sparkles(pen: Pen, center: Point, side: F64, wave: F64, seed: Int) {
  if wave == 0.0 or wave == 1.0 { return }
  for i in 0..5 {
    angle = 2.0 * pi * (F64(i) / 5.0 + noise(seed))
    reach = side * (0.3 + 0.5 * wave)
    spark = Point { x: center.x + reach * angle.cos(), y: center.y + reach * angle.sin() }
    at(pen, spark, scale: side / 100.0 * (pi * wave).sin(), turn: wave, () => {
      fill(pen, "M0-13Q1-1 13 0Q1 1 0 13Q-1 1-13 0Q-1-1 0-13Z", "#fff3b8")
    })
  }
}
