// The heap that the dragon sits on.
import browser
import ../rules/slide { treasures }
import ./layout { Point }
import ./pen { Pen, at, noise, outline, oval, shade }
import ./treasure { draw_thing }

const places_in_a_row = 9
const most_winnings = 2 * places_in_a_row

pub fn draw_pile(pen: Pen) {
  heap = "M14 408C44 364 110 330 205 328C300 330 366 364 396 408C300 422 110 422 14 408Z"
  shade(pen, heap, Point { x: 0.0, y: 330.0 }, Point { x: 0.0, y: 420.0 }, ["#f7c331", "#a8650f"])
  for coin in 0..70 {
    down = F64(coin) / 70.0
    spread = 95.0 + 85.0 * down
    center = Point {
      x: 205.0 + spread * (2.0 * ((0.618 * F64(coin)) % 1.0) - 1.0),
      y: 346.0 + 62.0 * down,
    }

    at(pen, center, turn: noise(coin) - 0.5, () => {
      outline(
        pen,
        oval(0.0, 0.0, 13.0, 6.0),
        "hsl(44 92% {50.0 + 22.0 * noise(coin + 70)}%)",
        "#8a520a",
        1.5,
      )
    })
  }
}

// Each restored hoard adds a treasure to the front of the heap, until there's no more room.
pub fn draw_winnings(pen: Pen, count: Int) {
  for i in reverse 0..min(count, most_winnings) {
    (row, place) = (F64(i / places_in_a_row), F64((4 + 4 * i) % places_in_a_row))
    center = Point { x: 45.0 + 40.0 * place + row * (20.0 - 5.0 * place), y: 398.0 - 22.0 * row }
    at(pen, center, turn: noise(i) - 0.5, () => {
      draw_thing(pen, treasures[(i + 1) % treasures.size], Point { x: 0.0, y: 0.0 }, 42.0)
    })
  }
}
