// What a tilt found, drawn on its sketch.
import browser
import ../rules/slide { Floor }
import ../rules/trial { Trial }
import ./layout { clue_center, clue_spacing, seal_center }
import ./pen { Pen, at, circle, outline, stroke }

// Each line that hasn't changed since the tilt gets a wax seal, with a tick or a cross.
pub fn draw_seals(pen: Pen, trial: Trial, floor: Floor) {
  for line in 0..floor.size() {
    matches = trial.verdict(floor, line) else continue
    at(pen, seal_center(floor.size(), trial.wall, line), () => {
      outline(
        pen,
        circle(0.0, 0.0, 19.0),
        if matches { "#1f9d55" } else { "#d62f2f" },
        "#1b1428",
        3.0,
      )
      stroke(pen, if matches { "M-9 1L-3 8 9-7" } else { "M-7-7L7 7M7-7L-7 7" }, "white", 4.5)
    })
  }
}

pub fn ring_clashes(pen: Pen, trial: Trial) {
  size = trial.floor.size()
  for line in 0..size {
    for depth in trial.clashes(line) {
      center = clue_center(size, trial.wall, line, depth)
      stroke(pen, circle(center.x, center.y, 0.48 * clue_spacing(size)), "#c81e1e", 3.5)
    }
  }
}
