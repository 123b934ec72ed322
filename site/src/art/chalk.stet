// Her chalk on a row, whether it's a hint's or was asked for, and the frames round a hint's
// squares.
import browser
import ../rules/chalk { Chalk }
import ../rules/grid { Spot }
import ../rules/hints { Hint }
import ../rules/narrow { Choices }
import ../rules/notes { Notes }
import ./layout { corner_for, floor_point, square_corners, square_side }
import ./pen { Pen, outline, polygon, stroke }
import ./treasure { draw_thing }

pub fn draw_frames(pen: Pen, hint: Hint, notes: Notes) {
  match hint {
    :mistake(spot) | :wrong_marks(spot) =>
      outline(pen, frame(notes.size(), spot), "rgb(255 60 60 / 0.18)", "#ff5252", 6.0)
    :row(matched) => for find in matched.finds {
      if notes.at(find.spot) != find.thing {
        stroke(pen, frame(notes.size(), find.spot), "#ffd75e", 5.0)
      }
    }
  }
}

pub fn draw_chalk(pen: Pen, chalk: Chalk, notes: Notes) {
  for column, offer in chalk.offers {
    spot = Spot { row: chalk.row, column }
    if notes.at(spot) is none { draw_offer(pen, notes.size(), spot, offer) }
  }
}

// Small pictures of what a column could leave in a square, two to a line.
fn draw_offer(pen: Pen, size: Size, spot: Spot, offer: Choices) {
  for thing in offer {
    center = corner_for(size, spot, thing)
    draw_thing(pen, thing, center, (if thing == :empty { 0.55 } else { 0.36 }) * square_side(size))
  }
}

fn frame(size: Size, spot: Spot) -> Text {
  polygon(square_corners(size, spot, 5.0).map(((across, down)) => floor_point(size, across, down)))
}
