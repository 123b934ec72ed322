// The dragon in her corner of the board, watching the game.
import ./advice
import ./art/dragon { Dragon, dragon_width }
import ./art/dragon_head { Mood }
import ./art/layout { Point }
import ./game
import ./motion
import ./picture { Picture }
import ./squares
import ./tilt

// She moves slowly, so painting her on every frame would only drain a battery.
const poses_a_second = 24.0

fn mood() -> Mood {
  if game.is_restored { return :delighted }
  if tilt.result is some(trial) and not trial.wrong_lines().is_empty() { return :cross }
  match advice.showing.topic {
    :hint(:mistake(_) | :wrong_marks(_)) => :cross
    :hint(:row(_)) | :asked_chalk(_) => :thoughtful
    :nothing | :answer(_) => :content
  }
}

fn gaze() -> Point {
  spot = squares.pointed else return Point { x: 0.6, y: 0.0 }
  last = F64(game.cave.size - 1)
  Point { x: 1.4 * F64(spot.column) / last - 0.4, y: F64(spot.row) / last }
}

pub view Corner() {
  var seconds = 0.0

  task fidget {
    run while not motion.is_reduced

    loop {
      @seconds = (await Window.next_frame() / 1000.0 * poses_a_second).floor() / poses_a_second
    }
  }

  <Picture
    id="dragon"
    data-mood={mood().name}
    style.width="{100.0 * dragon_width / layout.width}%"
    subject={:dragon(Dragon {
      mood: mood(),
      seconds: @seconds,
      gaze: gaze(),
      winnings: game.restored_count,
    })}
  />
}
