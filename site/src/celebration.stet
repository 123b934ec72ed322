// The floor turns to gold when its hoard is restored.
import ./game
import ./motion

const seconds_to_cheer = 1.6

var played = 0.0

// How far the wave has run, from 0 to 1.
pub live progress = if game.is_restored { @played } else { 0.0 }

task play {
  run while game.is_restored
  restart on game.cave, game.number

  @played = if motion.is_reduced { 1.0 } else { 0.0 }
  var last_frame = await Window.next_frame()
  while @played < 1.0 {
    seconds = await motion.next_step(edit last_frame)
    @played = min(@played + seconds / seconds_to_cheer, 1.0)
  }
}
