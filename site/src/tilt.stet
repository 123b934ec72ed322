// Trying out a reconstruction by tilting it. The notes themselves never move.
import ./art/lean { Lean }
import ./game
import ./motion
import ./rules/grid { Wall }
import ./rules/notes { floor_from }
import ./rules/trial { Trial }

// The wall that the player has asked for, and how far the floor has got.
pub var toward: Wall? = none
pub var lean = Lean {}

// The latest trial toward each wall.
var past_trials: List<Trial> = []

pub live trials = @past_trials.filter(trial => trial.sketches == game.puzzle.sketches)

// The trial that's on show, once everything has stopped sliding.
pub live result = @trials.first_where(trial => @toward == trial.wall and @lean.has_reached(@toward))

pub fn toggle(wall: Wall) {
  game.end_stroke()
  @toward = if @toward == wall { none } else { wall }
}

// Returns whether the floor was tilted.
pub fn level() -> ignorable Bool { @toward.take() is not none }

task level_after_a_change {
  restart on game.notes, game.puzzle

  level()
}

task move {
  run while not @lean.has_reached(@toward)

  var last_frame = await Window.next_frame()
  loop {
    seconds = await motion.next_step(edit last_frame)
    @lean = @lean.advanced(@toward, if motion.is_reduced { 1.0 } else { seconds })
    if @toward is some(wall) and @lean.has_reached(wall) { record_trial(wall) }
  }
}

fn record_trial(wall: Wall) {
  @past_trials.retain(trial => trial.wall != wall)
  @past_trials.push(Trial { sketches: game.puzzle.sketches, floor: floor_from(game.notes), wall })
}
