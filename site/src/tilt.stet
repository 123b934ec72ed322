// Trying out a reconstruction by tilting it. The player's floor is in the save, and nothing here
// can write to that, so the notes themselves never move.
import ./art/lean { Lean }
import ./game
import ./motion
import ./rules/grid { Wall }
import ./rules/notes { floor_from }
import ./rules/slide { Thing, gaps_before }
import ./rules/trial { Trial }
import ./sound

// The wall that the player has asked for, and how far the floor has got.
pub var toward: Wall? = none
pub var lean = Lean {}

// The latest trial toward each wall.
var past_trials: List<Trial> = []

pub live trials = @past_trials.filter(trial => trial.sketches == game.puzzle.sketches)

// The trial that's on show, once everything has stopped sliding.
pub live result = @trials.first_where(trial => @toward == trial.wall and @lean.has_reached(@toward))

pub fn toggle(wall: Wall) {
  claim never uses Storage.set

  game.close_step()
  @toward = if @toward == wall { none } else { wall }
}

// Returns whether the floor was tilted.
pub fn level() -> ignorable Bool {
  claim never uses Storage.set

  @toward.take() is not none
}

task level_after_a_change {
  restart on game.work, game.puzzle

  claim never uses Storage.set

  level()
}

task move {
  run while not @lean.has_reached(@toward)

  claim never uses Storage.set

  var last_frame = await Window.next_frame()
  loop {
    seconds = await motion.next_step(edit last_frame)
    before =
      replace(edit @lean, @lean.advanced(@toward, if motion.is_reduced { 1.0 } else { seconds }))
    play_landings(before)
  }
}

// Each kind of treasure that has come to rest since the last frame clinks once.
fn play_landings(before: Lean) {
  floor = floor_from(game.notes)
  var landed = Set<Thing>()
  for index in 0..floor.size() {
    line = floor.line(@lean.wall, index)
    for depth, thing in line {
      distance = F64(gaps_before(line, depth))
      if thing != :empty and before.travel(line.size) < distance <= @lean.travel(line.size) {
        landed.add(thing)
      }
    }
  }

  for thing in landed { sound.clink(thing) }
}

// This doesn't wait for `move`, which has nothing to do if the floor is changed and tilted again
// before it has begun to level.
task record_trial {
  run while @toward is not none and @lean.has_reached(@toward)

  claim never uses Storage.set

  wall = @lean.wall
  @past_trials.retain(trial => trial.wall != wall)
  @past_trials.push(Trial { sketches: game.puzzle.sketches, floor: floor_from(game.notes), wall })
}
