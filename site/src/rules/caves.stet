// The caves, and how each one's numbered hoards are made.
import random { Rng }
import ./grid { Grid, Spot, Wall }
import ./puzzle { Puzzle }
import ./sketch { Sketches }
import ./slide { Floor, Thing, treasures, treasures_in }

pub table Cave | title: Str | size: Size | treasure_count: Size | smudges: Size | burns: Size {
  nook         | "Nook"     | 3          | 5                    | 1             | 0
  den          | "Den"      | 4          | 9                    | 4             | 0
  vault        | "Vault"    | 5          | 15                   | 7             | 2
  hall         | "Hall"     | 6          | 22                   | 11            | 4
  abyss        | "Abyss"    | 7          | 31                   | 16            | 6
}

// One numbered hoard of a cave. A puzzle is slow to make, so this keeps it beside the cave and the
// number that it's made from.
pub type Stage { pub readonly cave: Cave, pub readonly number: Int, pub readonly puzzle: Puzzle }
  claim @puzzle.size() == @cave.size

pub fn Stage.new(cave: Cave, number: Int) -> Stage {
  Stage { cave, number, puzzle: cave.puzzle(number) }
}

// A cave and a number always give the same puzzle, so only the number needs saving.
pub fn Cave.puzzle(self, number: Int) -> Puzzle {
  var rng = random.stream(number, @size)
  loop {
    if @try_puzzle(edit rng) is some(puzzle) { return puzzle }
  }
}

// Scatters a hoard, and damages its sketches as much as the cave calls for. Gives none if the hoard
// is dull, or can't be recovered with that much hidden.
fn Cave.try_puzzle(self, edit rng: Rng) -> Puzzle? {
  hoard = @scatter(edit rng)
  if not is_lively(hoard) { return none }
  whole = try Puzzle.of(hoard, Sketches.of(hoard))
  burnt = try damage(whole, possible_burns(hoard, edit rng), @burns, edit rng)
  damage(burnt, possible_smudges(burnt.sketches), @smudges, edit rng)
}

fn Cave.scatter(self, edit rng: Rng) -> Floor {
  var things = List.filled(@size * @size, Thing.empty)
  for i in 0..@treasure_count { things[i] = treasures[rng.below(treasures.size)] }
  rng.shuffle(edit things)
  Grid.filled_by(@size, spot => things[spot.row * @size + spot.column])
}

// Every kind of treasure turns up, and no line is bare.
fn is_lively(hoard: Floor) -> Bool {
  treasures.all(treasure => hoard.rows.any(row => row.has(treasure)))
    and Wall.all.all(wall => every index in 0..hoard.size() {
      not treasures_in(hoard.line(wall, index)).is_empty()
    })
}

// A burn takes a line from this depth to its far end, and a smudge covers just one place.
type Harm = burn | smudge
data Damage { harm: Harm, wall: Wall, line: Size, depth: Size }

// One burn for each line, which hides up to two of its treasures but never the first.
fn possible_burns(hoard: Floor, edit rng: Rng) -> List<Damage> {
  var burns = List<Damage>()
  for wall in Wall.all {
    for line in 0..hoard.size() {
      depth = treasures_in(hoard.line(wall, line)).size - rng.below(3)
      if 1 <= depth < hoard.size() { burns.push(Damage { harm: :burn, wall, line, depth }) }
    }
  }

  burns
}

fn possible_smudges(sketches: Sketches) -> List<Damage> {
  var smudges = List<Damage>()
  for wall in Wall.all {
    for line in 0..sketches.size() {
      for depth, clue in sketches.line(wall, line) {
        if clue is :clear(thing) and thing != :empty {
          smudges.push(Damage { harm: :smudge, wall, line, depth })
        }
      }
    }
  }

  smudges
}

// Does `count` of the possible damages, passing over any that would lose the hoard.
fn damage(take puzzle: Puzzle, take possible: List<Damage>, count: Size, edit rng: Rng) -> Puzzle? {
  rng.shuffle(edit possible)
  var done = 0
  for next in possible {
    if done == count { break }
    puzzle = next.done_to(puzzle) else continue
    done += 1
  }

  if done == count { puzzle } else { none }
}

fn Damage.done_to(self, puzzle: Puzzle) -> Puzzle? {
  var sketches = copy puzzle.sketches
  match @harm {
    :smudge => sketches.set(@wall, @wall.spot(@line, @depth), :smudged)
    :burn => for depth in @depth..sketches.size() {
      sketches.set(@wall, @wall.spot(@line, depth), :burnt)
    }
  }

  Puzzle.of(copy puzzle.hoard, sketches)
}
