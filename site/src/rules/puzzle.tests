import ./grid { Grid }
import ./notation { floor_of, notes_of, puzzle_of }
import ./sketch { Clue }
import ./slide { Thing }

fn is_accepted(text: Str) -> Bool {
  Puzzle.of(floor_of(text), Sketches.of(floor_of(text))) is not none
}

expect is_accepted("..g .ou u.o")
expect is_accepted(".. ..")

test "a hoard is rejected if its treasures could lie on the other diagonal" {
  expect not is_accepted("o. .o")
  expect is_accepted("o. .g")
}

test "a hoard is rejected once smudges would let two treasures trade places" {
  hoard = floor_of("og ..")
  var sketches = Sketches.of(hoard)
  for column in 0..2 { sketches.set(:left, Spot { row: 0, column }, :smudged) }
  sketches.set(:door, Spot { row: 0, column: 0 }, :smudged)
  expect Puzzle.of(hoard, sketches) is none
}

test "a hoard is rejected with the sketches of another" {
  expect Puzzle.of(floor_of("o. .g"), Sketches.of(floor_of("g. .o"))) is none
}

test "only the hoard wins, whether or not its empty squares are marked" {
  puzzle = puzzle_of("..g .ou u.o")
  expect puzzle.is_solved_by(notes_of("__g _ou u_o"))
  expect not puzzle.is_solved_by(notes_of(".._ .ou u.o"))
  expect puzzle.is_solved_by(notes_of("..g .ou u.o"))
  expect not puzzle.is_solved_by(notes_of("o.g .ou u.o"))
}

test "no other small floor fits an accepted hoard's sketches" (
  things: [Thing; 4],
  burns: [Bool; 8],
) {
  hoard = Grid.filled_by(2, spot => things[2 * spot.row + spot.column])
  var sketches = Sketches.of(hoard)
  for i, spot in hoard.spots() {
    if burns[i] { sketches.set(:left, spot, :burnt) }
    if burns[4 + i] { sketches.set(:door, spot, :burnt) }
  }

  fitting = List.filled_by(256, code => code).count(code => {
    sketches.fit(
      Grid.filled_by(2, spot => Thing.all[(code >> (4 * spot.row + 2 * spot.column)) & 3])
    )
  })

  if Puzzle.of(hoard, sketches) is not none { expect fitting == 1 }
}
