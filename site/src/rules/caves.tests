import crc
import ./notation { sketch_text, text_of }
import ./pinned { first_pictures }
import ./sketch { Clue }

fn show(cave: Cave, number: Int) -> List<Text> {
  puzzle = cave.puzzle(number)
  [text_of(puzzle.hoard), sketch_text(puzzle.sketches, :left), sketch_text(puzzle.sketches, :door)]
}

// Saved games name a hoard by its number, so a change here would put their notes on another hoard.
test "numbered hoards stay as they are" {
  cave = each(Cave.all)
  first = first_pictures(cave)
  expect show(cave, 1) == [first.hoard, first.left, first.door]
  expect show(:nook, 2) == ["g.. ou. .uo", "g.. ou. ?o.", "go. uu. o.."]
}

// This covers the hoards and both sketches of a cave's first thirty, a few later ones and its last.
fn checksum(cave: Cave) -> u32 {
  numbers = List.filled_by(30, index => index + 1) + [100, 1_000, 65_537, 4_294_967_295]
  crc.crc32(0, numbers.flat_map(number => show(cave, number)).join("/"))
}

test checksum {
  :nook  => 3007687787
  :den   => 1907385642
  :vault => 2613408469
  :hall  => 2508229815
  :abyss => 3314458827
}

fn sketch_lines(puzzle: Puzzle) -> List<List<Clue>> {
  Wall.all.flat_map(
    wall => List.filled_by(puzzle.size(), index => puzzle.sketches.line(wall, index))
  )
}

test "a hoard has its cave's size, treasures and damage" {
  (cave, number) = (each(Cave.all), each(1..=12))
  puzzle = cave.puzzle(number)
  expect puzzle.size() == cave.size
  expect puzzle.hoard.rows.sum(row => row.count(thing => thing != :empty)) == cave.treasure_count
  expect sketch_lines(puzzle).sum(clues => clues.count(clue => clue == :smudged)) == cave.smudges
  expect sketch_lines(puzzle).count(clues => clues.has(:burnt)) == cave.burns
}

// This works on text, and shares no code with the sliding and fitting that the proofs are about.
fn contradicts(line: [u8], sketch: [u8]) -> Bool {
  pile = line.filter(letter => letter != '.')
  any depth in 0..sketch.size {
    match sketch[depth] {
      '#' => false
      '?' => depth >= pile.size
      else => sketch[depth] != (pile.get(depth) else '.')
    }
  }
}

fn shows_a_change(squares: [u8], left: [Str], door: [Str]) -> Bool {
  size = left.size
  any i in 0..size {
    contradicts(squares[i * size..(i + 1) * size], left[i])
      or contradicts(List.filled_by(size, row => squares[row * size + i]), door[i])
  }
}

test "no two things can trade places unseen" {
  (cave, number) = (each(Cave.all), each(1..=4))
  [hoard, left_sketch, door_sketch] = show(cave, number) else panic("there are three pictures")
  (left, door) = (left_sketch.split(' ').list(), door_sketch.split(' ').list())
  var squares = hoard.bytes.filter(letter => letter != ' ')
  expect not shows_a_change(squares, left, door)
  for a in 0..squares.size {
    for b in 0..a {
      squares.swap(a, b)
      expect shows_a_change(squares, left, door) == (squares[a] != squares[b])
      squares.swap(a, b)
    }
  }
}
