import random
import ./caves { Cave }
import ./notation { line_of, notes_of, puzzle_of }
import ./notes { blank_notes, floor_from, is_complete }
import ./work { blank_work }

fn find(row: Size, column: Size, thing: Thing) -> Find {
  Find { spot: Spot { row, column }, thing }
}

test "a hint matches a row's sequence against what the columns offer" {
  // The columns read "u", "o" and "guo". The last row reads "uo", and the third column is full.
  hint = hint_for(puzzle_of("..g .ou u.o"), notes_of("..g .ou ___"))
  expect hint == some(:row(RowMatch {
    row: 2,
    offers: ["u", ".", "o"].map(line_of),
    finds: [find(2, 0, :cup), find(2, 1, :empty), find(2, 2, :coin)],
  }))
}

test "on a blank floor, the hint is the first row that gives the most treasures" {
  expect hint_for(puzzle_of("..g .ou u.o"), blank_notes(3)) == some(:row(RowMatch {
    row: 1,
    offers: [".u", ".o", "u"].map(line_of),
    finds: [find(1, 0, :empty), find(1, 1, :coin), find(1, 2, :cup)],
  }))
}

test "a wrong treasure or a wrong gap comes before any other hint" {
  puzzle = puzzle_of("..g .ou u.o")
  expect hint_for(puzzle, notes_of("__g o__ ___")) == some(:mistake(Spot { row: 1, column: 0 }))
  expect hint_for(puzzle, notes_of("___ ___ __.")) == some(:mistake(Spot { row: 2, column: 2 }))
}

expect hint_for(puzzle_of("..g .ou u.o"), notes_of("..g .ou u.o")) is none

test "hints finish any hoard from any start, so no guess is ever needed" {
  (cave, number) = (each(Cave.all), each(1..=15))
  puzzle = cave.puzzle(number)
  var rng = random.new(number), work = blank_work(puzzle.size())

  // A third of the games start blank, and the rest have right and wrong squares here and there.
  for spot in work.notes.spots() {
    if rng.below(5) < number % 3 {
      work.set_note(
        spot,
        if rng.chance(0.8) { puzzle.hoard.at(spot) } else { Thing.all[rng.below(4)] },
      )
    }
  }

  while hint_for(puzzle, work.notes) is some(hint) { hint.carry_out(edit work) }
  expect is_complete(work.notes) and floor_from(work.notes) == puzzle.hoard
}
