import random
import ./caves { Cave }
import ./marks { marks_where }
import ./notation { line_of, puzzle_of, work_of }
import ./notes { floor_from, is_complete }
import ./work { blank_work }

fn find(row: Size, column: Size, thing: Thing) -> Find {
  Find { spot: Spot { row, column }, thing }
}

test "a hint matches a row's sequence against what the columns offer" {
  // The columns read "u", "o" and "guo". The last row reads "uo", and the third column is full.
  hint = hint_for(puzzle_of("..g .ou u.o"), work_of("..g .ou ___"))
  expect hint == some(:row(RowMatch {
    chalk: Chalk { row: 2, offers: ["u", ".", "o"].map(line_of) },
    finds: [find(2, 0, :cup), find(2, 1, :empty), find(2, 2, :coin)],
  }))
}

test "on a blank floor, the hint is the first row that gives the most treasures" {
  expect hint_for(puzzle_of("..g .ou u.o"), blank_work(3)) == some(:row(RowMatch {
    chalk: Chalk { row: 1, offers: [".u", ".o", "u"].map(line_of) },
    finds: [find(1, 0, :empty), find(1, 1, :coin), find(1, 2, :cup)],
  }))
}

test "a wrong treasure or a wrong gap comes before any other hint" {
  puzzle = puzzle_of("..g .ou u.o")
  expect hint_for(puzzle, work_of("__g o__ ___")) == some(:mistake(Spot { row: 1, column: 0 }))
  expect hint_for(puzzle, work_of("___ ___ __.")) == some(:mistake(Spot { row: 2, column: 2 }))
}

test "wrong marks come after wrong squares, along the rows, and hidden ones don't count" {
  puzzle = puzzle_of("..g .ou u.o")
  marks = "A1:o. B1:o C1:ou. A2:g"
  expect hint_for(puzzle, work_of("_._ ___ __.", marks: marks))
    == some(:mistake(Spot { row: 2, column: 2 }))
  expect hint_for(puzzle, work_of("_._ ___ ___", marks: marks))
    == some(:wrong_marks(Spot { row: 0, column: 2 }))
  expect hint_for(puzzle, work_of("_.g .__ ___", marks: marks))
    == hint_for(puzzle, work_of("_.g .__ ___"))
}

expect hint_for(puzzle_of("..g .ou u.o"), work_of("..g .ou u.o")) is none

test "hints finish any hoard from any start, so no guess is ever needed" {
  (cave, number) = (each(Cave.all), each(1..=15))
  puzzle = cave.puzzle(number)
  var rng = random.new(number), work = blank_work(puzzle.size())

  // A third of the games start blank, and the rest have right and wrong squares and marks.
  for spot in work.notes.spots() {
    if rng.below(5) < number % 3 {
      work.set_note(
        spot,
        if rng.chance(0.8) { puzzle.hoard.at(spot) } else { Thing.all[rng.below(4)] },
      )
    }
  }

  for spot in work.notes.spots() {
    if number % 3 > 0 { work.set_marks(spot, marks_where(_ => rng.chance(0.5))) }
  }

  while hint_for(puzzle, work) is some(hint) { hint.carry_out(edit work) }
  expect is_complete(work.notes) and floor_from(work.notes) == puzzle.hoard
}
