// How far the player has got in each cave, and the moves that change that. This is what the browser
// saves.
import json { Json }
import ./caves { Cave, Stage }
import ./grid { Grid }
import ./marks { Marks, no_marks }
import ./notes { Notes }
import ./slide { Thing }
import ./work { Work }

type HoardNumber = u32 where it >= 1

// The hoard that's being worked on in one cave. All of those before it have been restored.
pub data Attempt {
  number: HoardNumber = 1,
  rows: List<List<Thing?>> = [],
  marks: List<List<Marks>> = [],
  hints: u32 = 0,
  is_restored: Bool = false,
}

// Saved rows can be missing or of the wrong size. Each square has what was saved for it, if
// anything was.
spec fn is_read_from<T: Equal>(grid: Grid<T>, saved: [List<T>], missing: T) -> Bool {
  every row in 0..grid.size() {
    every column in 0..grid.size() {
      grid.rows[row][column]
        == if row < saved.size and column < saved[row].size { saved[row][column] } else { missing }
    }
  }
}

fn grid_from<T: Copy>(saved: [List<T>], size: Size, missing: T) -> Grid<T> {
  Grid.filled_by(size, spot => saved.get(spot.row)?.get(spot.column) else missing)
}

// Any square that the save lacks is undecided.
pub fn Attempt.notes(self, size: Size) -> Notes {
  claim result.size() == size and is_read_from(result, @rows, none)

  grid_from(@rows, size, none)
}

// Any square that the saved marks lack has none, as in a save from before there were marks.
pub fn Attempt.marks_grid(self, size: Size) -> Grid<Marks> {
  claim result.size() == size and is_read_from(result, @marks, no_marks)

  grid_from(@marks, size, no_marks)
}

pub fn Attempt.work(self, cave: Cave) -> Work {
  claim result.notes == @notes(cave.size) and result.marks == @marks_grid(cave.size)

  Work(@notes(cave.size), @marks_grid(cave.size))
}

// A save has no room for a higher number than the largest u32, so that hoard is a cave's last.
pub fn Attempt.is_last(self) -> Bool { @number == u32.max_value() }

// Whether the saved floor fits the sketches, whatever the saved `is_restored` says.
spec fn is_won(stage: Stage, attempt: Attempt) -> Bool {
  stage.puzzle.is_solved_by(attempt.notes(stage.cave.size))
}

pub type Move = enter(Cave) | change_floor(from: Work, to: Work) | take_hint(on: Work) | go_on

pub type Progress { pub readonly cave: Cave = :nook, attempts: Map<Cave, Attempt> = Map() }
pub Progress is Json

pub fn Progress.new() -> Progress { Progress {} }

pub fn Progress.attempt(self, cave: Cave) -> Attempt { @attempts.get(cave) else Attempt {} }

// Makes a move at the stage that a tab is showing, and returns whether it was made.
pub fn Progress.play(edit self, stage: Stage, move: Move) -> Bool {
  spec before = (old self).attempt(stage.cave)
  spec is_hint_elsewhere = move is :take_hint(_) and stage.cave != old @cave
  spec changed = if is_hint_elsewhere { none } else { before.after(stage, move) }
  claim never panics
  claim result == (move is :enter(_) or changed is not none)
  claim @attempt(stage.cave) == (changed else before)
  claim @cave == if move is :enter(other) { other } else { old @cave }

  // A restored hoard stays as it is until the player goes on, and no other hoard can be left.
  claim if is_won(stage, before) and move != :go_on { @attempt(stage.cave) == before }
  claim if not is_won(stage, before) { @attempt(stage.cave).number == before.number }

  // The next hoard begins with no rows and no marks, which Attempt.work reads as a bare floor.
  claim if result and move == :go_on {
    @attempt(stage.cave).rows.is_empty() and @attempt(stage.cave).marks.is_empty()
  }

  // A hint is only counted if it's for the floor that the player then sees.
  claim if @attempt(stage.cave).hints > before.hints {
    @cave == stage.cave and move == :take_hint(on: @attempt(stage.cave).work(stage.cave))
  }

  // Play in one cave leaves the others alone.
  claim every other: Cave {
    other == stage.cave or @attempt(other) == (old self).attempt(other)
  }

  if move is :enter(other) {
    @cave = other
    return true
  }

  // Another tab has left this cave, so the hint would never be seen.
  if move is :take_hint(_) and stage.cave != @cave { return false }
  @attempts[stage.cave] = @attempt(stage.cave).after(stage, move) else return false
  true
}

// A tab may have missed another's saves, so a move is dropped if it's for a hoard or a floor that
// has gone.
fn Attempt.after(self, stage: Stage, move: Move) -> Attempt? {
  spec size = stage.cave.size
  claim (result is not none)
    == (@number == stage.number and match move {
      :enter(_) => false
      :change_floor(from, to) =>
        not is_won(stage, self) and from == @work(stage.cave) and to.size() == size
      :take_hint(on) => not is_won(stage, self) and on == @work(stage.cave)
      :go_on => is_won(stage, self) and @number < u32.max_value()
    })

  claim if result is some(now) {
    match move {
      :enter(_) => false
      :change_floor(_, to) => now.rows == to.notes.rows
        and now.marks == to.marks.rows
        and now.is_restored == stage.puzzle.is_solved_by(to.notes)
        and (now.number, now.hints) == (@number, @hints)
      :take_hint(_) => now.hints == min(@hints + 1, u32.max_value())
        and now == Attempt { ..self, hints: now.hints }
      :go_on => now.number == @number + 1 and now == Attempt { number: now.number }
    }
  }

  // A floor reads back just as it was given, with its hidden marks.
  claim if result is some(now) and move is :change_floor(_, to) { now.work(stage.cave) == to }

  // Marks alone never restore a hoard.
  claim if result is some(now) and move is :change_floor(from, to) and from.notes == to.notes {
    not is_won(stage, now) and not now.is_restored
  }

  if @number != stage.number { return none }
  work = @work(stage.cave)
  is_solved = stage.puzzle.is_solved_by(work.notes)
  match move {
    :change_floor(from, to)
      if not is_solved and from == work and to.size() == work.size() => Attempt {
        ..self,
        rows: to.notes.rows,
        marks: to.marks.rows,
        is_restored: stage.puzzle.is_solved_by(to.notes),
      }
    :take_hint(on) if not is_solved and on == work => Attempt {
      ..self,
      hints: @hints.saturating_add(1),
    }
    :go_on if is_solved and not @is_last() => Attempt { number: @number + 1 }
    else => none
  }
}

pub fn Progress.restored_count(self) -> Int {
  @attempts.values().sum(attempt => Int(attempt.number) - if attempt.is_restored { 0 } else { 1 })
}
