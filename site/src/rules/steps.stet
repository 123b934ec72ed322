// The steps that one tab can undo and redo in each cave. They aren't saved.
import extra/undo { History }
import ./caves { Cave }
import ./progress { Progress }
import ./work { Work }

// A cave's steps, with the number of their hoard and the floor that they've led to.
pub data Trail { number: Int, floor: Work, history: History<Work> }

pub type Steps { trails: Map<Cave, Trail> = Map() }

pub fn Steps.new() -> Steps { Steps {} }

pub fn Steps.history(self, cave: Cave) -> History<Work> {
  trail = @trails.get(cave) else return History<Work>.new()
  trail.history
}

pub fn Steps.keep(edit self, cave: Cave, take trail: Trail) {
  claim every other: Cave {
    other == cave or identical(@trails.get(other), (old @trails).get(other))
  }

  @trails[cave] = trail
}

// Ends the steps that would bring in another hoard's work, or erase what another tab has done.
pub fn Steps.catch_up(edit self, progress: Progress) {
  // A cave's steps stay, untouched, exactly if its saved hoard and floor are as they left them.
  claim every cave, trail in @trails { identical((old @trails).get(cave), some(trail)) }
  claim every cave, trail in old @trails {
    @trails.has(cave)
      == (progress.attempt(cave).number == trail.number
        and progress.attempt(cave).work(cave) == trail.floor)
  }

  // This compares the work by its two parts, for the proof's sake. Inside this closure the prover
  // doesn't know that the grids get built, so it can't show that Attempt.work may pair them.
  @trails.retain((cave, trail) => {
    saved = progress.attempt(cave)
    saved.number == trail.number
      and saved.notes(cave.size) == trail.floor.notes
      and saved.marks_grid(cave.size) == trail.floor.marks
  })
}
