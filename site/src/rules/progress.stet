// How far the player has got in each cave. This is what the browser saves.
import json { Json }
import ./caves { Cave }
import ./grid { Grid }
import ./notes { Notes }
import ./slide { Thing }

type HoardNumber = u32 where it >= 1

// The hoard that's being worked on in one cave. All of those before it have been restored.
pub data Attempt {
  number: HoardNumber = 1,
  rows: List<List<Thing?>> = [],
  hints: u32 = 0,
  is_restored: Bool = false,
}

// Saved rows can be missing or of the wrong size, and any square that they lack is undecided.
pub fn Attempt.notes(self, size: Size) -> Notes {
  claim result.size() == size

  Grid.filled_by(size, spot => try (try @rows.get(spot.row)).get(spot.column))
}

// A save has no room for a higher number than the largest u32, so that hoard is a cave's last.
pub fn Attempt.next(self) -> Attempt? { Attempt { number: try @number.checked_add(1) } }

pub data Progress { cave: Cave = :nook, attempts: Map<Cave, Attempt> = Map() }
Progress is Json

pub fn Progress.attempt(self, cave: Cave) -> Attempt { @attempts.get(cave) else Attempt {} }

// Does nothing if another tab has moved that cave on from this hoard in the meantime.
pub fn Progress.update(edit self, cave: Cave, number: Int, change: fn(edit Attempt)) {
  edit attempt = @attempts.get_or_insert(cave, Attempt {})
  if attempt.number == number { change(edit attempt) }
}

pub fn Progress.restored_count(self) -> Int {
  @attempts.values().sum(attempt => Int(attempt.number) - if attempt.is_restored { 0 } else { 1 })
}
