// A hoard and its sketches, which can only be paired if the sketches give the hoard away.
import ./deduce { is_dead_end, solve }
import ./grid { Spot }
import ./notes { Notes, floor_from, is_complete }
import ./sketch { Sketches }
import ./slide { Floor }

// Only the rules can see the hoard, so no view or drawing can give it away.
pub type Puzzle { internal readonly hoard: Floor, pub readonly sketches: Sketches }
  // Both sketches are true pictures of this one hoard.
  claim @sketches.fit(@hoard)
  // No other floor fits them.
  claim every floor: Floor {
    if @sketches.fit(floor) { floor == @hoard }
  }
  // Reasoning never runs out while a square is undecided, so nobody has to guess.
  claim every notes: Notes {
    if is_dead_end(@sketches, notes) { is_complete(notes) }
  }

// Rejects a hoard unless reasoning alone recovers all of it from the sketches.
pub fn Puzzle.of(take hoard: Floor, take sketches: Sketches) -> Puzzle? {
  claim if result is some(puzzle) { puzzle.hoard == hoard and puzzle.sketches == sketches }

  if not sketches.fit(hoard) or not is_complete(solve(sketches)) { return none }
  Puzzle { hoard, sketches }
}

pub fn Puzzle.size(self) -> Size { @hoard.size() }

// A player wins by fitting the sketches, so nobody is ever asked to know more than they show.
pub fn Puzzle.is_solved_by(self, notes: Notes) -> Bool {
  claim result == (floor_from(notes) == @hoard)

  @sketches.fit(floor_from(notes))
}

// If two different things in a hoard traded places, a sketch would visibly contradict it.
pub proof fn every_trade_shows(puzzle: Puzzle, traded: Floor, a: Spot, b: Spot) {
  require puzzle.hoard.has_spot(a) and puzzle.hoard.has_spot(b) and traded.size() == puzzle.size()
  require puzzle.hoard.at(a) != puzzle.hoard.at(b)
  require traded.at(a) == puzzle.hoard.at(b) and traded.at(b) == puzzle.hoard.at(a)
  claim not puzzle.sketches.fit(traded)
}
