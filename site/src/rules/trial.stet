// What tilting a reconstruction shows about it.
import ./grid { Wall, indexes }
import ./sketch { Sketches, slides_into }
import ./slide { Floor, slide }

// A floor as it lay when it was tilted toward a wall, and the sketches that it was held against.
pub data Trial { sketches: Sketches, floor: Floor, wall: Wall }
  where floor.size() == sketches.size()

// In order, with none listed twice.
spec fn is_rising(numbers: [Size]) -> Bool {
  every later in 0..numbers.size {
    every earlier in 0..later { numbers[earlier] < numbers[later] }
  }
}

// The places in a line's sketch that the slid line disagrees with.
pub fn Trial.clashes(self, index: Size) -> List<Size> {
  require index < @floor.size()
  claim result.is_empty() == slides_into(@floor.line(@wall, index), @sketches.line(@wall, index))
  claim is_rising(result) and every depth: Size {
    result.has(depth)
      == (depth < @floor.size()
        and not @sketches.line(@wall, index)[depth].allows(slide(@floor.line(@wall, index))[depth]))
  }

  clues = @sketches.line(@wall, index)
  slid = slide(@floor.line(@wall, index))
  indexes(clues.size).filter(depth => not clues[depth].allows(slid[depth]))
}

pub fn Trial.wrong_lines(self) -> List<Size> {
  claim result.is_empty() == @sketches.fit_toward(@wall, @floor)
  claim is_rising(result) and every index: Size {
    result.has(index)
      == (index < @floor.size()
        and not slides_into(@floor.line(@wall, index), @sketches.line(@wall, index)))
  }

  indexes(@floor.size()).filter(index => not @clashes(index).is_empty())
}

// Whether a line matched its sketch. The verdict lapses when the line is changed, so that the next
// tilt is the only way to get another.
pub fn Trial.verdict(self, now: Floor, index: Size) -> Bool? {
  require index < @floor.size() == now.size()
  claim (result is not none) == every depth in 0..now.size() {
    now.at(@wall.spot(index, depth)) == @floor.at(@wall.spot(index, depth))
  }

  claim if result is some(matches) {
    matches == slides_into(now.line(@wall, index), @sketches.line(@wall, index))
  }

  if now.line(@wall, index) != @floor.line(@wall, index) { return none }
  @clashes(index).is_empty()
}
