// The two sketches, and what it means for a floor to fit them.
import ./grid { Grid, Spot, Wall }
import ./slide { Floor, Thing, slide }

// What one place in a sketch shows. A smudge hides which treasure was there, and a burn hides
// whether there was one at all.
pub type Clue = clear(Thing) | smudged | burnt

pub fn Clue.allows(self, thing: Thing) -> Bool {
  match self {
    :clear(shown) => thing == shown
    :smudged => thing != :empty
    :burnt => true
  }
}

// Whether a line would look like these clues once it had slid.
pub fn slides_into(line: [Thing], clues: [Clue]) -> Bool {
  claim result
    == (line.size == clues.size
      and every depth in 0..clues.size { clues[depth].allows(slide(line)[depth]) })

  slid = slide(line)
  line.size == clues.size and every depth in 0..clues.size { clues[depth].allows(slid[depth]) }
}

pub type Sketches { left: Grid<Clue>, door: Grid<Clue> }
  claim @left.size() == @door.size()

// Sketches with nothing hidden. Each is drawn from the hoard as it first lay, and not from the
// other's slide.
pub fn Sketches.of(hoard: Floor) -> Sketches {
  claim result.fit(hoard)
  claim every wall: Wall {
    every index in 0..hoard.size() {
      every depth in 0..hoard.size() {
        result.line(wall, index)[depth] == :clear(slide(hoard.line(wall, index))[depth])
      }
    }
  }

  Sketches {
    left: Grid.filled_by(
      hoard.size(),
      spot => clue_after_slide(hoard, :left, spot.row, spot.column),
    ),
    door: Grid.filled_by(
      hoard.size(),
      spot => clue_after_slide(hoard, :door, spot.column, spot.row),
    ),
  }
}

fn clue_after_slide(hoard: Floor, wall: Wall, index: Size, depth: Size) -> Clue {
  :clear(slide(hoard.line(wall, index))[depth])
}

pub fn Sketches.size(self) -> Size { @left.size() }

// One line of the sketch for this wall, beginning at the wall.
pub fn Sketches.line(self, wall: Wall, index: Size) -> List<Clue> {
  match wall {
    :left => @left.line(:left, index)
    :door => @door.line(:door, index)
  }
}

pub fn Sketches.set(edit self, wall: Wall, spot: Spot, clue: Clue) {
  match wall {
    :left => @left.set(spot, clue)
    :door => @door.set(spot, clue)
  }
}

// Whether a floor, tilted toward this wall, would agree with all that its sketch shows.
pub fn Sketches.fit_toward(self, wall: Wall, floor: Floor) -> Bool {
  floor.size() == @size()
    and every index in 0..@size() { slides_into(floor.line(wall, index), @line(wall, index)) }
}

pub fn Sketches.fit(self, floor: Floor) -> Bool {
  @fit_toward(:left, floor) and @fit_toward(:door, floor)
}
