// What lies on the cave's floor, and how it slides when the floor tilts.
import ./grid { Grid, Wall }

pub type Thing = empty | coin | gem | cup

pub const treasures: List<Thing> = [:coin, :gem, :cup]

pub type Floor = Grid<Thing>

pub fn treasures_in(line: [Thing]) -> List<Thing> { line.filter(thing => thing != :empty) }

// Packs a line against the wall at its start.
pub fn slide(line: [Thing]) -> List<Thing> {
  claim result.size == line.size

  // Sliding never changes the count or the order of a line's treasures.
  claim result.filter(thing => thing != :empty) == line.filter(thing => thing != :empty)

  // It closes every gap.
  claim every depth in 1..result.size {
    if result[depth - 1] == :empty { result[depth] == :empty }
  }

  pile = treasures_in(line)
  pile + List.filled(line.size - pile.size, Thing.empty)
}

// How many squares the treasure at this depth slides.
pub fn gaps_before(line: [Thing], depth: Size) -> Size {
  require depth < line.size
  claim result <= depth and result == line[..depth].count(thing => thing == :empty)
  claim if line[depth] != :empty { slide(line)[depth - result] == line[depth] }

  prove line == line[..depth] + [line[depth]] + line[depth + 1..]
  depth - treasures_in(line[..depth]).size
}
