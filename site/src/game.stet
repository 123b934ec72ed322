// The game that's being played.
import ./rules/caves { Cave }
import ./rules/notes { blank_notes }

pub var cave = Cave.nook
pub live puzzle = @cave.puzzle(1)
pub var notes = blank_notes(Cave.nook.size)
