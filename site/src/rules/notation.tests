// Tests write a line as text, with `o` for a coin, `g` for a gem, `u` for a cup and `.` for
// nothing. A grid is its rows with spaces between them.
import ./grid { Grid, Spot, Wall }
import ./marks { marks_where, no_marks }
import ./notes { Notes }
import ./puzzle { Puzzle }
import ./sketch { Clue, Sketches }
import ./slide { Floor, Thing }
import ./work { Work }

pub table thing_for(letter: u8) -> Thing {
  'o'  => :coin
  'g'  => :gem
  'u'  => :cup
  else => :empty
}

pub fn line_of(text: Str) -> List<Thing> { text.bytes.map(thing_for) }

pub fn grid_of<T>(text: Str, read_letter: fn(u8) -> T) -> Grid<T> {
  rows = text.split(' ').list()
  Grid.filled_by(rows.size, spot => read_letter(rows[spot.row][spot.column]))
}

pub fn floor_of(text: Str) -> Floor { grid_of(text, thing_for) }

// In a sketch, `?` is a smudge and `#` is a burn.
pub fn clues_of(text: Str) -> List<Clue> {
  text.bytes.map(letter => match letter {
    '?' => Clue.smudged
    '#' => Clue.burnt
    else => Clue.clear(thing_for(letter))
  })
}

// In notes, `_` is a square that's undecided.
pub fn notes_of(text: Str) -> Notes {
  grid_of(text, letter => if letter == '_' { none } else { some(thing_for(letter)) })
}

pub fn unmarked(notes: Notes) -> Work { Work(notes, Grid.filled_by(notes.size(), _ => no_marks)) }

// Pencil marks are given by square, as in "A1:o. B1:g".
pub fn work_of(notes: Str, marks: Str = "") -> Work {
  var work = unmarked(notes_of(notes))
  for marked in marks.words() {
    spot = Spot { row: Size(marked[1] - '1'), column: Size(marked[0] - 'A') }
    work.set_marks(spot, marks_where(thing => line_of(marked[3..]).has(thing)))
  }

  work
}

// The puzzle whose sketches show all of this hoard.
pub fn puzzle_of(text: Str) -> Puzzle {
  Puzzle.of(floor_of(text), Sketches.of(floor_of(text))) else panic("{text} isn't a fair hoard")
}

pub fn line_text(line: [Thing]) -> Text { line.map(letter_for).join("") }

pub fn text_of(floor: Floor) -> Text { floor.rows.map(row => line_text(row)).join(" ") }

pub fn hoard_text(puzzle: Puzzle) -> Text { text_of(puzzle.hoard) }

pub fn notes_text(notes: Notes) -> Text {
  notes.rows.map(row => row.map(note => note.map(letter_for) else "_").join("")).join(" ")
}

pub fn sketch_text(sketches: Sketches, wall: Wall) -> Text {
  List
    .filled_by(sketches.size(), index => sketches.line(wall, index).map(letter_for_clue).join(""))
    .join(" ")
}

table letter_for(thing: Thing) -> Str {
  :empty => "."
  :coin  => "o"
  :gem   => "g"
  :cup   => "u"
}

fn letter_for_clue(clue: Clue) -> Text {
  match clue {
    :clear(thing) => letter_for(thing)
    :smudged => "?"
    :burnt => "#"
  }
}
