// Hints, which only say what the player could have worked out from the sketches, unless it's to
// point out a mistake.
import ./chalk { Chalk }
import ./deduce { deduce, is_forced }
import ./grid { Spot, indexes }
import ./marks { no_marks }
import ./narrow { is_among }
import ./notes { Notes, floor_from, is_complete, is_part_of, is_true_of }
import ./puzzle { Puzzle }
import ./sketch { Sketches }
import ./slide { Thing }
import ./work { Work }

pub data Find { spot: Spot, thing: Thing }

// What the columns could leave in each square of a row, and what matching the row to that settles.
pub data RowMatch { chalk: Chalk, finds: List<Find> }

// The finds are the undecided squares of the row that its sequence and the chalk force, and no
// others.
spec fn RowMatch.follows_from_chalk(self, sketches: Sketches, notes: Notes) -> Bool {
  @chalk.row < notes.size() == sketches.size() and every find: Find {
    @finds.has(find)
      == (find.spot.row == @chalk.row
        and notes.has_spot(find.spot)
        and notes.at(find.spot) is none
        and is_forced(
          @chalk.offers,
          sketches.line(:left, @chalk.row),
          find.spot.column,
          find.thing,
        ))
  }
}

pub type Hint = mistake(Spot) | wrong_marks(Spot) | row(RowMatch)

spec fn is_wrong(note: Thing?, truth: Thing) -> Bool { note is not none and note != truth }

// The square is undecided and has marks, but none for what lay there.
pub spec fn is_marked_wrongly(puzzle: Puzzle, work: Work, spot: Spot) -> Bool {
  work.notes.has_spot(spot)
    and work.notes.at(spot) is none
    and any thing: Thing { work.marks.at(spot).has(thing) }
    and not work.marks.at(spot).has(puzzle.hoard.at(spot))
}

spec fn comes_before(spot: Spot, other: Spot) -> Bool {
  spot.row < other.row or (spot.row == other.row and spot.column < other.column)
}

pub fn hint_for(puzzle: Puzzle, work: Work) -> Hint? {
  require work.size() == puzzle.size()
  spec notes = work.notes
  claim terminates
  claim never panics except ["deep recursion"]

  // There's a hint for as long as a square is undecided.
  claim if result is none { is_complete(notes) and puzzle.is_solved_by(notes) }

  // A square is only called a mistake if it is one, and a mistake is never passed over.
  claim if result is some(:mistake(spot)) {
    notes.has_spot(spot) and is_wrong(notes.at(spot), puzzle.hoard.at(spot))
  }

  claim (result is some(:mistake(_))) == not is_true_of(notes, puzzle.hoard)

  // Wrong marks come next, along the rows from A1. Only they are called wrong, and none is passed
  // over.
  claim if result is some(:wrong_marks(spot)) {
    is_marked_wrongly(puzzle, work, spot) and every other: Spot {
      if comes_before(other, spot) { not is_marked_wrongly(puzzle, work, other) }
    }
  }

  claim if result is none | some(:row(_)) {
    every spot: Spot { not is_marked_wrongly(puzzle, work, spot) }
  }

  // Each square that a hint settles was undecided, and gets what really lay there.
  claim if result is some(:row(matched)) {
    matched.finds.size > 0 and every find in matched.finds {
      notes.at(find.spot) is none and puzzle.hoard.at(find.spot) == find.thing
    }
  }

  // The chalk and the squares come from the sketches and the notes, with no look at the hoard.
  claim if result is some(:row(matched)) { matched.chalk.is_chalked_from(puzzle.sketches, notes) }
  claim if result is some(:row(matched)) { matched.follows_from_chalk(puzzle.sketches, notes) }

  // Marks have no say in which row it is, or in its chalk and squares.
  claim if result is some(:row(matched)) { best_match(puzzle.sketches, notes) == matched }

  // The chalk never rules out what really lay there.
  claim if result is some(:row(matched)) {
    is_among(puzzle.hoard.line(:left, matched.chalk.row), matched.chalk.offers)
  }

  if first_mistake(puzzle, work.notes) is some(spot) { return some(:mistake(spot)) }
  if first_wrong_marks(puzzle, work) is some(spot) { return some(:wrong_marks(spot)) }
  some(:row(try best_match(puzzle.sketches, work.notes)))
}

fn best_match(sketches: Sketches, notes: Notes) -> RowMatch? {
  deduced = deduce(sketches, notes)
  row = try best_row(notes, deduced)
  RowMatch { chalk: Chalk.of(sketches, notes, row), finds: finds_in(row, notes, deduced) }
}

fn is_mistake(puzzle: Puzzle, notes: Notes, spot: Spot) -> Bool {
  notes.at(spot) is some(thing) and thing != puzzle.hoard.at(spot)
}

fn first_mistake(puzzle: Puzzle, notes: Notes) -> Spot? {
  require notes.size() == puzzle.size()
  claim (result is none) == is_true_of(notes, puzzle.hoard)
  claim if result is some(spot) { notes.has_spot(spot) and is_mistake(puzzle, notes, spot) }

  for row in 0..notes.size() {
    for column in 0..notes.size() {
      if is_mistake(puzzle, notes, Spot { row, column }) { return Spot { row, column } }
    }
  }

  none
}

fn first_wrong_marks(puzzle: Puzzle, work: Work) -> Spot? {
  require work.size() == puzzle.size()
  claim if result is some(spot) { is_marked_wrongly(puzzle, work, spot) }
  claim every other: Spot {
    if is_marked_wrongly(puzzle, work, other) {
      result is some(spot) and not comes_before(other, spot)
    }
  }

  for row in 0..work.size() {
    for column in 0..work.size() {
      spot = Spot { row, column }
      marks = work.marks.at(spot)
      if work.notes.at(spot) is none
          and marks != no_marks
          and not marks.has(puzzle.hoard.at(spot)) {
        return spot
      }
    }
  }

  none
}

// Placing a treasure feels more like progress than placing a gap, so treasures count first.
fn best_row(notes: Notes, deduced: Notes) -> Size? {
  require deduced.size() == notes.size()
  claim if result is some(row) {
    row < notes.size() and finds_in(row, notes, deduced).size > 0
  }

  claim if result is none {
    every row in 0..notes.size() { adds_nothing(row, notes, deduced) }
  }

  rows = indexes(notes.size()).filter(row => finds_in(row, notes, deduced).size > 0)
  rows.max_by(row => {
    finds = finds_in(row, notes, deduced)
    (finds.count(find => find.thing != :empty), finds.size, -row)
  })
}

fn finds_in(row: Size, notes: Notes, deduced: Notes) -> List<Find> {
  require row < notes.size() == deduced.size()
  claim if result.is_empty() { adds_nothing(row, notes, deduced) }
  claim every find: Find {
    result.has(find)
      == (find.spot.row == row
        and notes.has_spot(find.spot)
        and notes.at(find.spot) is none
        and deduced.at(find.spot) == find.thing)
  }

  var finds = List<Find>()
  for column in 0..notes.size() {
    invariant every find: Find {
      finds.has(find)
        == (find.spot.row == row
          and find.spot.column < column
          and notes.at(find.spot) is none
          and deduced.at(find.spot) == find.thing)
    }

    spot = Spot { row, column }
    if notes.at(spot) is none and deduced.at(spot) is some(thing) {
      finds.push(Find { spot, thing })
    }
  }

  finds
}

spec fn adds_nothing(row: Int, notes: Notes, deduced: Notes) -> Bool {
  every column in 0..notes.size() {
    notes.rows[row][column] is not none or deduced.rows[row][column] is none
  }
}

spec fn Hint.is_about(self, spot: Spot) -> Bool {
  match self {
    :mistake(wrong) | :wrong_marks(wrong) => spot == wrong
    :row(matched) => any find in matched.finds { find.spot == spot }
  }
}

pub fn Hint.lies_on(self, notes: Notes) -> Bool {
  match self {
    :mistake(spot) | :wrong_marks(spot) => notes.has_spot(spot)
    :row(matched) => matched.finds.all(find => notes.has_spot(find.spot))
  }
}

// Takes back the mistake, or fills in the squares that the row settles.
pub fn Hint.carry_out(self, edit work: Work) {
  claim work.size() == old work.size()
  claim if self is :wrong_marks(_) {
    work.notes == old work.notes
  } else {
    work.marks == old work.marks
  }

  claim every spot: Spot {
    if work.notes.has_spot(spot) {
      if not @is_about(spot) {
        work.notes.at(spot) == (old work).notes.at(spot)
          and work.marks.at(spot) == (old work).marks.at(spot)
      } else {
        match self {
          :mistake(_) => work.notes.at(spot) is none
          :wrong_marks(_) => work.marks.at(spot) == no_marks
          :row(matched) =>
            work.notes.at(spot) is some(thing) and matched.finds.has(Find { spot, thing })
        }
      }
    }
  }

  match self {
    :mistake(spot) => work.set_note(spot, none)
    :wrong_marks(spot) => work.set_marks(spot, no_marks)
    :row(matched) => for find in matched.finds { work.set_note(find.spot, find.thing) }
  }
}

// A hint stays up while the player works on its row's undecided squares, until its own are done,
// another square changes or the hoard is restored.
pub fn Hint.is_still_open(self, puzzle: Puzzle, given_for: Work, now: Work) -> Bool {
  require now.size() == given_for.size()

  // All that a row's hint was worked out from is still on the floor.
  claim if result and self is :row(_) { is_part_of(given_for.notes, now.notes) }

  // Nobody is asked to work on a hoard that they've restored, since its floor can't be changed.
  claim if result { floor_from(now.notes) != puzzle.hoard }

  // No change to the marks closes a row's hint, since only the notes have a say.
  claim if self is :row(matched) {
    result
      == (floor_from(now.notes) != puzzle.hoard
        and matched.is_under_way(given_for.notes, now.notes))
  }

  if puzzle.is_solved_by(now.notes) { return false }
  match self {
    :mistake(spot) => now.notes.at(spot) == given_for.notes.at(spot)
    :wrong_marks(spot) =>
      now.notes.at(spot) is none and now.marks.at(spot) == given_for.marks.at(spot)
    :row(matched) => matched.is_under_way(given_for.notes, now.notes)
  }
}

fn RowMatch.is_under_way(self, given_for: Notes, now: Notes) -> Bool {
  @finds.any(find => now.at(find.spot) != find.thing) and @chalk.still_applies(given_for, now)
}

// A hint for an unfinished floor is open when it's given. Carrying it out at any time while it's
// open changes some square, and only ever takes back a mistake or puts down what really lay there.
pub fn hints_only_help(puzzle: Puzzle, given_for: Work, now: Work) -> ProofOnly<Bool> {
  require now.size() == given_for.size() == puzzle.size()
  claim result

  hint = hint_for(puzzle, given_for) else return proof_only(true)
  if not hint.is_still_open(puzzle, given_for, now) {
    return proof_only(now != given_for or puzzle.is_solved_by(now.notes))
  }

  var after = copy now
  hint.carry_out(edit after)
  proof_only(
    after != now
      and every spot: Spot {
        if now.notes.has_spot(spot) and after.notes.at(spot) != now.notes.at(spot) {
          if after.notes.at(spot) is some(thing) {
            thing == puzzle.hoard.at(spot)
          } else {
            is_wrong(now.notes.at(spot), puzzle.hoard.at(spot))
          }
        }
      }
      and every spot: Spot {
        if now.notes.has_spot(spot) and after.marks.at(spot) != now.marks.at(spot) {
          is_marked_wrongly(puzzle, now, spot)
        }
      }
  )
}
