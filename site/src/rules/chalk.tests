import ./caves { Cave }
import ./notation { line_of, line_text, notes_of, work_of }

// The Nook's first hoard is ".go o.g ..u", and its columns read "o", "g" and "o?u".
fn nook_chalk(notes: Str, row: Size) -> Text? {
  chalk = try chalk_for(Cave.nook.puzzle(1), notes_of(notes), row)
  chalk.offers.map(offer => line_text(offer)).join(" ")
}

test "any row can be chalked, going by each column's sketch and squares" {
  expect nook_chalk("___ ___ ___", 2) == ".o .g u"
  expect nook_chalk("_g_ ___ ___", 1) == ".o . ogu"
}

test "there's no chalk if a wrong square would have it leave out what lay there" {
  // A coin on A1 leaves none for A2, and column A can't be laid out at all with a cup.
  expect nook_chalk("o__ ___ ___", 1) is none
  expect nook_chalk("u__ ___ ___", 2) is none
}

test "any other wrong square leaves the chalk be" {
  expect nook_chalk("o__ ___ ___", 2) == ". .g u"
  expect nook_chalk("u__ ___ ___", 0) == " .g o"
  expect nook_chalk("u__ o__ ___", 1) == " .g ogu"
}

test "asked chalk is open until its row is full, another square changes or the hoard is restored" {
  (puzzle, given_for) = (Cave.nook.puzzle(1), notes_of("__o o_g __u"))
  chalk = Chalk.of(puzzle.sketches, given_for, 0)
  for now in ["__o o_g __u", "u_o o_g __u", "_.o o_g __u"] {
    expect chalk.is_still_open(puzzle, given_for, notes_of(now))
  }

  for now in ["uuo o_g __u", "___ o_g __u", "__o o.g __u", "_go o_g __u"] {
    expect not chalk.is_still_open(puzzle, given_for, notes_of(now))
  }
}

test "keeping chalk marks a bare square, narrows a marked one, and leaves the rest alone" {
  chalk = Chalk { row: 1, offers: [".u", ".o", "u", "g"].map(line_of) }
  notes = "____ __u_ ____ ____"
  var work = work_of(notes, marks: "A1:g B2:og C2:gu D2:o")
  chalk.keep(edit work)
  expect work == work_of(notes, marks: "A1:g A2:u. B2:o C2:gu")
}
