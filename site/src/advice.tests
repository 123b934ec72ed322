import test_tabs { open_tab, wait }
import ./pixels { chalk, frames }
import ./playing {
  enter_cave, floor, heard_chalk, lay_out, marks, pencil, shown_mood, speech, square,
}
import ./rules/caves { Cave }
import ./rules/grid { Grid }
import ./rules/notation { line_text, notes_text }
import ./rules/work { blank_work }

with test_tabs

test "a hint shows a row and what the columns offer, and fills it in only when asked" {
  tab = open_tab("/")
  tab.click("Hint")
  expect speech(tab).starts_with("Row 1 reads gem, coin.")
  expect speech(tab).ends_with("you can settle A1, B1 and C1.")
  expect heard_chalk(tab) == "A1: empty or coin. B1: empty or gem. C1: coin."
  expect chalk(tab, 0) == [".o", ".g", "o"]
  expect floor(tab) == "___ ___ ___" and frames(tab) == "+++ ___ ___"
  tab.click("Show me")
  expect speech(tab).ends_with("A1 is empty, B1 has a gem and C1 has a coin.")
  expect floor(tab) == ".go ___ ___"
  tab.click("Undo")
  expect floor(tab) == "___ ___ ___" and tab.is_visible("Hint")
}

test "a hint reads out one hole as one burn" {
  tab = open_tab("/")
  enter_cave(tab, "Abyss")
  tab.click("Hint")
  expect speech(tab).starts_with("Row 7 reads gem, gem, gem, coin, then a burn over 3 places.")
  enter_cave(tab, "Hall")
  tab.click("Hint")
  expect speech(tab)
    .starts_with("Row 5 reads gem, gem, smudge, gem, cup, then a burn over 1 place.")
}

test "a hint stays while its row is being filled in, and goes when that's done" {
  tab = open_tab("/")
  tab.click("Hint")
  lay_out(tab, "_go ___ ___")
  expect tab.is_visible("Show me") and frames(tab) == "+__ ___ ___"
  tab.right_click(square("A1"))
  expect tab.is_visible("Hint")
  tab.click("Undo")
  expect tab.is_visible("Hint")
}

test "a hint goes when the hoard is restored, though a gap that it framed is unmarked" {
  tab = open_tab("/")
  lay_out(tab, "___ o_g __u")
  tab.click("Hint")
  expect frames(tab) == "+++ ___ ___"
  lay_out(tab, "_go ___ ___")
  expect speech(tab).contains("Every piece")
  expect frames(tab) == "___ ___ ___" and tab.is_disabled("Hint")
}

test "a hint goes when the player turns to another row" {
  tab = open_tab("/")
  tab.click("Hint")
  tab.click(square("A3"))
  expect tab.is_visible("Hint") and chalk(tab, 0)[1] == ""
}

test "a mistake is pointed out first, and can be taken back" {
  tab = open_tab("/")
  lay_out(tab, "_go __u ___")
  tab.click("Hint")
  expect speech(tab) == "Hmph. C2 isn’t as I left it."
  expect frames(tab) == "___ __x ___"
  tab.click("Take it back")
  expect floor(tab) == "_go ___ ___"
}

test "asking for a hint levels the floor" {
  tab = open_tab("/")
  tab.click("Tilt to door")
  wait(1s)
  tab.click("Hint")
  wait(1s)
  expect speech(tab).starts_with("Row 1 reads") and chalk(tab, 0)[1] == ".g"
}

test "hints alone restore the hoard" {
  tab = open_tab("/")
  for _ in 0..3 {
    tab.click("Hint")
    tab.click("Show me")
  }

  expect floor(tab) == ".go o.g ..u" and speech(tab).contains("Every piece")
}

test "a hint goes when a square that it was worked out from is changed, even in its own row" {
  tab = open_tab("/")
  lay_out(tab, "__o o.g ..u")
  tab.click("Hint")
  expect speech(tab).ends_with("you can settle A1 and B1.")
  tab.click(each("Coin", "Cup"))
  tab.click(square("C1"))
  expect tab.is_visible("Hint") and frames(tab) == "___ ___ ___"
}

test "filling in a hint mends what's been put wrongly on its squares since" {
  tab = open_tab("/")
  tab.click("Hint")
  lay_out(tab, "u_o ___ ___")
  expect frames(tab) == "++_ ___ ___"
  tab.click("Show me")
  expect floor(tab) == ".go ___ ___"
}

test "in every cave, each hint is drawn and filled in as the rules give it, until the hoard is restored" {
  set_time_limit(120s)
  cave = each(Cave.all)
  tab = open_tab("/")
  enter_cave(tab, cave.title)
  puzzle = cave.puzzle(1)
  var work = blank_work(cave.size)
  while not puzzle.is_solved_by(work.notes) {
    some(:row(matched)) = hint_for(puzzle, work) else panic("these notes have no mistake")
    tab.click("Hint")
    drawn = chalk(tab, matched.chalk.row)
    for column, offer in matched.chalk.offers {
      if work.notes.rows[matched.chalk.row][column] is none {
        expect drawn[column] == line_text(offer)
      }
    }

    framed = Grid.filled_by(cave.size, spot => if matched.finds.any(find => find.spot == spot) {
      "+"
    } else {
      "_"
    })

    expect frames(tab) == framed.rows.map(row => row.join("")).join(" ")
    tab.click("Show me")
    Hint.row(matched).carry_out(edit work)
    expect floor(tab) == notes_text(work.notes)
  }

  expect speech(tab).contains("Every piece")
}

test "a mistake is framed in the far corner of the largest floor" {
  tab = open_tab("/")
  enter_cave(tab, "Abyss")
  tab.click(square("G7"))
  tab.click("Hint")
  expect speech(tab) == "Hmph. G7 isn’t as I left it."
  expect frames(tab) == "_______ ".repeat(6) + "______x"
}

test "wrong marks are pointed out after wrong squares, and count as a hint" {
  tab = open_tab("/")
  pencil(tab, "A1:og B1:gu")
  lay_out(tab, "___ __u ___")
  tab.click("Hint")
  expect speech(tab) == "Hmph. C2 isn’t as I left it."
  tab.click("Take it back")
  tab.click("Hint")
  expect speech(tab) == "Hmph. Your marks on A1 leave out what lay there."
  expect frames(tab) == "x__ ___ ___" and shown_mood(tab) == "cross"
  tab.click("Take it back")
  expect marks(tab) == "B1:gu" and speech(tab) == "There. Think again about A1."
  tab.click("Hint")
  expect speech(tab).ends_with("you can settle A1, B1 and C1.")
  lay_out(tab, "_go o_g __u")
  expect speech(tab).contains("with 3 hints from me")
}

test "wrong marks stay framed until they or their square change" {
  tab = open_tab("/")
  pencil(tab, "A1:o")
  tab.click("Hint")
  pencil(tab, "B1:u")
  lay_out(tab, "___ o__ ___")
  expect frames(tab) == "x__ ___ ___"
  if each(true, false) { pencil(tab, "A1:g") } else { tab.right_click(square("A1")) }
  expect frames(tab) == "___ ___ ___" and tab.is_visible("Hint")
}

test "a hint waits out a tilt, and her answer goes for good with the next change" {
  tab = open_tab("/")
  for button in ["Hint", "Tilt to door"] { tab.click(button) }
  wait(1.5s)
  expect speech(tab).contains("Columns A, B and C don’t match") and tab.is_disabled("Keep chalk")
  tab.click("Show me")
  expect tab.attribute("Tilt to door", "aria-pressed") == "false" and floor(tab) == ".go ___ ___"
  expect speech(tab).starts_with("However row 1")
  pencil(tab, "A3:o")
  expect speech(tab).starts_with("My floor tilted")
  tab.click("Undo")
  expect marks(tab) == "" and speech(tab).starts_with("My floor tilted")
}
