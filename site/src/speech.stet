// What the dragon says.
import ./advice
import ./game
import ./rules/caves { Cave }
import ./rules/chalk { Chalk }
import ./rules/grid { Spot }
import ./rules/hints { Find, Hint }
import ./rules/trial { Trial }
import ./tilt
import ./words { line_names, listed, row_name, sequence, square_name }

fn remark() -> Text {
  if game.is_restored { return praise() }
  if tilt.result is some(trial) { return about_trial(trial) }
  match advice.showing.topic {
    :nothing => greeting(game.cave)
    :hint(hint) => about_hint(hint)
    :answer(hint) => about_answer(hint)
    :asked_chalk(row) => "I’ve chalked what each column could leave in row {row_name(row)}."
  }
}

table greeting(cave: Cave) -> Str {
  :nook  => "My floor tilted, and everything slid! The order along each line held, but the gaps closed. Pick a treasure and put it back exactly where it lay."
  :den   => "My claws are not made for ink. Under each smudge there’s a treasure, but I can’t tell you which. The other sketch may know."
  :vault => "I sneezed on these. Where the page is burnt away there may have been treasures, or there may have been nothing at all."
  :hall  => "A proper hoard at last. Mark the squares that must be empty, for a gap tells you as much as a gem."
  :abyss => "My oldest hoard, and my worst sketches. Still, there’s only one way that it can have lain, and you need never guess."
}

fn praise() -> Text {
  if game.hints_taken == 0 {
    return "Every piece where it lay, and not a whisper of help! I may not eat you after all."
  }

  ahead = if game.is_last_hoard {
    "That was the last in this cave."
  } else {
    "Now, about my next hoard…"
  }

  "Every piece where it lay, with {game.hints_taken.with_noun("hint", "hints")} from me. {ahead}"
}

fn about_hint(hint: Hint) -> Text {
  match hint {
    :mistake(spot) => "Hmph. {square_name(spot)} isn’t as I left it."
    :wrong_marks(spot) => "Hmph. Your marks on {square_name(spot)} leave out what lay there."
    :row(matched) => {
      clues = game.puzzle.sketches.line(:left, matched.chalk.row)
      "Row {row_name(matched.chalk.row)} reads {sequence(clues)}. I’ve chalked what each column could leave in it. "
        + "Fit the row to those, and you can settle {listed(matched.finds.map(find => square_name(find.spot)))}."
    }
  }
}

fn about_answer(hint: Hint) -> Text {
  match hint {
    :mistake(spot) | :wrong_marks(spot) => "There. Think again about {square_name(spot)}."
    :row(matched) => "However row {row_name(matched.chalk.row)} is fitted to the columns, {listed(matched.finds.map(about_find))}."
  }
}

fn about_find(find: Find) -> Text {
  if find.thing == :empty { return "{square_name(find.spot)} is empty" }
  "{square_name(find.spot)} has a {find.thing.name}"
}

// The chalk in words, for a screen reader.
fn about_offers(chalk: Chalk, columns: [Size]) -> Text {
  var text = ""
  for column in columns {
    offer = chalk.offers[column].map(thing => thing.name).join(" or ")
    text.add("{square_name(Spot { row: chalk.row, column })}: {offer}. ")
  }

  text
}

fn about_trial(trial: Trial) -> Text {
  wrong = trial.wrong_lines()
  if not wrong.is_empty() {
    verb = if wrong.size == 1 { "doesn’t" } else { "don’t" }
    return "Hmph. {line_names(trial.wall, wrong)} {verb} match my sketch. Touch the floor to level it."
  }

  match trial.wall {
    :left =>
      "Every row slides just as I drew it. But are the gaps in the right places? Try the door."
    :door =>
      "Every column slides just as I drew it. But are the gaps in the right places? Try the left."
  }
}

pub view Speech() {
  <section class="speech" aria-label="The dragon says">
    <p role="status">{remark()}</p>
    if advice.showing.chalk is some(chalk) {
      <p class="sr-only">{about_offers(chalk, advice.showing.spoken_columns)}</p>
    }
  </section>
}
