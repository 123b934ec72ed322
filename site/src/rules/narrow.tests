import ./notation { line_of, clues_of }
import ./slide { slide }

// Each word is one square's choices.
fn choices_of(text: Str) -> List<Choices> { text.split(' ').list().map(line_of) }

test "two treasures in three squares leave the middle open to both" {
  expect narrow(choices_of(".ogu .ogu .ogu"), clues_of("og.")) == choices_of(".o .og .g")
}

test "one square that has to be empty settles the rest" {
  expect narrow(choices_of(". .ogu .ogu"), clues_of("og.")) == choices_of(". o g")
}

test "a line that can't be laid out has no choices left" {
  expect narrow(choices_of("g .ogu .ogu"), clues_of("og.")).all(choices => choices.is_empty())
}

fn every_layout(choices: [Choices]) -> List<List<Thing>> {
  if choices.is_empty() { return [[]] }
  every_layout(choices[1..]).flat_map(rest => choices[0].map(first => [first] + rest))
}

// A square of a line that the test makes up, with a clue that's true of it.
data Square { thing: Thing, others: [Bool; 4], is_smudged: Bool, is_burnt: Bool }

test "a choice is kept just when trying every layout finds one that uses it" (
  squares: [Square; 5],
) {
  slid = slide(squares.map(square => square.thing))
  clues = List.filled_by(5, depth => {
    if squares[depth].is_burnt { return Clue.burnt }
    if squares[depth].is_smudged and slid[depth] != :empty {
      Clue.smudged
    } else {
      Clue.clear(slid[depth])
    }
  })

  choices = squares.map(
    square => Thing.all.filter(thing => thing == square.thing or square.others[Int(thing)])
  )
  layouts = every_layout(choices).filter(layout => slides_into(layout, clues))
  expect narrow(choices, clues) == List.filled_by(5, depth => {
    Thing.all.filter(thing => layouts.any(layout => layout[depth] == thing))
  })
}
