import ./rules/notation { clues_of }

expect sequence(clues_of("###")) == "a burn over 3 places"
expect sequence(clues_of("#")) == "a burn over 1 place"

// What someone who hears a line would draw.
fn clues_heard(words: Str) -> List<Clue> {
  var clues = List<Clue>()
  for phrase in words.split_text(", ") {
    match phrase.words().list() {
      [] => {}
      ["smudge"] => clues.push(:smudged)
      [name] => clues.push(:clear(Thing.from_name(name) else panic("{name} isn't a treasure")))
      ["a", "burn", "over", count, _] | ["then", "a", "burn", "over", count, _] => {
        expect phrase.starts_with("then") == not clues.is_empty()
        expect clues.last() != some(:burnt)
        clues.grow_by(Size(count.to_int() else panic("{count} isn't a number")), :burnt)
      }
      else => panic("{phrase} isn't a clue")
    }
  }

  clues
}

test "any line can be drawn again from its words, which name each hole once" (clues: List<Clue>) {
  packed = clues.filter(clue => clue != :clear(:empty))
  expect clues_heard(sequence(packed + clues_of(".."))) == packed
}
