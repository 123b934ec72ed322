import ./rules/notation { marks_of }

expect sequence(marks_of("###")) == "a burn over 3 places"
expect sequence(marks_of("#")) == "a burn over 1 place"

// What someone who hears a line would draw.
fn marks_heard(words: Str) -> List<Mark> {
  var marks = List<Mark>()
  for phrase in words.split_text(", ") {
    match phrase.words().list() {
      [] => {}
      ["smudge"] => marks.push(:smudged)
      [name] => marks.push(:clear(Thing.from_name(name) else panic("{name} isn't a treasure")))
      ["a", "burn", "over", count, _] | ["then", "a", "burn", "over", count, _] => {
        expect phrase.starts_with("then") == not marks.is_empty()
        expect marks.last() != some(:burnt)
        marks.grow_by(Size(count.to_int() else panic("{count} isn't a number")), :burnt)
      }
      else => panic("{phrase} isn't a mark")
    }
  }

  marks
}

test "any line can be drawn again from its words, which name each hole once" (marks: List<Mark>) {
  packed = marks.filter(mark => mark != :clear(:empty))
  expect marks_heard(sequence(packed + marks_of(".."))) == packed
}
