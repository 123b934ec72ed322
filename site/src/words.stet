// How the page names the things on the board.
import ./rules/grid { Spot, Wall }
import ./rules/marks { Marks }
import ./rules/sketch { Clue }
import ./rules/slide { Thing }

pub fn row_name(row: Size) -> Text { "{row + 1}" }

pub fn column_name(column: Size) -> Text { "{Char('A' + u8(column))}" }

// Such as "Row 2" or "Columns A, B and D".
pub fn line_names(wall: Wall, indexes: [Size]) -> Text {
  plural = if indexes.size == 1 { "" } else { "s" }
  match wall {
    :left => "Row{plural} {listed(indexes.map(row_name))}"
    :door => "Column{plural} {listed(indexes.map(column_name))}"
  }
}

pub fn listed(items: [Text]) -> Text {
  if items.size < 2 { return items.join("") }
  "{items[..items.size - 1].join(", ")} and {items[items.size - 1]}"
}

// A line of a sketch, without the empty places at its far end. Burnt places that touch are drawn as
// one hole, so they're one burn here too.
pub fn sequence(clues: [Clue]) -> Text {
  var phrases = List<Text>(), burnt_places = 0
  for depth, clue in clues {
    match clue {
      :clear(:empty) => {}
      :clear(thing) => phrases.push(thing.name)
      :smudged => phrases.push("smudge")
      :burnt => {
        burnt_places += 1
        if clues.get(depth + 1) == some(:burnt) { continue }
        burn = "a burn over {burnt_places.with_noun("place", "places")}"
        phrases.push(if phrases.is_empty() { burn } else { "then {burn}" })
        burnt_places = 0
      }
    }
  }

  phrases.join(", ")
}

pub fn square_name(spot: Spot) -> Text { column_name(spot.column) + row_name(spot.row) }

// What a screen reader hears of a square, such as "B1: gem" or "A1: undecided, marked coin, empty".
pub fn square_label(spot: Spot, note: Thing?, marks: Marks) -> Text {
  label = "{square_name(spot)}: {note?.name else "undecided"}"
  marked = marks.things().map(thing => thing.name)
  if marked.is_empty() { label } else { "{label}, marked {marked.join(", ")}" }
}

pub table title_of(thing: Thing) -> Str {
  :empty => "Empty"
  :coin  => "Coin"
  :gem   => "Gem"
  :cup   => "Cup"
}
