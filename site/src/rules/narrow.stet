// Reasoning about a single line: what each of its squares could hold, given its sketch.
import ./sketch { Clue, slides_into }
import ./slide { Thing, treasures, treasures_in }

// The things that a square might still hold.
pub type Choices = List<Thing>

pub spec fn is_among(line: [Thing], choices: [Choices]) -> Bool {
  line.size == choices.size and every depth in 0..line.size { choices[depth].has(line[depth]) }
}

// Some way of laying out the line from these choices fits the clues, and has this thing here.
pub spec fn is_possible(choices: [Choices], clues: [Clue], depth: Size, thing: Thing) -> Bool {
  depth < choices.size and any line: List<Thing> {
    is_among(line, choices) and slides_into(line, clues) and line[depth] == thing
  }
}

// Drops each choice that no way of laying out the line would use.
pub fn narrow(choices: [Choices], clues: [Clue]) -> List<Choices> {
  claim result.size == choices.size

  // No layout that fits the clues is lost.
  claim every line: List<Thing> {
    if is_among(line, choices) and slides_into(line, clues) { is_among(line, result) }
  }

  // A choice is kept only if such a layout uses it.
  claim if clues.size == choices.size {
    every depth in 0..choices.size {
      every thing: Thing {
        result[depth].has(thing) == is_possible(choices, clues, depth, thing)
      }
    }
  }

  List.filled_by(choices.size, depth => {
    choices[depth].filter(thing => can_hold(choices, clues, depth, thing))
  })
}

fn can_hold(choices: [Choices], clues: [Clue], depth: Size, thing: Thing) -> Bool {
  require depth < choices.size
  claim every line: List<Thing> {
    if is_among(line, choices) and slides_into(line, clues) and line[depth] == thing { result }
  }

  claim if result and clues.size == choices.size and choices[depth].has(thing) {
    is_possible(choices, clues, depth, thing)
  }

  pinned = pin(choices, depth, thing)
  proof layout_is_real(pinned, clues)
  spec found = layout_of(pinned, clues)
  prove if can_lay_out(pinned, clues) and clues.size == choices.size and choices[depth].has(thing) {
    is_among(found, choices) and slides_into(found, clues) and found[depth] == thing
  }

  prove every line: List<Thing> {
    if is_among(line, pinned) and slides_into(line, clues) { can_lay_out(pinned, clues) }
  } by {
    finds_layout(line, pinned, clues)
  }

  can_lay_out(pinned, clues)
}

fn pin(choices: [Choices], depth: Size, thing: Thing) -> List<Choices> {
  var pinned = choices.list()
  pinned[depth] = [thing]
  pinned
}

// Whether some pick of one choice for each square slides into these clues. The first square either
// stays empty, or holds the treasure that ends up on the first clue.
fn can_lay_out(choices: [Choices], clues: [Clue]) -> Bool {
  if choices.is_empty() { return clues.all(clue => clue.allows(:empty)) }
  if choices[0].has(:empty) and can_lay_out(choices[1..], clues) { return true }
  clue = clues.first() else return false
  choices[0].any(thing => thing != :empty and clue.allows(thing))
    and can_lay_out(choices[1..], clues[1..])
}

pub spec fn is_within(fewer: [Choices], more: [Choices]) -> Bool {
  fewer.size == more.size and every depth in 0..fewer.size {
    every thing: Thing {
      if fewer[depth].has(thing) { more[depth].has(thing) }
    }
  }
}

// Starting with fewer choices never leaves more.
pub proof fn narrowing_keeps_order(fewer: [Choices], more: [Choices], clues: [Clue]) {
  require is_within(fewer, more)
  claim is_within(narrow(fewer, clues), narrow(more, clues))

  prove every depth in 0..fewer.size {
    every thing: Thing {
      if can_hold(fewer, clues, depth, thing) { can_hold(more, clues, depth, thing) }
    }
  } by {
    layout_survives(pin(fewer, depth, thing), pin(more, depth, thing), clues)
  }
}

proof fn layout_survives(fewer: [Choices], more: [Choices], clues: [Clue]) {
  require is_within(fewer, more)
  claim if can_lay_out(fewer, clues) { can_lay_out(more, clues) }

  if fewer.is_empty() { return }
  layout_survives(fewer[1..], more[1..], clues)
  if not clues.is_empty() { layout_survives(fewer[1..], more[1..], clues[1..]) }
}

// The clues show this pile of treasures, with nothing behind it.
spec fn shows_pile(clues: [Clue], pile: [Thing]) -> Bool {
  pile.size <= clues.size and every depth in 0..clues.size {
    clues[depth].allows(if depth < pile.size { pile[depth] } else { :empty })
  }
}

// If there's a layout, the search says so.
proof fn finds_layout(line: [Thing], choices: [Choices], clues: [Clue]) {
  claim if is_among(line, choices) and shows_pile(clues, treasures_in(line)) {
    can_lay_out(choices, clues)
  }

  if line.is_empty() or choices.is_empty() { return }
  finds_layout(line[1..], choices[1..], clues)
  if not clues.is_empty() { finds_layout(line[1..], choices[1..], clues[1..]) }
}

// The layout that the search comes to first, if there is one.
spec fn layout_of(choices: [Choices], clues: [Clue]) -> [Thing] {
  claim result.size == choices.size

  if choices.is_empty() { return [] }
  if clues.is_empty() or (choices[0].has(:empty) and can_lay_out(choices[1..], clues)) {
    return [Thing.empty] + layout_of(choices[1..], clues)
  }

  first = choices[0].first_where(thing => thing != :empty and clues[0].allows(thing)) else :empty
  [first] + layout_of(choices[1..], clues[1..])
}

// If the search says that there's a layout, there is.
proof fn layout_is_real(choices: [Choices], clues: [Clue]) {
  claim if can_lay_out(choices, clues) {
    is_among(layout_of(choices, clues), choices)
      and shows_pile(clues, layout_of(choices, clues).filter(thing => thing != :empty))
  }

  if choices.is_empty() { return }
  layout_is_real(choices[1..], clues)
  if not clues.is_empty() { layout_is_real(choices[1..], clues[1..]) }
}
