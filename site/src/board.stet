// The floor and the sketches, as a picture and in words.
import widgets/tabs
import ./advice
import ./art/scene { Scene }
import ./art/slab { Slab }
import ./game
import ./picture { Picture }
import ./rules/grid { Wall }
import ./squares { Squares }
import ./tilt
import ./words { line_names, sequence }

live slab = Slab {
  notes: game.notes,
  lean: tilt.lean,
  pointed: if tilt.toward is none and squares.pointed is some(spot) and game.notes.has_spot(spot) {
    some(spot)
  } else {
    none
  },
}

live scene = Scene {
  sketches: game.puzzle.sketches,
  slab: @slab,
  trials: tilt.trials,
  hint: advice.open_hint,
}

pub view Board() {
  <tabs.Panel id="caves" class="board">
    <Picture id="board" subject={:board(@scene)}/>
    <SketchesInWords/>
    <Squares/>
  </tabs.Panel>
}

view SketchesInWords() {
  <ul class="sr-only" id="sketches" aria-label="The sketches, each line read from its wall">
    for wall in Wall.all {
      for index in 0..game.puzzle.size() {
        <li>"{line_names(wall, [index])}: {sequence(game.puzzle.sketches.line(wall, index))}"</li>
      }
    }
  </ul>
}
