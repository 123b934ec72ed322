// The floor and the sketches, as a picture and in words.
import widgets/tabs
import ./advice
import ./art/backdrop { Backdrop }
import ./art/scene { Scene }
import ./art/slab { Slab }
import ./celebration
import ./corner { Corner }
import ./game
import ./picture { Picture }
import ./rules/grid { Wall, indexes }
import ./sketch_rows { SketchRows }
import ./squares { Squares }
import ./tilt
import ./words { line_names, sequence }

live pointed = if tilt.toward is none { squares.pointed } else { none }

live backdrop = Backdrop {
  sketches: game.puzzle.sketches,
  lit_row: advice.showing.lit_row else @pointed?.row,
  lit_column: @pointed?.column,
  rows_to_press: indexes(game.notes.size()).filter(row => advice.can_chalk(row)),
}

live scene = Scene {
  slab: Slab { notes: game.notes, lean: tilt.lean, pointed: @pointed, cheer: celebration.progress },
  marks: game.shown_marks,
  trials: tilt.trials,
  framed: advice.showing.framed,
  chalk: advice.showing.chalk,
}

pub view Board() {
  <tabs.Panel id="caves" class="board">
    <Picture id="backdrop" subject={:backdrop(@backdrop)}/>
    <Picture id="scene" subject={:scene(@scene)}/>
    <Corner/>
    <SketchesInWords/>
    <SketchRows/>
    <Squares/>
  </tabs.Panel>
}

view SketchesInWords() {
  <ul class="sr-only" id="sketches" aria-label="The sketches, each line read from its wall">
    for wall in Wall.all {
      for index in 0..game.puzzle.size() {
        <li>"{line_names(wall, [index])}: {sequence(game.puzzle.sketches.line(wall, index))}"</li>
      }
    }
  </ul>
}
