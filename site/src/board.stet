// The floor and the sketches, as a picture and in words.
import ./art/scene { Scene }
import ./game
import ./picture { Picture }
import ./rules/grid { Wall }
import ./squares { Squares }
import ./words { line_name, sequence }

live scene = Scene { sketches: game.puzzle.sketches, notes: game.notes, pointed: squares.pointed }

pub view Board() {
  <div class="board">
    <Picture id="board" subject={:board(@scene)}/>
    <SketchesInWords/>
    <Squares/>
  </div>
}

view SketchesInWords() {
  <ul class="sr-only" id="sketches" aria-label="The sketches, each line read from its wall">
    for wall in Wall.all {
      for index in 0..game.puzzle.size() {
        <li>"{line_name(wall, index)}: {sequence(game.puzzle.sketches.line(wall, index))}"</li>
      }
    }
  </ul>
}
