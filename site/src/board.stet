// The canvas that shows the floor and the sketches.
import browser
import ./art/layout
import ./art/pen { pen_for }
import ./art/scene { Scene }
import ./game
import ./rules/grid { Wall }
import ./words { line_name, sequence }

live scene = Scene { sketches: game.puzzle.sketches, notes: game.notes }

pub view Board() {
  var resizes = 0

  task paint {
    restart on @scene, @resizes

    await next_draw()
    canvas = document.element("canvas#board")
    @scene.draw(pen_for(canvas, layout.width) else return)
  }

  <canvas
    id="board"
    role="img"
    aria-label="The cave floor"
    on.mount={ResizeObserver(_ => @resizes += 1).observe(element)}
  ></canvas>
  <SketchesInWords/>
}

// The same clues as the canvas shows, for a screen reader.
view SketchesInWords() {
  <ul class="sr-only" id="sketches" aria-label="The sketches, each line read from its wall">
    for wall in Wall.all {
      for index in 0..game.puzzle.size() {
        <li>"{line_name(wall, index)}: {sequence(game.puzzle.sketches.line(wall, index))}"</li>
      }
    }
  </ul>
}
