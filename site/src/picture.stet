// A canvas that's painted again whenever its subject or its size changes or the browser has wiped
// it, and at no other time.
import browser
import ./art/backdrop { Backdrop }
import ./art/dragon { Dragon, dragon_width }
import ./art/layout { Point }
import ./art/parchment { draw_lone_clue }
import ./art/pen { pen_for }
import ./art/scene { Scene }
import ./art/treasure { draw_thing }
import ./rules/sketch { Clue }
import ./rules/slide { Thing }

pub type Subject = backdrop(Backdrop) | scene(Scene) | dragon(Dragon) | thing(Thing) | clue(Clue)

const token_side = 100.0
const token_center = Point { x: 50.0, y: 50.0 }

fn Subject.paint(self, canvas: HTMLCanvasElement) {
  match self {
    :backdrop(backdrop) => backdrop.draw(pen_for(canvas, layout.width) else return)
    :scene(scene) => scene.draw(pen_for(canvas, layout.width) else return)
    :dragon(dragon) => dragon.draw(pen_for(canvas, dragon_width) else return)
    :clue(clue) =>
      draw_lone_clue(pen_for(canvas, token_side) else return, clue, token_center, 0.8 * token_side)
    :thing(thing) =>
      draw_thing(pen_for(canvas, token_side) else return, thing, token_center, token_side)
  }
}

pub view Picture(subject: Subject, ...canvas) {
  var surface: HTMLCanvasElement? = none
  var repaints = 0

  fn watch(element: HTMLCanvasElement) {
    @surface = element
    ResizeObserver(_ => @repaints += 1).observe(element)

    // Zooming changes how many pixels a canvas needs, even if its size stays the same.
    window.on_resize(_ => @repaints += 1)

    // When the browser's graphics restart, it gives the canvas back blank.
    element.on_contextrestored(_ => @repaints += 1)
  }

  task paint {
    restart on subject, @repaints

    subject.paint(@surface else return)
  }

  <canvas aria-hidden="true" on.mount={watch(element)} ...></canvas>
}
