// An unseen button lies over each square of the floor. The canvas does all the drawing, and these
// give the floor its pointer, its keys and its names for a screen reader.
import ./art/layout
import ./game
import ./pinch
import ./pointer { aim_of }
import ./press
import ./rules/grid { Spot }
import ./rules/marks { no_marks }
import ./square_keys
import ./tilt
import ./words { square_label }

// The square that the pointer or the keyboard is on, unless the floor has shrunk from under it.
var last_pointed: Spot? = none

pub live pointed = if @last_pointed is some(spot) and game.notes.has_spot(spot) {
  some(spot)
} else {
  none
}

// The one square that Tab stops at.
var cursor = Spot { row: 0, column: 0 }

fn move(event: PointerEvent) {
  aim = aim_of(event)
  @last_pointed = if aim.is_on_floor() { aim.nearest_spot(game.notes.size()) } else { none }
  press.move(event)
}

fn leave(event: PointerEvent) {
  @last_pointed = none
  press.leave(event)
}

pub view Squares() {
  <div
    class="squares"
    role="group"
    aria-label="The floor"
    style.left="{100.0 * layout.floor_left / layout.width}%"
    style.top="{100.0 * layout.floor_top / layout.height}%"
    style.width="{100.0 * layout.floor_side / layout.width}%"
    style.grid-template-columns="repeat({game.notes.size()}, 1fr)"
    on.pointerdown={if not pinch.includes(event) { press.land(event) }}
    on.pointermove={move(event)}
    on.pointerleave={leave(event)}
    on.contextmenu={event.prevent_default()}
  >
    for spot in game.notes.spots() key (spot.row, spot.column) { <Square spot={spot}/> }
  </div>
}

view Square(spot: Spot) {
  live tab_stop = if game.notes.has_spot(@cursor) { @cursor } else { Spot { row: 0, column: 0 } }
  marks = if tilt.toward is none { game.shown_marks.at(spot) } else { no_marks }

  // A click that no pointer made has a count of 0. A pointer's was dealt with when it went down.
  <button
    id={square_keys.element_id(spot)}
    class="plain"
    aria-label={square_label(spot, game.notes.at(spot), marks)}
    tabindex={if spot == @tab_stop { 0 } else { -1 }}
    on.click={if event.click_count == 0 { press.by_key(spot) }}
    on.keydown={square_keys.handle(event, spot)}
    on.focus={
      @cursor = spot
      @last_pointed = spot
    }
    on.blur={if @last_pointed == spot { @last_pointed = none }}
  ></button>
}
