// An unseen button lies over each square of the floor. The canvas does all the drawing, and these
// give the floor its pointer, its keys and its names for a screen reader.
import ./advice
import ./art/layout
import ./game
import ./pinch
import ./pointer { Aim, FloorPosition, aim_of, floor_position, main_button, right_button }
import ./rules/grid { Spot }
import ./rules/marks { no_marks }
import ./rules/slide { Thing }
import ./square_keys
import ./tilt
import ./tool
import ./words { square_label }

// The square that the pointer or the keyboard is on, unless the floor has shrunk from under it.
var last_pointed: Spot? = none

pub live pointed = if @last_pointed is some(spot) and game.notes.has_spot(spot) {
  some(spot)
} else {
  none
}

// The one square that Tab stops at.
var cursor = Spot { row: 0, column: 0 }

// Only the pointer that began a drag can carry it on, and only while the floor stays where it was.
data Drag { pointer: Int, last_seen: Aim, floor: FloorPosition }

var drag: Drag? = none

fn press(event: PointerEvent) {
  aim = aim_of(event)
  if not aim.is_on_floor() or pinch.includes(event) { return }
  if event.button != main_button and event.button != right_button { return }

  // On a tilted floor, things aren't on their own squares, so the first press only levels it.
  if tilt.level() { return }
  @drag = Drag { pointer: event.id, last_seen: aim, floor: floor_position() }
  spot = aim.nearest_spot(game.notes.size())
  thing = if event.button == right_button { Thing.empty } else { tool.chosen }
  pinch.press_for_now(event, spot, () => {
    if game.begin_stroke(spot, thing) is some(change) { advice.lift_chalk(change) }
  })
}

fn press_by_key(spot: Spot) {
  if game.press(spot, tool.chosen) is some(change) { advice.lift_chalk(change) }
}

fn move(event: PointerEvent) {
  aim = aim_of(event)
  @last_pointed = if aim.is_on_floor() { aim.nearest_spot(game.notes.size()) } else { none }
  end_drag_if_floor_moved()
  if pinch.includes(event) { release(event) }
  going = @drag else return
  if going.pointer != event.id { return }

  // A quick drag that's reported from beyond a wall has crossed the squares on its way there.
  reached = going.last_seen.farthest_toward(aim).nearest_spot(game.notes.size())
  if game.extend_stroke(reached) is some(change) { advice.lift_chalk(change) }
  pinch.drag_to(reached)
  if aim.is_on_floor() { @drag = Drag { ..going, last_seen: aim } } else { release(event) }
}

fn release(event: PointerEvent) {
  if @drag?.pointer == event.id { end_drag() }
}

fn end_drag() {
  @drag = none
  game.end_stroke()
}

fn end_drag_if_floor_moved() {
  if @drag is some(going) and going.floor != floor_position() { end_drag() }
}

// The floor may move and come back before the pointer is next heard from.
task watch_floor {
  run while @drag is not none

  loop {
    _ = await Window.next_frame()
    end_drag_if_floor_moved()
  }
}

// This may be all that's heard of a move off the floor, and of a button that's let go out there.
fn leave(event: PointerEvent) {
  move(event)
  @last_pointed = none
  release(event)
}

pub view Squares() {
  <div
    class="squares"
    role="group"
    aria-label="The floor"
    style.left="{100.0 * layout.floor_left / layout.width}%"
    style.top="{100.0 * layout.floor_top / layout.height}%"
    style.width="{100.0 * layout.floor_side / layout.width}%"
    style.grid-template-columns="repeat({game.notes.size()}, 1fr)"
    on.pointerdown={press(event)}
    on.pointermove={move(event)}
    on.pointerup={release(event)}
    on.pointercancel={release(event)}
    on.pointerleave={leave(event)}
    on.contextmenu={event.prevent_default()}
  >
    for spot in game.notes.spots() key (spot.row, spot.column) { <Square spot={spot}/> }
  </div>
}

view Square(spot: Spot) {
  live tab_stop = if game.notes.has_spot(@cursor) { @cursor } else { Spot { row: 0, column: 0 } }
  marks = if tilt.toward is none { game.shown_marks.at(spot) } else { no_marks }

  // A click that no pointer made has a count of 0. A pointer's was dealt with when it went down.
  <button
    id={square_keys.element_id(spot)}
    class="plain"
    aria-label={square_label(spot, game.notes.at(spot), marks)}
    tabindex={if spot == @tab_stop { 0 } else { -1 }}
    on.click={if event.click_count == 0 and not tilt.level() { press_by_key(spot) }}
    on.keydown={square_keys.handle(event, spot)}
    on.focus={
      @cursor = spot
      @last_pointed = spot
    }
    on.blur={if @last_pointed == spot { @last_pointed = none }}
  ></button>
}
