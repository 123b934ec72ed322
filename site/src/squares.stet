// An unseen button lies over each square of the floor. The canvas does all the drawing, and these
// give the floor its pointer, its keys and its names for a screen reader.
import browser
import page
import widgets/list_keys
import widgets/shortcuts
import ./advice
import ./art/layout
import ./game
import ./pinch
import ./rules/grid { Spot }
import ./rules/slide { Thing }
import ./tilt
import ./tool
import ./words { square_name }

// The square that the pointer or the keyboard is on, unless the floor has shrunk from under it.
var last_pointed: Spot? = none

pub live pointed = if @last_pointed is some(spot) and game.notes.has_spot(spot) {
  some(spot)
} else {
  none
}

// The one square that Tab stops at.
var cursor = Spot { row: 0, column: 0 }

// A point on the floor or beyond it, where the walls are at 0 and 1.
data Place { across: F64, down: F64 }

// All that decides where the floor is on the screen.
data Position { in_window: page.Rect?, window_corner: (F64, F64), pinch_zoom: (F64, F64, F64)? }

// Only the pointer that began a drag can carry it on, and only while the floor stays where it was.
data Drag { pointer: Int, last_seen: Place, floor: Position }

var drag: Drag? = none

const main_button = 0
const right_button = 2

fn floor_position() -> Position {
  Position {
    in_window: page.rect(".squares"),
    window_corner: (window.screen_x, window.screen_y),
    pinch_zoom: window.visual_viewport.map(seen => (seen.offset_left, seen.offset_top, seen.scale)),
  }
}

fn place_of(event: PointerEvent) -> Place {
  Place { across: event.x / event.width, down: event.y / event.height }
}

fn Place.is_on_floor(self) -> Bool { 0.0 <= @across < 1.0 and 0.0 <= @down < 1.0 }

fn Place.nearest_spot(self) -> Spot {
  size = game.notes.size()
  Spot {
    row: (@down * F64(size)).floor().to_int_clamped(0, size - 1),
    column: (@across * F64(size)).floor().to_int_clamped(0, size - 1),
  }
}

// Where a straight move from this place on the floor ends, if the walls stop it.
fn Place.farthest_toward(self, to: Place) -> Place {
  share = min(share_before_wall(@across, to.across), share_before_wall(@down, to.down))
  Place { across: @across + share * (to.across - @across), down: @down + share * (to.down - @down) }
}

fn share_before_wall(from: F64, to: F64) -> F64 {
  if 0.0 <= to <= 1.0 { 1.0 } else { (to.clamp(0.0, 1.0) - from) / (to - from) }
}

fn press(event: PointerEvent) {
  place = place_of(event)
  if not place.is_on_floor() or pinch.includes(event) { return }
  if event.button != main_button and event.button != right_button { return }

  // On a tilted floor, things aren't on their own squares, so the first press only levels it.
  if tilt.level() { return }
  @drag = Drag { pointer: event.id, last_seen: place, floor: floor_position() }
  spot = place.nearest_spot()
  thing = if event.button == right_button { Thing.empty } else { tool.chosen }
  pinch.press_for_now(event, spot, () => game.begin_stroke(spot, thing))
}

fn move(event: PointerEvent) {
  place = place_of(event)
  @last_pointed = if place.is_on_floor() { place.nearest_spot() } else { none }
  end_drag_if_floor_moved()
  if pinch.includes(event) { release(event) }
  going = @drag else return
  if going.pointer != event.id { return }

  // A quick drag that's reported from beyond a wall has crossed the squares on its way there.
  reached = going.last_seen.farthest_toward(place).nearest_spot()
  game.extend_stroke(reached)
  pinch.drag_to(reached)
  if place.is_on_floor() { @drag = Drag { ..going, last_seen: place } } else { release(event) }
}

fn release(event: PointerEvent) {
  if @drag?.pointer == event.id { end_drag() }
}

fn end_drag() {
  @drag = none
  game.end_stroke()
}

fn end_drag_if_floor_moved() {
  if @drag is some(going) and going.floor != floor_position() { end_drag() }
}

// The floor may move and come back before the pointer is next heard from.
task watch_floor {
  run while @drag is not none

  loop {
    _ = await Window.next_frame()
    end_drag_if_floor_moved()
  }
}

// This may be all that's heard of a move off the floor, and of a button that's let go out there.
fn leave(event: PointerEvent) {
  move(event)
  @last_pointed = none
  release(event)
}

fn press_key(event: KeyEvent, spot: Spot) {
  if list_keys.move_for(event.key, :row) is some(step) {
    focus(Spot { ..spot, column: index_after(step, spot.column) })
  } else if list_keys.move_for(event.key, :column) is some(step) {
    focus(Spot { ..spot, row: index_after(step, spot.row) })
  } else if event.key is "Backspace" | "Delete" {
    // A held key would take a square back, and then rub out the marks that it had been hiding.
    is_held_over_marks = event.repeat and game.notes.at(spot) is none
    if not tilt.level() and not is_held_over_marks { game.take_back(spot) }
  } else if shortcuts.keys_of(event) == "c" {
    // A held key would spend another hint as soon as the chalk went.
    if not event.repeat { advice.ask_for_chalk(spot.row) }
  } else {
    return
  }

  event.prevent_default()
}

fn index_after(step: list_keys.Move, index: Size) -> Size {
  list_keys.item_after(step, index, game.notes.size(), :stop, _ => true) else index
}

fn focus(spot: Spot) { Window.focus("square-{spot.row}-{spot.column}") }

fn label_of(spot: Spot) -> Text {
  label = "{square_name(spot)}: {game.notes.at(spot)?.name else "undecided"}"
  marked = game.shown_marks.at(spot).things()
  if marked.is_empty() or tilt.toward is not none { return label }
  "{label}, marked {marked.map(thing => thing.name).join(", ")}"
}

pub view Squares() {
  <div
    class="squares"
    role="group"
    aria-label="The floor"
    style.left="{100.0 * layout.floor_left / layout.width}%"
    style.top="{100.0 * layout.floor_top / layout.height}%"
    style.width="{100.0 * layout.floor_side / layout.width}%"
    style.grid-template-columns="repeat({game.notes.size()}, 1fr)"
    on.pointerdown={press(event)}
    on.pointermove={move(event)}
    on.pointerup={release(event)}
    on.pointercancel={release(event)}
    on.pointerleave={leave(event)}
    on.contextmenu={event.prevent_default()}
  >
    for spot in game.notes.spots() key (spot.row, spot.column) { <Square spot={spot}/> }
  </div>
}

view Square(spot: Spot) {
  live tab_stop = if game.notes.has_spot(@cursor) { @cursor } else { Spot { row: 0, column: 0 } }

  // A click that no pointer made has a count of 0. A pointer's was dealt with when it went down.
  <button
    id="square-{spot.row}-{spot.column}"
    class="plain"
    aria-label={label_of(spot)}
    tabindex={if spot == @tab_stop { 0 } else { -1 }}
    on.click={if event.click_count == 0 and not tilt.level() { game.press(spot, tool.chosen) }}
    on.keydown={press_key(event, spot)}
    on.focus={
      @cursor = spot
      @last_pointed = spot
    }
    on.blur={if @last_pointed == spot { @last_pointed = none }}
  ></button>
}
