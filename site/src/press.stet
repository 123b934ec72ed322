// The life of a press on the floor. There's one at a time, and a later one takes its place.
//
// 1. It lands, and acts at once on its square. That opens a step to undo.
// 2. It drags, and adds each square that it crosses to that step. The drag ends when the pointer
//    leaves the floor, or the floor moves under it. The game also closes the step when anything
//    else happens to the floor, and the drag then changes no more.
// 3. It lifts, and what it did stays. Or a pinch ends it first, and takes it back unless it had
//    dragged to another square.
import browser
import ./advice
import ./game
import ./pointer { Aim, FloorPosition, aim_of, floor_position, main_button, right_button }
import ./rules/grid { Spot }
import ./rules/slide { Thing }
import ./rules/stroke { Stroke }
import ./rules/work { Work }
import ./tilt
import ./tool

data Press { pointer: Int, is_finger: Bool, drag: Drag?, way_back: WayBack? }

// There's no stroke if the press did nothing where it landed.
data Drag { stroke: Stroke?, last_seen: Aim, position: FloorPosition }

// What's needed to take back a press on this square, which left the floor like this.
data WayBack { spot: Spot, left: Work, floor: game.Bookmark, advised: advice.Bookmark }

var current: Press? = none

pub fn land(event: PointerEvent) {
  aim = aim_of(event)
  if not aim.is_on_floor() { return }
  if event.button != main_button and event.button != right_button { return }

  // On a tilted floor, things aren't on their own squares, so the first press only levels it.
  if tilt.level() { return }
  spot = aim.nearest_spot(game.notes.size())
  (position, floor, advised) = (floor_position(), game.bookmark(), advice.bookmark())
  stroke = begin_stroke(spot, if event.button == right_button { :empty } else { tool.chosen })
  @current = Press {
    pointer: event.id,
    is_finger: event.touch,
    drag: Drag { stroke, last_seen: aim, position },
    way_back: WayBack { spot, left: game.work, floor, advised },
  }
}

// A key's press, or a screen reader's, is over as soon as it has landed.
pub fn by_key(spot: Spot) {
  if tilt.level() { return }
  _ = begin_stroke(spot, tool.chosen)
  game.close_step()
}

fn begin_stroke(spot: Spot, thing: Thing) -> Stroke? {
  if game.is_restored { return none }
  var stroke = if tool.is_pencil_on {
    try Stroke.of_pencil(game.work, spot, thing)
  } else {
    Stroke(game.notes, spot, thing)
  }

  if game.open_step(painted(edit stroke, spot)) is some(change) { advice.lift_chalk(change) }
  stroke
}

// The floor once the stroke has been carried on to this square.
fn painted(edit stroke: Stroke, spot: Spot) -> Work {
  var work = copy game.work
  stroke.extend_to(edit work, spot)
  work
}

pub fn move(event: PointerEvent) {
  end_drag_if_floor_moved()
  edit press = @current else return
  if press.pointer != event.id { return }
  edit drag = press.drag else return
  aim = aim_of(event)

  // A quick drag that's reported from beyond a wall has crossed the squares on its way there.
  reached = drag.last_seen.farthest_toward(aim).nearest_spot(game.notes.size())
  drag.last_seen = aim
  if press.way_back?.spot != reached { press.way_back = none }
  if game.is_step_open and edit drag.stroke is some(stroke) {
    work = painted(edit stroke, reached)
    if game.add_to_step(work) is some(change) { advice.lift_chalk(change) }
  }

  if not aim.is_on_floor() { end_drag() }
}

// This may be all that's heard of a move off the floor.
pub fn leave(event: PointerEvent) {
  move(event)
  if @current?.pointer == event.id { end_drag() }
}

// The floor may move and come back before the pointer is next heard from.
task watch_floor {
  run while @current?.drag is not none

  loop {
    _ = await Window.next_frame()
    end_drag_if_floor_moved()
  }
}

fn end_drag_if_floor_moved() {
  if @current?.drag is some(drag) and drag.position != floor_position() { end_drag() }
}

fn end_drag() {
  if edit @current is some(press) { press.drag = none }
  game.close_step()
}

// A pointer may lift anywhere on the page. One that the browser takes over counts as lifted.
task watch_for_lifting {
  window.on_pointerup(event => lift(event.pointer_id))
  window.on_pointercancel(event => lift(event.pointer_id))
  await until false
}

pub fn lift(pointer: Int) {
  if @current?.pointer != pointer { return }
  end_drag()
  @current = none
}

// A pinch has begun. A mouse's press has no part in that, and goes on.
pub fn take_back() {
  if @current?.is_finger != true { return }
  end_drag()
  way_back = @current.take()?.way_back else return
  if game.go_back(way_back.floor, way_back.left) { advice.go_back(way_back.advised) }
}
