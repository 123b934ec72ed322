// Two fingers on the board are a pinch, which zooms the page and leaves the game as it was.
import browser
import ./advice
import ./game
import ./rules/grid { Spot }
import ./rules/work { Work }

// A finger's press acts at once, so this has what's needed to take it back if a second one lands.
data Press {
  finger: Int,
  spot: Spot,
  bookmark: game.Bookmark,
  advised: advice.Bookmark,
  left: Work,
}

var press: Press? = none

// Each finger that's down, and whether it landed on the board.
var fingers = Map<Int, Bool>()

// This outlasts the pinch's fingers, so that the last to lift isn't taken for a tap.
var is_pinching = false

pub fn includes(event: PointerEvent) -> Bool { event.touch and @is_pinching }

// Makes a press that a pinch can take back, until its finger lifts or reaches another square.
pub fn press_for_now(event: PointerEvent, spot: Spot, make_press: fn()) {
  (bookmark, advised) = (game.bookmark(), advice.bookmark())
  make_press()
  @press = if event.touch {
    Press { finger: event.id, spot, bookmark, advised, left: game.work }
  } else {
    none
  }
}

pub fn drag_to(spot: Spot) {
  if @press?.spot != spot { @press = none }
}

// These hear each finger before the square or the row that's under it does.
task watch_fingers {
  window.on_pointerdown(event => land(event), capture: true)
  window.on_pointerup(event => lift(event), capture: true)
  window.on_pointercancel(event => cancel(event), capture: true)
  await until false
}

fn land(event: browser.PointerEvent) {
  if event.pointer_type != "touch" { return }

  // No other finger is down, even if its lifting was never reported.
  if event.is_primary {
    @fingers.clear()
    @press = none
  }

  is_on_board = event.target?.as<browser.Element>()?.closest(".board") is not none
  if not @fingers.values().has(true) { @is_pinching = false } else if is_on_board { begin() }

  @fingers[event.pointer_id] = is_on_board
}

fn lift(event: browser.PointerEvent) {
  _ = @fingers.swap_remove(event.pointer_id)
  if @press?.finger == event.pointer_id { @press = none }
}

// The browser also takes two fingers for a pinch when one of them is off the board.
fn cancel(event: browser.PointerEvent) {
  if @fingers.size > 1 { begin() }
  lift(event)
}

fn begin() {
  @is_pinching = true
  first = @press.take() else return
  if game.go_back(first.bookmark, first.left) { advice.go_back(first.advised) }
}
