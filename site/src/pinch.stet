// Two fingers on the board are a pinch, which zooms the page and leaves the game as it was. This
// only notices one, and press.stet takes back what its first finger did.
import browser
import ./press

// Each finger that's down, and whether it landed on the board.
var fingers = Map<Int, Bool>()

// This outlasts the pinch's fingers, so that the last to lift isn't taken for a tap.
var is_pinching = false

pub fn includes(event: PointerEvent) -> Bool { event.touch and @is_pinching }

// These hear each finger before the square or the row that's under it does.
task watch_fingers {
  window.on_pointerdown(event => land(event), capture: true)
  window.on_pointerup(event => lift(event), capture: true)
  window.on_pointercancel(event => cancel(event), capture: true)
  await until false
}

fn land(event: browser.PointerEvent) {
  if event.pointer_type != "touch" { return }

  // No other finger is down, even if its lifting was never reported.
  if event.is_primary {
    for finger, _ in @fingers { press.lift(finger) }
    @fingers.clear()
  }

  is_on_board = event.target?.as<browser.Element>()?.closest(".board") is not none
  if not @fingers.values().has(true) { @is_pinching = false } else if is_on_board { begin() }

  @fingers[event.pointer_id] = is_on_board
}

fn lift(event: browser.PointerEvent) { _ = @fingers.swap_remove(event.pointer_id) }

// The browser also takes two fingers for a pinch when one of them is off the board.
fn cancel(event: browser.PointerEvent) {
  if @fingers.size > 1 { begin() }
  lift(event)
}

fn begin() {
  @is_pinching = true
  press.take_back()
}
