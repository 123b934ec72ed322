// The keys that work on the square that has the focus. Space and Enter come as a click instead.
import widgets/list_keys
import widgets/shortcuts
import ./advice
import ./game
import ./rules/grid { Spot }
import ./tilt

pub fn handle(event: KeyEvent, spot: Spot) {
  if list_keys.move_for(event.key, :row) is some(step) {
    focus(Spot { ..spot, column: index_after(step, spot.column) })
  } else if list_keys.move_for(event.key, :column) is some(step) {
    focus(Spot { ..spot, row: index_after(step, spot.row) })
  } else if event.key is "Backspace" | "Delete" {
    delete(spot, event.repeat)
  } else if shortcuts.keys_of(event) == "c" {
    // A held key would spend another hint as soon as the chalk went.
    if not event.repeat { advice.ask_for_chalk(spot.row) }
  } else {
    return
  }

  event.prevent_default()
}

fn delete(spot: Spot, is_held: Bool) {
  if tilt.level() { return }

  // A held key would take a square back, and then rub out the marks that it had been hiding.
  if is_held and game.notes.at(spot) is none { return }
  if game.erase(spot) is some(change) { advice.lift_chalk(change) }
}

fn index_after(step: list_keys.Move, index: Size) -> Size {
  list_keys.item_after(step, index, game.notes.size(), :stop, _ => true) else index
}

pub fn element_id(spot: Spot) -> HtmlName { "square-{spot.row}-{spot.column}" }

fn focus(spot: Spot) { Window.focus(element_id(spot)) }
