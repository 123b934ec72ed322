// An unseen button lies over each row of the left sketch, to ask for her chalk on that row.
import page
import extra/gestures
import ./advice
import ./art/layout
import ./game
import ./pinch
import ./pointer { main_button }
import ./words { row_name }

pub view SketchRows() {
  <div
    class="sketch-rows"
    role="group"
    aria-label="Ask for her chalk"
    style.left="{100.0 * layout.left_sheet_from / layout.width}%"
    style.top="{100.0 * layout.floor_top / layout.height}%"
    style.width="{100.0 * (layout.left_sheet_to - layout.left_sheet_from) / layout.width}%"
    style.height="{100.0 * layout.floor_side / layout.height}%"
  >
    for row in 0..game.notes.size() { <SketchRow row={row}/> }
  </div>
}

view SketchRow(row: Size) {
  var pointers = gestures.Pointers()
  var pressed_at: page.Rect? = none

  // A browser also clicks at the end of a mouse's drag, and for a finger that came down nearby.
  var was_tapped = false

  fn press(event: PointerEvent) {
    @was_tapped = false
    @pressed_at = page.rect(".sketch-rows")
    is_on_row = 0.0 <= event.x < event.width and 0.0 <= event.y < event.height
    if is_on_row and event.button == main_button { @pointers.press(event) }
  }

  // A pointer that stays still isn't tapping if the page has scrolled under it.
  fn release(event: PointerEvent) {
    @was_tapped = @pointers.lift(event)
      and @pressed_at == page.rect(".sketch-rows")
      and not pinch.includes(event)
  }

  // A click that no pointer made has a count of 0.
  fn click(event: PointerEvent) {
    if replace(edit @was_tapped, false) or event.click_count == 0 { advice.ask_for_chalk(row) }
  }

  // Tab passes these by, since the keyboard has C.
  <button
    class="plain"
    aria-label="Chalk row {row_name(row)}"
    aria-disabled={not advice.can_chalk(row)}
    tabindex="-1"
    on.pointerdown={press(event)}
    on.pointermove={_ = @pointers.move(event)}
    on.pointerup={release(event)}
    on.pointercancel={@pointers.cancel(event)}
    on.click={click(event)}
  ></button>
}
