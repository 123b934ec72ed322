// Where a mouse or a finger is on the floor, and where the floor is on the screen.
import browser
import page
import ./rules/grid { Spot }

pub const main_button = 0
pub const right_button = 2

// Where a pointer is, on the floor or beyond it. The walls are at 0 and 1.
pub type Aim { across: F64, down: F64 }

// The event has to have been heard by the element that covers the floor.
pub fn aim_of(event: PointerEvent) -> Aim {
  Aim { across: event.x / event.width, down: event.y / event.height }
}

pub fn Aim.is_on_floor(self) -> Bool { 0.0 <= @across < 1.0 and 0.0 <= @down < 1.0 }

pub fn Aim.nearest_spot(self, size: Size) -> Spot {
  Spot {
    row: (@down * F64(size)).floor().to_int_clamped(0, size - 1),
    column: (@across * F64(size)).floor().to_int_clamped(0, size - 1),
  }
}

// Where a straight move from here on the floor ends, if the walls stop it.
pub fn Aim.farthest_toward(self, to: Aim) -> Aim {
  share = min(share_before_wall(@across, to.across), share_before_wall(@down, to.down))
  Aim { across: @across + share * (to.across - @across), down: @down + share * (to.down - @down) }
}

fn share_before_wall(from: F64, to: F64) -> F64 {
  if 0.0 <= to <= 1.0 { 1.0 } else { (to.clamp(0.0, 1.0) - from) / (to - from) }
}

// All that decides where the floor is on the screen.
pub data FloorPosition {
  in_window: page.Rect?,
  window_corner: (F64, F64),
  pinch_zoom: (F64, F64, F64)?,
}

pub fn floor_position() -> FloorPosition {
  FloorPosition {
    in_window: page.rect(".squares"),
    window_corner: (window.screen_x, window.screen_y),
    pinch_zoom: window.visual_viewport.map(seen => (seen.offset_left, seen.offset_top, seen.scale)),
  }
}
