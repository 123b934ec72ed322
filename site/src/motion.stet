// What the page's animations share.

pub var is_reduced = Window.matches_media("(prefers-reduced-motion: reduce)")

// Waits for the next frame, and gives the seconds until it. A hidden tab gets no frames, so a long
// gap counts as a short one.
pub fn next_step(edit last_frame: F64) -> F64 {
  now = await Window.next_frame()
  min(now - replace(edit last_frame, now), 50.0) / 1000.0
}
