// Timing for the page's animations.
pub fn is_reduced() -> Bool { Window.matches_media("(prefers-reduced-motion: reduce)") }

// Calls `step` at each frame with the seconds that have passed, until it returns false.
pub fn animate(step: fn(F64) -> Bool) {
  var last_frame = await Window.next_frame()
  loop {
    now = await Window.next_frame()

    // A hidden tab gets no frames, so a long gap counts as a short one.
    if not step(min(now - last_frame, 250.0) / 1000.0) { return }
    last_frame = now
  }
}
