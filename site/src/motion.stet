// Timing for the page's animations.
pub fn is_reduced() -> Bool { Window.matches_media("(prefers-reduced-motion: reduce)") }

// Calls `step` at each frame with the seconds that have passed, until the task is stopped.
pub fn animate(step: fn(F64)) {
  var last_frame = await Window.next_frame()
  loop {
    now = await Window.next_frame()

    // A hidden tab gets no frames, so a long gap counts as a short one.
    step((now - last_frame).clamp(0.0, 250.0) / 1000.0)
    last_frame = now
  }
}
