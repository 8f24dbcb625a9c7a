// Timing for things that move on every frame.

// Waits for the frame after the one at `last`. Returns its time, and the seconds between the two. A
// long gap, as from a hidden tab, counts as a short one.
pub fn frame_after(last: F64) -> (F64, F64) {
  now = await Window.next_frame()
  (now, min(now - last, 100.0) / 1000.0)
}
