// What the page's animations share.

pub fn is_motion_welcome() -> Bool { not Window.matches_media("(prefers-reduced-motion: reduce)") }

// Runs from 0 to 1 in `milliseconds`, and starts over whenever `subject` changes.
pub helper progress<T: Equal + Copy + Owned>(subject: T, milliseconds: F64) {
  pub var share = 1.0

  task run {
    restart on subject

    @share = if is_motion_welcome() { 0.0 } else { 1.0 }
    start = await Window.next_frame()
    while @share < 1.0 {
      now = await Window.next_frame()
      @share = min((now - start) / milliseconds, 1.0)
    }
  }
}
