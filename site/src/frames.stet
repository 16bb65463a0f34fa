// Turns the screen's frames, which come at any rate, into ticks of a steady clock.

// A hidden tab gets no frames, so a longer gap than this counts as a pause.
const longest_gap_ms = 100.0

pub type Frames { last_ms: F64, seconds_due: F64 }

pub fn Frames.start() -> Frames {
  Frames { last_ms: await Window.next_frame(), seconds_due: 0.0 }
}

// Waits for a frame, and returns how many ticks of this length have gone by since the last.
pub fn Frames.next_ticks(edit self, tick_seconds: F64) -> Size {
  now = await Window.next_frame()
  @seconds_due += min(now - @last_ms, longest_gap_ms) / 1000.0
  @last_ms = now
  ticks = (@seconds_due / tick_seconds).floor().to_int_clamped(0, 1000)
  @seconds_due -= F64(ticks) * tick_seconds
  ticks
}
