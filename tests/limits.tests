// README.md's limits for the queue and the margin, so that every test goes by the same ones.

import ../hardware { Timing }

fn batch(ring_size: Size, timing: Timing, lag: Int) -> Int {
  ring_size * timing.byte_time / 2 + lag + timing.notice_delay
}

// This is for a program that has a delimiter, and polls at every notice.
pub fn least_queue(ring_size: Size, timing: Timing, lag: Int, shortest: Size) -> Size {
  batch(ring_size, timing, lag) / ((shortest + 1) * timing.byte_time) + 1
}

pub fn least_margin(ring_size: Size, timing: Timing, lag: Int, sleeps: Bool) -> Size {
  margin_limit = if sleeps { batch(ring_size, timing, lag) } else { lag }
  margin_limit / timing.byte_time + 1
}
