// README.md's limit for the queue of a program that has a delimiter, and polls at every notice.

import ../hardware { Timing }

pub fn least_queue(
  ring_size: Size,
  timing: Timing,
  lag: Int,
  shortest: Size,
  slowdown: Int,
) -> Size {
  batch = ring_size * timing.byte_time / 2 + lag + timing.notice_delay
  batch / ((shortest + 1) * (timing.byte_time + slowdown)) + 1
}
