// All of README.md's limits, so that every test goes by the same ones. Each is given as the least
// setting that keeps it, and is worked out from README.md's words and not by the package's code.

import ../hardware { Timing, byte_time }
import ./timings { microsecond, millisecond, usual }

// How quick a program is, in README.md's terms. If it `sleeps`, it polls at every notice, and
// otherwise on a timer. If it `reads_late`, it relies on a rescue area.
pub data Pace { sleeps: Bool, wait: Int, work: Int = 0, reads_late: Bool = false }

fn lag(timing: Timing, pace: Pace) -> Int { pace.wait + pace.work + 2 * timing.clock_tick }

fn batch(timing: Timing, pace: Pace, ring_size: Size) -> Int {
  ring_size * timing.byte_time / 2 + lag(timing, pace) + timing.notice_delay
}

// The least count for which `count * byte_time > time`.
fn bytes_to_outlast(timing: Timing, time: Int) -> Size { time / timing.byte_time + 1 }

// The smallest ring, below which the settings are refused. It holds as well as the limits below.
pub fn smallest_ring(timing: Timing) -> Size {
  1 + bytes_to_outlast(timing, 2 * (timing.clock_tick + timing.notice_delay))
}

// "To tell messages apart".
pub fn with_least_gap(timing: Timing, pace: Pace) -> Timing {
  Timing { ..timing, message_gap: timing.pause_time + timing.notice_delay + lag(timing, pace) + 1 }
}

// "To rule out a lap", if messages end at pauses.
pub fn least_ring(timing: Timing, pace: Pace) -> Size {
  lap = if pace.sleeps { 2 * (lag(timing, pace) + timing.notice_delay) } else { lag(timing, pace) }
  1 + bytes_to_outlast(timing, lap)
}

// "To hold a message", if messages end at pauses.
pub fn longest_message(ring_size: Size) -> Size { ring_size - 1 }

// "To get the first message", on a timer and if messages end at pauses.
pub fn silence_to_synchronize(timing: Timing, pace: Pace) -> Int {
  timing.pause_time + timing.notice_delay + lag(timing, pace)
}

// "To hold a message, and rule out a lap", with a delimiter.
pub fn least_delimited_ring(timing: Timing, pace: Pace, longest: Size) -> Size {
  if pace.sleeps {
    2 * (longest + bytes_to_outlast(timing, lag(timing, pace) + timing.notice_delay))
  } else {
    longest + 2 + bytes_to_outlast(timing, lag(timing, pace))
  }
}

// "To queue them", with a delimiter. Every byte takes at least `slowdown` longer than it has to,
// which only helps on a timer.
pub fn least_queue(
  timing: Timing,
  pace: Pace,
  ring_size: Size,
  shortest: Size,
  slowdown: Int,
) -> Size {
  if pace.sleeps {
    batch(timing, pace, ring_size) / ((shortest + 1) * timing.byte_time) + 1
  } else {
    lag(timing, pace) / ((shortest + 1) * (timing.byte_time + slowdown)) + 1
  }
}

// "To rescue them in time", for a program that reads later.
pub fn least_margin(timing: Timing, pace: Pace, ring_size: Size) -> Size {
  time = if pace.sleeps { batch(timing, pace, ring_size) } else { lag(timing, pace) }
  bytes_to_outlast(timing, time)
}

test "the figures in README.md's example with pauses" {
  timing = Timing {
    ..usual,
    byte_time: byte_time(921_600),
    pause_time: 50 * microsecond,
    clock_tick: millisecond,
  }

  timer = Pace { sleeps: false, wait: 100 * microsecond, work: 20 * microsecond }
  expect smallest_ring(timing) == 190
  expect least_ring(timing, timer) == 201
  expect least_ring(timing, Pace { ..timer, sleeps: true }) == 400
  expect with_least_gap(timing, timer).message_gap == 2170 * microsecond + 1
}
