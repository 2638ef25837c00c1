// One look at the hardware.

import ../hardware { Instant, Notices, Timing, Uart }
import ../proved/truth { Truth }

// A reading of the clock, plus the tick that it may be behind by.
pub type LatestTime = Int where 0 <= it <= (1 << 62) + (1 << 58)

// The program can be interrupted between any two reads, so a sample has no single time. Its notices
// and then its position were read at some point from `started` to `finished`.
pub data Sample { started: Instant, notices: Notices, position: Size, finished: LatestTime }

// What a sample that was read between `was` and `now` is sure to show. The laws about laps and
// framing need all of this, and it only holds if the reads are made in the right order.
pub spec fn Sample.is_true_to(self, was: Truth, now: Truth) -> Bool {
  now.is_after(was)
    and max(@started, was.collected_at) <= now.collected_at <= @finished
    and now.line.raises(@notices, was.collected_at, now.collected_at)
    and max(was.counted, was.arrived) <= now.counted
    and now.line.has_count_between(now.counted, now.collected_at, @finished)
    and @position == now.counted % now.line.ring_size
    and now.notes_lap_since(was)
}

// These compare a sample with true times. Its clock is up to a tick behind, and read_sample adds a
// tick to `finished`.
pub spec fn Sample.is_read_from(self, start: Int, timing: Timing) -> Bool {
  start - timing.clock_tick <= @started
}

pub spec fn Sample.is_read_by(self, end: Int, timing: Timing) -> Bool {
  @finished <= end + timing.clock_tick
}

pub spec fn Sample.is_read_between(self, start: Int, end: Int, timing: Timing) -> Bool {
  @is_read_from(start, timing) and @is_read_by(end, timing)
}

pub fn read_sample(edit uart: any Uart, ring_size: Size, timing: Timing) -> Sample {
  claim result.position < ring_size, result.started + timing.clock_tick <= result.finished
  claim if uart.truth().is_known {
    uart.truth().is_after((old uart).truth())
      and if uart.truth().line.timing.clock_tick == timing.clock_tick {
        result.is_true_to((old uart).truth(), uart.truth())
      }
  }

  started = uart.now()

  // The notices come first, so that the position includes every byte that they're about.
  notices = uart.collect_notices()
  position = uart.position()
  finished = uart.now()
  check_clock(started, finished)
  if uart.ring().size != ring_size { panic("the UART's ring has changed size") }
  if position >= ring_size { panic("the UART's position is outside its ring") }
  Sample { started, notices, position, finished: finished + timing.clock_tick }
}

// A timer that wrapped would make a long wait look short, and so hide a lap.
pub fn check_clock(earlier: Int, later: Int) {
  if later < earlier { panic("the UART's clock went back") }
}
