// One look at the hardware.

import ../hardware { Instant, Notices, Timing, Uart }

// A reading of the clock, plus the tick that it may be behind by.
pub type LatestTime = Int where 0 <= it <= (1 << 62) + (1 << 58)

// The program can be interrupted between any two reads, so a sample has no single time. Its notices
// and then its position were read at some point from `started` to `finished`.
pub data Sample { started: Instant, notices: Notices, position: Size, finished: LatestTime }

pub fn read_sample(edit uart: any Uart, ring_size: Size, timing: Timing) -> Sample {
  claim result.position < ring_size

  started = uart.now()

  // The notices come first, so that the position includes every byte that they're about.
  notices = uart.collect_notices()
  position = uart.position()
  finished = uart.now()
  check_clock(started, finished)
  if uart.ring().size != ring_size { panic("the UART's ring has changed size") }
  if position >= ring_size { panic("the UART's position is outside its ring") }
  Sample { started, notices, position, finished: finished + timing.clock_tick }
}

// A timer that wrapped would make a long wait look short, and so hide a lap.
pub fn check_clock(earlier: Int, later: Int) {
  if later < earlier { panic("the UART's clock went back") }
}
