// One look at the hardware.

import ../hardware { Notices, Timing, Uart }

// The program can be interrupted between any two reads, so a sample has no single time. Its notices
// and then its position were read at some point from `started` to `finished`.
pub data Sample { started: Int, notices: Notices, position: Size, finished: Int }

pub fn read_sample(edit uart: any Uart, timing: Timing) -> Sample {
  started = uart.now()

  // The notices come first, so that the position includes every byte that they're about.
  notices = uart.collect_notices()
  position = uart.position()
  Sample { started, notices, position, finished: uart.now() + timing.clock_tick }
}
