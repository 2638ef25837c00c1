// Stands between the receiver and the simulator, and notes each lap that really passes from one
// read of the position to the next, however the time in between was spent.

import ../../hardware { Instant, Notices, Uart }
import ../../simulator { Simulator }

// `laps` has the number of each lap's first byte, in order.
pub data Probe { uart: Simulator, counted: Size? = none, laps: List<Size> = [] }

pub Probe is Uart {
  fn ring(self) -> [u8] { @uart.ring() }
  fn collect_notices(edit self) -> Notices { @uart.collect_notices() }
  fn now(edit self) -> Instant { @uart.now() }

  fn position(edit self) -> Size {
    if @counted is some(start) and @uart.bytes_received - start >= @uart.ring().size {
      @laps.push(start)
    }

    @counted = @uart.bytes_received
    @uart.position()
  }
}
