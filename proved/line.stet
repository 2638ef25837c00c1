// What the proofs assume about the line. `arrivals` has the true time at which each byte arrived.

import ../hardware { Timing }

pub spec fn keeps_line_speed(arrivals: [Int], timing: Timing) -> Bool {
  every n in 1..arrivals.size { arrivals[n] - arrivals[n - 1] >= timing.byte_time }
}

pub proof fn bytes_take_time(arrivals: [Int], timing: Timing, first: Int, last: Int) {
  require keeps_line_speed(arrivals, timing)
  claim if 0 <= first <= last < arrivals.size {
    arrivals[last] - arrivals[first] >= (last - first) * timing.byte_time
  }

  if 0 <= first < last < arrivals.size { bytes_take_time(arrivals, timing, first, last - 1) }
}
