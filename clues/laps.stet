// Works out how far the hardware went between two samples.

import ../hardware { Timing }
import ./sample { Sample }

// The hardware wrote `bytes` bytes, and perhaps some whole laps as well.
pub data Advance { bytes: Size, may_have_lapped: Bool }

// The position looks the same after a whole lap, so only the time or a missing notice rules one
// out.
pub fn advance_between(before: Sample, after: Sample, ring_size: Size, timing: Timing) -> Advance {
  require before.position < ring_size, after.position < ring_size

  difference = after.position - before.position
  bytes = if difference < 0 { difference + ring_size } else { difference }
  with_lap = bytes + ring_size
  if timing.time_for(with_lap) > after.finished - before.started {
    return Advance { bytes, may_have_lapped: false }
  }

  // A lap passes both marks. If one wasn't noticed, the byte that reached it and all those after it
  // would have had to arrive too recently for the notice to be collected.
  to_mark = bytes_to_unnoticed_mark(before, after, ring_size)
    else return Advance { bytes, may_have_lapped: true }
  blind_time = after.finished - after.started + timing.notice_delay
  Advance { bytes, may_have_lapped: timing.time_for(with_lap - to_mark + 1) <= blind_time }
}

fn bytes_to_unnoticed_mark(before: Sample, after: Sample, ring_size: Size) -> Int? {
  half = ring_size / 2
  to_end = ring_size - before.position
  to_half = if before.position < half { half - before.position } else { to_end + half }
  match (after.notices.halfway, after.notices.end) {
    (false, false) => min(to_half, to_end)
    (false, true) => to_half
    (true, false) => to_end
    (true, true) => none
  }
}
