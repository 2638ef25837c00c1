// Sets the judgment of laps against what really happened between two samples.

import ../clues/laps { advance_between }
import ../clues/sample { Sample }
import ../hardware { Timing }
import ./line { bytes_take_time, keeps_line_speed }
import ./truth { Truth }

// Whether the position reached `mark` so long before `after` that the notice must be in it.
spec fn is_notice_due(
  mark: Int,
  arrivals: [Int],
  before: Sample,
  after: Sample,
  ring_size: Int,
  timing: Timing,
) -> Bool {
  ring_size > 0 and any n in 0..arrivals.size {
    (before.position + n + 1) % ring_size == mark
      and arrivals[n] + timing.notice_delay < after.started
  }
}

// `arrivals` has all the bytes that came between the two reads of the position.
pub proof fn no_lap_goes_unreported(
  arrivals: [Int],
  before: Sample,
  after: Sample,
  ring_size: Size,
  timing: Timing,
) {
  require ring_size >= 2, before.position < ring_size
  require after.position == (before.position + arrivals.size) % ring_size
  require keeps_line_speed(arrivals, timing)
  require every time in arrivals { before.started <= time <= after.finished }
  require after.notices.end or not is_notice_due(0, arrivals, before, after, ring_size, timing)
  require after.notices.halfway
    or not is_notice_due(ring_size / 2, arrivals, before, after, ring_size, timing)
  claim advance_between(before, after, ring_size, timing).may_have_lapped
    or advance_between(before, after, ring_size, timing).bytes == arrivals.size

  bytes = advance_between(before, after, ring_size, timing).bytes
  with_lap = bytes + ring_size
  prove arrivals.size == bytes or arrivals.size >= with_lap
  if arrivals.size == bytes { return }

  half = ring_size / 2
  at_end = ring_size - before.position - 1
  at_half = if before.position < half { half - before.position - 1 } else { at_end + half }
  prove (before.position + at_end + 1) % ring_size == 0
  prove (before.position + at_half + 1) % ring_size == half
  bytes_take_time(arrivals, timing, 0, with_lap - 1)
  bytes_take_time(arrivals, timing, at_end, with_lap - 1)
  bytes_take_time(arrivals, timing, at_half, with_lap - 1)
}

// Two samples in a row from read_sample meet all the requirements of the law above.
pub proof fn advance_is_true(before: Sample, was: Truth, after: Sample, now: Truth) {
  spec line = was.line
  spec advance = advance_between(before, after, line.ring_size, line.timing)

  require line.keeps_timing(), after.is_true_to(was, now)
  require before.started <= was.collected_at, before.position == was.counted % line.ring_size
  require line.has_count_between(was.counted, was.collected_at, before.finished)

  claim advance.bytes <= now.counted - was.counted
  claim advance.may_have_lapped or advance.bytes == now.counted - was.counted

  arrivals = line.arrivals[was.counted..now.counted]
  no_lap_goes_unreported(arrivals, before, after, line.ring_size, line.timing)
}
