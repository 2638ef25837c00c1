// Sets the judgment of laps against what really happened between two samples.

import ../clues/laps { Advance, advance_between }
import ../clues/sample { Sample }
import ../config { Config }
import ../hardware { Timing }
import ./line { bytes_take_time, keeps_line_speed }
import ./truth { Truth }

// Whether the position reached `mark` so long before `after` that the notice must be in it.
spec fn is_notice_due(
  mark: Int,
  arrivals: [Int],
  before: Sample,
  after: Sample,
  ring_size: Int,
  timing: Timing,
) -> Bool {
  ring_size > 0 and any n in 0..arrivals.size {
    (before.position + n + 1) % ring_size == mark
      and arrivals[n] + timing.notice_delay < after.started
  }
}

// `arrivals` has all the bytes that came between the two reads of the position.
pub proof fn no_lap_goes_unreported(
  arrivals: [Int],
  before: Sample,
  after: Sample,
  ring_size: Size,
  timing: Timing,
) {
  require ring_size >= 2, before.position < ring_size
  require after.position == (before.position + arrivals.size) % ring_size
  require keeps_line_speed(arrivals, timing)
  require every time in arrivals { before.started <= time <= after.finished }
  require after.notices.end or not is_notice_due(0, arrivals, before, after, ring_size, timing)
  require after.notices.halfway
    or not is_notice_due(ring_size / 2, arrivals, before, after, ring_size, timing)
  claim advance_between(before, after, ring_size, timing).may_have_lapped
    or advance_between(before, after, ring_size, timing).bytes == arrivals.size

  bytes = advance_between(before, after, ring_size, timing).bytes
  with_lap = bytes + ring_size
  prove arrivals.size == bytes or arrivals.size >= with_lap
  if arrivals.size == bytes { return }

  half = ring_size / 2
  at_end = ring_size - before.position - 1
  at_half = if before.position < half { half - before.position - 1 } else { at_end + half }
  prove (before.position + at_end + 1) % ring_size == 0
  prove (before.position + at_half + 1) % ring_size == half
  bytes_take_time(arrivals, timing, 0, with_lap - 1)
  bytes_take_time(arrivals, timing, at_end, with_lap - 1)
  bytes_take_time(arrivals, timing, at_half, with_lap - 1)
}

// Two samples in a row from read_sample meet all the requirements of the law above.
pub proof fn advance_is_true(before: Sample, was: Truth, after: Sample, now: Truth) {
  spec line = was.line
  spec advance = advance_between(before, after, line.ring_size, line.timing)

  require line.keeps_timing(), after.is_true_to(was, now)
  require before.started <= was.collected_at, before.position == was.counted % line.ring_size
  require line.has_count_between(was.counted, was.collected_at, before.finished)

  claim advance.bytes <= now.counted - was.counted
  claim advance.may_have_lapped or advance.bytes == now.counted - was.counted

  arrivals = line.arrivals[was.counted..now.counted]
  no_lap_goes_unreported(arrivals, before, after, line.ring_size, line.timing)
}

pub proof fn no_needless_alarm(before: Sample, after: Sample, ring_size: Size, timing: Timing) {
  require before.position < ring_size, after.position < ring_size
  require after.finished - before.started < (ring_size - 1) * timing.byte_time
  claim not advance_between(before, after, ring_size, timing).may_have_lapped
}

// Whether the sample was read between the true times `start` and `end`, by a clock that's up to a
// tick behind. read_sample adds a tick to `finished`.
pub spec fn is_read_between(sample: Sample, start: Int, end: Int, timing: Timing) -> Bool {
  start - timing.clock_tick <= sample.started and sample.finished <= end + timing.clock_tick
}

// Settings aren't accepted if a program could be told of a lap however often it polled.
pub fn polling_often_is_enough(
  config: Config,
  ring_size: Size,
  before: Sample,
  after: Sample,
  time: Int,
) -> Advance {
  proved require before.position < ring_size, after.position < ring_size
  proved require is_read_between(before, time, time, config.timing)
  proved require is_read_between(after, time, time, config.timing)
  claim if succeeds { not result.may_have_lapped }

  config.check(ring_size)
  advance_between(before, after, ring_size, config.timing)
}

// Whether each notice was collected before the position reached the other mark.
spec fn has_fresh_notices(sample: Sample, ring_size: Int) -> Bool {
  if sample.position < ring_size / 2 { not sample.notices.halfway } else { not sample.notices.end }
}

// With accepted settings, a program can sleep for any time between notices. This leaves out a poll
// during which the clock moves.
pub fn sleeping_is_no_cause_for_alarm(
  config: Config,
  ring_size: Size,
  before: Sample,
  after: Sample,
) -> Advance {
  proved require before.position < ring_size, after.position < ring_size
  proved require has_fresh_notices(after, ring_size)
  proved require after.finished == after.started + config.timing.clock_tick
  claim if succeeds { not result.may_have_lapped }

  config.check(ring_size)
  advance_between(before, after, ring_size, config.timing)
}

// README.md's limit for a timer. From `start` to `end` is its `wait` plus its `work`.
pub proof fn no_alarm_on_a_timer(
  before: Sample,
  after: Sample,
  start: Int,
  end: Int,
  ring_size: Size,
  timing: Timing,
) {
  require before.position < ring_size, after.position < ring_size
  require is_read_between(before, start, end, timing), is_read_between(after, start, end, timing)
  require (ring_size - 1) * timing.byte_time > end - start + 2 * timing.clock_tick
  claim not advance_between(before, after, ring_size, timing).may_have_lapped
}

// Whether one of `arrivals`, the last of which took the position to `position`, took it to `mark`.
spec fn reaches(mark: Int, arrivals: [Int], position: Int, ring_size: Int) -> Bool {
  (if mark <= position { position - mark } else { position + ring_size - mark }) < arrivals.size
}

// README.md's limit for a program that polls at every notice, however long ago `before` was. From
// `start` to `end` is its `wait` plus its `work`, so no notice in `after` was raised before
// `start`. `arrivals` has the bytes that are recent enough to have caused one.
pub proof fn no_alarm_at_a_notice(
  arrivals: [Int],
  before: Sample,
  after: Sample,
  start: Int,
  end: Int,
  ring_size: Size,
  timing: Timing,
) {
  require before.position < ring_size, after.position < ring_size
  require start <= end, is_read_between(after, start, end, timing)
  require keeps_line_speed(arrivals, timing)
  require every time in arrivals { start - timing.notice_delay <= time <= end }
  require not after.notices.end or reaches(0, arrivals, after.position, ring_size)
  require not after.notices.halfway or reaches(ring_size / 2, arrivals, after.position, ring_size)
  require (ring_size - 1) * timing.byte_time
    > 2 * (end - start + 2 * timing.clock_tick + timing.notice_delay)
  claim not advance_between(before, after, ring_size, timing).may_have_lapped

  bytes_take_time(arrivals, timing, 0, arrivals.size - 1)
  prove arrivals.size <= ring_size / 2

  // So few bytes can't have gone from one mark to the other.
  prove has_fresh_notices(after, ring_size)
}
