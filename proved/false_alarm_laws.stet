// lap_laws.stet shows that no real lap is missed, which code that always flagged one would satisfy.
// These laws say when no lap is flagged. There are two for each way of polling:
//
//                    Within README.md's limit    With any settings that are accepted
//   On a timer       no_alarm_on_a_timer         polling_often_is_enough
//   At every notice  no_alarm_at_a_notice        sleeping_is_no_cause_for_alarm
//
// On a timer, there hasn't been time for a lap. At a notice, the other mark's notice is missing.
// Each law is about two samples. That it carries over to a whole program is only tested.

import ../clues/laps { Advance, advance_between }
import ../clues/sample { Sample }
import ../config { Config }
import ../hardware { Timing }
import ./line { bytes_take_time, keeps_line_speed }

// README.md's limit for a timer. From `start` to `end` is its `wait` plus its `work`.
pub proof fn no_alarm_on_a_timer(
  before: Sample,
  after: Sample,
  start: Int,
  end: Int,
  ring_size: Size,
  timing: Timing,
) {
  require before.position < ring_size, after.position < ring_size
  require before.is_read_from(start, timing), after.is_read_by(end, timing)
  require (ring_size - 1) * timing.byte_time > end - start + 2 * timing.clock_tick
  claim not advance_between(before, after, ring_size, timing).may_have_lapped
}

// Settings aren't accepted if a program could be told of a lap however often it polled.
pub fn polling_often_is_enough(
  config: Config,
  ring_size: Size,
  before: Sample,
  after: Sample,
  time: Int,
) -> Advance {
  proved require before.position < ring_size, after.position < ring_size
  proved require before.is_read_between(time, time, config.timing)
  proved require after.is_read_between(time, time, config.timing)
  claim if succeeds { not result.may_have_lapped }

  config.check(ring_size)
  advance_between(before, after, ring_size, config.timing)
}

// Whether each notice was collected before the position reached the other mark.
spec fn has_fresh_notices(sample: Sample, ring_size: Int) -> Bool {
  if sample.position < ring_size / 2 { not sample.notices.halfway } else { not sample.notices.end }
}

// Whether one of `arrivals`, the last of which took the position to `position`, took it to `mark`.
spec fn reaches(mark: Int, arrivals: [Int], position: Int, ring_size: Int) -> Bool {
  (if mark <= position { position - mark } else { position + ring_size - mark }) < arrivals.size
}

// README.md's limit for a program that polls at every notice, however long ago `before` was. From
// `start` to `end` is its `wait` plus its `work`, so no notice in `after` was raised before
// `start`. `arrivals` has the bytes that are recent enough to have caused one.
pub proof fn no_alarm_at_a_notice(
  arrivals: [Int],
  before: Sample,
  after: Sample,
  start: Int,
  end: Int,
  ring_size: Size,
  timing: Timing,
) {
  require before.position < ring_size, after.position < ring_size
  require start <= end, after.is_read_between(start, end, timing)
  require keeps_line_speed(arrivals, timing)
  require every time in arrivals { start - timing.notice_delay <= time <= end }
  require not after.notices.end or reaches(0, arrivals, after.position, ring_size)
  require not after.notices.halfway or reaches(ring_size / 2, arrivals, after.position, ring_size)
  require (ring_size - 1) * timing.byte_time
    > 2 * (end - start + 2 * timing.clock_tick + timing.notice_delay)
  claim not advance_between(before, after, ring_size, timing).may_have_lapped

  bytes_take_time(arrivals, timing, 0, arrivals.size - 1)
  prove arrivals.size <= ring_size / 2

  // So few bytes can't have gone from one mark to the other.
  prove has_fresh_notices(after, ring_size)
}

// With accepted settings, a program can sleep for any time between notices. This leaves out a poll
// during which the clock moves.
pub fn sleeping_is_no_cause_for_alarm(
  config: Config,
  ring_size: Size,
  before: Sample,
  after: Sample,
) -> Advance {
  proved require before.position < ring_size, after.position < ring_size
  proved require has_fresh_notices(after, ring_size)
  proved require after.finished == after.started + config.timing.clock_tick
  claim if succeeds { not result.may_have_lapped }

  config.check(ring_size)
  advance_between(before, after, ring_size, config.timing)
}
