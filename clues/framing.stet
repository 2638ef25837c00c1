// Works out where messages end.
//
// A pause notice doesn't say where the pause was. If it's collected late, the next message may have
// begun, and it may stand for several pauses. So a position only counts as a boundary if the notice
// can't be about an earlier one, or if the line is seen to stay silent there.

import ../hardware { Timing }
import ./laps { Advance }
import ./sample { LatestTime, Sample }

// What lies between a boundary and the one that was found before it.
pub type Contents = one_message | one_or_more

// The fields are readable so that proved/framing_laws.stet can say what they mean.
pub type Framer {
  // The newest byte had arrived by this time.
  pub readonly last_byte_by: LatestTime,

  // If the newest byte ends a message, the next one can't arrive before this time.
  pub readonly next_message_from: i128,

  // A pause notice that's raised up to this time may be about a position that has been passed.
  pub readonly doubt_until: Int,

  // The newest byte ends a message, and that pause's notice has been collected.
  pub readonly is_at_boundary: Bool = false,
  pub readonly contents: Contents = :one_message,
}

// Nothing is known about the line before the first sample.
pub fn Framer.new(first: Sample, timing: Timing) -> Framer {
  Framer {
    last_byte_by: first.finished,
    next_message_from: first.started,
    doubt_until: first.finished - timing.quiet_time(),
  }
}

// Returns none unless the position in `after` is certain to be a boundary. That only relies on the
// timing's response_time if `trusts_response`, and then only for this sample.
pub fn Framer.step(
  edit self,
  before: Sample,
  after: Sample,
  advance: Advance,
  timing: Timing,
  trusts_response: Bool,
) -> Contents? {
  if advance.bytes > 0 or advance.may_have_lapped {
    if @may_have_passed_pause(before, after, advance, timing) {
      @doubt_until = after.finished - timing.quiet_time()
    }

    @is_at_boundary = false
    @last_byte_by = after.finished
  }

  if advance.bytes > 0 {
    @next_message_from = before.started + timing.time_for(advance.bytes) + timing.message_gap
  }

  if after.notices.pause {
    if before.started > @doubt_until {
      @is_at_boundary = true
    } else if trusts_response and @is_placed_by_response_time(after, timing) {
      // is_at_boundary isn't set, so that a broken promise can't mislead later steps.
      return replace(edit @contents, :one_message)
    } else {
      @contents = :one_or_more
    }
  }

  // The delay is included so that this pause's notice can't be mistaken for the next one's.
  if after.started - @last_byte_by >= timing.pause_time + timing.notice_delay {
    @is_at_boundary = true
  }

  if @is_at_boundary { replace(edit @contents, :one_message) } else { none }
}

// Whether there was time for both the new bytes and a gap, either among them or just before them.
fn Framer.may_have_passed_pause(
  self,
  before: Sample,
  after: Sample,
  advance: Advance,
  timing: Timing,
) -> Bool {
  if advance.may_have_lapped { return true }

  gap_among = advance.bytes >= 2
    and before.started + timing.message_gap + timing.time_for(advance.bytes - 1) <= after.finished
  gap_before =
    not @is_at_boundary and @next_message_from <= after.finished - timing.time_for(advance.bytes)
  gap_among or gap_before
}

// Whether the pause notice in `after` is about the newest byte, if it was collected as promised.
fn Framer.is_placed_by_response_time(self, after: Sample, timing: Timing) -> Bool {
  timing.response_time is some(limit) and after.started - limit > @doubt_until
}
