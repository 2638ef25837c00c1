// Sets the boundaries that a Framer finds against the real ones. `start` and `step` are the two
// halves of an induction over any number of samples.

import ../clues/framing { Contents, Framer }
import ../clues/laps { Advance }
import ../clues/sample { Sample }
import ../config { Config }
import ../hardware { Timing }
import ./line { Line, bytes_take_time }

// The truth behind a sample: when its notices were collected, and which byte was the newest when
// its position was read.
pub data Look { sample: Sample, collected_at: Int, newest: Size }

pub spec fn shows(line: Line, look: Look) -> Bool {
  look.sample.started <= look.collected_at <= look.sample.finished
    and line.has_count_between(look.newest + 1, look.collected_at, look.sample.finished)
}

// What each of a Framer's fields means. `first` is the byte after the last boundary that it found.
pub spec fn bears_out(line: Line, framer: Framer, look: Look, first: Int) -> Bool {
  opaque

  look.newest < line.arrivals.size
    and line.arrivals[look.newest] <= framer.last_byte_by
    and (framer.next_message_from <= look.sample.started
      or framer.next_message_from <= line.arrivals[look.newest] + line.timing.message_gap)
    and (if framer.is_at_boundary {
      line.is_last[look.newest]
        and line.notices[look.newest] <= look.collected_at
        and first == look.newest + 1
    })
    and (every n in 0..look.newest {
      if line.is_last[n] {
        line.notices[n] <= max(look.collected_at, framer.doubt_until)
      }
    })
    and every n in 0..=look.newest {
      if n >= first and line.is_last[n] and framer.contents == :one_message {
        line.notices[n] > look.collected_at
      }
    }
}

pub proof fn start(line: Line, look: Look) {
  require line.delimiter is none, line.keeps_timing(), shows(line, look)
  claim bears_out(line, Framer(look.sample, line.timing), look, look.newest + 1)
}

// A claim can't make a call that edits, so this takes the step on a copy.
pub spec fn stepped(
  framer: Framer,
  before: Sample,
  after: Sample,
  advance: Advance,
  timing: Timing,
  trusts_response: Bool,
) -> (Framer, Contents?) {
  var next = framer
  found = next.step(before, after, advance, timing, trusts_response)
  (next, found)
}

pub proof fn step(
  framer: Framer,
  line: Line,
  before: Look,
  after: Look,
  advance: Advance,
  trusts_response: Bool,
  first: Size,
) {
  spec next = stepped(framer, before.sample, after.sample, advance, line.timing, trusts_response).0
  spec found = stepped(framer, before.sample, after.sample, advance, line.timing, trusts_response).1
  spec is_misled =
    trusts_response and not line.keeps_response_time(before.collected_at, after.collected_at)

  require line.delimiter is none, line.keeps_timing(), shows(line, before), shows(line, after)
  require before.newest <= after.newest, before.collected_at <= after.collected_at
  require before.sample.started <= after.sample.started
  require line.raises_pause(after.sample.notices.pause, before.collected_at, after.collected_at)
  require bears_out(line, framer, before, first)
  require advance.bytes <= after.newest - before.newest
  require advance.may_have_lapped or advance.bytes == after.newest - before.newest

  // A boundary that's found is a real one, and what's called one message has no other inside it.
  claim if found is not none and not is_misled { line.is_last[after.newest] }
  claim if found == :one_message and not is_misled {
    every n in first..after.newest { not line.is_last[n] }
  }

  // Even a step that was misled leaves nothing false for the next to build on.
  claim bears_out(line, next, after, if found is none { first } else { after.newest + 1 })

  proof bytes_take_time(line.arrivals, line.timing, before.newest + 1, after.newest)
  prove every n in 0..after.newest { line.arrivals[n] <= line.arrivals[after.newest] }

  prove every n in before.newest + 1..after.newest {
    if line.is_last[n] {
      after.sample.finished - before.sample.started
        >= line.timing.message_gap + (after.newest - before.newest - 2) * line.timing.byte_time
    }
  } by {
    // The bytes on each side of the gap take their own time.
    bytes_take_time(line.arrivals, line.timing, before.newest + 1, n)
    bytes_take_time(line.arrivals, line.timing, n + 1, after.newest)
  }
}

// Settings aren't accepted if a sleeper could collect a pause notice and not find a boundary, in a
// poll that takes no time, even if the clock ticks just then.
pub fn a_pause_notice_is_enough(
  config: Config,
  ring_size: Size,
  before: Sample,
  after: Sample,
  advance: Advance,
  time: Int,
) -> Contents? {
  proved require config.delimiter is none, config.timing.response_time is not none
  proved require before.finished <= after.finished
  proved require after.notices.pause, after.is_read_between(time, time, config.timing)
  claim if succeeds { result is not none }

  config.check(ring_size)
  var framer = Framer(before, config.timing)
  framer.step(before, after, advance, config.timing, trusts_response: true)
}
