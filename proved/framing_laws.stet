// Sets the boundaries that a Framer finds against the real ones. `start` and `step` are the two
// halves of an induction over any number of samples.

import ../clues/framing { Contents, Framer }
import ../clues/laps { Advance }
import ../clues/sample { Sample }
import ../hardware { Timing }
import ./line { bytes_take_time, keeps_line_speed }

// The whole history of a line. If byte n ends a message, its pause notice is raised at notices[n].
pub data Line { timing: Timing, arrivals: List<Int>, is_last: List<Bool>, notices: List<Int> }
  where is_last.size == arrivals.size and notices.size == arrivals.size

// The truth behind a sample: when its notices were collected, and which byte was the newest when
// its position was read. A line that has always been silent is like one whose last byte was long
// ago.
pub data Look { sample: Sample, collected_at: Int, newest: Size }

spec fn Line.keeps_timing(self) -> Bool {
  keeps_line_speed(@arrivals, @timing) and every n in 0..@arrivals.size {
    if @is_last[n] {
      @arrivals[n] <= @notices[n] <= @arrivals[n] + @timing.pause_time + @timing.notice_delay
        and (n + 1 == @arrivals.size or @arrivals[n + 1] - @arrivals[n] >= @timing.message_gap)
    } else {
      n + 1 < @arrivals.size and @arrivals[n + 1] - @arrivals[n] < @timing.pause_time
    }
  }
}

spec fn Line.shows(self, look: Look) -> Bool {
  look.sample.started <= look.collected_at <= look.sample.finished
    and look.newest < @arrivals.size
    and (every n in 0..=look.newest { @arrivals[n] <= look.sample.finished })
    and every n in look.newest + 1..@arrivals.size { @arrivals[n] > look.collected_at }
}

// The pause notice in `after` stands for all those raised since `before`.
spec fn Line.reports_pauses(self, before: Look, after: Look) -> Bool {
  after.sample.notices.pause == (any n in 0..@arrivals.size { @is_collected(n, before, after) })
    and if @timing.response_time is some(limit) {
      every n in 0..@arrivals.size {
        if @is_collected(n, before, after) { after.collected_at - @notices[n] <= limit }
      }
    }
}

spec fn Line.is_collected(self, n: Int, before: Look, after: Look) -> Bool {
  0 <= n < @arrivals.size
    and @is_last[n]
    and before.collected_at < @notices[n] <= after.collected_at
}

// What each of a Framer's fields means. `first` is the byte after the last boundary that it found.
spec fn Line.bears_out(self, framer: Framer, look: Look, first: Int) -> Bool {
  look.newest < @arrivals.size
    and @arrivals[look.newest] <= framer.last_byte_by
    and (framer.next_message_from <= look.sample.started
      or framer.next_message_from <= @arrivals[look.newest] + @timing.message_gap)
    and (if framer.is_at_boundary {
      @is_last[look.newest]
        and @notices[look.newest] <= look.collected_at
        and first == look.newest + 1
    })
    and (every n in 0..look.newest {
      if @is_last[n] { @notices[n] <= max(look.collected_at, framer.doubt_until) }
    })
    and every n in 0..=look.newest {
      if n >= first and @is_last[n] and framer.contents == :one_message {
        @notices[n] > look.collected_at
      }
    }
}

pub fn start(line: Line, look: Look) -> Framer {
  proved require line.keeps_timing(), line.shows(look)
  claim line.bears_out(result, look, look.newest + 1)

  Framer(look.sample, line.timing)
}

pub fn step(
  edit framer: Framer,
  line: Line,
  before: Look,
  after: Look,
  advance: Advance,
  first: Size,
) -> Contents? {
  proved require line.keeps_timing(), line.shows(before), line.shows(after)
  proved require before.newest <= after.newest, before.collected_at <= after.collected_at
  proved require before.sample.started <= after.sample.started
  proved require line.reports_pauses(before, after), line.bears_out(framer, before, first)
  proved require advance.bytes <= after.newest - before.newest
  proved require advance.may_have_lapped or advance.bytes == after.newest - before.newest

  // A boundary that's found is a real one, and what's called one message has no other inside it.
  claim if result is not none { line.is_last[after.newest] }
  claim if result == :one_message {
    every n in first..after.newest { not line.is_last[n] }
  }

  claim line.bears_out(framer, after, if result is none { first } else { after.newest + 1 })

  proof bytes_take_time(line.arrivals, line.timing, before.newest + 1, after.newest)
  prove every n in 0..after.newest { line.arrivals[n] <= line.arrivals[after.newest] }

  prove every n in before.newest + 1..after.newest {
    if line.is_last[n] {
      after.sample.finished - before.sample.started
        >= line.timing.message_gap + (after.newest - before.newest - 2) * line.timing.byte_time
    }
  } by {
    bytes_take_time(line.arrivals, line.timing, before.newest + 1, n)
    bytes_take_time(line.arrivals, line.timing, n + 1, after.newest)
  }

  framer.step(before.sample, after.sample, advance, line.timing)
}
