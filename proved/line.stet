// What the proofs assume about the line. `arrivals` has the true time at which each byte arrived.

import ../hardware { Notices, Timing }

// The whole history of a line, past and future. Byte n goes to slot n % ring_size, and if it ends a
// message, its pause notice is raised at notices[n].
pub data Line {
  timing: Timing,
  ring_size: Size,
  bytes: List<u8>,
  arrivals: List<Int>,
  is_last: List<Bool>,
  notices: List<Int>,

  // If messages end at a delimiter, nothing is assumed about pauses or their notices. A message
  // may then also begin wherever the program promises one, as it makes a receiver or discards.
  delimiter: u8? = none,
  promised_starts: List<Size> = [],
}
  where ring_size >= 2
    and bytes.size == arrivals.size
    and is_last.size == arrivals.size
    and notices.size == arrivals.size

pub spec fn Line.empty() -> Line {
  timing = Timing { byte_time: 0, pause_time: 0, message_gap: 0, notice_delay: 0, clock_tick: 0 }
  Line { timing, ring_size: 2, bytes: [], arrivals: [], is_last: [], notices: [] }
}

pub spec fn Line.keeps_timing(self) -> Bool {
  opaque

  keeps_line_speed(@arrivals, @timing) and if @delimiter is none { @keeps_pauses() }
}

spec fn Line.keeps_pauses(self) -> Bool {
  every n in 0..@arrivals.size {
    if @is_last[n] {
      @arrivals[n] <= @notices[n] <= @arrivals[n] + @timing.pause_time + @timing.notice_delay
        and (n + 1 == @arrivals.size or @arrivals[n + 1] - @arrivals[n] >= @timing.message_gap)
    } else {
      n + 1 < @arrivals.size and @arrivals[n + 1] - @arrivals[n] < @timing.pause_time
    }
  }
}

pub spec fn Line.is_delimiter(self, n: Int) -> Bool {
  0 <= n < @bytes.size and @delimiter == @bytes[n]
}

pub spec fn Line.has_no_delimiter(self, start: Int, end: Int) -> Bool {
  opaque

  every n in start..end { not @is_delimiter(n) }
}

// Whether nothing but delimiters lies from `start` to `end`. Without a delimiter, they're equal.
pub spec fn Line.is_blank(self, start: Int, end: Int) -> Bool {
  start == end or (start < end and @delimiter is not none and @has_only_delimiters(start, end))
}

pub spec fn Line.has_only_delimiters(self, start: Int, end: Int) -> Bool {
  opaque

  every n in start..end { @is_delimiter(n) }
}

// Whether a message may begin at byte n.
pub spec fn Line.is_boundary(self, n: Int) -> Bool {
  if @delimiter is not none {
    return @is_delimiter(n - 1) or any start in @promised_starts { start == n }
  }

  0 < n <= @is_last.size and @is_last[n - 1]
}

// Whether the bytes from `start` to `end` are whole messages, and just one if `is_single`. With a
// delimiter, it has to be just one.
pub spec fn Line.has_messages(self, start: Int, end: Int, is_single: Bool) -> Bool {
  if @delimiter is not none {
    return is_single
      and start < end
      and @is_boundary(start)
      and @has_no_delimiter(start, end)
      and @is_delimiter(end)
  }

  start < end
    and @is_boundary(start)
    and @is_boundary(end)
    and if is_single {
      every n, is_last in @is_last { not (is_last and start <= n < end - 1) }
    }
}

pub spec fn Line.sent(self, start: Int, end: Int) -> [u8] {
  if 0 <= start <= end <= @bytes.size { @bytes[start..end] } else { [] }
}

// Whether just `count` bytes had arrived at some point from `start` to `end`. A line that has
// always been silent is like one whose last byte was long ago.
pub spec fn Line.has_count_between(self, count: Int, start: Int, end: Int) -> Bool {
  0 < count <= @arrivals.size
    and (every n in 0..count { @arrivals[n] <= end })
    and every n in count..@arrivals.size { @arrivals[n] > start }
}

// Whether these could be the notices that were raised after `start`, and by `end`.
pub spec fn Line.raises(self, notices: Notices, start: Int, end: Int) -> Bool {
  opaque

  (if @delimiter is none {
    @raises_pause(notices.pause, start, end) and @keeps_response_time(start, end)
  })
    and (notices.halfway or not @is_mark_due(@ring_size / 2, start, end))
    and (notices.end or not @is_mark_due(0, start, end))
}

// One pause notice stands for all those that were raised.
pub spec fn Line.raises_pause(self, is_raised: Bool, start: Int, end: Int) -> Bool {
  is_raised == (any n in 0..@arrivals.size { @is_pause_raised(n, start, end) })
}

// Whether no pause notice that was collected at `end` had waited past the response time.
pub spec fn Line.keeps_response_time(self, start: Int, end: Int) -> Bool {
  if @timing.response_time is some(limit) {
    every n in 0..@arrivals.size {
      if @is_pause_raised(n, start, end) { end - @notices[n] <= limit }
    }
  }
}

spec fn Line.is_pause_raised(self, n: Int, start: Int, end: Int) -> Bool {
  0 <= n < @arrivals.size and @is_last[n] and start < @notices[n] <= end
}

pub spec fn Line.is_mark_due(self, mark: Int, start: Int, end: Int) -> Bool {
  any n, time in @arrivals {
    (n + 1) % @ring_size == mark and start < time and time + @timing.notice_delay < end
  }
}

pub spec fn keeps_line_speed(arrivals: [Int], timing: Timing) -> Bool {
  every n in 1..arrivals.size { arrivals[n] - arrivals[n - 1] >= timing.byte_time }
}

pub proof fn bytes_take_time(arrivals: [Int], timing: Timing, first: Int, last: Int) {
  require keeps_line_speed(arrivals, timing)
  claim if 0 <= first <= last < arrivals.size {
    arrivals[last] - arrivals[first] >= (last - first) * timing.byte_time
  }

  if 0 <= first < last < arrivals.size { bytes_take_time(arrivals, timing, first, last - 1) }
}

pub proof fn slot_after(n: Int, distance: Int, ring_size: Int) {
  spec slot = n % ring_size + distance

  require n >= 0, 0 <= distance <= ring_size, ring_size > 0

  claim (n + distance) % ring_size == if slot < ring_size { slot } else { slot - ring_size }
}
