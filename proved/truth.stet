// All that the proofs assume about the hardware: how each of its answers is tied to what's really
// on the line. tests/truth.tests checks that the simulator behaves like this.

import ../hardware { Notices, Timing }
import ./line { Line }

// How things really stand between two calls of a Uart. `time` and `arrived` are as of the end of
// that interval, so they allow for all that happens while the program reads the ring.
pub data Truth {
  // Whether the rest means anything. It's false for good once the hardware has broken a promise.
  is_known: Bool,
  line: Line,
  time: Int,
  arrived: Size,

  // When the notices were last collected.
  collected_at: Int,

  // How many bytes had arrived when the position was last read.
  counted: Size,

  // The first byte of each whole lap that has passed between two reads of the position.
  laps: List<Size>,
}

pub spec fn Truth.unknown() -> Truth {
  Truth {
    is_known: false,
    line: Line.empty(),
    time: 0,
    arrived: 0,
    collected_at: 0,
    counted: 0,
    laps: [],
  }
}

pub spec fn Truth.keeps(self, timing: Timing) -> Bool {
  @is_known and @line.timing == timing and @line.keeps_timing()
}

// It's still the same line, and nothing has gone backward.
pub spec fn Truth.is_after(self, was: Truth) -> Bool {
  was.is_known and @line == was.line and was.time <= @time and was.arrived <= @arrived
}

// Any time has passed, and neither the notices nor the position were read.
pub spec fn Truth.follows_wait(self, was: Truth) -> Bool {
  if @is_known {
    @is_after(was)
      and @collected_at == was.collected_at
      and @counted == was.counted
      and @laps == was.laps
  }
}

// No more bytes were counted than had arrived at `was`, and a message may begin at the next.
pub spec fn Truth.is_between_messages_since(self, was: Truth) -> Bool {
  @counted <= was.arrived and @line.is_boundary(was.arrived)
}

// The clock was read at some point during the call, and was up to a tick behind.
pub spec fn Truth.follows_clock(self, was: Truth, reading: Int) -> Bool {
  @follows_wait(was)
    and if @is_known {
      was.time - @line.timing.clock_tick <= reading <= @time
        and if @line.delimiter is not none { was.has_nothing_early() }
    }
}

// The bytes that are said to have arrived did so by `time`. A search for delimiters relies on this
// when it goes by the clock alone.
pub spec fn Truth.has_nothing_early(self) -> Bool {
  0 < @arrived <= @line.arrivals.size and @line.arrivals[@arrived - 1] <= @time
}

// The position was read at some point during the call.
pub spec fn Truth.follows_position(self, was: Truth, position: Int) -> Bool {
  if @is_known {
    @is_after(was)
      and @collected_at == was.collected_at
      and max(was.counted, was.arrived) <= @counted
      and @line.has_count_between(@counted, was.time, @time)
      and position == @counted % @line.ring_size
      and @notes_lap_since(was)
  }
}

pub spec fn Truth.notes_lap_since(self, was: Truth) -> Bool {
  @laps
    == if @counted - was.counted >= @line.ring_size { was.laps + [was.counted] } else { was.laps }
}

// The notices were collected at some point during the call.
pub spec fn Truth.follows_notices(self, was: Truth, notices: Notices) -> Bool {
  if @is_known {
    @is_after(was)
      and @counted == was.counted
      and @laps == was.laps
      and max(was.collected_at, was.time) <= @collected_at <= @time
      and @line.raises(notices, was.collected_at, @collected_at)
  }
}

// A byte that has been counted stays in its slot until the position comes round to it. Any other
// slot may hold anything.
pub spec fn Truth.allows_ring(self, ring: [u8]) -> Bool {
  if @is_known {
    ring.size == @line.ring_size and every n, byte in @line.bytes {
      if @arrived - ring.size < n < @counted { ring[n % ring.size] == byte }
    }
  }
}
