import ../hardware { Nanos, Notices }
import ../simulator { Simulator }
import ../tests/timings { quick }
import ./sample { read_sample }

const both = Notices { halfway: true, end: true }

// The advance in a ring of 16 bytes, and whether it may have included a lap.
fn judge(from: Size, to: Size, elapsed: Int, notices: Notices, notice_delay: Size) -> (Int, Bool) {
  before = Sample { started: 0, notices: Notices {}, position: from, finished: 0 }
  after = Sample { started: elapsed, notices, position: to, finished: elapsed }
  advance = advance_between(before, after, 16, Timing { ..quick, notice_delay })
  (advance.bytes, advance.may_have_lapped)
}

test "a lap is ruled out until there has been time for it" {
  // With a lap, that's 28 bytes, which have 27 intervals between them.
  expect judge(6, 2, 269, both, 0) == (12, false)
  expect judge(6, 2, 270, both, 0) == (12, true)
  expect judge(6, 6, 149, both, 0) == (0, false)
  expect judge(6, 6, 150, both, 0) == (0, true)
}

test "a missing notice rules out a lap, however long it has been" {
  expect judge(6, 6, 1_000_000, Notices {}, 0) == (0, false)
  expect judge(6, 15, 1_000_000, Notices { halfway: true }, 0) == (9, false)
  expect judge(8, 7, 1_000_000, Notices { end: true }, 0) == (15, false)
}

test "a notice that may still be on its way rules nothing out" {
  expect judge(6, 6, 1000, Notices {}, 139) == (0, false)
  expect judge(6, 6, 1000, Notices {}, 140) == (0, true)
  expect judge(6, 9, 1000, Notices { halfway: true }, 89) == (3, false)
  expect judge(6, 9, 1000, Notices { halfway: true }, 90) == (3, true)
}

test "the largest ring and the slowest line can be judged at the end of the clock" {
  slow = Timing { ..quick, byte_time: 1 << 58 }
  before = Sample { started: 0, notices: both, position: 1, finished: 0 }
  after = Sample { started: 1 << 62, notices: both, position: 0, finished: (1 << 62) + (1 << 58) }
  expect not advance_between(before, after, 1 << 56, slow).may_have_lapped
  expect advance_between(before, after, 2, slow).may_have_lapped
}

type RingSize = Int where 2 <= it <= 12
data Wait { time: u8, notice_delay: u8, stalls: [u8; 4] }

test "the advance is right unless a lap is reported" (size: RingSize, waits: List<Wait>) {
  late = Timing { ..quick, notice_delay: each(0, 25), clock_tick: each(0, 16) }
  var uart = Simulator(size, late)
  uart.send([u8(0); 1000])
  var before = read_sample(edit uart, size, late), counted = 0
  for wait in waits {
    uart.set_notice_delay(wait.notice_delay % (late.notice_delay + 1))
    uart.wait(wait.time)

    // The line never stops, so the time at which the position is read gives the true count.
    stalls = wait.stalls.map(stall => Nanos(stall % 32))
    received = min((uart.time + stalls[0] + stalls[1]) / 10, 1000)
    uart.stall_reads(stalls)
    after = read_sample(edit uart, size, late)
    advance = advance_between(before, after, size, late)
    expect advance.bytes == (received - counted) % size
    expect advance.may_have_lapped or advance.bytes == received - counted
    (before, counted) = (after, received)
  }
}
