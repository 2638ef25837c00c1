// The timings that the examples share. Both have an exact clock, and notices that are never late.

import ../hardware { Timing }

pub const microsecond = 1000
pub const millisecond = 1_000_000
pub const second = 1_000_000_000

pub const usual = Timing {
  byte_time: 1000,
  pause_time: 3000,
  message_gap: 10_000,
  notice_delay: 0,
  clock_tick: 0,
}

// This one keeps the numbers small in examples that count nanoseconds.
pub const quick = Timing { ..usual, byte_time: 10, pause_time: 20, message_gap: 100 }
