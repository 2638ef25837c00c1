// What the receiver needs from the hardware, and what it assumes about the line.

pub module

import ./proved/line
import ./proved/truth

// Only proofs use these.
pub type Line = line.Line
pub type Truth = truth.Truth

// A Duration counts microseconds, which is longer than a byte takes on a fast line. These count
// nanoseconds, and their limits (9 and 146 years) leave room to add them up.
pub type Nanos = Int where 0 <= it <= 1 << 58
pub type Instant = Int where 0 <= it <= 1 << 62

// A notice stays raised until it's collected, so several of one kind merge into one.
pub data Notices {
  halfway: Bool = false,  // The position reached half the ring's size, rounded down.
  end: Bool = false,      // The position went back to 0.
  pause: Bool = false,    // The line fell silent after a byte.
}

// Hardware that writes the bytes it receives around a ring. Any amount of time may pass between two
// calls, and the hardware keeps writing.
pub trait Uart {
  // What's really happening on the line. It's only for proofs, so leave it out of your own Uart.
  spec truth(self) -> Truth { Truth.unknown() }

  // The ring's memory, whose size never changes.
  ring(self) -> [u8]
    claim @truth().allows_ring(result)

  // The index that the next byte goes to. That slot may have been changed already.
  position(edit self) -> Size
    claim @truth().follows_position((old self).truth(), result)

  // Returns the raised notices and clears them, as one step.
  collect_notices(edit self) -> Notices
    claim @truth().follows_notices((old self).truth(), result)

  // Reads a clock that never goes back.
  now(edit self) -> Instant
    claim @truth().follows_clock((old self).truth(), result)
}

// Limits that the line and the hardware always keep. The receiver's answers are only as good as
// these, so allow for the worst case in each. A receiver that has a delimiter doesn't rely on
// pause_time, message_gap or response_time.
pub data Timing {
  // The shortest time from one byte's arrival to the next's.
  byte_time: Nanos,

  // A message ends when no byte has arrived for this long.
  pause_time: Nanos,

  // The shortest time from the arrival of a message's last byte to that of the next one's first.
  // If the sender promises nothing, this is pause_time.
  message_gap: Nanos,

  // The longest that the hardware takes to raise a notice. Neither this nor clock_tick has a
  // default, since a value that's too small can make a wrong message pass as intact.
  notice_delay: Nanos,

  // The most that the clock can be behind the true time.
  clock_tick: Nanos,

  // The longest that a raised notice waits to be collected, if the program can promise that. One
  // that sleeps between notices needs it, or any pause notice might be two that have merged.
  // Without a delimiter, it's refused unless it and two clock ticks are less than quiet_time().
  response_time: Nanos? = none,
}

// The byte_time of a line whose sender may run fast by tolerance_percent. bits_per_byte includes
// the start, parity and stop bits.
pub fn byte_time(baud: u32, bits_per_byte: u8 = 10, tolerance_percent: u8 = 2) -> Nanos {
  require baud > 0

  Int(bits_per_byte) * 1_000_000_000 * 100 / (Int(baud) * (100 + Int(tolerance_percent)))
}

// How long the line is sure to stay silent once a pause notice is raised. To find the end of every
// message, a program has to poll within this time, less two clock ticks. README.md has the limits.
pub fn Timing.quiet_time(self) -> Int { @message_gap - @pause_time - @notice_delay }

// The shortest time from the arrival of the first of `count` bytes to that of the last.
internal fn Timing.time_for(self, count: Int) -> i128 { (i128(count) - 1) * @byte_time }
