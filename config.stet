// A receiver's settings, and the check that they make sense.

import ./hardware { Line, Nanos, Timing, Truth }

// The byte that ends each message.
pub data Delimiter {
  byte: u8,

  // A promise that the line is between messages for as long as it takes to make the receiver.
  // Otherwise all that comes before the first delimiter is skipped.
  starts_between_messages: Bool = false,
}

pub data Config {
  timing: Timing,

  // How many messages can wait to be read.
  max_messages: Size = 32,

  // The size of the rescue area, in bytes. With 0, nothing is rescued.
  rescue_size: Size,

  // A message is rescued once this many more bytes would overrun it. Use the most that can arrive
  // from the start of one poll to the end of the next.
  rescue_margin: Size,

  // Without one, messages end at pauses. With one, pauses mean nothing.
  delimiter: Delimiter? = none,
}

pub table ConfigError | explanation: Str {
  ring_too_small      | "the ring needs at least two bytes"
  zero_byte_time      | "byte_time can't be 0"
  pause_too_short     | "pause_time has to be longer than byte_time"
  gap_too_short       | "message_gap can't be shorter than pause_time"
  lap_too_long        | "a lap at this byte_time takes too many nanoseconds to count"
  zero_max_messages   | "max_messages can't be 0"
  lap_too_short       | lap_too_short_advice
  response_too_slow   | response_too_slow_advice
}

const lap_too_short_advice = "a lap is too short to rule out: use a larger ring, a finer clock or"
  + " a slower line, so that (ring size - 1) * byte_time > 2 * (clock_tick + notice_delay)"

const response_too_slow_advice = "the response is too slow to tell messages apart: use a delimiter,"
  + " or else a longer message_gap, a shorter response_time or a finer clock, so that"
  + " response_time + 2 * clock_tick < message_gap - pause_time - notice_delay"

ConfigError is Shown {
  fn text(self) -> Text { @explanation }
}

pub fn Config.check(self, ring_size: Size) fails ConfigError {
  if ring_size < 2 { fail :ring_too_small }
  if @timing.byte_time == 0 { fail :zero_byte_time }
  if @timing.pause_time <= @timing.byte_time { fail :pause_too_short }
  if @timing.message_gap < @timing.pause_time { fail :gap_too_short }
  if @max_messages == 0 { fail :zero_max_messages }

  lap_time = ring_size.checked_mul(@timing.byte_time) else fail :lap_too_long
  if Nanos.of(lap_time) is none { fail :lap_too_long }

  // A missing notice says nothing about the last tick and notice_delay, so half a lap has to take
  // longer than those. A lap has one interval fewer than it has bytes.
  blind_time = @timing.clock_tick + @timing.notice_delay
  if @timing.time_for(ring_size) <= 2 * blind_time { fail :lap_too_short }

  // A pause notice only marks a boundary if it's sure to be collected before the next message.
  if not @has_delimiter() and @timing.response_time is some(response_time) {
    if response_time + 2 * @timing.clock_tick >= @timing.quiet_time() { fail :response_too_slow }
  }
}

internal fn Config.has_delimiter(self) -> Bool { @delimiter is not none }

internal fn Config.relies_on_response_time(self) -> Bool {
  not @has_delimiter() and @timing.response_time is not none
}

// All that the proofs assume of the settings, given how things stand as the receiver is made.
internal spec fn Config.is_true_to(self, truth: Truth) -> Bool {
  is_start_promised = @delimiter is some(delimiter) and delimiter.starts_between_messages
  truth.keeps(@timing_assumed_of(truth.line))
    and truth.line.delimiter == @delimiter?.byte
    and if is_start_promised { truth.line.is_boundary(truth.counted) }
}

// With a delimiter, the line's pause time, message gap and response time can be anything.
internal spec fn Config.timing_assumed_of(self, line: Line) -> Timing {
  if @delimiter is none { return @timing }
  Timing { byte_time, notice_delay, clock_tick, .. } = @timing
  Timing { ..line.timing, byte_time, notice_delay, clock_tick }
}
