// Lines at real speeds. The program reads each event at once, and usually polls on a timer.

import serialring { Config }
import ../hardware { Nanos, Timing, byte_time }
import ./rig { Rig, pauses, possible_lap }
import ./timings { microsecond, millisecond, usual }

data Line { timing: Timing, message_size: Size, poll_interval: Nanos }

const fast = Line {
  timing: Timing {
    byte_time: byte_time(921_600),
    pause_time: 50 * microsecond,
    message_gap: 10 * millisecond,
    notice_delay: 0,
    clock_tick: millisecond,
  },
  message_size: 16,
  poll_interval: 100 * microsecond,
}

const coarse_clock = Line {
  timing: Timing {
    byte_time: byte_time(115_200),
    pause_time: 200 * microsecond,
    message_gap: 100 * millisecond,
    notice_delay: 0,
    clock_tick: 10 * millisecond,
  },
  message_size: 16,
  poll_interval: millisecond,
}

const late_notices = Line {
  timing: Timing {
    byte_time: 100 * microsecond,
    pause_time: 200 * microsecond,
    message_gap: 1600 * microsecond,
    notice_delay: 500 * microsecond,
    clock_tick: 0,
  },
  message_size: 1,
  poll_interval: 800 * microsecond,
}

// The line is silent for the first 100 polls.
fn rig_for(line: Line, ring_size: Size) -> Rig {
  var rig = Rig(Config { ..pauses, timing: line.timing }, ring_size)
  rig.poll_interval = line.poll_interval
  expect rig.read_for(100 * line.poll_interval).is_empty()
  rig
}

fn send_and_read(edit rig: Rig, messages: [Text]) -> List<Text> {
  for message in messages { rig.uart.send(message) }
  var events = rig.poll_and_read()
  while not rig.uart.is_finished() { events += rig.read_for(rig.poll_interval) }
  events
}

fn expect_every_message(line: Line, ring_size: Size) {
  var rig = rig_for(line, ring_size)
  messages = List<Text>.filled_by(100, number => number.zero_pad(16).last_bytes(line.message_size))
  expect send_and_read(edit rig, messages) == messages
}

test "a ring that would give false alarms is refused" {
  (line, ring_size) = each((fast, 64), (fast, 128), (coarse_clock, 128), (late_notices, 9))
  expect rig_for(line, ring_size) fails :lap_too_short
}

test "a ring with room to spare gives every message and no report" {
  expect_every_message(fast, 256)
  expect_every_message(coarse_clock, 512)
  expect_every_message(Line { ..fast, timing: Timing { ..fast.timing, clock_tick: 0 } }, 64)
}

test "the rings in README.md's example" {
  expect rig_for(fast, 189) fails :lap_too_short
  expect rig_for(fast, 190) succeeds
  expect_every_message(fast, 201)
}

test "a real lap is reported once, even with a coarse clock" {
  var rig = rig_for(fast, 256)
  rig.uart.send("x".repeat(300))
  rig.uart.wait(5 * millisecond - fast.poll_interval)
  expect send_and_read(edit rig, ["0123456789abcdef"]) == [possible_lap, "0123456789abcdef"]
}

// A program that polls at once at every notice, when its receiver is synchronized.
fn events_of_sleeper(message_gap: Nanos) -> List<Text> {
  timing = Timing { ..usual, message_gap, response_time: 0 }
  var rig = rig_for(Line { timing, message_size: 2, poll_interval: microsecond }, 1024)
  expect rig.receiver.is_synchronized()
  for _ in 0..100 { rig.uart.send("ok", delay: 100 * millisecond) }
  rig.read_at_notices()
}

test "a sleeper's settings are refused unless the gap leaves it time to respond" {
  expect events_of_sleeper(3001) == List<Text>.filled(100, "ok")
  expect events_of_sleeper(3000) fails :response_too_slow
}
