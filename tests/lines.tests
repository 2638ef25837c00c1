// Lines at real speeds. The program reads each event at once, and usually polls on a timer.

import serialring { Config, Receiver }
import ../hardware { Nanos, Timing, byte_time }
import ../simulator { Simulator }

const microsecond = 1000
const millisecond = 1_000_000

data Line { timing: Timing, message_size: Size, poll_interval: Nanos }

const fast = Line {
  timing: Timing {
    byte_time: byte_time(921_600),
    pause_time: 50 * microsecond,
    message_gap: 10 * millisecond,
    notice_delay: 0,
    clock_tick: millisecond,
  },
  message_size: 16,
  poll_interval: 100 * microsecond,
}

const coarse_clock = Line {
  timing: Timing {
    byte_time: byte_time(115_200),
    pause_time: 200 * microsecond,
    message_gap: 100 * millisecond,
    notice_delay: 0,
    clock_tick: 10 * millisecond,
  },
  message_size: 16,
  poll_interval: millisecond,
}

const late_notices = Line {
  timing: Timing {
    byte_time: 100 * microsecond,
    pause_time: 200 * microsecond,
    message_gap: 1600 * microsecond,
    notice_delay: 500 * microsecond,
    clock_tick: 0,
  },
  message_size: 1,
  poll_interval: 800 * microsecond,
}

type Program { line: Line, uart: Simulator, receiver: Receiver, events: List<Text> = [] }

// The line is silent for the first 100 polls.
fn Program.new(line: Line, ring_size: Size) -> Program {
  var uart = Simulator(ring_size, line.timing)
  receiver = Receiver(edit uart, Config { timing: line.timing, rescue_size: 0, rescue_margin: 0 })
  var program = Program { line, uart, receiver }
  for _ in 0..100 { program.poll() }
  program
}

fn Program.poll(edit self) {
  @receiver.poll(edit @uart)
  while @receiver.next() is some(event) {
    @events.push(match take event {
      :message(message) => {
        text = @receiver.view(@uart, message).to_list().utf8_lossy()
        "{@receiver.confirm(edit @uart, message)} {text}"
      }
      :merged(messages) => "merged, {@receiver.confirm(edit @uart, messages)}"
      :lost(loss) => "{loss}"
    })
  }

  @uart.wait(@line.poll_interval)
}

fn Program.receive(edit self, messages: [Text]) {
  for message in messages { @uart.send(message) }
  while not @uart.is_finished() { @poll() }
  @poll()
}

fn expect_every_message(line: Line, ring_size: Size) {
  var program = Program(line, ring_size)
  messages = List<Text>.filled_by(100, number => number.zero_pad(16).last_bytes(line.message_size))
  program.receive(messages)
  expect program.events == messages.map(message => "intact {message}")
}

test "a ring that would give false alarms is refused" {
  (line, ring_size) = each((fast, 64), (fast, 128), (coarse_clock, 128), (late_notices, 9))
  expect Program(line, ring_size) fails :lap_too_short
}

test "a ring with room to spare gives every message and no report" {
  expect_every_message(fast, 256)
  expect_every_message(coarse_clock, 512)
  expect_every_message(Line { ..fast, timing: Timing { ..fast.timing, clock_tick: 0 } }, 64)
}

test "the rings in README.md's example" {
  expect Program(fast, 189) fails :lap_too_short
  expect Program(fast, 190) succeeds
  expect_every_message(fast, 201)
}

test "a real lap is reported once, even with a coarse clock" {
  var program = Program(fast, 256)
  program.uart.send("x".repeat(300))
  program.uart.wait(5 * millisecond - fast.poll_interval)
  program.receive(["0123456789abcdef"])
  expect program.events == ["a lap may have been missed", "intact 0123456789abcdef"]
}

// A program that polls at once at every notice, when its receiver is synchronized.
fn events_of_sleeper(message_gap: Nanos) -> List<Text> {
  timing = Timing {
    byte_time: microsecond,
    pause_time: 3 * microsecond,
    message_gap,
    notice_delay: 0,
    clock_tick: 0,
    response_time: 0,
  }

  var program = Program(Line { timing, message_size: 2, poll_interval: microsecond }, 1024)
  expect program.receiver.is_synchronized()
  for _ in 0..100 { program.uart.send("ok", delay: 100 * millisecond) }
  while program.uart.wait_for_notice(200 * millisecond) { program.poll() }
  program.events
}

test "a sleeper's settings are refused unless the gap leaves it time to respond" {
  expect events_of_sleeper(3001) == List<Text>.filled(100, "intact ok")
  expect events_of_sleeper(3000) fails :response_too_slow
}
