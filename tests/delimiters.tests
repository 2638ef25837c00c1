// Messages that end at a delimiter: first examples, and then a comparison with a plain model.

import random
import serialring { Config, Delimiter, Loss, Receiver }
import ../hardware { Nanos, Timing, byte_time }
import ../simulator { Simulator }
import ./limits { least_margin, least_queue }

const timing = Timing {
  byte_time: 1000,
  pause_time: 3000,
  message_gap: 10_000,
  notice_delay: 0,
  clock_tick: 0,
}

const newline = Delimiter { byte: '\n', starts_between_messages: true }
const usual = Config { timing, rescue_size: 0, rescue_margin: 0, delimiter: newline }
const second = 1_000_000_000

const joined_late = "the line was already busy"
const overrun = "the ring was overrun"
const queue_full = "max_messages were already waiting"
const possible_lap = "a lap may have been missed"

type Program { uart: Simulator, receiver: Receiver }

fn Program.new(ring_size: Size = 16, config: Config = usual) -> Program {
  var uart = Simulator(ring_size, config.timing)
  receiver = Receiver(edit uart, config)
  Program { uart, receiver }
}

fn Program.read_events(edit self) -> List<Text> {
  var events = List<Text>()
  while @receiver.next() is some(event) {
    events.push(match take event {
      :message(message) => {
        text = @receiver.view(@uart, message).to_list().utf8_lossy()
        if @receiver.confirm(edit @uart, message) == :intact { text } else { "rejected {text}" }
      }
      :merged(_messages) => panic("messages were merged")
      :lost(loss) => "{loss}"
    })
  }

  events
}

fn Program.poll_and_read(edit self) -> List<Text> {
  @receiver.poll(edit @uart)
  @read_events()
}

fn Program.wait_for_bytes(edit self, count: Size) {
  total = @uart.bytes_received + count
  while @uart.bytes_received < total { @uart.wait(timing.byte_time) }
}

// Polls after every byte, and reads each event at once.
fn Program.receive(edit self, bytes: [u8]) -> List<Text> {
  @uart.send(bytes)
  var events = List<Text>()
  for _ in bytes {
    @wait_for_bytes(1)
    events += @poll_and_read()
  }

  events
}

// Polls once, when all the bytes have arrived.
fn Program.receive_at_once(edit self, bytes: [u8]) -> List<Text> {
  @uart.send(bytes)
  @wait_for_bytes(bytes.size)
  @poll_and_read()
}

fn Program.expect_quiet_second(edit self) {
  for _ in 0..100 {
    @uart.wait(second / 100)
    expect @poll_and_read().is_empty()
  }
}

test "one poll finds several messages, and an unfinished one waits through a silence" {
  var program = Program(64)
  expect program.receive_at_once("one\n\ntwo\r\nthr") == ["one", "two\r"]
  program.expect_quiet_second()
  expect program.receive("ee\n") == ["three"]
}

test "a new receiver waits for a delimiter to arrive, and reports any other byte that it skips" {
  skipped = each("lo", "")
  var program = Program(16, Config { ..usual, delimiter: Delimiter { byte: 0 } })
  expect program.uart.ring().all(byte => byte == 0)
  program.expect_quiet_second()
  expect not program.receiver.is_synchronized()
  expected: List<Text> = if skipped.is_empty() { ["hi"] } else { [joined_late, "hi"] }
  expect program.receive("{skipped}\0hi\0") == expected
}

test "a promised start is a boundary, wherever it is in the ring and whatever lies before it" {
  earlier_bytes = each(0..20)
  var program = Program()
  program.uart.send("x".repeat(earlier_bytes))
  program.wait_for_bytes(earlier_bytes)
  program.receiver = Receiver(edit program.uart, usual)
  expect program.receiver.is_synchronized()
  expect program.receive("help\n") == ["help"]
}

test "a message can be two bytes shorter than the ring" {
  var program = Program()
  events = program.receive("abcdefghijklmn\nabcdefghijklmno\nok\n")
  expect events == ["abcdefghijklmn", overrun, "ok"]
}

test "delivery resumes within the poll that finds an overrun" {
  var program = Program()
  program.uart.send("abcdefghijklm\nno\nok\n")
  program.wait_for_bytes(10)
  expect program.poll_and_read().is_empty()
  program.wait_for_bytes(10)
  expect program.poll_and_read() == [overrun, "no", "ok"]
}

test "after a lap, delivery resumes at the first delimiter that the position has moved over" {
  var program = Program()
  expect program.receive("hi\n") == ["hi"]
  expect program.receive_at_once("one\ntwo\ndo not open\ngo\n") == [possible_lap, "go"]
}

test "after an exact lap, nothing in the ring is new" {
  var program = Program()
  expect program.receive_at_once("one\ntwo\n\ndo not ") == [possible_lap]
  expect program.receive("open\ngo\n") == ["go"]
}

test "a late poll gives a report and no tail, unless the clock is too coarse to be accepted" {
  coarse = Config { ..usual, timing: Timing { ..timing, clock_tick: 1_000_000 } }
  expect Program(16, coarse) fails :lap_too_short

  var program = Program()
  expect program.receive_at_once("please do not ever open\n") == [possible_lap]
}

test "delimiters take no room in the rescue area or the queue" {
  var program = Program(16, Config { ..usual, rescue_size: 6, rescue_margin: 4 })
  program.uart.send("abc\ndef\n" + "\n".repeat(40))
  for _ in 0..48 {
    program.wait_for_bytes(1)
    program.receiver.poll(edit program.uart)
  }

  expect program.read_events() == ["abc", "def"]
}

test "one poll can fill the queue" {
  var program = Program(64, Config { ..usual, max_messages: 2 })
  expect program.receive_at_once("a\n\nb\nc\n") == ["a", "b", "max_messages were already waiting"]
  expect program.receive("d\n") == ["d"]
}

test "a message that ends while another is held is found by confirm, which takes its notice" {
  var program = Program()
  program.uart.send("one\ntwo\n")
  program.wait_for_bytes(4)
  program.receiver.poll(edit program.uart)
  program.uart.wait(second)
  expect program.read_events() == ["one", "two"]
  expect not program.uart.wait_for_notice(second)
}

test "settings about pauses are still refused if they make no sense" {
  var uart = Simulator(16, timing)
  config = Config { ..usual, timing: Timing { ..timing, message_gap: 0 } }
  expect Receiver(edit uart, config) fails :gap_too_short
}

test "300 lines with no pause all come, on a timer or at every notice" {
  sleeps = each(true, false)
  gps = Timing {
    byte_time: byte_time(115_200),
    pause_time: 200_000,
    message_gap: 200_000,
    notice_delay: 0,
    clock_tick: 1_000_000,
  }

  lines = List<Text>.filled_by(300, number => number.zero_pad(4).repeat(20))
  var program = Program(256, Config { ..usual, timing: gps }), events = List<Text>()
  program.uart.send(lines.join("\n") + "\n")
  while not program.uart.is_finished() {
    if sleeps { expect program.uart.wait_for_notice(second) }
    program.uart.wait(if sleeps { 100_000 } else { 5_000_000 })
    events += program.poll_and_read()
  }

  expect events == lines
}

const sensor = Timing { ..timing, byte_time: 85_103, pause_time: 200_000, message_gap: 200_000 }
const readings = List<Text>.filled_by(1000, number => "T={number.zero_pad(5)}")

test "with the least queue that README.md allows, a sleeper gets all of a slow sender's lines" {
  (ring_size, slowdown, asked_for) = each((1024, 100_000, 65), (4096, 1703, 257))
  max_messages = least_queue(ring_size, sensor, lag: 0, shortest: 7)
  expect max_messages == asked_for
  var program = Program(ring_size, Config { ..usual, timing: sensor, max_messages })
  program.uart.send(readings.join("\n") + "\n", slowdown: slowdown)
  var events = List<Text>()
  while program.uart.wait_for_notice(second) { events += program.poll_and_read() }
  expect events == readings
}

test "with the least margin that README.md allows, it can read them all later" {
  rescue_margin = least_margin(1024, sensor, lag: 0, sleeps: true)
  config = Config { ..usual, timing: sensor, max_messages: 1000, rescue_size: 7000, rescue_margin }
  var program = Program(1024, config)
  program.uart.send(readings.join("\n") + "\n", slowdown: each(0, 100_000))
  while program.uart.wait_for_notice(second) { program.receiver.poll(edit program.uart) }
  expect program.read_events() == readings
}

// Polls once `early` has arrived, and is held up before it searches, while `late` arrives.
fn Program.receive_during_search(
  edit self,
  early: Text,
  late: Text,
  silence: Nanos = 0,
) -> List<Text> {
  @uart.send(early + late)
  @wait_for_bytes(early.size)
  @uart.stall_reads([0, 0, 0, late.size * timing.byte_time + silence])
  @poll_and_read()
}

test "a delimiter that's written over a message as it's searched doesn't split it" {
  var program = Program()
  expect program.receive_during_search("do not open\n", "0123456789\n") == [overrun, "0123456789"]
}

test "a message that turns into delimiters as it's searched is reported" {
  // The coarse clock stands still for the whole of the poll.
  var program =
    Program(16, Config { ..usual, timing: Timing { ..timing, clock_tick: each(0, 7000) } })
  expect program.receive_during_search("a" + "\n".repeat(13), "\n\n\n") == [overrun]
}

test "a delimiter that's overwritten as it's searched doesn't join two messages" {
  var program = Program()
  expect program.receive_during_search("a\nbcd\nkept\n\n\n", "next..\n")
    == [overrun, "kept", "next.."]
}

test "a search that's held up for a lap reports it" {
  var program = Program()
  expect program.receive_during_search("hi\n", "one\ntwo\ndo not open\ngo\n")
    == [possible_lap, "go"]
}

test "a search that's held up through a silence loses nothing, and leaves nothing for later" {
  var program = Program()
  expect program.receive_during_search("one\n", "two\n", silence: second) == ["one", "two"]
  expect not program.uart.wait_for_notice(second)
}

test "a delimiter that the position reaches as it's searched isn't believed" {
  var program = Program()
  expect program.receive_during_search("\nabcdefghijklm\n", "x") == [overrun]
}

test "once a delimiter has been found, the message after it outlives it" {
  var program = Program()
  expect program.receive("\n").is_empty()
  expect program.receive_at_once("abcdefghijklmn\n") == ["abcdefghijklmn"]
}

// What a program should be told if it's never interrupted, and reads every event at once.
type Model {
  ring_size: Size,
  max_messages: Size,
  is_new: Bool,
  arriving: List<u8>?,

  // Whether the message that's arriving was cut by a discard.
  is_cut: Bool = false,

  // Whether anything but delimiters has arrived that no event or discard has stood for.
  has_input: Bool = false,
}

fn Model.poll(edit self, arrived: [u8]) -> List<Text> {
  new_bytes = arrived.last_items(arrived.size % @ring_size)
  var events = List<Text>(), loss = Loss {}, waiting = 0
  if arrived.size >= @ring_size {
    loss.possible_lap = true
    @is_new = false
  } else if @arriving is some(message) and message.size + arrived.size >= @ring_size {
    loss.overrun = true
  }

  if loss != Loss {} {
    @arriving = none
    @is_cut = false
  }

  for byte in new_bytes {
    if byte != '\n' {
      if edit @arriving is some(message) { message.push(byte) }
      if @arriving is none and @is_new { loss.joined_late = true }
    } else if replace(edit @arriving, some(List<u8>())) is some(message) and message.size > 0 {
      if waiting == @max_messages {
        loss.queue_full = true
      } else {
        if loss != Loss {} { events.push("{replace(edit loss, Loss {})}") }
        events.push(message.utf8_lossy())
        waiting += 1
      }
    }

    @is_new = false
    if byte == '\n' { @is_cut = false } else { @has_input = true }
  }

  if loss != Loss {} { events.push("{loss}") }
  if not events.is_empty() { @has_input = @arriving is some(message) and message.size > 0 }
  events
}

// One report stands for all that a poll would have given, and for any other byte but a delimiter.
fn Model.discard(edit self, arrived: [u8], between_messages: Bool) -> List<Text> {
  had_input = @has_input or arrived.any(byte => byte != '\n')
  events = @poll(arrived)
  if between_messages {
    @arriving = List<u8>()
    @is_cut = false
    @is_new = false
  } else if @arriving is some(message) and message.size > 0 {
    @arriving = none
    @is_cut = true
  }

  @has_input = false
  if not had_input and events.is_empty() { return [] }
  reasons = [possible_lap, overrun, queue_full, joined_late].filter(
    reason => events.any(event => event.contains(reason))
  )
  [(reasons + ["the input was discarded"]).join(", and ")]
}

test "every poll gives just the events that the model does" (seed: Int) {
  compare_with_model(seed, discards: false)
}

test "every discard gives just the events that the model does" (seed: Int) {
  compare_with_model(seed, discards: true)
}

test "so does every discard with the promise, whether or not it's true" (seed: Int) {
  compare_with_model(seed, discards: true, promises: true)
}

fn compare_with_model(seed: Int, discards: Bool, promises: Bool = false) {
  var rng = random.new(seed)
  starts_between_messages = each(true, false)
  ring_size = 2 + rng.below(16)
  max_messages = 1 + rng.below(4)
  delimiter = Delimiter { byte: '\n', starts_between_messages }
  var program = Program(ring_size, Config { ..usual, max_messages, delimiter })
  var model = Model { ring_size, max_messages, is_new: true, arriving: none }
  if starts_between_messages { model.arriving = List<u8>() }

  spacing = 2 + rng.below(ring_size)
  stream = List<u8>.filled_by(300, _ => if rng.below(spacing) == 0 {
    '\n'
  } else {
    '0' + u8(rng.below(10))
  })

  program.uart.send(stream)
  longest_wait = 1 + rng.below(3 * ring_size)
  while program.uart.bytes_received < stream.size {
    arrived = stream[program.uart.bytes_received..].first_items(rng.below(longest_wait + 1))
    program.wait_for_bytes(arrived.size)
    if discards and rng.below(3) == 0 {
      between_messages = promises and rng.below(2) == 0
      program.receiver.discard(edit program.uart, between_messages)
      expect program.read_events() == model.discard(arrived, between_messages)
    } else {
      expect program.poll_and_read() == model.poll(arrived)
    }

    expect program.receiver.is_synchronized() == (model.arriving is not none or model.is_cut)
  }
}
