// Discarding the input, with a delimiter and without.

import serialring { Config, Delimiter, Message, Receiver }
import sim
import tasks
import ../hardware { Nanos, Timing }
import ../simulator { Simulator }

const timing = Timing {
  byte_time: 1000,
  pause_time: 3000,
  message_gap: 10_000,
  notice_delay: 0,
  clock_tick: 0,
}

const responsive = Timing { ..timing, response_time: 2000 }
const pauses = Config { timing, rescue_size: 0, rescue_margin: 0 }

const lines = Config {
  ..pauses,
  delimiter: Delimiter { byte: '\n', starts_between_messages: true },
}

const joining = Config { ..pauses, delimiter: Delimiter { byte: '\n' } }
const discarded = "the input was discarded"

// It only reads events when it's told to. If `is_polling`, it polls every 1,000 ns.
type Program { uart: Simulator, receiver: Receiver, is_polling: Bool = true }

fn Program.new(config: Config = lines, ring_size: Size = 64) -> Program {
  var uart = Simulator(ring_size, config.timing)
  receiver = Receiver(edit uart, config)
  Program { uart, receiver }
}

fn Program.wait(edit self, time: Nanos) {
  for _ in 0..time by 1000 {
    @uart.wait(1000)
    if @is_polling { @receiver.poll(edit @uart) }
  }
}

fn Program.wait_for_bytes(edit self, count: Size) {
  total = @uart.bytes_received + count
  while @uart.bytes_received < total { @wait(1000) }
}

fn Program.receive(edit self, bytes: [u8]) {
  @uart.send(bytes)
  @wait_for_bytes(bytes.size)
}

// Discards, and polls from then on.
fn Program.discard(edit self, between_messages: Bool = false) {
  @receiver.discard(edit @uart, between_messages)
  @is_polling = true
}

fn Program.read(edit self, take message: Message) -> Text {
  text = @receiver.view(@uart, message).to_list().utf8_lossy()
  expect @receiver.confirm(edit @uart, message) == :intact
  text
}

fn Program.events(edit self) -> List<Text> {
  var events = List<Text>()
  while @receiver.next() is some(event) {
    events.push(match take event {
      :message(message) => @read(message)
      :merged(messages) => "merged {@read(messages)}"
      :lost(loss) => "{loss}"
    })
  }

  events
}

// Waits, and reads each event at once.
fn Program.read_for(edit self, time: Nanos) -> List<Text> {
  var events = @events()
  for _ in 0..time by 1000 {
    @wait(1000)
    events += @events()
  }

  events
}

test "stale messages give one report, whether or not a poll has seen them" {
  var program = Program()
  program.is_polling = each(true, false)
  program.receive("old\nolder\n")
  program.discard()
  program.receive("ok\n")
  expect program.events() == [discarded, "ok"]
}

test "discarding nothing but delimiters gives no event" {
  var program = Program()
  program.receive("a\n")
  expect program.events() == ["a"]
  program.is_polling = each(true, false)
  program.receive("\n\n")
  program.discard()
  program.discard()
  program.receive("ok\n")
  expect program.events() == ["ok"]
}

test "several discards in a row give one report" {
  var program = Program()
  for stale in ["a\n", "b\n"] {
    program.receive(stale)
    program.discard()
  }

  program.receive("ok\n")
  expect program.events() == [discarded, "ok"]
}

test "a discard frees the queue and the rescue area" {
  var program = Program(Config { ..lines, rescue_size: 6, rescue_margin: 4, max_messages: 2 }, 16)
  program.receive("abc\ndef\n" + "\n".repeat(40))
  program.discard()
  program.receive("ghi\njkl\n" + "\n".repeat(40))
  expect program.events() == [discarded, "ghi", "jkl"]
}

test "without a delimiter, a reply can begin just after a discard" {
  var program = Program(pauses)
  program.wait(20_000)
  program.receive("old")
  program.wait(20_000)
  program.discard()
  expect program.receiver.is_synchronized()
  discarded_at = program.uart.time
  program.receive("ok")
  expect program.uart.time == discarded_at + 2000
  program.wait(20_000)
  expect program.events() == [discarded, "ok"]
}

fn discard_after_taking(is_confirmed: Bool) {
  var program = Program()
  program.receive("a\n")
  event = program.receiver.next() else return
  match take event {
    :message(message) | :merged(message) => {
      if not is_confirmed { program.discard() }
      _ = program.receiver.confirm(edit program.uart, message)
      program.discard()
    }
    :lost(_) => {}
  }
}

test "discarding while a message is held is a panic" {
  sim.allow_panics(1)
  expect discard_after_taking(is_confirmed: true) succeeds
  expect tasks.isolated(() => discard_after_taking(is_confirmed: false)) fails tasks.StopReport {
    ..,
  }
}

test "the tail of a message that a discard cuts isn't offered" {
  (config, ending) = each((lines, "\n"), (pauses, ""))
  var program = Program(config)
  program.wait(20_000)
  program.is_polling = each(true, false)
  program.uart.send("do not open{ending}")
  program.wait_for_bytes(each(1..=11))
  program.discard()
  expect program.receiver.is_synchronized()
  program.uart.send("ok{ending}")
  program.wait(50_000)
  expect program.events() == [discarded, "ok"]
}

test "a reply is lost with a stale message that never got its delimiter" {
  var program = Program()
  program.receive("ol")
  program.wait(20_000)
  program.discard()
  program.receive("lost\nok\n")
  expect program.events() == [discarded, "ok"]
}

test "a sleeper needs no timer to find the end of a message that a discard cuts" {
  var program = Program(Config { ..pauses, timing: Timing { ..timing, response_time: 0 } })
  program.wait(20_000)
  program.uart.send("x".repeat(25))
  program.uart.send("ok")
  program.uart.wait(each(1..28) * 1000)
  program.discard()
  while program.uart.wait_for_notice(100_000) { program.receiver.poll(edit program.uart) }
  expect program.events() == [discarded, "ok"]
}

// Discards 10 bytes into the first of three messages, and then doesn't poll for a while.
fn events_after_oversleeping(time: Nanos) -> List<Text> {
  var program = Program(Config { ..pauses, timing: responsive }, 16)
  program.wait(20_000)
  for message in ["stale reply!", "do not open", "ok"] { program.uart.send(message) }
  program.wait_for_bytes(10)
  program.discard()
  program.uart.wait(time)
  program.receiver.poll(edit program.uart)
  program.read_for(50_000)
}

test "a sleeper that oversleeps until a cut message is overrun doesn't resume at a tail" {
  expect events_after_oversleeping(0) == [discarded, "do not open", "ok"]
  expect events_after_oversleeping(18_000) == [discarded, "ok"]
}

test "the overrun of a cut message gives no report, and only costs a sleeper its place" {
  (config, keeps_place) = each(
    (pauses, true),
    (Config { ..pauses, timing: responsive }, false),
    (Config { ..lines, timing: responsive }, true),
  )

  var program = Program(config, 16)
  program.wait(20_000)
  program.uart.send("x".repeat(20))

  // The message's first byte is what counts, wherever it was cut.
  for _ in 0..3 {
    program.wait_for_bytes(5)
    program.discard()
  }

  expect program.events() == [discarded] and program.receiver.is_synchronized()
  program.wait_for_bytes(1)
  expect program.events().is_empty() and program.receiver.is_synchronized() == keeps_place
}

test "after a pause that wasn't polled in time, it takes a silence to find a boundary" {
  var program = Program(pauses)
  program.wait(20_000)
  program.is_polling = false

  // The hardware shows the same at the discard, whether "old" is a whole message or not.
  is_whole = each(true, false)
  if is_whole {
    program.uart.send("old")
  } else {
    program.uart.send("ol")
    program.uart.send("d, do not open", delay: 11_000)
  }

  program.wait(23_000)
  expect program.uart.bytes_received == 3
  program.discard()
  expect not program.receiver.is_synchronized()
  while not program.receiver.is_synchronized() { program.wait(1000) }
  expect not is_whole or program.uart.time == 43_000 + timing.pause_time
  program.receive("ok")
  program.wait(20_000)
  expect program.events() == [discarded, "ok"]
}

test "a discard doesn't hide a lap" {
  var program = Program(lines, 16)
  program.is_polling = false
  program.receive("x".repeat(each(16, 19)) + "\n")
  if each(true, false) { program.receiver.poll(edit program.uart) }
  program.discard()
  program.receive("ok\n")
  expect program.events() == ["a lap may have been missed, and {discarded}", "ok"]
}

test "a discard doesn't synchronize a new receiver" {
  (config, ending) = each((joining, "\n"), (pauses, ""))
  var program = Program(config)
  program.discard()
  expect program.events().is_empty() and not program.receiver.is_synchronized()
  program.receive("tail{ending}")
  program.receive("ok{ending}")
  program.wait(20_000)
  expect program.events() == ["the line was already busy", "ok"]
}

test "once a report has been read, a discard only gives another for new input" {
  (config, ending) = each((lines, "\n"), (pauses, ""))
  var program = Program(config)
  program.wait(20_000)
  program.uart.send("stale{ending}")
  for _ in 0..5 {
    program.is_polling = each(true, false)
    program.wait_for_bytes(1)
    program.discard()
    expect program.events() == [discarded]
    program.discard()
    expect program.events().is_empty()
  }

  program.wait(20_000)
  program.discard()
  expect program.events().is_empty()
}

fn replies_to_four_requests(delimiter: u8, ending: Str, between_messages: Bool) -> List<Text> {
  config = Config {
    ..pauses,
    delimiter: Delimiter { byte: delimiter, starts_between_messages: true },
  }

  var program = Program(config), events = List<Text>()
  for number in 0..4 {
    program.discard(between_messages)
    program.uart.send("reply {number}{ending}", delay: 4000)
    events += program.read_for(50_000)
  }

  events
}

test "a leftover after each reply costs the next one, unless the discard has the promise" {
  (delimiter, ending) = each((u8('\n'), "\n> "), (u8('\r'), "\r\n"))
  expect replies_to_four_requests(delimiter, ending, between_messages: true)
    == ["reply 0", discarded, "reply 1", discarded, "reply 2", discarded, "reply 3"]
  expect replies_to_four_requests(delimiter, ending, between_messages: false)
    == ["reply 0", discarded, discarded, discarded]
}

test "a discard with the promise synchronizes a new receiver" {
  leftover = each("> ", "")
  var program = Program(joining)
  program.is_polling = false
  program.receive(leftover)
  program.discard(between_messages: true)
  expect program.receiver.is_synchronized()
  program.uart.send("ok\n")
  expected: List<Text> = if leftover.is_empty() {
    ["ok"]
  } else {
    ["the line was already busy, and {discarded}", "ok"]
  }

  expect program.read_for(20_000) == expected
}

test "a discard with the promise reports a lap, and is synchronized after it" {
  var program = Program(lines, 16)
  program.is_polling = false
  program.receive("please do not ever open\n> ")
  program.discard(between_messages: true)
  expect program.receiver.is_synchronized()
  program.uart.send(each("ok\n", "\nok\n"))
  expect program.read_for(20_000) == ["a lap may have been missed, and {discarded}", "ok"]
}

test "a discard with the promise ends the skipping that one without it began" {
  var program = Program()
  program.receive("> ")
  program.discard()
  expect program.events() == [discarded]
  program.discard(between_messages: true)
  program.receive("ok\n")
  expect program.events() == ["ok"]
}

test "a false promise gives a tail if there's a delimiter, and otherwise changes nothing" {
  (config, ending) = each((lines, "\n"), (pauses, ""))
  var program = Program(config)
  program.wait(20_000)
  for message in ["do not open", "ok"] { program.uart.send("{message}{ending}") }
  program.wait_for_bytes(7)
  program.discard(between_messages: true)
  expected: List<Text> = if ending.is_empty() {
    [discarded, "ok"]
  } else {
    [discarded, "open", "ok"]
  }

  expect program.read_for(50_000) == expected
}
