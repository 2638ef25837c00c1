// Discarding the input, with a delimiter and without: first examples, and then a comparison with
// the model of discards in model.tests.

import serialring { Config, Delimiter }
import sim
import tasks
import ../hardware { Nanos, Timing }
import ./model { compare_with_model }
import ./rig {
  Rig, discarded, joined_late, joining, lines, overrun, pauses, possible_lap, queue_full, report_of,
}
import ./timings { usual }

const responsive = Timing { ..usual, response_time: 2000 }

test "stale messages give one report, whether or not a poll has seen them" {
  var rig = Rig(lines, 64)
  rig.receive("old\nolder\n", polls: each(true, false))
  rig.discard()
  rig.receive("ok\n")
  expect rig.read_events() == [discarded, "ok"]
}

test "discarding nothing but delimiters gives no event" {
  var rig = Rig(lines, 64)
  rig.receive("a\n")
  expect rig.read_events() == ["a"]
  rig.receive("\n\n", polls: each(true, false))
  rig.discard()
  rig.discard()
  rig.receive("ok\n")
  expect rig.read_events() == ["ok"]
}

test "several discards in a row give one report" {
  var rig = Rig(lines, 64)
  for stale in ["a\n", "b\n"] {
    rig.receive(stale)
    rig.discard()
  }

  rig.receive("ok\n")
  expect rig.read_events() == [discarded, "ok"]
}

test "a discard frees the queue and the rescue area" {
  var rig = Rig(Config { ..lines, rescue_size: 6, rescue_margin: 4, max_messages: 2 }, 16)
  rig.receive("abc\ndef\n" + "\n".repeat(40))
  rig.discard()
  rig.receive("ghi\njkl\n" + "\n".repeat(40))
  expect rig.read_events() == [discarded, "ghi", "jkl"]
}

test "without a delimiter, a reply can begin just after a discard" {
  var rig = Rig(pauses, 64)
  rig.wait(20_000)
  rig.receive("old")
  rig.wait(20_000)
  rig.discard()
  expect rig.receiver.is_synchronized()
  discarded_at = rig.uart.time
  rig.receive("ok")
  expect rig.uart.time == discarded_at + 2000
  rig.wait(20_000)
  expect rig.read_events() == [discarded, "ok"]
}

fn discard_after_taking(is_confirmed: Bool) {
  var rig = Rig(lines, 64)
  rig.receive("a\n")
  _ = rig.read_events_with((edit held) => if not is_confirmed { held.discard() })
  rig.discard()
}

test "discarding while a message is held is a panic" {
  sim.allow_panics(1)
  expect discard_after_taking(is_confirmed: true) succeeds
  expect tasks.isolated(() => discard_after_taking(is_confirmed: false)) fails tasks.StopReport {
    ..,
  }
}

test "the tail of a message that a discard cuts isn't offered" {
  (config, ending) = each((lines, "\n"), (pauses, ""))
  var rig = Rig(config, 64)
  rig.wait(20_000)
  rig.uart.send("do not open{ending}")
  rig.wait_for_bytes(each(1..=11), polls: each(true, false))
  rig.discard()
  expect rig.receiver.is_synchronized()
  rig.uart.send("ok{ending}")
  rig.wait(50_000)
  expect rig.read_events() == [discarded, "ok"]
}

test "a reply is lost with a stale message that never got its delimiter" {
  var rig = Rig(lines, 64)
  rig.receive("ol")
  rig.wait(20_000)
  rig.discard()
  rig.receive("lost\nok\n")
  expect rig.read_events() == [discarded, "ok"]
}

test "a sleeper needs no timer to find the end of a message that a discard cuts" {
  var rig = Rig(Config { ..pauses, timing: Timing { ..usual, response_time: 0 } }, 64)
  rig.wait(20_000)
  rig.uart.send("x".repeat(25))
  rig.uart.send("ok")
  rig.uart.wait(each(1..28) * 1000)
  rig.discard()
  while rig.uart.wait_for_notice(100_000) { rig.receiver.poll(edit rig.uart) }
  expect rig.read_events() == [discarded, "ok"]
}

// Discards 10 bytes into the first of three messages, and then doesn't poll for a while.
fn events_after_oversleeping(time: Nanos) -> List<Text> {
  var rig = Rig(Config { ..pauses, timing: responsive }, 16)
  rig.wait(20_000)
  for message in ["stale reply!", "do not open", "ok"] { rig.uart.send(message) }
  rig.wait_for_bytes(10)
  rig.discard()
  rig.uart.wait(time)
  rig.receiver.poll(edit rig.uart)
  rig.read_for(50_000)
}

test "a sleeper that oversleeps until a cut message is overrun doesn't resume at a tail" {
  expect events_after_oversleeping(0) == [discarded, "do not open", "ok"]
  expect events_after_oversleeping(18_000) == [discarded, "ok"]
}

test "the overrun of a cut message gives no report, and only costs a sleeper its place" {
  (config, keeps_place) = each(
    (pauses, true),
    (Config { ..pauses, timing: responsive }, false),
    (Config { ..lines, timing: responsive }, true),
  )

  var rig = Rig(config, 16)
  rig.wait(20_000)
  rig.uart.send("x".repeat(20))

  // The message's first byte is what counts, wherever it was cut.
  for _ in 0..3 {
    rig.wait_for_bytes(5)
    rig.discard()
  }

  expect rig.read_events() == [discarded] and rig.receiver.is_synchronized()
  rig.wait_for_bytes(1)
  expect rig.read_events().is_empty() and rig.receiver.is_synchronized() == keeps_place
}

test "after a pause that wasn't polled in time, it takes a silence to find a boundary" {
  var rig = Rig(pauses, 64)
  rig.wait(20_000)

  // The hardware shows the same at the discard, whether "old" is a whole message or not.
  is_whole = each(true, false)
  if is_whole {
    rig.uart.send("old")
  } else {
    rig.uart.send("ol")
    rig.uart.send("d, do not open", delay: 11_000)
  }

  rig.uart.wait(23_000)
  expect rig.uart.bytes_received == 3
  rig.discard()
  expect not rig.receiver.is_synchronized()
  while not rig.receiver.is_synchronized() { rig.wait(1000) }
  expect not is_whole or rig.uart.time == 43_000 + usual.pause_time
  rig.receive("ok")
  rig.wait(20_000)
  expect rig.read_events() == [discarded, "ok"]
}

test "a discard doesn't hide a lap" {
  var rig = Rig(lines, 16)
  rig.receive("x".repeat(each(16, 19)) + "\n", polls: false)
  if each(true, false) { rig.receiver.poll(edit rig.uart) }
  rig.discard()
  rig.receive("ok\n")
  expect rig.read_events() == [report_of([possible_lap, discarded]), "ok"]
}

test "a discard doesn't synchronize a new receiver" {
  (config, ending) = each((joining, "\n"), (pauses, ""))
  var rig = Rig(config, 64)
  rig.discard()
  expect rig.read_events().is_empty() and not rig.receiver.is_synchronized()
  rig.receive("tail{ending}")
  rig.receive("ok{ending}")
  rig.wait(20_000)
  expect rig.read_events() == [joined_late, "ok"]
}

test "once a report has been read, a discard only gives another for new input" {
  (config, ending) = each((lines, "\n"), (pauses, ""))
  var rig = Rig(config, 64)
  rig.wait(20_000)
  rig.uart.send("stale{ending}")
  for _ in 0..5 {
    rig.wait_for_bytes(1, polls: each(true, false))
    rig.discard()
    expect rig.read_events() == [discarded]
    rig.discard()
    expect rig.read_events().is_empty()
  }

  rig.wait(20_000)
  rig.discard()
  expect rig.read_events().is_empty()
}

fn replies_to_four_requests(delimiter: u8, ending: Str, between_messages: Bool) -> List<Text> {
  config = Config {
    ..pauses,
    delimiter: Delimiter { byte: delimiter, starts_between_messages: true },
  }

  var rig = Rig(config, 64), events = List<Text>()
  for number in 0..4 {
    rig.discard(between_messages)
    rig.uart.send("reply {number}{ending}", delay: 4000)
    events += rig.read_for(50_000)
  }

  events
}

test "a leftover after each reply costs the next one, unless the discard has the promise" {
  (delimiter, ending) = each((u8('\n'), "\n> "), (u8('\r'), "\r\n"))
  expect replies_to_four_requests(delimiter, ending, between_messages: true)
    == ["reply 0", discarded, "reply 1", discarded, "reply 2", discarded, "reply 3"]
  expect replies_to_four_requests(delimiter, ending, between_messages: false)
    == ["reply 0", discarded, discarded, discarded]
}

test "a discard with the promise synchronizes a new receiver" {
  leftover = each("> ", "")
  var rig = Rig(joining, 64)
  rig.receive(leftover, polls: false)
  rig.discard(between_messages: true)
  expect rig.receiver.is_synchronized()
  rig.uart.send("ok\n")
  expected: List<Text> = if leftover.is_empty() {
    ["ok"]
  } else {
    [report_of([joined_late, discarded]), "ok"]
  }

  expect rig.read_for(20_000) == expected
}

test "a discard with the promise reports a lap, and is synchronized after it" {
  var rig = Rig(lines, 16)
  rig.receive("please do not ever open\n> ", polls: false)
  rig.discard(between_messages: true)
  expect rig.receiver.is_synchronized()
  rig.uart.send(each("ok\n", "\nok\n"))
  expect rig.read_for(20_000) == [report_of([possible_lap, discarded]), "ok"]
}

test "a discard with the promise reports a full queue" {
  var rig = Rig(Config { ..lines, max_messages: 2 }, 16)
  rig.receive("a\nb\nc\n> ")
  rig.discard(between_messages: true)
  expect rig.receive_and_read("ok\n") == [report_of([queue_full, discarded]), "ok"]
}

test "after an overrun, only a discard with the promise saves the next message" {
  between_messages = each(true, false)
  var rig = Rig(lines, 16)
  rig.receive("x".repeat(20))
  rig.discard(between_messages)
  report = report_of([overrun, discarded])
  expected: List<Text> = if between_messages { [report, "ok", "go"] } else { [report, "go"] }
  expect rig.receive_and_read("ok\ngo\n") == expected
}

test "a discard with the promise ends the skipping that one without it began" {
  var rig = Rig(lines, 64)
  rig.receive("> ")
  rig.discard()
  expect rig.read_events() == [discarded]
  rig.discard(between_messages: true)
  rig.receive("ok\n")
  expect rig.read_events() == ["ok"]
}

test "a false promise gives a tail if there's a delimiter, and otherwise changes nothing" {
  (config, ending) = each((lines, "\n"), (pauses, ""))
  var rig = Rig(config, 64)
  rig.wait(20_000)
  for message in ["do not open", "ok"] { rig.uart.send("{message}{ending}") }
  rig.wait_for_bytes(7)
  rig.discard(between_messages: true)
  expected: List<Text> = if ending.is_empty() {
    [discarded, "ok"]
  } else {
    [discarded, "open", "ok"]
  }

  expect rig.read_for(50_000) == expected
}

test "every discard gives just the events that the model does" (seed: Int) {
  compare_with_model(seed, discards: true)
}

test "so does every discard with the promise, whether or not it's true" (seed: Int) {
  compare_with_model(seed, discards: true, promises: true)
}
