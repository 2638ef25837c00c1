// Messages that end at a delimiter: first examples, and then a comparison with model.tests.

import serialring { Config, Delimiter }
import ../hardware { Nanos, Timing, byte_time }
import ../simulator { Simulator }
import ./limits { Pace, least_margin, least_queue }
import ./model { compare_with_model }
import ./rig { Rig, joined_late, joining, lines, overrun, possible_lap, queue_full }
import ./timings { second, usual }

// Polls once, when all the bytes have arrived.
fn read_in_one_poll(edit rig: Rig, bytes: [u8]) -> List<Text> {
  rig.receive(bytes, polls: false)
  rig.poll_and_read()
}

fn expect_quiet_second(edit rig: Rig) {
  for _ in 0..100 {
    rig.poll_after(second / 100)
    expect rig.read_events().is_empty()
  }
}

test "one poll finds several messages, and an unfinished one waits through a silence" {
  var rig = Rig(lines, 64)
  expect read_in_one_poll(edit rig, "one\n\ntwo\r\nthr") == ["one", "two\r"]
  expect_quiet_second(edit rig)
  expect rig.receive_and_read("ee\n") == ["three"]
}

test "a new receiver waits for a delimiter to arrive, and reports any other byte that it skips" {
  skipped = each("lo", "")
  var rig = Rig(Config { ..lines, delimiter: Delimiter { byte: 0 } })
  expect rig.uart.ring().all(byte => byte == 0)
  expect_quiet_second(edit rig)
  expect not rig.receiver.is_synchronized()
  expected: List<Text> = if skipped.is_empty() { ["hi"] } else { [joined_late, "hi"] }
  expect rig.receive_and_read("{skipped}\0hi\0") == expected
}

test "a promised start is a boundary, wherever it is in the ring and whatever lies before it" {
  earlier_bytes = each(0..20)
  var uart = Simulator(16, usual)
  uart.send("x".repeat(earlier_bytes))
  uart.wait(earlier_bytes * usual.byte_time)
  var rig = Rig.on(uart, lines)
  expect rig.receiver.is_synchronized()
  expect rig.receive_and_read("help\n") == ["help"]
}

test "a view has a second slice only if the message wraps around the ring" {
  var rig = Rig(lines)
  rig.uart.send("0123456789\nabcdefgh\n")
  for (before_end, after_end) in [("0123456789", ""), ("abcde", "fgh")] {
    rig.wait_for_bytes(before_end.size + after_end.size + 1)
    message = rig.hold()
    view = rig.receiver.view(rig.uart, message)
    expect view.first == before_end.bytes and view.second == after_end.bytes
    expect rig.receiver.confirm(edit rig.uart, message) == :intact
    expect rig.read_events().is_empty()
  }
}

test "a ring of three holds a message of one byte" {
  var rig = Rig(lines, 3)
  expect rig.receive_and_read("a\nbc\nd\n") == ["a", overrun, "d"]
}

test "a message can be two bytes shorter than the ring" {
  var rig = Rig(lines)
  events = rig.receive_and_read("abcdefghijklmn\nabcdefghijklmno\nok\n")
  expect events == ["abcdefghijklmn", overrun, "ok"]
}

test "delivery resumes within the poll that finds an overrun" {
  var rig = Rig(lines)
  rig.uart.send("abcdefghijklm\nno\nok\n")
  rig.wait_for_bytes(10, polls: false)
  expect rig.poll_and_read().is_empty()
  rig.wait_for_bytes(10, polls: false)
  expect rig.poll_and_read() == [overrun, "no", "ok"]
}

test "after a lap, delivery resumes at the first delimiter that the position has moved over" {
  var rig = Rig(lines)
  expect rig.receive_and_read("hi\n") == ["hi"]
  expect read_in_one_poll(edit rig, "one\ntwo\ndo not open\ngo\n") == [possible_lap, "go"]
}

test "a new receiver that meets a lap doesn't also report that it joined late" {
  var rig = Rig(joining)
  expect read_in_one_poll(edit rig, "please do not ever open\nok\n") == [possible_lap, "ok"]
}

test "after an exact lap, nothing in the ring is new" {
  var rig = Rig(lines)
  expect read_in_one_poll(edit rig, "one\ntwo\n\ndo not ") == [possible_lap]
  expect rig.receive_and_read("open\ngo\n") == ["go"]
}

test "a late poll gives a report and no tail, unless the clock is too coarse to be accepted" {
  coarse = Config { ..lines, timing: Timing { ..usual, clock_tick: 1_000_000 } }
  expect Rig(coarse) fails :lap_too_short

  var rig = Rig(lines)
  expect read_in_one_poll(edit rig, "please do not ever open\n") == [possible_lap]
}

test "delimiters take no room in the rescue area or the queue" {
  var rig = Rig(Config { ..lines, rescue_size: 6, rescue_margin: 4 })
  rig.receive("abc\ndef\n" + "\n".repeat(40))
  expect rig.read_events() == ["abc", "def"]
}

test "a message that doesn't fit the rescue area holds up the next until it's overrun" {
  polls = each(true, false)
  var rig = Rig(Config { ..lines, rescue_size: 6, rescue_margin: 16 })
  rig.uart.send("abcd\nefg\nh\n" + "\n".repeat(14))
  rig.wait_for_bytes(11)
  rig.wait_for_bytes(14, polls)
  if polls {
    expect rig.read_events() == ["abcd", overrun, "h"]
  } else {
    expect rig.poll_and_read() == ["abcd", overrun]
  }
}

test "one poll can fill the queue" {
  var rig = Rig(Config { ..lines, max_messages: 2 }, 64)
  expect read_in_one_poll(edit rig, "a\n\nb\nc\n") == ["a", "b", queue_full]
  expect rig.receive_and_read("d\n") == ["d"]
}

test "a message that ends while another is held is found by confirm, which takes its notice" {
  var rig = Rig(lines)
  rig.uart.send("one\ntwo\n")
  rig.wait_for_bytes(4, polls: false)
  rig.poll()
  rig.uart.wait(second)
  expect rig.read_events() == ["one", "two"]
  expect not rig.uart.wait_for_notice(second)
}

test "settings about pauses are still refused if they make no sense" {
  config = Config { ..lines, timing: Timing { ..usual, message_gap: 0 } }
  expect Rig.on(Simulator(16, usual), config) fails :gap_too_short
}

test "300 lines with no pause all come, on a timer or at every notice" {
  sleeps = each(true, false)
  gps = Timing {
    byte_time: byte_time(115_200),
    pause_time: 200_000,
    message_gap: 200_000,
    notice_delay: 0,
    clock_tick: 1_000_000,
  }

  sentences = List<Text>.filled_by(300, number => number.zero_pad(4).repeat(20))
  var rig = Rig(Config { ..lines, timing: gps }, 256), events = List<Text>()
  rig.uart.send(sentences.join("\n") + "\n")
  while not rig.uart.is_finished() {
    if sleeps { expect rig.uart.wait_for_notice(second) }
    rig.uart.wait(if sleeps { 100_000 } else { 5_000_000 })
    events += rig.poll_and_read()
  }

  expect events == sentences
}

const sensor = Timing { ..usual, byte_time: 85_103, pause_time: 200_000, message_gap: 200_000 }
const instant_sleeper = Pace { sleeps: true, wait: 0 }
const readings = List<Text>.filled_by(1000, number => "T={number.zero_pad(5)}")

test "with the least queue that README.md allows, a sleeper gets all of a slow sender's lines" {
  (ring_size, slowdown, asked_for) = each((1024, 100_000, 65), (4096, 1703, 257))
  max_messages = least_queue(sensor, instant_sleeper, ring_size, shortest: 7, slowdown: slowdown)
  expect max_messages == asked_for
  var rig = Rig(Config { ..lines, timing: sensor, max_messages }, ring_size)
  rig.uart.send(readings.join("\n") + "\n", slowdown: slowdown)
  expect rig.read_at_notices() == readings
}

test "with the least margin that README.md allows, it can read them all later" {
  rescue_margin = least_margin(sensor, instant_sleeper, 1024)
  config = Config { ..lines, timing: sensor, max_messages: 1000, rescue_size: 7000, rescue_margin }
  var rig = Rig(config, 1024)
  rig.uart.send(readings.join("\n") + "\n", slowdown: each(0, 100_000))
  while rig.uart.wait_for_notice(second) { rig.poll() }
  expect rig.read_events() == readings
}

// Polls once `early` has arrived, and is held up before it searches, while `late` arrives.
fn read_with_stalled_search(
  edit rig: Rig,
  early: Text,
  late: Text,
  silence: Nanos = 0,
) -> List<Text> {
  rig.uart.send(early + late)
  rig.wait_for_bytes(early.size, polls: false)
  rig.uart.stall_reads([0, 0, 0, late.size * usual.byte_time + silence])
  rig.poll_and_read()
}

test "a delimiter that's written over a message as it's searched doesn't split it" {
  var rig = Rig(lines)
  expect read_with_stalled_search(edit rig, "do not open\n", "0123456789\n")
    == [overrun, "0123456789"]
}

test "a message that turns into delimiters as it's searched is reported" {
  // The coarse clock stands still for the whole of the poll.
  var rig = Rig(Config { ..lines, timing: Timing { ..usual, clock_tick: each(0, 7000) } })
  expect read_with_stalled_search(edit rig, "a" + "\n".repeat(13), "\n\n\n") == [overrun]
}

test "a delimiter that's overwritten as it's searched doesn't join two messages" {
  var rig = Rig(lines)
  expect read_with_stalled_search(edit rig, "a\nbcd\nkept\n\n\n", "next..\n")
    == [overrun, "kept", "next.."]
}

test "a search that's held up for a lap reports it" {
  var rig = Rig(lines)
  expect read_with_stalled_search(edit rig, "hi\n", "one\ntwo\ndo not open\ngo\n")
    == [possible_lap, "go"]
}

test "a search that's held up through a silence loses nothing, and leaves nothing for later" {
  var rig = Rig(lines)
  expect read_with_stalled_search(edit rig, "one\n", "two\n", silence: second) == ["one", "two"]
  expect not rig.uart.wait_for_notice(second)
}

test "a delimiter that the position reaches as it's searched isn't believed" {
  var rig = Rig(lines)
  expect read_with_stalled_search(edit rig, "\nabcdefghijklm\n", "x") == [overrun]
}

test "once a delimiter has been found, the message after it outlives it" {
  var rig = Rig(lines)
  expect rig.receive_and_read("\n").is_empty()
  expect read_in_one_poll(edit rig, "abcdefghijklmn\n") == ["abcdefghijklmn"]
}

test "every poll gives just the events that the model does" (seed: Int) {
  compare_with_model(seed, discards: false)
}
