// A plain model of polls and discards with a delimiter. It says what a program should be told if
// it's never interrupted, and reads every event at once. It uses none of the package's code, so
// that one slip can't change both.

import random
import serialring { Config, Delimiter }
import ./rig { Rig, discarded, joined_late, lines, overrun, possible_lap, queue_full, report_of }

// These are in the order that a report gives them.
table Reason   | wording: Str {
  possible_lap | possible_lap
  overrun      | overrun
  queue_full   | queue_full
  joined_late  | joined_late
  discarded    | discarded
}

type Finding = message(Text) | loss(Reason)

// `in_cut_message` is the rest of a message that a discard cut.
type Place = joining | lost | between_messages | in_message(List<u8>) | in_cut_message

type Model {
  ring_size: Size,
  max_messages: Size,
  place: Place,

  // Whether anything but delimiters has arrived that no event or discard has stood for.
  has_input: Bool = false,
}

fn Model.is_synchronized(self) -> Bool { @place is not :joining | :lost }

// Losses with no message between them make one report.
fn Model.poll(edit self, arrived: [u8]) -> List<Text> {
  var events = List<Text>(), reasons = List<Reason>()
  for finding in @take_in(arrived) {
    match finding {
      :loss(reason) => reasons.push(reason)
      :message(text) => {
        if not reasons.is_empty() { events.push(report(reasons)) }
        reasons.clear()
        events.push(text)
      }
    }
  }

  if not reasons.is_empty() { events.push(report(reasons)) }
  if not events.is_empty() { @has_input = @place is :in_message(_) }
  events
}

// One report stands for all that a poll would have given, and for any other byte but a delimiter.
fn Model.discard(edit self, arrived: [u8], between_messages: Bool) -> List<Text> {
  findings = @take_in(arrived)
  var reasons = List<Reason>()
  for finding in findings {
    if finding is :loss(reason) { reasons.push(reason) }
  }

  if @has_input or not findings.is_empty() { reasons.push(:discarded) }
  @has_input = false
  if between_messages {
    @place = :between_messages
  } else if @place is :in_message(_) {
    @place = :in_cut_message
  }

  if reasons.is_empty() { [] } else { [report(reasons)] }
}

fn report(reasons: [Reason]) -> Text {
  report_of(Reason.all.filter(reason => reasons.has(reason)).map(reason => reason.wording))
}

// Returns what becomes of the bytes that have arrived since the last poll or discard.
fn Model.take_in(edit self, arrived: [u8]) -> List<Finding> {
  var findings = List<Finding>()
  if arrived.size >= @ring_size {
    findings.push(:loss(:possible_lap))
    @place = :lost
  } else if @place is :in_message(message) and message.size + arrived.size >= @ring_size {
    findings.push(:loss(:overrun))
    @place = :lost
  }

  // After a lap, only the bytes that the position has moved over count as new.
  for byte in arrived.last_items(arrived.size % @ring_size) {
    if byte == '\n' { @take_delimiter(edit findings) } else { @take_other(byte, edit findings) }
  }

  findings
}

fn Model.take_delimiter(edit self, edit findings: List<Finding>) {
  if @place is :in_message(message) {
    has_room = findings.count(finding => finding is :message(_)) < @max_messages
    findings.push(if has_room { :message(message.utf8_lossy()) } else { :loss(:queue_full) })
  }

  @place = :between_messages
}

fn Model.take_other(edit self, byte: u8, edit findings: List<Finding>) {
  @has_input = true
  match @place {
    :joining => {
      findings.push(:loss(:joined_late))
      @place = :lost
    }
    :between_messages => @place = :in_message([byte])
    :in_message(message) => @place = :in_message(message + [byte])
    :lost | :in_cut_message => {}
  }
}

// Gives a receiver and the model the same random stream, and compares them after every call.
pub fn compare_with_model(seed: Int, discards: Bool, promises: Bool = false) {
  var rng = random.new(seed)
  starts_between_messages = each(true, false)
  ring_size = 2 + rng.below(16)
  max_messages = 1 + rng.below(4)
  delimiter = Delimiter { byte: '\n', starts_between_messages }
  var rig = Rig(Config { ..lines, max_messages, delimiter }, ring_size)
  place: Place = if starts_between_messages { :between_messages } else { :joining }
  var model = Model { ring_size, max_messages, place }

  spacing = 2 + rng.below(ring_size)
  stream = List<u8>.filled_by(300, _ => if rng.below(spacing) == 0 {
    '\n'
  } else {
    '0' + u8(rng.below(10))
  })

  rig.uart.send(stream)
  longest_wait = 1 + rng.below(3 * ring_size)
  while rig.uart.bytes_received < stream.size {
    arrived = stream[rig.uart.bytes_received..].first_items(rng.below(longest_wait + 1))
    rig.wait_for_bytes(arrived.size, polls: false)
    if discards and rng.below(3) == 0 {
      between_messages = promises and rng.below(2) == 0
      rig.discard(between_messages)
      expect rig.read_events() == model.discard(arrived, between_messages)
    } else {
      expect rig.poll_and_read() == model.poll(arrived)
    }

    expect rig.receiver.is_synchronized() == model.is_synchronized()
  }
}
