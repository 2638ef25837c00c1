// A receiver on a simulated line, for examples. The methods with `read` in their names take the
// events and return them as text. The others, apart from `hold`, leave them waiting.

import serialring { Config, Delimiter, Message, Receiver }
import ../hardware { Nanos }
import ../simulator { Simulator }
import ./timings { second, usual }

pub const pauses = Config { timing: usual, rescue_size: 0, rescue_margin: 0 }
pub const newline = Delimiter { byte: '\n', starts_between_messages: true }
pub const lines = Config { ..pauses, delimiter: newline }
pub const joining = Config { ..pauses, delimiter: Delimiter { byte: '\n' } }

// The text of a report that has just one reason.
pub const possible_lap = "a lap may have been missed"
pub const overrun = "the ring was overrun"
pub const queue_full = "max_messages were already waiting"
pub const joined_late = "the line was already busy"
pub const discarded = "the input was discarded"

pub fn report_of(reasons: [Str]) -> Text { reasons.join(", and ") }

// Time passes in steps of `poll_interval`, which is one byte's time unless a test changes it.
pub data Rig { uart: Simulator, receiver: Receiver, poll_interval: Nanos }

pub fn Rig.new(config: Config, ring_size: Size = 16) -> Rig {
  Rig.on(Simulator(ring_size, config.timing), config)
}

// Makes the receiver on hardware that may be running already.
pub fn Rig.on(take uart: Simulator, config: Config) -> Rig {
  receiver = Receiver(edit uart, config)
  Rig { uart, receiver, poll_interval: config.timing.byte_time }
}

pub fn Rig.poll(edit self) { @receiver.poll(edit @uart) }

pub fn Rig.poll_after(edit self, time: Nanos) {
  @uart.wait(time)
  @poll()
}

pub fn Rig.discard(edit self, between_messages: Bool = false) {
  @receiver.discard(edit @uart, between_messages)
}

fn Rig.step(edit self, polls: Bool) {
  @uart.wait(@poll_interval)
  if polls { @poll() }
}

pub fn Rig.wait(edit self, time: Nanos) {
  for _ in 0..time by @poll_interval { @step(polls: true) }
}

pub fn Rig.wait_for_bytes(edit self, count: Size, polls: Bool = true) {
  total = @uart.bytes_received + count
  while @uart.bytes_received < total { @step(polls) }
}

// Sends bytes with no pause among them, and waits until they've arrived.
pub fn Rig.receive(edit self, bytes: [u8], polls: Bool = true) {
  @uart.send(bytes)
  @wait_for_bytes(bytes.size, polls)
}

// Sends messages with a gap after each, and polls until the last one's pause has been noticed.
pub fn Rig.receive_messages(edit self, messages: [Str]) {
  for message in messages { @uart.send(message) }
  while not @uart.is_finished() { @step(polls: true) }
}

// Takes the next message, which the caller has to confirm.
pub fn Rig.hold(edit self) -> Message {
  event = @receiver.next() else panic("there's no event")
  match take event {
    :message(message) => message
    :merged(messages) => messages
    :lost(_) => panic("there's a loss")
  }
}

pub fn Rig.read_events(edit self) -> List<Text> {
  @read_events_with((edit _) => {})
}

// `interrupt` runs while each message is held.
pub fn Rig.read_events_with(edit self, interrupt: fn(edit Rig)) -> List<Text> {
  var events = List<Text>()
  while @receiver.next() is some(event) {
    events.push(match take event {
      :message(message) => @read_message(message, interrupt)
      :merged(messages) => "merged {@read_message(messages, interrupt)}"
      :lost(loss) => "{loss}"
    })
  }

  events
}

fn Rig.read_message(edit self, take message: Message, interrupt: fn(edit Rig)) -> Text {
  interrupt(edit self)
  text = @receiver.view(@uart, message).to_list().utf8_lossy()
  match @receiver.confirm(edit @uart, message) {
    :intact => text
    :overwritten => "rejected {text}"
  }
}

pub fn Rig.poll_and_read(edit self) -> List<Text> {
  @poll()
  @read_events()
}

// Polls after every byte, and reads each event at once.
pub fn Rig.receive_and_read(edit self, bytes: [u8]) -> List<Text> {
  @uart.send(bytes)
  var events = List<Text>()
  for _ in bytes {
    @wait_for_bytes(1)
    events += @read_events()
  }

  events
}

// Polls and reads at every notice, until there's none for a second.
pub fn Rig.read_at_notices(edit self) -> List<Text> {
  var events = List<Text>()
  while @uart.wait_for_notice(second) { events += @poll_and_read() }
  events
}

// Polls and reads after every step, for this long.
pub fn Rig.read_for(edit self, time: Nanos) -> List<Text> {
  var events = @read_events()
  for _ in 0..time by @poll_interval {
    @step(polls: true)
    events += @read_events()
  }

  events
}
