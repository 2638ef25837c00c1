import ./hardware { Nanos, Timing }
import ./simulator { Simulator }

const timing = Timing { byte_time: 10, pause_time: 20, message_gap: 100 }
const plain = Config { timing }

// A receiver on a ring of 16 bytes.
type Rig { uart: Simulator, receiver: Receiver }

fn Rig.new(config: Config = plain) -> Rig {
  var uart = Simulator(16, config.timing), receiver = Receiver(edit uart, config)
  uart.wait(20)
  receiver.poll(edit uart)
  Rig { uart, receiver }
}

// Sends messages, and polls often until they've arrived.
fn Rig.receive(edit self, messages: [Str]) {
  for message in messages { @uart.send(message) }
  for _ in 0..3 { @poll_after(10) }
  while not @uart.is_finished() { @poll_after(10) }
}

fn Rig.poll_after(edit self, time: Nanos) {
  @uart.wait(time)
  @receiver.poll(edit @uart)
}

fn Rig.text_of(self, message: Message) -> Text {
  @receiver.view(@uart, message).to_list().utf8_lossy()
}

// Reads and describes all the events. `interrupt` runs while each message is held.
fn Rig.events_with(edit self, interrupt: fn(edit Rig)) -> List<Text> {
  var events = List<Text>()
  while @receiver.next() is some(event) {
    (label, message) = match take event {
      :message(message) => ("", message)
      :merged(message) => ("merged ", message)
      :lost(loss) => {
        events.push("{loss}")
        continue
      }
    }

    interrupt(edit self)
    text = @text_of(message)
    events.push(match @receiver.confirm(edit @uart, message) {
      :intact => "{label}{text}"
      :overwritten => "rejected {text}"
    })
  }

  events
}

fn Rig.events(edit self) -> List<Text> {
  @events_with((edit _) => {})
}

test "messages are delivered in order, around the end of the ring" {
  var rig = Rig()
  for _ in 0..16 {
    rig.receive(["one", "2", "and three"])
    expect rig.events() == ["one", "2", "and three"]
  }
}

test "a message can be one byte shorter than the ring" {
  var rig = Rig()
  rig.receive(["fifteen letters"])
  expect rig.events() == ["fifteen letters"]
  rig.receive(["x".repeat(each(16, 17, 100)), "next"])
  expect rig.events() == ["the ring was overrun", "next"]
}

test "a message that's overwritten as it's read is rejected, without a poll in between" {
  var rig = Rig()
  rig.receive(["open valve 1"])
  rig.uart.send("....SHUT")
  events = rig.events_with((edit held) => held.uart.wait(150))
  expect events == ["rejected SHUT valve 1", "the ring was overrun"]
}

test "an exact lap is reported, and the rest of that message is skipped" {
  var rig = Rig()
  rig.uart.send("0123456789abcdef tail")
  rig.poll_after(160)
  expect rig.events() == ["a lap may have been missed"]
  expect not rig.receiver.is_synchronized()
  rig.receive(["next"])
  expect rig.events() == ["next"]
}

test "a long silence isn't taken for a lap" {
  var rig = Rig()
  rig.receive(["kept"])
  rig.poll_after(1 << 58)
  expect rig.events() == ["kept"]
}

test "messages whose notices merged are offered together" {
  var rig = Rig()
  rig.uart.send("ab")
  rig.uart.send("cd")
  rig.poll_after(1000)
  rig.poll_after(20)
  rig.receive(["ef"])
  expect rig.events() == ["merged abcd", "ef"]
}

test "a receiver that starts during a message skips it" {
  var uart = Simulator(16, timing)
  uart.send("half a message")
  uart.wait(70)
  receiver = Receiver(edit uart, plain)
  var rig = Rig { uart, receiver }
  rig.receive(["whole"])
  expect rig.events() == ["the line was already busy", "whole"]
}

test "a full queue keeps its oldest messages" {
  var rig = Rig(Config { ..plain, max_messages: 2 })
  rig.receive(["a", "b", "c", "d"])
  expect rig.events() == ["a", "b", "max_messages were already waiting"]
}
