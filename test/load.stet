// Times the receiver, and checks what it delivers, on long streams and large rings. The simulator
// would take most of the time, so the hardware here writes a whole message at once.

import serialring { Config, Message, Receiver }
import ../hardware { Instant, Notices, Timing, Uart }

const timing = Timing { byte_time: 100, pause_time: 200, message_gap: 1000, response_time: 0 }

type BurstUart {
  memory: List<u8>,
  counter: Size = 0,
  time: Instant = 0,
  raised: Notices = Notices {},
}

BurstUart is Uart {
  fn ring(self) -> [u8] { @memory }
  fn position(edit self) -> Size { @counter }
  fn collect_notices(edit self) -> Notices { replace(edit @raised, Notices {}) }
  fn now(edit self) -> Instant { @time }
}

// Receives `size` copies of a byte, and the pause after them.
fn BurstUart.receive(edit self, size: Size, byte: u8) {
  ring_size = @memory.size
  end = @counter + size
  @memory[@counter..min(end, ring_size)].fill(byte)
  if @counter < ring_size / 2 <= end or end >= ring_size + ring_size / 2 { @raised.halfway = true }
  @counter = end
  if end >= ring_size {
    @counter -= ring_size
    @memory[..@counter].fill(byte)
    @raised.end = true
  }

  @raised.pause = true
  @time += size * timing.byte_time + timing.pause_time
}

// The reader stays `lag` messages behind the line.
data Load {
  ring_size: Size,
  message_size: Size,
  messages: Size,
  lag: Size = 0,
  rescue_size: Size = 0,
}

fn run(name: Str, load: Load) {
  config = Config {
    timing,
    max_messages: load.lag + 1,
    rescue_size: load.rescue_size,
    rescue_margin: load.message_size,
  }

  var uart = BurstUart { memory: List.filled(load.ring_size, u8(0)) }
  var receiver = Receiver(edit uart, config)
  uart.time += timing.pause_time
  receiver.poll(edit uart)

  start = Clock.monotonic()
  for number in 0..load.messages {
    uart.time += timing.message_gap
    uart.receive(load.message_size, u8.wrap(number))
    receiver.poll(edit uart)
    if number < load.lag { continue }

    message = next_message(edit receiver)
    view = receiver.view(uart, message)
    sent = u8.wrap(number - load.lag)
    is_right =
      view.size() == load.message_size and view.at(0) == sent and view.at(view.size() - 1) == sent
    if receiver.confirm(edit uart, message) != :intact or not is_right { panic("a wrong message") }
  }

  nanos = (Clock.monotonic() - start).micros() * 1000 / load.messages
  Console.print("{name}: {nanos.with_commas()} ns a message")
}

fn next_message(edit receiver: Receiver) -> Message {
  event = receiver.next() else panic("a missing message")
  match take event {
    :message(message) => message
    :merged(_message) => panic("a merged message")
    :lost(_) => panic("a lost message")
  }
}

fn main() {
  small = Load { ring_size: 256, message_size: 23, messages: 10_000_000 }
  run("read promptly", small)
  run("all rescued", Load { ..small, lag: 15, rescue_size: 160 })
  run("500,000 waiting", Load { ..small, ring_size: 1 << 24, lag: 500_000 })
  run("5 GB in 1 MB messages", Load { ring_size: 1 << 20, message_size: 1_000_000, messages: 5000 })
}
