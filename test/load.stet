// Times the receiver, and checks what it delivers, on long streams and large rings. The simulator
// would take most of the time, so the hardware here writes a whole message at once.
//
// Like all of test/, this is a script, which only `stet test --scripts` runs. The ordinary tests
// are in tests/, and beside their modules.

import serialring { Config, Delimiter, Loss, Message, Receiver }
import ../hardware { Instant, Notices, Timing, Uart }

const timing = Timing {
  byte_time: 100,
  pause_time: 200,
  message_gap: 1000,
  notice_delay: 0,
  clock_tick: 0,
  response_time: 0,
}

type BurstUart {
  memory: List<u8>,
  counter: Size = 0,
  time: Instant = 0,
  raised: Notices = Notices {},
}

BurstUart is Uart {
  fn ring(self) -> [u8] { @memory }
  fn position(edit self) -> Size { @counter }
  fn collect_notices(edit self) -> Notices { replace(edit @raised, Notices {}) }
  fn now(edit self) -> Instant { @time }
}

// Receives `size` copies of a byte.
fn BurstUart.receive(edit self, size: Size, byte: u8) {
  ring_size = @memory.size
  end = @counter + size
  @memory[@counter..min(end, ring_size)].fill(byte)
  if @counter < ring_size / 2 <= end or end >= ring_size + ring_size / 2 { @raised.halfway = true }
  @counter = end
  if end >= ring_size {
    @counter -= ring_size
    @memory[..@counter].fill(byte)
    @raised.end = true
  }

  @time += size * timing.byte_time
}

fn BurstUart.pause(edit self) {
  @raised.pause = true
  @time += timing.pause_time
}

// `messages` counts all that are sent, including any that are discarded.
data Load { ring_size: Size, message_size: Size, messages: Size, traffic: Traffic }

type Traffic = paused(Paused) | delimited(Delimited) | discarded(Discarded)

// Each message ends in a pause, and the reader stays `unread` messages behind the line.
data Paused { unread: Size = 0, rescue_size: Size = 0 }

// Each message is followed by `delimiters` zeros, and the reader keeps up.
data Delimited { bytes_per_poll: Size, delimiters: Size = 1 }

// Before each short reply, `stale` messages are discarded. A poll has seen the first half of them.
data Discarded { stale: Size }

fn Load.config(self) -> Config {
  delimiter = Delimiter { byte: 0, starts_between_messages: true }
  with_delimiter = Config { timing, rescue_size: 0, rescue_margin: 0, delimiter }
  match @traffic {
    :paused(Paused { unread, rescue_size }) => Config {
      timing,
      max_messages: unread + 1,
      rescue_size,
      rescue_margin: @message_size,
    }
    :delimited(Delimited { bytes_per_poll, delimiters }) => Config {
      ..with_delimiter,
      max_messages: bytes_per_poll / (@message_size + delimiters) + 1,
    }
    :discarded(Discarded { stale }) => Config { ..with_delimiter, max_messages: stale }
  }
}

fn run(name: Str, load: Load) {
  var uart = BurstUart { memory: List.filled(load.ring_size, u8(0)) }
  var receiver = Receiver(edit uart, load.config())

  // Without a delimiter, it takes a silence to find the first boundary.
  uart.time += timing.pause_time
  receiver.poll(edit uart)

  start = Clock.monotonic()
  match load.traffic {
    :paused(traffic) => play_paused(edit receiver, edit uart, load, traffic)
    :delimited(traffic) => play_delimited(edit receiver, edit uart, load, traffic)
    :discarded(traffic) => play_discarded(edit receiver, edit uart, load, traffic)
  }

  nanos = (Clock.monotonic() - start).micros() * 1000 / load.messages
  Console.print("{name}: {nanos.with_commas()} ns a message")
}

fn play_paused(edit receiver: Receiver, edit uart: BurstUart, load: Load, traffic: Paused) {
  for number in 0..load.messages {
    uart.time += timing.message_gap
    uart.receive(load.message_size, u8.wrap(number))
    uart.pause()
    receiver.poll(edit uart)
    if number < traffic.unread { continue }

    check_next(edit receiver, edit uart, load.message_size, u8.wrap(number - traffic.unread))
  }
}

fn play_delimited(edit receiver: Receiver, edit uart: BurstUart, load: Load, traffic: Delimited) {
  period = load.message_size + traffic.delimiters
  var arrived = 0
  for number in 0..load.messages {
    while arrived <= number * period + load.message_size {
      uart.receive_part(load.message_size, period, arrived, arrived + traffic.bytes_per_poll)
      arrived += traffic.bytes_per_poll
      receiver.poll(edit uart)
    }

    check_next(edit receiver, edit uart, load.message_size, filling_of(number))
  }
}

fn filling_of(number: Int) -> u8 { u8(1 + number % 255) }

// Receives the bytes from `start` to `end` of a stream that has a message in every `period` bytes.
fn BurstUart.receive_part(edit self, message_size: Size, period: Size, start: Int, end: Int) {
  var at = start
  while at < end {
    is_message = at % period < message_size
    size = min((if is_message { message_size } else { period }) - at % period, end - at)
    @receive(size, if is_message { filling_of(at / period) } else { 0 })
    at += size
  }
}

fn play_discarded(edit receiver: Receiver, edit uart: BurstUart, load: Load, traffic: Discarded) {
  for _ in 0..load.messages / (traffic.stale + 1) {
    for number in 0..traffic.stale {
      if number == traffic.stale / 2 { receiver.poll(edit uart) }
      uart.receive(load.message_size, 'x')
      uart.receive(1, 0)
    }

    receiver.discard(edit uart)
    uart.receive(2, 'k')
    uart.receive(1, 0)
    receiver.poll(edit uart)
    check_discarded(edit receiver)
    check_next(edit receiver, edit uart, 2, 'k')
  }
}

fn check_discarded(edit receiver: Receiver) {
  event = receiver.next() else panic("a missing report")
  match take event {
    :message(_message) | :merged(_message) => panic("a stale message")
    :lost(loss) => if loss != Loss { discarded: true } { panic("a wrong report") }
  }
}

fn check_next(edit receiver: Receiver, edit uart: BurstUart, size: Size, sent: u8) {
  message = next_message(edit receiver)
  view = receiver.view(uart, message)
  is_right = view.size() == size and view.at(0) == sent and view.at(view.size() - 1) == sent
  if receiver.confirm(edit uart, message) != :intact or not is_right { panic("a wrong message") }
}

fn next_message(edit receiver: Receiver) -> Message {
  event = receiver.next() else panic("a missing message")
  match take event {
    :message(message) => message
    :merged(_message) => panic("a merged message")
    :lost(_) => panic("a lost message")
  }
}

// The ring has room for all the stale messages.
fn discarding_load(stale: Size, replies: Size) -> Load {
  Load {
    ring_size: 24 * stale + 256,
    message_size: 23,
    messages: replies * (stale + 1),
    traffic: :discarded(Discarded { stale }),
  }
}

// Keep these loads and their names, so that timings can be compared between commits.
fn main() {
  small = Load {
    ring_size: 256,
    message_size: 23,
    messages: 10_000_000,
    traffic: :paused(Paused {}),
  }

  roomy = Load { ..small, ring_size: 1 << 24 }
  run("read promptly", small)
  run("all rescued", Load { ..small, traffic: :paused(Paused { unread: 15, rescue_size: 160 }) })
  run("500,000 waiting", Load { ..roomy, traffic: :paused(Paused { unread: 500_000 }) })
  run("5 GB in 1 MB messages", Load {
    ..small,
    ring_size: 1 << 20,
    message_size: 1_000_000,
    messages: 5000,
  })

  run("delimited", Load { ..small, traffic: :delimited(Delimited { bytes_per_poll: 24 }) })
  run("500,000 in a poll", Load {
    ..roomy,
    traffic: :delimited(Delimited { bytes_per_poll: 12_000_000 }),
  })

  run("a discard before each reply", discarding_load(stale: 2, replies: 1_000_000))
  run("500,000 in a discard", discarding_load(stale: 500_000, replies: 6))

  // This would take hours if each poll searched the whole of an unfinished message.
  run("16 MB with a poll for each byte", Load {
    ring_size: 1 << 24,
    message_size: (1 << 24) - 2,
    messages: 2,
    traffic: :delimited(Delimited { bytes_per_poll: 1 }),
  })

  run("1 MB of delimiters after each", Load {
    ring_size: 1 << 24,
    message_size: 1,
    messages: 500,
    traffic: :delimited(Delimited { bytes_per_poll: 300_000, delimiters: 1_000_000 }),
  })
}
