// Times the receiver, and checks what it delivers, on long streams and large rings. The simulator
// would take most of the time, so the hardware here writes a whole message at once.

import serialring { Config, Delimiter, Loss, Message, Receiver }
import ../hardware { Instant, Notices, Timing, Uart }

const timing = Timing {
  byte_time: 100,
  pause_time: 200,
  message_gap: 1000,
  notice_delay: 0,
  clock_tick: 0,
  response_time: 0,
}

type BurstUart {
  memory: List<u8>,
  counter: Size = 0,
  time: Instant = 0,
  raised: Notices = Notices {},
}

BurstUart is Uart {
  fn ring(self) -> [u8] { @memory }
  fn position(edit self) -> Size { @counter }
  fn collect_notices(edit self) -> Notices { replace(edit @raised, Notices {}) }
  fn now(edit self) -> Instant { @time }
}

// Receives `size` copies of a byte.
fn BurstUart.receive(edit self, size: Size, byte: u8) {
  ring_size = @memory.size
  end = @counter + size
  @memory[@counter..min(end, ring_size)].fill(byte)
  if @counter < ring_size / 2 <= end or end >= ring_size + ring_size / 2 { @raised.halfway = true }
  @counter = end
  if end >= ring_size {
    @counter -= ring_size
    @memory[..@counter].fill(byte)
    @raised.end = true
  }

  @time += size * timing.byte_time
}

fn BurstUart.pause(edit self) {
  @raised.pause = true
  @time += timing.pause_time
}

// The reader stays `lag` messages behind the line.
data Load {
  ring_size: Size,
  message_size: Size,
  messages: Size,
  lag: Size = 0,
  rescue_size: Size = 0,
}

fn run(name: Str, load: Load) {
  config = Config {
    timing,
    max_messages: load.lag + 1,
    rescue_size: load.rescue_size,
    rescue_margin: load.message_size,
  }

  var uart = BurstUart { memory: List.filled(load.ring_size, u8(0)) }
  var receiver = Receiver(edit uart, config)
  uart.time += timing.pause_time
  receiver.poll(edit uart)

  start = Clock.monotonic()
  for number in 0..load.messages {
    uart.time += timing.message_gap
    uart.receive(load.message_size, u8.wrap(number))
    uart.pause()
    receiver.poll(edit uart)
    if number < load.lag { continue }

    check_next(edit receiver, edit uart, load.message_size, u8.wrap(number - load.lag))
  }

  print_speed(name, start, load.messages)
}

// Each message is followed by `delimiters` zeros, and the reader keeps up.
data DelimitedLoad {
  ring_size: Size,
  message_size: Size,
  messages: Size,
  bytes_per_poll: Size,
  delimiters: Size = 1,
}

fn filling_of(number: Int) -> u8 { u8(1 + number % 255) }

// Receives the load's bytes from `start` to `end`.
fn BurstUart.receive_part(edit self, load: DelimitedLoad, start: Int, end: Int) {
  period = load.message_size + load.delimiters
  var at = start
  while at < end {
    is_message = at % period < load.message_size
    size = min((if is_message { load.message_size } else { period }) - at % period, end - at)
    @receive(size, if is_message { filling_of(at / period) } else { 0 })
    at += size
  }
}

fn run_delimited(name: Str, load: DelimitedLoad) {
  config = Config {
    timing,
    max_messages: load.bytes_per_poll / (load.message_size + load.delimiters) + 1,
    rescue_size: 0,
    rescue_margin: 0,
    delimiter: Delimiter { byte: 0, starts_between_messages: true },
  }

  var uart = BurstUart { memory: List.filled(load.ring_size, u8(0)) }
  var receiver = Receiver(edit uart, config), arrived = 0

  start = Clock.monotonic()
  for number in 0..load.messages {
    while arrived <= number * (load.message_size + load.delimiters) + load.message_size {
      uart.receive_part(load, arrived, arrived + load.bytes_per_poll)
      arrived += load.bytes_per_poll
      receiver.poll(edit uart)
    }

    check_next(edit receiver, edit uart, load.message_size, filling_of(number))
  }

  print_speed(name, start, load.messages)
}

// Before each reply, `stale` messages are discarded. A poll has seen the first half of them.
fn run_discarding(name: Str, stale: Size, replies: Size) {
  config = Config {
    timing,
    max_messages: stale,
    rescue_size: 0,
    rescue_margin: 0,
    delimiter: Delimiter { byte: 0, starts_between_messages: true },
  }

  var uart = BurstUart { memory: List.filled(24 * stale + 256, u8(0)) }
  var receiver = Receiver(edit uart, config)

  start = Clock.monotonic()
  for _ in 0..replies {
    for number in 0..stale {
      if number == stale / 2 { receiver.poll(edit uart) }
      uart.receive(23, 'x')
      uart.receive(1, 0)
    }

    receiver.discard(edit uart)
    uart.receive(2, 'k')
    uart.receive(1, 0)
    receiver.poll(edit uart)
    check_discarded(edit receiver)
    check_next(edit receiver, edit uart, 2, 'k')
  }

  print_speed(name, start, replies * (stale + 1))
}

fn check_discarded(edit receiver: Receiver) {
  event = receiver.next() else panic("a missing report")
  match take event {
    :message(_message) | :merged(_message) => panic("a stale message")
    :lost(loss) => if loss != Loss { discarded: true } { panic("a wrong report") }
  }
}

fn check_next(edit receiver: Receiver, edit uart: BurstUart, size: Size, sent: u8) {
  message = next_message(edit receiver)
  view = receiver.view(uart, message)
  is_right = view.size() == size and view.at(0) == sent and view.at(view.size() - 1) == sent
  if receiver.confirm(edit uart, message) != :intact or not is_right { panic("a wrong message") }
}

fn print_speed(name: Str, start: MonotonicTime, messages: Size) {
  nanos = (Clock.monotonic() - start).micros() * 1000 / messages
  Console.print("{name}: {nanos.with_commas()} ns a message")
}

fn next_message(edit receiver: Receiver) -> Message {
  event = receiver.next() else panic("a missing message")
  match take event {
    :message(message) => message
    :merged(_message) => panic("a merged message")
    :lost(_) => panic("a lost message")
  }
}

fn main() {
  small = Load { ring_size: 256, message_size: 23, messages: 10_000_000 }
  run("read promptly", small)
  run("all rescued", Load { ..small, lag: 15, rescue_size: 160 })
  run("500,000 waiting", Load { ..small, ring_size: 1 << 24, lag: 500_000 })
  run("5 GB in 1 MB messages", Load { ring_size: 1 << 20, message_size: 1_000_000, messages: 5000 })

  lines = DelimitedLoad {
    ring_size: 256,
    message_size: 23,
    messages: 10_000_000,
    bytes_per_poll: 24,
  }

  run_delimited("delimited", lines)
  run_delimited("500,000 in a poll", DelimitedLoad {
    ..lines,
    ring_size: 1 << 24,
    bytes_per_poll: 12_000_000,
  })

  run_discarding("a discard before each reply", stale: 2, replies: 1_000_000)
  run_discarding("500,000 in a discard", stale: 500_000, replies: 6)

  // The first of these would take hours if each poll searched the whole of an unfinished message.
  long = DelimitedLoad {
    ring_size: 1 << 24,
    message_size: (1 << 24) - 2,
    messages: 2,
    bytes_per_poll: 1,
  }

  run_delimited("16 MB with a poll for each byte", long)
  run_delimited("1 MB of delimiters after each", DelimitedLoad {
    ..long,
    message_size: 1,
    delimiters: 1_000_000,
    messages: 500,
    bytes_per_poll: 300_000,
  })
}
