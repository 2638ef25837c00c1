// A weather station talks at 115,200 baud into a ring of 64 bytes, and its reader gets distracted.

import serialring { Config, Message, Receiver }
import ../hardware { Timing, byte_time }
import ../simulator { Simulator }

const millisecond = 1_000_000

const timing = Timing {
  byte_time: byte_time(115_200),
  pause_time: 200_000,
  message_gap: 2 * millisecond,
  notice_delay: 50_000,
  clock_tick: 0,
}

fn main() {
  var uart = Simulator(64, timing)
  var receiver = Receiver(edit uart, Config { timing, rescue_size: 24, rescue_margin: 16 })
  receive(edit receiver, edit uart, [])

  Console.print("The reader keeps up:")
  receive(edit receiver, edit uart, ["wind 12 kt", "rain 0 mm"])
  print_events(edit receiver, edit uart)

  Console.print("It polls but doesn't read, so the oldest two are rescued:")
  receive(edit receiver, edit uart, ["wind 14 kt", "rain 1 mm", "pressure 1009 hPa"])
  receive(edit receiver, edit uart, ["cloud broken at 2500 ft", "visibility 8 km and falling"])
  print_events(edit receiver, edit uart)

  Console.print("It sleeps through two pauses:")
  uart.send("wind 19 kt")
  uart.send("rain 3 mm")
  uart.wait(5 * millisecond)
  receive(edit receiver, edit uart, [])
  print_events(edit receiver, edit uart)

  Console.print("It sleeps through a lap, and wakes during a message:")
  uart.send("gale warning ".repeat(8))
  uart.wait(8 * millisecond)
  receive(edit receiver, edit uart, ["wind 35 kt"])
  print_events(edit receiver, edit uart)

  Console.print("It's interrupted just before it reads:")
  receive(edit receiver, edit uart, ["wind 41 kt"])
  uart.send("#".repeat(60))
  uart.wait(8 * millisecond)
  print_events(edit receiver, edit uart)
}

// Sends messages, and polls every millisecond until the line is silent.
fn receive(edit receiver: Receiver, edit uart: Simulator, messages: [Str]) {
  for message in messages { uart.send(message) }
  receiver.poll(edit uart)
  loop {
    uart.wait(millisecond)
    receiver.poll(edit uart)
    if uart.is_finished() { return }
  }
}

fn print_events(edit receiver: Receiver, edit uart: Simulator) {
  while receiver.next() is some(event) {
    match take event {
      :message(message) => print_message(edit receiver, edit uart, message, "intact")
      :merged(message) => print_message(edit receiver, edit uart, message, "merged")
      :lost(loss) => Console.print("  lost: {loss}")
    }
  }
}

fn print_message(edit receiver: Receiver, edit uart: Simulator, take message: Message, label: Str) {
  text = receiver.view(uart, message).to_list().utf8_lossy()
  match receiver.confirm(edit uart, message) {
    :intact => Console.print("  {label}: {text}")
    :overwritten => Console.print("  rejected: {text}")
  }
}
