// The receiver's calls never touch the heap, unless the Uart's own methods do. The simulator's do,
// so these claims can't go on the calls themselves.

import ../serialring { Message, Receiver, Verdict, View }
import ./replay { Replay }

pub fn poll(edit receiver: Receiver, edit uart: Replay) {
  claim never allocates
  claim never frees

  receiver.poll(edit uart)
}

pub fn view(receiver: Receiver, uart: Replay, message: Message) -> View {
  claim never allocates
  claim never frees

  receiver.view(uart, message)
}

pub fn confirm(edit receiver: Receiver, edit uart: Replay, take message: Message) -> Verdict {
  claim never allocates
  claim never frees

  receiver.confirm(edit uart, message)
}

pub fn discard(edit receiver: Receiver, edit uart: Replay, between_messages: Bool) {
  claim never allocates
  claim never frees

  receiver.discard(edit uart, between_messages)
}
