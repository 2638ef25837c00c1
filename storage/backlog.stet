// The messages that are waiting to be read, and the losses between them.

import ../clues/framing { Contents }
import ./loss { Loss }
import ./queue { Queue }
import ./view { View, view_of }

// `start` numbers a byte of the stream, and never wraps. Byte n is at n % ring_size in the ring.
pub data Span { start: Int, size: Size } where start >= 0
pub data Entry { span: Span, contents: Contents, loss_before: Loss }

pub type Backlog {
  ring_size: Size,

  // The number of the byte that the hardware writes next, as of the latest sample.
  pub readonly written: Int,
  entries: Queue<Entry>,
  loss_at_end: Loss = Loss {},
} where ring_size > 0

pub fn Backlog.new(ring_size: Size, position: Size, max_messages: Size) -> Backlog {
  unused = Entry { span: Span { start: 0, size: 0 }, contents: :one_message, loss_before: Loss {} }
  Backlog { ring_size, written: position, entries: Queue.new(max_messages, unused) }
}

pub fn Backlog.advance(edit self, bytes: Size) { @written += bytes }

// How many more bytes it takes for the position to reach byte `start`. That byte is lost from then
// on, since the hardware changes a slot before it counts it.
fn Backlog.headroom(self, start: Int) -> Int { start + @ring_size - @written }

pub fn Backlog.is_overrun(self, start: Int) -> Bool { @headroom(start) <= 0 }

pub fn Backlog.add_loss(edit self, loss: Loss) { @loss_at_end = @loss_at_end.combined_with(loss) }

// Adds the bytes from `start` to the newest.
pub fn Backlog.add_message(edit self, start: Int, contents: Contents) {
  if @entries.is_full() {
    if not @is_lost(0) {
      @add_loss(Loss { queue_full: true })
      return
    }

    @drop_lost(0)
  }

  span = Span { start, size: @written - start }
  loss_before = replace(edit @loss_at_end, Loss {})
  @entries.push(Entry { span, contents, loss_before })
}

// Removes and returns the loss that comes before the oldest surviving message, if there is one.
pub fn Backlog.take_loss(edit self) -> Loss? {
  while @entries.size > 0 and @is_lost(0) { @drop_lost(0) }

  loss = replace(edit @loss_before(0), Loss {})
  if loss == Loss {} { none } else { loss }
}

pub fn Backlog.oldest(self) -> Entry? {
  if @entries.size > 0 { @entries.at(0) } else { none }
}

pub fn Backlog.view(self, ring: [u8], span: Span) -> View {
  view_of(ring, span.start % @ring_size, span.size)
}

// Removes a message that `oldest` returned, if it has survived. Otherwise it returns false, and
// take_loss will report it.
pub fn Backlog.release(edit self, span: Span) -> Bool {
  if @oldest()?.span != span or @is_lost(0) { return false }
  _ = @entries.remove(0)
  true
}

fn Backlog.is_lost(self, index: Size) -> Bool { @is_overrun(@entries.at(index).span.start) }

fn Backlog.drop_lost(edit self, index: Size) {
  entry = @entries.remove(index)
  edit loss = @loss_before(index)
  loss = loss.combined_with(Loss { ..entry.loss_before, overrun: true })
}

fn Backlog.loss_before(self, index: Size) -> edit Loss {
  if index < @entries.size { @entries.at(index).loss_before } else { @loss_at_end }
}
