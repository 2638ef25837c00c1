// The messages that are waiting to be read, and the losses between them.

import ../clues/framing { Contents }
import ./loss { Loss }
import ./queue { Queue }
import ./rescue { RescueArea }
import ./view { View, view_of }

// `start` numbers a byte of the stream, and never wraps. Byte n is at n % ring_size in the ring.
pub data Span { start: Int, size: Size } where start >= 0
pub data Entry { span: Span, contents: Contents, loss_before: Loss, is_rescued: Bool = false }

pub type Backlog {
  ring_size: Size,

  // The number of the byte that the hardware writes next, as of the latest sample.
  pub readonly written: Int,
  entries: Queue<Entry>,
  loss_at_end: Loss = Loss {},
  rescue_area: RescueArea,

  // The entries before this index have been rescued, or never can be.
  next_to_rescue: Size = 0,
} where ring_size > 0

pub fn Backlog.new(
  ring_size: Size,
  position: Size,
  max_messages: Size,
  rescue_size: Size,
) -> Backlog {
  unused = Entry { span: Span { start: 0, size: 0 }, contents: :one_message, loss_before: Loss {} }
  Backlog {
    ring_size,
    written: position,
    entries: Queue.new(max_messages, unused),
    rescue_area: RescueArea(rescue_size),
  }
}

pub fn Backlog.advance(edit self, bytes: Size) { @written += bytes }

// How many more bytes it takes for the position to reach byte `start`. That byte is lost from then
// on, since the hardware changes a slot before it counts it.
fn Backlog.headroom(self, start: Int) -> Int { start + @ring_size - @written }

pub fn Backlog.is_overrun(self, start: Int) -> Bool { @headroom(start) <= 0 }

pub fn Backlog.add_loss(edit self, loss: Loss) { @loss_at_end = @loss_at_end.combined_with(loss) }

// Adds the bytes from `start` to the newest.
pub fn Backlog.add_message(edit self, start: Int, contents: Contents) {
  if @entries.is_full() and not @make_room() {
    @add_loss(Loss { queue_full: true })
    return
  }

  span = Span { start, size: @written - start }
  loss_before = replace(edit @loss_at_end, Loss {})
  @entries.push(Entry { span, contents, loss_before })
}

// Drops a lost message, if there is one. Only the oldest that's still in the ring has to be tried.
fn Backlog.make_room(edit self) -> Bool {
  for index in 0..@entries.size {
    if @entries.at(index).is_rescued { continue }
    if not @is_lost(index) { break }
    @drop_lost(index)
    return true
  }

  false
}

// Removes and returns the loss that comes before the oldest surviving message, if there is one.
pub fn Backlog.take_loss(edit self) -> Loss? {
  while @entries.size > 0 and @is_lost(0) { @drop_lost(0) }

  loss = @loss_before(0)
  if loss == Loss {} { return none }
  @set_loss_before(0, Loss {})
  loss
}

pub fn Backlog.size(self) -> Size { @entries.size }

pub fn Backlog.oldest(self) -> Entry? {
  if @entries.size > 0 { @entries.at(0) } else { none }
}

// Finds a message that `oldest` returned, wherever it is now.
pub fn Backlog.view(self, ring: [u8], span: Span) -> View {
  require ring.size == @ring_size
  claim never allocates

  if @oldest() is some(entry) and entry.span == span and entry.is_rescued {
    @rescue_area.view_oldest(span.size)
  } else {
    @view_in_ring(ring, span)
  }
}

fn Backlog.view_in_ring(self, ring: [u8], span: Span) -> View {
  from ring

  view_of(ring, span.start % @ring_size, span.size)
}

// Removes a message that `oldest` returned, if it has survived. Otherwise it returns false, and
// take_loss will report it.
pub fn Backlog.release(edit self, span: Span) -> Bool {
  claim result
    == ((old self).oldest() is some(entry)
      and entry.span == span
      and (entry.is_rescued or old @written - span.start < old @ring_size))
  claim never allocates

  if @oldest()?.span != span or @is_lost(0) { return false }
  if @remove(0).is_rescued { @rescue_area.release_oldest(span.size) }
  true
}

// Copies the oldest message that `margin` more bytes would overrun, if there's room for it.
pub fn Backlog.begin_rescue(edit self, ring: [u8], margin: Size) -> Span? {
  require ring.size == @ring_size
  claim never allocates

  while @next_to_rescue < @entries.size {
    span = @entries.at(@next_to_rescue).span
    if @headroom(span.start) > margin { break }
    if @is_overrun(span.start) or span.size > @rescue_area.capacity() {
      @next_to_rescue += 1
      continue
    }

    if span.size > @rescue_area.room() { break }
    @rescue_area.copy_in(@view_in_ring(ring, span))
    return span
  }

  none
}

// Keeps the copy unless the hardware reached the message first. That's only known once the backlog
// has been advanced to a sample that was taken after the copy.
pub fn Backlog.finish_rescue(edit self, span: Span) {
  claim if old @written - span.start >= old @ring_size { identical(self, old self) }
  claim never allocates

  if @is_overrun(span.start) { return }

  @rescue_area.keep_copy(span.size)
  @entries.set(@next_to_rescue, Entry { ..@entries.at(@next_to_rescue), is_rescued: true })
  @next_to_rescue += 1
}

fn Backlog.remove(edit self, index: Size) -> Entry {
  if index < @next_to_rescue { @next_to_rescue -= 1 }
  @entries.remove(index)
}

fn Backlog.is_lost(self, index: Size) -> Bool {
  entry = @entries.at(index)
  not entry.is_rescued and @is_overrun(entry.span.start)
}

fn Backlog.drop_lost(edit self, index: Size) {
  entry = @remove(index)
  loss = Loss { ..entry.loss_before, overrun: true }
  @set_loss_before(index, loss.combined_with(@loss_before(index)))
}

fn Backlog.loss_before(self, index: Size) -> Loss {
  if index < @entries.size { @entries.at(index).loss_before } else { @loss_at_end }
}

fn Backlog.set_loss_before(edit self, index: Size, loss: Loss) {
  if index < @entries.size {
    @entries.set(index, Entry { ..@entries.at(index), loss_before: loss })
  } else {
    @loss_at_end = loss
  }
}
