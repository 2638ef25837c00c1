// The messages that are waiting to be read, and the losses between them.

import ../clues/framing { Contents }
import ./loss { Loss }
import ./queue { Queue }
import ./rescue { RescueArea }
import ./view { View, view_of }

// Numbers a byte of the stream, and never wraps. Byte n is at n % ring_size in the ring.
pub type ByteNumber = Int where 0 <= it <= 1 << 62

pub data Span { start: ByteNumber, size: Size }

pub data Entry {
  span: Span,
  contents: Contents,
  loss_before: Loss,
  is_rescued: Bool = false,

  // What the ring held at `span` when the message was rescued.
  copied: ProofOnly<List<u8>> = proof_only([]),
}

pub type Backlog {
  pub readonly ring_size: Size,

  // The number of the byte that the hardware writes next, as of the latest sample.
  pub readonly written: ByteNumber,
  entries: Queue<Entry>,
  loss_at_end: Loss = Loss {},
  rescue_area: RescueArea,

  // The entries before this index have been rescued, or never can be.
  next_to_rescue: Size = 0,

  // The message whose rescue has begun.
  pub readonly copying: ProofOnly<Span?> = proof_only(none),
} where ring_size > 0
  claim @next_to_rescue <= @entries.size
  claim every index in @next_to_rescue..@entries.size { not @entries.items()[index].is_rescued }
  // The rescue area holds the copies of the rescued messages, in order, and nothing else.
  claim @rescue_area.kept() == copies_of(@entries.items())
  claim every entry in @entries.items() {
    entry.copied.size == if entry.is_rescued { entry.span.size } else { 0 }
  }
  claim if @copying is some(span) and @written - span.start < @ring_size {
    @next_to_rescue < @entries.size
      and @entries.items()[@next_to_rescue].span == span
      and span.size <= @rescue_area.room()
  }

spec fn copies_of(entries: [Entry]) -> [u8] { entries.flat_map(entry => entry.copied) }

proof fn oldest_copy_is_first(entries: [Entry]) {
  claim if entries.size > 0 {
    copies_of(entries) == entries[0].copied + copies_of(entries[1..])
  }
}

// The messages that are waiting, oldest first.
pub spec fn Backlog.waiting(self) -> [Entry] { @entries.items() }

// What the ring holds in the slots of `span`.
pub spec fn bytes_at(ring: [u8], span: Span) -> [u8] {
  if ring.is_empty() or span.size > ring.size { return [] }
  offset = span.start % ring.size
  (ring + ring)[offset..offset + span.size]
}

// The copy that finish_rescue would keep.
pub spec fn Backlog.new_copy(self, span: Span) -> [u8] {
  spare = @rescue_area.spare()
  spare[..min(span.size, spare.size)]
}

pub fn Backlog.new(
  ring_size: Size,
  position: Size,
  max_messages: Size,
  rescue_size: Size,
) -> Backlog {
  require ring_size > 0, max_messages > 0

  unused = Entry { span: Span { start: 0, size: 0 }, contents: :one_message, loss_before: Loss {} }
  Backlog {
    ring_size,
    written: position,
    entries: Queue.new(max_messages, unused),
    rescue_area: RescueArea(rescue_size),
  }
}

pub fn Backlog.advance(edit self, bytes: Size) {
  @written = ByteNumber.of(@written + bytes) else panic("the receiver has counted 2^62 bytes")
}

// How many more bytes it takes for the position to reach byte `start`. That byte is lost from then
// on, since the hardware changes a slot before it counts it.
fn Backlog.headroom(self, start: ByteNumber) -> Int { start + @ring_size - @written }

pub fn Backlog.is_overrun(self, start: ByteNumber) -> Bool { @headroom(start) <= 0 }

pub fn Backlog.add_loss(edit self, loss: Loss) { @loss_at_end = @loss_at_end.combined_with(loss) }

// Adds the bytes from `start` to the newest.
pub fn Backlog.add_message(edit self, start: ByteNumber, contents: Contents) {
  require 0 < @written - start < @ring_size

  if @entries.is_full() and not @make_room() {
    @add_loss(Loss { queue_full: true })
    return
  }

  span = Span { start, size: @written - start }
  loss_before = replace(edit @loss_at_end, Loss {})
  @entries.push(Entry { span, contents, loss_before })
}

// Drops a lost message, if there is one. Only the oldest that's still in the ring has to be tried.
fn Backlog.make_room(edit self) -> Bool {
  for index in 0..@entries.size {
    if @entries.at(index).is_rescued { continue }
    if not @is_lost(index) { break }
    @drop_lost(index)
    return true
  }

  false
}

// Removes and returns the loss that comes before the oldest surviving message, if there is one.
pub fn Backlog.take_loss(edit self) -> Loss? {
  while @entries.size > 0 and @is_lost(0) {
    decreases @entries.size

    @drop_lost(0)
  }

  loss = @loss_before(0)
  if loss == Loss {} { return none }
  @set_loss_before(0, Loss {})
  loss
}

pub fn Backlog.size(self) -> Size { @entries.size }

pub fn Backlog.oldest(self) -> Entry? {
  if @entries.size > 0 { @entries.at(0) } else { none }
}

// Finds a message that `oldest` returned, wherever it is now.
pub fn Backlog.view(self, ring: [u8], span: Span) -> View {
  claim result.bytes()
    == if @oldest() is some(entry) and entry.span == span and entry.is_rescued {
      entry.copied
    } else {
      bytes_at(ring, span)
    }

  claim never allocates

  proof oldest_copy_is_first(@waiting())
  if @oldest() is some(entry) and entry.span == span and entry.is_rescued {
    @rescue_area.view_oldest(span.size)
  } else {
    @view_in_ring(ring, span)
  }
}

fn Backlog.view_in_ring(self, ring: [u8], span: Span) -> View {
  from ring
  claim result.bytes() == bytes_at(ring, span), result.size() == span.size

  if ring.size != @ring_size or span.size > ring.size {
    panic("the UART or the message isn't this receiver's")
  }

  view_of(ring, span.start % @ring_size, span.size)
}

// Removes a message that `oldest` returned, if it has survived. Otherwise it returns false, and
// take_loss will report it.
pub fn Backlog.release(edit self, span: Span) -> Bool {
  claim result
    == ((old self).oldest() is some(entry)
      and entry.span == span
      and (entry.is_rescued or old @written - span.start < old @ring_size))
  claim never allocates

  if @oldest()?.span != span or @is_lost(0) { return false }
  @copying = proof_only(none)
  _ = @remove(0)
  true
}

// Copies the oldest message that `margin` more bytes would overrun, if there's room for it.
pub fn Backlog.begin_rescue(edit self, ring: [u8], margin: Size) -> Span? {
  claim @copying == result
  claim if result is some(span) { @new_copy(span) == bytes_at(ring, span) }
  claim never allocates

  @copying = proof_only(none)
  while @next_to_rescue < @entries.size {
    span = @entries.at(@next_to_rescue).span
    if @headroom(span.start) > margin { break }
    if @is_overrun(span.start) or span.size > @rescue_area.capacity() {
      @next_to_rescue += 1
      continue
    }

    if span.size > @rescue_area.room() { break }
    @rescue_area.copy_in(@view_in_ring(ring, span))
    @copying = proof_only(span)
    return span
  }

  none
}

// Keeps the copy unless the hardware reached the message first. That's only known once the backlog
// has been advanced to a sample that was taken after the copy.
pub fn Backlog.finish_rescue(edit self, span: Span) {
  proved require @copying == span
  claim if old @written - span.start >= old @ring_size { identical(self, old self) }
  claim never allocates

  if @is_overrun(span.start) { return }

  entry = Entry {
    ..@entries.at(@next_to_rescue),
    is_rescued: true,
    copied: proof_only(@new_copy(span)),
  }

  @rescue_area.keep_copy(span.size)
  @entries.set(@next_to_rescue, entry)
  @next_to_rescue += 1
  @copying = proof_only(none)
}

fn Backlog.remove(edit self, index: Size) -> Entry {
  require index < @entries.size
  proved require @is_lost(index) or (index == 0 and @copying is none)
  claim result == (old self).waiting()[index]
  claim @waiting() == (old self).waiting().without(index)

  if index < @next_to_rescue { @next_to_rescue -= 1 }
  entry = @entries.remove(index)
  if entry.is_rescued { @rescue_area.release_oldest(entry.span.size) }
  entry
}

fn Backlog.is_lost(self, index: Size) -> Bool {
  require index < @entries.size

  entry = @entries.at(index)
  not entry.is_rescued and @is_overrun(entry.span.start)
}

fn Backlog.drop_lost(edit self, index: Size) {
  require index < @entries.size
  proved require @is_lost(index)
  claim @entries.size == old @entries.size - 1, not @entries.is_full()

  entry = @remove(index)
  loss = Loss { ..entry.loss_before, overrun: true }
  @set_loss_before(index, loss.combined_with(@loss_before(index)))
}

fn Backlog.loss_before(self, index: Size) -> Loss {
  if index < @entries.size { @entries.at(index).loss_before } else { @loss_at_end }
}

fn Backlog.set_loss_before(edit self, index: Size, loss: Loss) {
  if index < @entries.size {
    @entries.set(index, Entry { ..@entries.at(index), loss_before: loss })
  } else {
    @loss_at_end = loss
  }
}
