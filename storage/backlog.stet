// The messages that are waiting to be read, and the losses between them.

part backlog_terms

import ../clues/framing { Contents }
import ./loss { Loss }
import ./queue { Queue }
import ./rescue { RescueArea }
import ./view { View, view_of }

// Numbers a byte of the stream, and never wraps. Byte n is at n % ring_size in the ring.
pub type ByteNumber = Int where 0 <= it <= 1 << 62

pub data Span { start: ByteNumber, size: Size }

pub data Entry {
  span: Span,
  contents: Contents,
  loss_before: Loss,
  is_rescued: Bool = false,

  // What the ring held at `span` when the message was rescued.
  copied: ProofOnly<List<u8>> = proof_only([]),

  // Where the delimiters in front of the message begin. They don't count as missing.
  padded_start: ProofOnly<ByteNumber> = proof_only(0),
}

pub type Backlog {
  pub readonly ring_size: Size,

  // The number of the byte that the hardware writes next, as of the latest sample.
  pub readonly written: ByteNumber,
  entries: Queue<Entry>,
  loss_at_end: Loss = Loss {},
  rescue_area: RescueArea,

  // The entries before this index have been rescued, or never can be.
  next_to_rescue: Size = 0,

  // The message whose rescue has begun.
  pub readonly copying: ProofOnly<Span?> = proof_only(none),

  // Where the last message to be released ended, and whether a loss has been reported since.
  pub readonly released_to: ProofOnly<ByteNumber>,
  pub readonly is_after_loss: ProofOnly<Bool> = proof_only(false),

  // Where each possible lap began that hasn't been reported yet.
  pub readonly laps: ProofOnly<List<ByteNumber>> = proof_only([]),
} where ring_size > 0
  // The messages are in order, and wherever bytes are missing between them, there's a loss.
  claim @released_to <= @written
  claim every entry in @entries.items() { entry.padded_start <= entry.span.start }
  claim every entry in @entries.items() { entry.span.size > 0 and entry.span.end() <= @written }
  claim every index, entry in @entries.items() {
    every earlier in 0..index { @entries.items()[earlier].span.end() <= entry.span.start }
  }
  claim every index, entry in @entries.items() {
    start = gap_start(@entries.items(), index, @released_to)
    has_loss = entry.loss_before != Loss {} or (index == 0 and @is_after_loss)
    start == entry.padded_start or (start < entry.padded_start and has_loss)
  }
  // Each lap's report is waiting in front of the first message that ends after it began.
  claim every lap in @laps { lap < @written }
  claim every lap in @laps {
    every index, entry in @entries.items() {
      if (index == 0 or @entries.items()[index - 1].span.end() <= lap) and lap < entry.span.end() {
        entry.loss_before.possible_lap
      }
    }
  }
  claim every lap in @laps {
    @loss_at_end.possible_lap or (@entries.items().last() is some(entry) and lap < entry.span.end())
  }
  claim @next_to_rescue <= @entries.size
  claim every index in @next_to_rescue..@entries.size { not @entries.items()[index].is_rescued }
  // The rescue area holds the copies of the rescued messages, in order, and nothing else.
  claim @rescue_area.kept() == copies_of(@entries.items())
  claim every entry in @entries.items() {
    entry.copied.size == if entry.is_rescued { entry.span.size } else { 0 }
  }
  claim if @copying is some(span) and @written - span.start < @ring_size {
    @next_to_rescue < @entries.size
      and @entries.items()[@next_to_rescue].span == span
      and span.size <= @rescue_area.room()
  }
  claim every pub method except [add_message, finish_rescue] { @adds_nothing_to(old self) }
  claim every pub method except [release, discard] { @keeps_rescued_of(old self) }
  claim every pub method except [release, finish_rescue, discard] { @keeps_unharmed_of(old self) }
  claim every pub method except [add_message] { @keeps_last_gap_of(old self) }

pub fn Backlog.new(
  ring_size: Size,
  position: Size,
  max_messages: Size,
  rescue_size: Size,
) -> Backlog {
  require ring_size > 0, max_messages > 0

  unused = Entry { span: Span { start: 0, size: 0 }, contents: :one_message, loss_before: Loss {} }
  Backlog {
    ring_size,
    written: position,
    released_to: proof_only(position),
    entries: Queue.new(max_messages, unused),
    rescue_area: RescueArea(rescue_size),
  }
}

pub fn Backlog.advance(edit self, bytes: Size) {
  @written = ByteNumber.of(@written + bytes) else panic("the receiver has counted 2^62 bytes")
}

// How many more bytes it takes for the position to reach byte `start`. That byte is lost from then
// on, since the hardware changes a slot before it counts it.
pub fn Backlog.headroom(self, start: ByteNumber) -> Int { start + @ring_size - @written }

pub fn Backlog.is_overrun(self, start: ByteNumber) -> Bool { @headroom(start) <= 0 }

pub fn Backlog.add_loss(edit self, loss: Loss) { @loss_at_end = @loss_at_end.combined_with(loss) }

// Counting one lap overruns all that was in the ring, so it doesn't matter how many there were.
pub fn Backlog.add_possible_lap(edit self) {
  claim @laps == old @laps + [old @written]

  spec start = @written
  @advance(@ring_size)
  @add_loss(Loss { possible_lap: true })
  @laps = proof_only(@laps + [start])
}

// This is inline for speed, as it's called for every message.
pub inline fn Backlog.add_message(
  edit self,
  start: ByteNumber,
  end: ByteNumber,
  contents: Contents,
  padded_start: ProofOnly<ByteNumber>,
) {
  require start < end <= @written, @written - start < @ring_size
  proved require padded_start <= start, @can_resume_at(padded_start)
  proved require every lap in @laps { lap < end }
  claim @can_resume_at(end)
  claim (old @entries).is_full() or @last_gap_start() == end
  claim every entry in @waiting() {
    is_new =
      entry.padded_start == padded_start and entry.span.start == start and entry.span.end() == end
    (old self).has(entry) or (is_new and entry.contents == contents and not entry.is_rescued)
  }

  if @entries.is_full() and not @make_room() {
    @add_loss(Loss { queue_full: true })
    return
  }

  span = Span { start, size: end - start }
  loss_before = replace(edit @loss_at_end, Loss {})
  @entries.push(Entry { span, contents, loss_before, padded_start })
}

// Drops a lost message, if there is one. Only the oldest that's still in the ring has to be tried.
fn Backlog.make_room(edit self) -> Bool {
  claim if result { not @entries.is_full() }
  claim @has_only_dropped_lost_of(old self)

  for index in 0..@entries.size {
    if @entries.at(index).is_rescued { continue }
    if not @is_lost(index) { break }
    @drop_lost(index)
    return true
  }

  false
}

// Removes and returns the loss that comes before the oldest surviving message, if there is one.
pub fn Backlog.take_loss(edit self) -> Loss? {
  claim @is_after_loss == (old @is_after_loss or result is not none)
  claim if @oldest() is some(entry) {
    @released_to == entry.padded_start or (@released_to < entry.padded_start and @is_after_loss)
  } else {
    @ends_in_loss() == @is_after_loss
  }

  claim every lap in @laps { @oldest() is some(entry) and entry.span.end() <= lap }
  claim every lap in old @laps {
    @laps.has(lap) or (result is some(loss) and loss.possible_lap)
  }

  // This is the usual case, and setting up the loop would slow it down.
  if @entries.size > 0 and not @is_lost(0) and @loss_before(0) == Loss {} { return none }

  count = @entries.size
  for dropped in 0..count {
    invariant @entries.size == count - dropped
    invariant @has_only_dropped_lost_of(old self)

    if not @is_lost(0) { break }
    @drop_lost(0)
  }

  loss = @loss_before(0)
  if loss == Loss {} { return none }
  @is_after_loss = proof_only(true)
  @laps = proof_only(@laps.filter(lap => @oldest() is some(entry) and entry.span.end() <= lap))
  set_loss_before(edit @entries, edit @loss_at_end, 0, Loss {})
  loss
}

pub fn Backlog.size(self) -> Size { @entries.size }

pub fn Backlog.oldest(self) -> Entry? {
  if @entries.size > 0 { @entries.at(0) } else { none }
}

// Finds a message that `oldest` returned, wherever it is now.
pub fn Backlog.view(self, ring: [u8], span: Span) -> View {
  claim result.bytes()
    == if @oldest() is some(entry) and entry.span == span and entry.is_rescued {
      entry.copied
    } else {
      bytes_at(ring, span)
    }

  claim never allocates

  proof oldest_copy_is_first(@waiting())
  if @oldest() is some(entry) and entry.span == span and entry.is_rescued {
    @rescue_area.view_oldest(span.size)
  } else {
    @view_in_ring(ring, span)
  }
}

pub fn Backlog.view_in_ring(self, ring: [u8], span: Span) -> View {
  from ring
  claim result.bytes() == bytes_at(ring, span), result.size() == span.size

  if ring.size != @ring_size or span.size > ring.size {
    panic("the UART or the message isn't this receiver's")
  }

  view_of(ring, span.start % @ring_size, span.size)
}

// Removes a message that `oldest` returned, if it has survived. Otherwise it returns false, and
// take_loss will report it.
pub fn Backlog.release(edit self, span: Span) -> Bool {
  claim result
    == ((old self).oldest() is some(entry)
      and entry.span == span
      and (entry.is_rescued or old @written - span.start < old @ring_size))
  claim if result {
    @waiting() == (old self).waiting()[1..]
      and @released_to == span.end()
      and not @is_after_loss
      and @laps == (old @laps).filter(lap => span.end() <= lap)
  } else {
    identical(self, old self)
  }

  claim never allocates

  if @oldest()?.span != span or @is_lost(0) { return false }
  proof oldest_copy_is_first(@waiting())
  if @entries.remove(0).is_rescued { @rescue_area.release_oldest(span.size) }
  if @next_to_rescue > 0 { @next_to_rescue -= 1 }
  @copying = proof_only(none)
  @released_to = proof_only(span.end())
  @is_after_loss = proof_only(false)
  @laps = proof_only(@laps.filter(lap => span.end() <= lap))
  true
}

// Drops every message. One loss then stands for them, and for all the losses around them.
pub fn Backlog.discard(edit self) {
  claim @is_empty()
  claim @loss_at_end.discarded == (old @entries.size > 0 or old @loss_at_end != Loss {})

  var loss = @loss_at_end
  for index in 0..@entries.size {
    invariant every entry in @waiting()[..index] {
      if entry.loss_before.possible_lap { loss.possible_lap }
    }

    loss = loss.combined_with(@loss_before(index))
    if @is_lost(index) { loss.overrun = true }
  }

  if @entries.size > 0 or loss != Loss {} { loss.discarded = true }
  @loss_at_end = loss
  @entries.clear()
  @rescue_area.clear()
  @next_to_rescue = 0
  @copying = proof_only(none)
}

// Copies the oldest message that `margin` more bytes would overrun, if there's room for it.
pub fn Backlog.begin_rescue(edit self, ring: [u8], margin: Size) -> Span? {
  claim @copying == result
  claim if result is some(span) {
    @new_copy(span) == bytes_at(ring, span) and not @is_overrun(span.start)
  }

  claim never allocates

  @copying = proof_only(none)
  while @next_to_rescue < @entries.size {
    span = @entries.at(@next_to_rescue).span
    if @headroom(span.start) > margin { break }
    if @is_overrun(span.start) or span.size > @rescue_area.capacity() {
      @next_to_rescue += 1
      continue
    }

    if span.size > @rescue_area.room() { break }
    @rescue_area.copy_in(@view_in_ring(ring, span))
    @copying = proof_only(span)
    return span
  }

  none
}

// Keeps the copy unless the hardware reached the message first. That's only known once the backlog
// has been advanced to a sample that was taken after the copy.
pub fn Backlog.finish_rescue(edit self, span: Span) {
  proved require @copying == span
  claim if old @written - span.start >= old @ring_size { identical(self, old self) }
  claim if old @written - span.start < old @ring_size { @has_rescued(span) }
  claim @waiting().size == (old self).waiting().size
  claim every entry in @waiting() {
    (old self).has(entry)
      or (entry.span == span
        and entry.copied == (old self).new_copy(span)
        and any other in (old self).waiting() {
          other.span == span
            and other.contents == entry.contents
            and other.padded_start == entry.padded_start
        })
  }

  claim never allocates

  if @is_overrun(span.start) { return }

  entry = Entry {
    ..@entries.at(@next_to_rescue),
    is_rescued: true,
    copied: proof_only(@new_copy(span)),
  }

  @rescue_area.keep_copy(span.size)
  @entries.set(@next_to_rescue, entry)
  @next_to_rescue += 1
  @copying = proof_only(none)
}

fn Backlog.is_lost(self, index: Size) -> Bool {
  require index < @entries.size

  entry = @entries.at(index)
  not entry.is_rescued and @is_overrun(entry.span.start)
}

fn Backlog.drop_lost(edit self, index: Size) {
  require index < @entries.size
  proved require @is_lost(index)
  claim @entries.size == old @entries.size - 1, not @entries.is_full()
  claim @has_only_dropped_lost_of(old self)

  loss = Loss { ..@loss_before(index), overrun: true }.combined_with(@loss_before(index + 1))
  proof no_copy_to_drop(@waiting(), index)
  _ = @entries.remove(index)
  if index < @next_to_rescue { @next_to_rescue -= 1 }
  set_loss_before(edit @entries, edit @loss_at_end, index, loss)
}

fn Backlog.loss_before(self, index: Size) -> Loss {
  if index < @entries.size { @entries.at(index).loss_before } else { @loss_at_end }
}

// This is only part of a change, so it can't be a method, which would have to keep every claim.
fn set_loss_before(edit entries: Queue<Entry>, edit loss_at_end: Loss, index: Size, loss: Loss) {
  spec before = (old entries).items()

  claim entries.items().size == before.size
  claim every n in 0..before.size { entries.items()[n].is_like(before[n]) }
  claim copies_of(entries.items()) == copies_of(before) by { same_copies(entries.items(), before) }

  if index < entries.size {
    entries.set(index, Entry { ..entries.at(index), loss_before: loss })
  } else {
    loss_at_end = loss
  }
}
