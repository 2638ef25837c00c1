// The words that the backlog's claims use. None of this is ever run.

part of backlog

pub spec fn Span.end(self) -> Int { @start + @size }

spec fn copies_of(entries: [Entry]) -> [u8] { entries.flat_map(entry => entry.copied) }

proof fn oldest_copy_is_first(entries: [Entry]) {
  claim if entries.size > 0 {
    copies_of(entries) == entries[0].copied + copies_of(entries[1..])
  }
}

proof fn same_copies(entries: [Entry], others: [Entry]) {
  require entries.size == others.size
  require every n in 0..entries.size { entries[n].copied == others[n].copied }
  claim copies_of(entries) == copies_of(others)

  if entries.is_empty() { return }
  same_copies(entries[1..], others[1..])
}

proof fn no_copy_to_drop(entries: [Entry], index: Int) {
  require 0 <= index < entries.size, entries[index].copied.is_empty()
  claim copies_of(entries.without(index)) == copies_of(entries)
}

// The messages that are waiting, oldest first.
pub spec fn Backlog.waiting(self) -> [Entry] { @entries.items() }

// Whether all of the queue and the rescue area are free.
pub spec fn Backlog.is_empty(self) -> Bool {
  @waiting().is_empty() and @rescue_area.room() == @rescue_area.capacity()
}

// What the ring holds in the slots of `span`.
pub spec fn bytes_at(ring: [u8], span: Span) -> [u8] {
  if ring.is_empty() or span.size > ring.size { return [] }
  offset = span.start % ring.size
  (ring + ring)[offset..offset + span.size]
}

// The copy that finish_rescue would keep.
pub spec fn Backlog.new_copy(self, span: Span) -> [u8] {
  spare = @rescue_area.spare()
  spare[..min(span.size, spare.size)]
}

// Whether two entries differ in nothing but the loss before them.
pub spec fn Entry.is_like(self, other: Entry) -> Bool {
  @span == other.span
    and @contents == other.contents
    and @is_rescued == other.is_rescued
    and @copied == other.copied
    and @padded_start == other.padded_start
}

pub spec fn Backlog.has(self, entry: Entry) -> Bool {
  any other in @waiting() { other.is_like(entry) }
}

pub spec fn Backlog.has_rescued(self, span: Span) -> Bool {
  any entry in @waiting() { entry.span == span and entry.is_rescued }
}

// No message has been added or changed since `before`.
pub spec fn Backlog.adds_nothing_to(self, before: Backlog) -> Bool {
  every entry in @waiting() { before.has(entry) }
}

pub spec fn Backlog.keeps_rescued_of(self, before: Backlog) -> Bool {
  every entry in before.waiting() {
    if entry.is_rescued { @has(entry) }
  }
}

// No message that `before` had has been dropped, unless the count has come round to it.
pub spec fn Backlog.keeps_unharmed_of(self, before: Backlog) -> Bool {
  every entry in before.waiting() { @written - entry.span.start >= @ring_size or @has(entry) }
}

// Gap n is what lies just before entry n, and the last gap follows the last entry. This is where
// the message before a gap ends.
spec fn gap_start(entries: [Entry], index: Int, released_to: Int) -> Int {
  if 0 < index <= entries.size { entries[index - 1].span.end() } else { released_to }
}

pub spec fn Backlog.last_gap_start(self) -> Int {
  gap_start(@waiting(), @waiting().size, @released_to)
}

// Whether a loss in the last gap has been reported, or is going to be.
pub spec fn Backlog.ends_in_loss(self) -> Bool {
  @loss_at_end != Loss {} or (@waiting().is_empty() and @is_after_loss)
}

// If the last gap has grown since `before`, or had a loss then, it has one now.
pub spec fn Backlog.keeps_last_gap_of(self, before: Backlog) -> Bool {
  @last_gap_start() <= before.last_gap_start()
    and if before.ends_in_loss() or @last_gap_start() < before.last_gap_start() { @ends_in_loss() }
}

// Whether a message that began at `start` would be in order, and leave nothing silently missing.
pub spec fn Backlog.can_resume_at(self, start: Int) -> Bool {
  @last_gap_start() == start or (@last_gap_start() < start and @ends_in_loss())
}

spec fn Backlog.has_only_dropped_lost_of(self, before: Backlog) -> Bool {
  @adds_nothing_to(before)
    and @keeps_rescued_of(before)
    and @keeps_unharmed_of(before)
    and @keeps_last_gap_of(before)
}
