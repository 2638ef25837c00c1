// Shows that the receiver stays sound, by joining the laws about laps and framing to its calls.

part of serialring

// All that the proof needs to know about how `observe` moves on from `before`.
spec fn Receiver.has_observed(self, before: Receiver, advance: Advance, found: Contents?) -> Bool {
  lap = if advance.may_have_lapped { @ring_size } else { 0 }
  @config == before.config
    and @ring_size == before.ring_size
    and @lent == before.lent
    and @backlog.written == before.backlog.written + advance.bytes + lap
    and @counts == extended(before.counts, advance.bytes + lap, @truth.counted)
    and @examined()
      >= (if advance.may_have_lapped { before.backlog.written + lap } else { before.examined() })
    and @last_boundary == (if found is none { before.last_boundary } else { @truth.counted })
    and (if @phase is :receiving(start) {
      if found is none {
        @phase == before.phase
          and @padded_start == before.padded_start
          and @searched == before.searched
      } else {
        start == @backlog.written
          and (@padded_start == start
            or (@phase == before.phase and @padded_start == before.padded_start))
      }
    })
    and every entry in @backlog.waiting() {
      before.backlog.has(entry) or @has_just_ended(entry, before, found)
    }
}

spec fn Receiver.has_just_ended(self, entry: Entry, before: Receiver, found: Contents?) -> Bool {
  before.was_receiving(entry)
    and entry.span.end() == @backlog.written
    and entry.span.size < @ring_size
    and found == entry.contents
}

spec fn Receiver.was_receiving(self, entry: Entry) -> Bool {
  @phase == :receiving(entry.span.start)
    and entry.padded_start == @padded_start
    and not entry.is_rescued
}

// The new counts rise by one to end at `count`, but none is less than the last of the old ones.
spec fn extended(counts: [Size], times: Int, count: Size) -> [Size] {
  opaque

  claim result.size == counts.size + max(times, 0)
  claim every n in 0..result.size {
    result[n]
      == if n < counts.size {
        counts[n]
      } else {
        max(count - (result.size - 1 - n), counts.last() else 0)
      }
  }

  counts + range_list(0, times)
    .map(n => Size.of(max(count - (times - 1 - n), counts.last() else 0)) else 0)
}

proof fn observing_is_sound(
  before: Receiver,
  after: Receiver,
  advance: Advance,
  trusts_response: Bool,
  found: Contents?,
) {
  spec timing = before.config.timing

  require before.is_sound(), after.truth.is_known
  require after.latest.is_true_to(before.truth, after.truth)
  require before.latest.started <= after.latest.started
  require advance == advance_between(before.latest, after.latest, before.ring_size, timing)
  require if not before.has_delimiter() {
    (after.framer, found)
      == stepped(before.framer, before.latest, after.latest, advance, timing, trusts_response)
  } else {
    found is none
  }

  require after.has_observed(before, advance, found)

  claim after.is_sound(), after.extends(before)
  claim advance.may_have_lapped or after.truth.laps == before.truth.laps

  lap_laws.advance_is_true(before.latest, before.truth, after.latest, after.truth)
  if not before.has_delimiter() {
    framing_laws.step(
      before.framer,
      before.truth.line,
      look_at(before.latest, before.truth),
      look_at(after.latest, after.truth),
      advance,
      trusts_response,
      before.last_boundary,
    )
  }

  prove after.has_true_clues()
  slot_after(before.backlog.written, advance.bytes, before.ring_size)
  slot_after(before.backlog.written + advance.bytes, before.ring_size, before.ring_size)
  prove after.has_true_counts()
  prove after.has_true_phase()
  prove after.extends(before)
  prove every entry in before.backlog.waiting() { after.is_true(entry) }

  prove every entry in after.backlog.waiting() { after.is_true(entry) }
}

proof fn ring_has_what_was_sent(receiver: Receiver, truth: Truth, ring: [u8], span: Span) {
  spec start = receiver.count_at(span.start)
  spec end = receiver.count_at(span.end())

  require receiver.is_in_step(truth), truth.allows_ring(ring)
  require receiver.is_counted_exactly(span.start), span.end() <= receiver.backlog.written
  require end - start == span.size, not receiver.backlog.is_overrun(span.start)

  claim if truth.arrived - start < ring.size { bytes_at(ring, span) == truth.line.sent(start, end) }

  if truth.arrived - start >= ring.size { return }
  slot_after(span.start, truth.counted - start, ring.size)
}

proof fn keeping_up_adds_up(
  first: Receiver,
  was: Truth,
  second: Receiver,
  midway: Truth,
  third: Receiver,
  now: Truth,
) {
  claim if second.has_kept_up(first, was, midway) and third.has_kept_up(second, midway, now) {
    third.has_kept_up(first, was, now)
  }
}

proof fn looking_adds_up(first: Receiver, second: Receiver, third: Receiver) {
  require second.has_only_looked_since(first), third.has_only_looked_since(second)
  claim third.has_only_looked_since(first)
}

internal proof fn reports_stay_owed(before: Receiver, was: Truth, after: Receiver, now: Truth) {
  require before.is_in_step(was), now.is_known, after.has_kept_up(before, was, now)
  claim every lap in was.laps {
    if before.owes_report(lap) { after.owes_report(lap) }
  }
}
