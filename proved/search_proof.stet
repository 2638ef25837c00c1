// Shows that the receiver stays sound as it searches bytes that may be being overwritten.

part of serialring

// Whether the stretch that was seen at `truth` is right about each byte that hadn't been reached.
spec fn Receiver.saw_truly(self, truth: Truth, stretch: Stretch) -> Bool {
  start = @count_at(@searched)
  every n in start..start + stretch.size {
    if truth.arrived - n < @ring_size {
      truth.line.is_delimiter(n) == (n >= start + stretch.others)
    }
  }
}

proof fn stretch_is_as_sent(
  receiver: Receiver,
  truth: Truth,
  ring: [u8],
  bytes: [u8],
  delimiter: u8,
  stretch: Stretch,
) {
  spec unsearched = receiver.backlog.written - receiver.searched
  spec offset = receiver.searched % receiver.ring_size

  require receiver.is_in_step(truth),
    truth.allows_ring(ring),
    receiver.config.delimiter?.byte == delimiter
  require stretch.size <= bytes.size <= unsearched, appears_at(ring, bytes, offset)
  require every n in 0..stretch.size { (bytes[n] == delimiter) == (n >= stretch.others) }

  claim receiver.saw_truly(truth, stretch)

  // The backlog's number for a byte and the line's lead to the same slot.
  start = receiver.count_at(receiver.searched)
  slot_after(receiver.searched, unsearched, ring.size)
  slot_after(start, unsearched, ring.size)
}

proof fn new_bytes_took_time(receiver: Receiver, truth: Truth, count: Int) {
  spec line = truth.line

  require receiver.is_in_step(truth), truth.has_nothing_early(), count > 0

  claim if truth.arrived >= truth.counted + count {
    (count - 1) * receiver.config.timing.byte_time <= truth.time - receiver.latest.started
  }

  bytes_take_time(line.arrivals, line.timing, truth.counted, truth.counted + count - 1)
}

// Whatever the hardware had reached during the search has since been skipped.
proof fn rest_of_stretch_is_true(before: Receiver, was: Truth, after: Receiver, stretch: Stretch) {
  require before.is_in_step(was), after.is_sound(), after.extends(before)
  require before.has_delimiter()
  require before.saw_truly(was, stretch), before.searched + stretch.size <= before.backlog.written
  require before.searched <= after.searched
  require was.arrived < after.truth.counted + after.backlog.headroom(after.searched)
  claim after.is_true_stretch(before.searched, stretch)

  end = before.searched + stretch.size
  if end <= after.searched { return }
  prove every number in before.searched..=end {
    after.count_at(number) == before.count_at(before.searched) + number - before.searched
  }
}

// All that the proof needs to know about how `pass_stretch` moves on from `before`. The stretch's
// delimiters, if it has any, begin at `end`.
spec fn Receiver.has_passed(self, before: Receiver, end: ByteNumber) -> Bool {
  @config == before.config
    and @ring_size == before.ring_size
    and @latest == before.latest
    and @lent == before.lent
    and @truth == before.truth
    and @counts == before.counts
    and @backlog.written == before.backlog.written
    and (if @phase is :receiving(start) {
      if end == @searched {
        @phase == before.phase and @padded_start == before.padded_start
      } else {
        start == @searched
          and @padded_start
            == if before.phase == :receiving(end) { before.padded_start } else { end }
      }
    })
    and every entry in @backlog.waiting() {
      before.backlog.has(entry)
        or (before.was_receiving(entry)
          and entry.span.end() == end
          and end < @searched
          and entry.contents == :one_message)
    }
}

proof fn passing_is_sound(before: Receiver, after: Receiver, end: ByteNumber) {
  spec line = before.truth.line

  require before.is_sound(), before.has_delimiter()
  require before.searched <= end <= after.searched, after.has_passed(before, end)
  require line.has_no_delimiter(before.count_at(before.searched), before.count_at(end))
  require line.has_only_delimiters(before.count_at(end), before.count_at(after.searched))

  claim after.is_sound()

  prove before.is_counted_exactly(end)
  prove before.is_counted_exactly(after.searched)
  prove if end < after.searched {
    line.is_delimiter(before.count_at(end))
      and line.is_delimiter(before.count_at(after.searched) - 1)
  }

  prove after.has_true_counts()
  prove after.has_true_phase()
  prove every entry in before.backlog.waiting() { after.is_true(entry) }
  prove every entry in after.backlog.waiting() { after.is_true(entry) }
}
