// The words that the receiver's claims use. None of this is ever run.
//
// The backlog counts a possible lap as one lap, so its numbers for bytes drift from the line's.
// `count_at` turns the one into the other, and the terms that callers see use the line's.

part of serialring

// How many bytes had really arrived by the time that the backlog had counted `number`.
spec fn Receiver.count_at(self, number: Int) -> Size { @counts.get(number) else 0 }

// Whether the receiver has seen every read of the hardware that led up to `truth`.
internal spec fn Receiver.is_in_step(self, truth: Truth) -> Bool {
  truth.is_known and truth.follows_wait(@truth) and @is_sound()
}

// Whether this is the message that `next` last returned.
internal spec fn Receiver.has_lent(self, message: Message) -> Bool {
  @lent is some(entry) and entry.span == message.span
}

internal spec fn Receiver.start_of(self, message: Message) -> Size { @count_at(message.span.start) }
internal spec fn Receiver.end_of(self, message: Message) -> Size { @count_at(message.span.end()) }

// Whether the hardware has reached the lent message before a rescue did, or is thought to have.
internal spec fn Receiver.is_spoiled(self, truth: Truth) -> Bool {
  span = @lent?.span else return false
  not @backlog.has_rescued(span)
    and (truth.arrived - @count_at(span.start) >= @ring_size or @backlog.is_overrun(span.start))
}

// Where the last intact message ended, and whether a loss has been reported since.
internal spec fn Receiver.delivered_to(self) -> Size { @count_at(@backlog.released_to) }
internal spec fn Receiver.is_after_loss(self) -> Bool { @backlog.is_after_loss }

// Whether every byte before `start` is a delimiter or has been delivered or reported lost, and none
// from there on has been delivered.
internal spec fn Receiver.has_accounted_up_to(self, start: Int) -> Bool {
  @truth.line.is_blank(@delivered_to(), start) or (@delivered_to() < start and @is_after_loss())
}

// How far the receiver has looked for boundaries, in the backlog's numbers.
spec fn Receiver.examined(self) -> ByteNumber {
  if @has_delimiter() { @searched } else { @backlog.written }
}

// Where the message that's arriving began, in the backlog's numbers and then in the line's. If that
// isn't known, it's the end of what has been examined.
spec fn Receiver.pending_from(self) -> ByteNumber {
  if @phase is :receiving(start) { start } else { @examined() }
}

internal spec fn Receiver.arriving_from(self) -> Size { @count_at(@pending_from()) }

internal spec fn Receiver.is_receiving_from(self, start: Int) -> Bool {
  @phase is :receiving(_) and @arriving_from() == start
}

// The code asks Config.has_delimiter. Claims have their own word, so one slip can't change both.
internal spec fn Receiver.has_delimiter(self) -> Bool { @config.delimiter is not none }

// All the bytes before this one have been discarded, if they hadn't been delivered.
internal spec fn Receiver.fresh_from(self) -> Size { @count_at(@discarded_to) }

// Whether a report is waiting for a possible lap that began at byte `lap`.
internal spec fn Receiver.owes_report(self, lap: Int) -> Bool {
  any number in @backlog.laps { @count_at(number) == lap }
}

internal spec fn Receiver.owes_no_report_before(self, end: Int) -> Bool {
  every number in @backlog.laps { end <= @count_at(number) }
}

// Whether `message` runs from one real boundary to another, and it's its turn.
internal spec fn Receiver.rightly_offers(self, message: Message, is_single: Bool) -> Bool {
  @has_lent(message)
    and @truth.line.has_messages(@start_of(message), @end_of(message), is_single)
    and @has_accounted_up_to(@start_of(message))
    and @fresh_from() <= @start_of(message)
    and @owes_no_report_before(@end_of(message))
}

// Whether a call that took the hardware from `was` to `now` left the receiver in step, and missed
// no lap. Nothing is asked of it if the hardware broke a promise.
spec fn Receiver.has_kept_up(self, before: Receiver, was: Truth, now: Truth) -> Bool {
  if now.is_known {
    now.is_after(was)
      and if before.is_in_step(was) {
        @is_in_step(now) and @extends(before) and @owes_reports_since(before)
      }
  }
}

// Whether a report is waiting for each lap that has really passed since `before`, and for each that
// was owed one then.
spec fn Receiver.owes_reports_since(self, before: Receiver) -> Bool {
  (every number in before.backlog.laps { @backlog.laps.has(number) })
    and every index, lap in @truth.laps { index < before.truth.laps.size or @owes_report(lap) }
}

// Since `before`, nothing has been delivered or reported, no rescued message has been lost, and no
// overrun one has been rescued.
spec fn Receiver.has_only_polled_since(self, before: Receiver) -> Bool {
  @lent == before.lent
    and @ring_size == before.ring_size
    and @backlog.released_to == before.backlog.released_to
    and @backlog.is_after_loss == before.backlog.is_after_loss
    and @backlog.written >= before.backlog.written
    and @backlog.keeps_rescued_of(before.backlog)
    and every entry in @backlog.waiting() {
      if entry.is_rescued and before.backlog.is_overrun(entry.span.start) {
        before.backlog.has(entry)
      }
    }
}

// It has only polled since `before`, and has rescued nothing and dropped nothing unharmed.
spec fn Receiver.has_only_looked_since(self, before: Receiver) -> Bool {
  @has_only_polled_since(before)
    and @backlog.keeps_unharmed_of(before.backlog)
    and every entry in @backlog.waiting() {
      if entry.is_rescued { before.backlog.has(entry) }
    }
}

// The search is where it was, unless a loss has moved it on.
spec fn Receiver.keeps_search_of(self, before: Receiver) -> Bool {
  if @has_delimiter() {
    @searched == before.searched or (@searched > before.searched and @phase == :skipping)
  }
}

// Whether all that the receiver believes was true at its latest sample.
spec fn Receiver.is_sound(self) -> Bool {
  @truth.is_known
    and @truth.line.keeps_timing()
    and @truth.line.timing == @config.timing_assumed_of(@truth.line)
    and @truth.line.delimiter == @config.delimiter?.byte
    and @truth.line.ring_size == @ring_size
    and @has_true_clues()
    and @has_true_counts()
    and @has_true_phase()
    and (every entry in @backlog.waiting() { @is_true(entry) })
    and if @lent is some(entry) { @is_true(entry) }
}

spec fn look_at(sample: Sample, truth: Truth) -> Look {
  Look { sample, collected_at: truth.collected_at, newest: max(truth.counted - 1, 0) }
}

spec fn Receiver.has_true_clues(self) -> Bool {
  @truth.counted > 0
    and @latest.position == @truth.counted % @ring_size
    and shows(@truth.line, look_at(@latest, @truth))
    and if not @has_delimiter() {
      bears_out(@truth.line, @framer, look_at(@latest, @truth), @last_boundary)
    }
}

spec fn Receiver.has_true_counts(self) -> Bool {
  @latest.position == @backlog.written % @ring_size
    and @counts.size == @backlog.written + 1
    and @count_at(@backlog.written) == @truth.counted
    and (every number in @examined()..@counts.size { @is_counted_exactly(number) })
    and every later in 0..@counts.size {
      every earlier in 0..later { @counts[earlier] <= @counts[later] }
    }
}

spec fn Receiver.has_true_phase(self) -> Bool {
  if @phase is :receiving(start) {
    @truth.line.is_boundary(@count_at(start))
      and @truth.line.is_blank(@count_at(@padded_start), @count_at(start))
      and @is_counted_exactly(start)
      and if not @has_delimiter() {
        @count_at(start) == @last_boundary
      } else {
        @truth.line.has_no_delimiter(@count_at(start), @count_at(@searched))
      }
  }
}

spec fn Receiver.is_counted_exactly(self, start: Int) -> Bool {
  @truth.counted - @count_at(start) == @backlog.written - start
}

// Whether an entry is what it says it is, and its copy, if it has one, is what was sent.
spec fn Receiver.is_true(self, entry: Entry) -> Bool {
  start = @count_at(entry.span.start)
  end = @count_at(entry.span.end())
  end - start == entry.span.size
    and entry.padded_start <= entry.span.start
    and @truth.line.has_messages(start, end, entry.contents == :one_message)
    and @truth.line.is_blank(@count_at(entry.padded_start), start)
    and (@backlog.is_overrun(entry.span.start) or @is_counted_exactly(entry.span.start))
    and if entry.is_rescued { entry.copied == @truth.line.sent(start, end) }
}

// Whether the line really has this stretch at `start`, apart from any of it that has been skipped.
spec fn Receiver.is_true_stretch(self, start: Int, stretch: Stretch) -> Bool {
  end = start + stretch.size
  first_delimiter = @count_at(max(start + stretch.others, @searched))
  if @searched < end {
    @truth.line.has_no_delimiter(@count_at(@searched), first_delimiter)
      and @truth.line.has_only_delimiters(first_delimiter, @count_at(end))
  }
}

// What every call keeps, from one sound state to the next.
spec fn Receiver.extends(self, before: Receiver) -> Bool {
  @truth.is_after(before.truth)
    and before.counts.is_prefix_of(@counts)
    and before.truth.laps.is_prefix_of(@truth.laps)
}
