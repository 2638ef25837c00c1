// The words that the receiver's claims use. None of this is ever run.
//
// The backlog counts a possible lap as one lap, so its numbers for bytes drift from the line's.
// `count_at` turns the one into the other, and all the other terms here use the line's.

part of serialring

// How many bytes had really arrived at the sample where the backlog had counted `number`.
spec fn Receiver.count_at(self, number: Int) -> Size { @counts.get(number) else 0 }

// Whether the receiver has seen every read of the hardware that led up to `truth`.
internal spec fn Receiver.is_in_step(self, truth: Truth) -> Bool {
  truth.is_known and truth.follows_wait(@truth) and @is_sound()
}

// Whether all that the receiver believes was true at its latest sample.
spec fn Receiver.is_sound(self) -> Bool {
  @truth.is_known
    and @truth.line.keeps_timing()
    and @truth.line.timing == @config.timing
    and @truth.line.ring_size == @ring_size
    and @has_true_clues()
    and @has_true_counts()
    and @has_true_phase()
    and (every entry in @backlog.waiting() { @is_true(entry) })
    and if @lent is some(entry) { @is_true(entry) }
}

spec fn look_at(sample: Sample, truth: Truth) -> Look {
  Look { sample, collected_at: truth.collected_at, newest: max(truth.counted - 1, 0) }
}

spec fn Receiver.has_true_clues(self) -> Bool {
  @truth.counted > 0
    and @latest.position == @truth.counted % @ring_size
    and shows(@truth.line, look_at(@latest, @truth))
    and bears_out(@truth.line, @framer, look_at(@latest, @truth), @last_boundary)
}

spec fn Receiver.has_true_counts(self) -> Bool {
  @latest.position == @backlog.written % @ring_size
    and @counts.size == @backlog.written + 1
    and @count_at(@backlog.written) == @truth.counted
    and every later in 0..@counts.size {
      every earlier in 0..later { @counts[earlier] <= @counts[later] }
    }
}

spec fn Receiver.has_true_phase(self) -> Bool {
  if @phase is :receiving(start) {
    @count_at(start) == @last_boundary
      and @truth.line.is_boundary(@last_boundary)
      and @is_counted_exactly(start)
  }
}

spec fn Receiver.is_counted_exactly(self, start: Int) -> Bool {
  @truth.counted - @count_at(start) == @backlog.written - start
}

// Whether an entry is what it says it is, and its copy, if it has one, is what was sent.
spec fn Receiver.is_true(self, entry: Entry) -> Bool {
  start = @count_at(entry.span.start)
  end = @count_at(entry.span.end())
  end - start == entry.span.size
    and @truth.line.has_messages(start, end, entry.contents == :one_message)
    and (@backlog.is_overrun(entry.span.start) or @is_counted_exactly(entry.span.start))
    and if entry.is_rescued { entry.copied == @truth.line.sent(start, end) }
}

// What every call keeps, from one sound state to the next.
spec fn Receiver.extends(self, before: Receiver) -> Bool {
  @truth.is_after(before.truth)
    and before.counts.is_prefix_of(@counts)
    and before.truth.laps.is_prefix_of(@truth.laps)
}
