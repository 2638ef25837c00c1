// Ends messages at a delimiter.
//
// A search reads the ring, so it can be fooled like any other read: an overwritten byte may look
// like a delimiter, or hide one. So it goes a stretch at a time, and finds out how far the hardware
// may have got before it believes what it saw.

part of serialring

fn Receiver.search(edit self, edit uart: any Uart, delimiter: u8) {
  proved require @config.delimiter?.byte == delimiter

  // Nothing is left for a later poll, unless the count goes up by more than a lap meanwhile.
  claim @searched == @backlog.written or @backlog.written > old @backlog.written + @ring_size
  claim @has_kept_up(old self, (old uart).truth(), uart.truth())
  claim @has_only_looked_since(old self)

  // A sample that's taken on the way may collect the last notice that a sleeper will get, so the
  // bytes that it brings are searched too. That might never end, so there's a try for each byte
  // that the ring holds now, and for a lap of new ones.
  for tries in 0..2 * @ring_size {
    invariant @searched >= old @searched + tries

    // What each stretch keeps, all the stretches so far have kept.
    invariant @has_kept_up(old self, (old uart).truth(), uart.truth())
    invariant @has_only_looked_since(old self)

    if @searched >= @backlog.written { return }
    spec before = self
    spec midway = uart.truth()
    @search_stretch(edit uart, delimiter)
    proof keeping_up_adds_up(old self, (old uart).truth(), before, midway, self, uart.truth())
    proof looking_adds_up(old self, before, self)
  }
}

fn Receiver.search_stretch(edit self, edit uart: any Uart, delimiter: u8) {
  spec was = (old uart).truth()

  require @searched < @backlog.written
  proved require @config.delimiter?.byte == delimiter
  claim @searched > old @searched
  claim @has_kept_up(old self, was, uart.truth())
  claim @has_only_looked_since(old self)

  // A stretch stops at the end of the ring.
  start = @searched
  size = min(@backlog.written - start, @ring_size - start % @ring_size)
  ring = uart.ring()
  bytes = @backlog.view_in_ring(ring, Span { start, size }).first
  stretch = first_stretch(bytes, delimiter)
  proof if (old self).is_in_step(was) {
    stretch_is_as_sent(self, was, ring, bytes, delimiter, stretch)
  }

  if @may_have_reached(edit uart, start) { @take_sample(edit uart) }
  spec checked = self
  proof if (old self).is_in_step(was) and uart.truth().is_known {
    rest_of_stretch_is_true(old self, was, self, stretch)
  }

  @pass_stretch(start, stretch)
  proof looking_adds_up(old self, checked, self)
}

// Whether there's been time since the latest sample for the position to reach byte `number`.
fn Receiver.may_have_reached(self, edit uart: any Uart, number: ByteNumber) -> Bool {
  spec was = (old uart).truth()

  proved require @has_delimiter(), not @backlog.is_overrun(number)
  claim uart.truth().follows_wait(was)
  claim if @is_in_step(was) and uart.truth().is_known {
    result or was.arrived < @truth.counted + @backlog.headroom(number)
  }

  timing = @config.timing
  headroom = @backlog.headroom(number)
  now = uart.now()
  check_clock(@latest.finished - timing.clock_tick, now)
  proof if @is_in_step(was) and uart.truth().is_known { new_bytes_took_time(self, was, headroom) }
  timing.time_for(headroom) <= now + timing.clock_tick - @latest.started
}

// A sample may have skipped some or all of the stretch as overrun, and has then noted the loss.
fn Receiver.pass_stretch(edit self, start: ByteNumber, stretch: Stretch) {
  spec is_honest = (old self).is_sound() and (old self).is_true_stretch(start, stretch)

  proved require @has_delimiter(), start + stretch.size <= @backlog.written
  proved require @searched == start or @phase == :skipping

  // No byte is searched twice.
  claim @searched == max(old @searched, start + stretch.size)
  claim if is_honest { @is_sound() }
  claim @has_only_looked_since(old self)

  end = start + stretch.size
  if end <= @searched { return }

  if @phase is not :receiving(_) and stretch.others > 0 { @note_skipped_bytes() }
  if stretch.others < stretch.size {
    @end_message(max(start + stretch.others, @searched), end, :one_message)
  } else {
    @searched = end
  }

  proof if is_honest {
    passing_is_sound(old self, self, max(start + stretch.others, old @searched))
  }
}
