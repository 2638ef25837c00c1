// Ends messages at a delimiter.
//
// A search reads the ring, so it can be fooled like any other read: an overwritten byte may look
// like a delimiter, or hide one. So it goes a stretch at a time, and finds out how far the hardware
// may have got before it believes what it saw.

part of serialring

fn Receiver.search(edit self, edit uart: any Uart, delimiter: u8) {
  // A sample that's taken on the way may collect the last notice that a sleeper will get, so the
  // bytes that it brings are searched too. That might never end, so there's a try for each byte
  // that the ring holds now, and for a lap of new ones.
  for _ in 0..2 * @ring_size {
    if @searched == @backlog.written { return }
    @search_stretch(edit uart, delimiter)
  }
}

fn Receiver.search_stretch(edit self, edit uart: any Uart, delimiter: u8) {
  start = @searched
  unsearched = Span { start, size: @backlog.written - start }
  stretch = first_stretch(@backlog.view_in_ring(uart.ring(), unsearched).first, delimiter)
  if @may_have_reached(edit uart, start) { @take_sample(edit uart) }
  @pass_stretch(start, stretch)
}

// Whether there's been time since the latest sample for the position to reach byte `number`.
fn Receiver.may_have_reached(self, edit uart: any Uart, number: ByteNumber) -> Bool {
  timing = @config.timing
  now = uart.now()
  check_clock(@latest.finished - timing.clock_tick, now)
  timing.time_for(@backlog.headroom(number)) <= now + timing.clock_tick - @latest.started
}

// If some of the stretch has been overrun, that loss has been noted already.
fn Receiver.pass_stretch(edit self, start: ByteNumber, stretch: Stretch) {
  end = start + stretch.size
  if @backlog.is_overrun(end - 1) { return }

  if @phase == :joining and stretch.others > 0 { @skip_to_boundary(Loss { joined_late: true }) }
  if stretch.others < stretch.size { @end_message(start + stretch.others, end, :one_message) }
  @searched = end
}
