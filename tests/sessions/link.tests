// All that's outside the program in a session: a random sender, what it has sent, and the hardware.

import random
import ../../hardware { Nanos, Timing }
import ../../simulator { Simulator }
import ./draws { sometimes }
import ./probe { Probe }

pub data Link {
  // The whole session draws from this, so that one seed repeats it.
  rng: random.Rng,
  timing: Timing,
  probe: Probe,

  // No byte value is used twice, so an overwritten byte can't pass for the right one.
  sent: List<List<u8>> = [],
  last_value: u8 = 0,

  // Every byte takes at least this much longer than it has to.
  least_slowdown: Nanos = 0,

  // Where each message ends in the stream.
  ends: List<Int> = [],
  stream_size: Int = 0,
}

pub fn Link.new(
  take rng: random.Rng,
  ring_size: Size,
  timing: Timing,
  least_slowdown: Nanos = 0,
) -> Link {
  Link { rng, timing, least_slowdown, probe: Probe { uart: Simulator(ring_size, timing) } }
}

// Whether enough byte values are left.
pub fn Link.can_send(self, size: Int) -> Bool { Int(@last_value) + size < 250 }

fn Link.new_message(edit self, size: Size) -> List<u8> {
  message = List.filled_by(size, index => u8(@last_value + 1 + index))
  @last_value += u8(size)
  @sent.push(message)
  @stream_size += size
  @ends.push(@stream_size)
  message
}

pub fn Link.send_at_full_speed(edit self, size: Size) {
  message = @new_message(size)
  @probe.uart.send(message)
}

pub fn Link.send(edit self, size: Size) {
  message = @new_message(size)
  @send_burst(message)
}

fn Link.send_burst(edit self, bytes: [u8]) {
  slack = @timing.pause_time - @timing.byte_time - @least_slowdown
  slowdown = @least_slowdown + @rng.below(2) * @rng.below(slack)
  @probe.uart.send(bytes, delay: @rng.below(2) * @rng.below(500), slowdown: slowdown)
}

pub fn Link.send_many(edit self, longest: Size) {
  while @can_send(longest) { @send(1 + @rng.below(longest)) }
}

// Ends each message with one or more zeros, and pauses anywhere.
pub fn Link.send_many_delimited(edit self, longest: Size, shortest: Size = 1) {
  var stream = List<u8>()
  most_spare = sometimes(edit @rng, 2 * longest)
  while @can_send(longest) {
    stream += @new_message(longest - sometimes(edit @rng, longest - shortest))
    delimiters = 1 + sometimes(edit @rng, most_spare)
    stream.grow_by(delimiters, 0)
    @stream_size += delimiters
  }

  longest_burst = 2 << @rng.below(10)
  while not stream.is_empty() {
    rest = stream.split_off(1 + @rng.below(min(longest_burst, stream.size)))
    @send_burst(replace(edit stream, rest))
  }
}

// Sends a message, a zero and perhaps a leftover, which counts as a message that never ends.
// Returns the index of the first.
pub fn Link.send_reply(edit self, longest: Size) -> Size {
  index = @sent.size
  var reply = @new_message(longest - sometimes(edit @rng, longest - 1))
  reply.push(0)
  @stream_size += 1
  leftover = sometimes(edit @rng, longest)
  if leftover > 0 { reply += @new_message(leftover) }
  @send_burst(reply)
  index
}

// Whether all that was sent has arrived, and all its notices have been raised.
pub fn Link.is_finished(self) -> Bool { @probe.uart.is_finished() }

pub fn Link.bytes_received(self) -> Size { @probe.uart.bytes_received }
pub fn Link.is_busy(self) -> Bool { @bytes_received() < @stream_size }

// Lets time pass, with notices that are as late as the timing allows or less so.
pub fn Link.wait(edit self, time: Nanos) {
  @probe.uart.set_notice_delay(@timing.notice_delay - sometimes(edit @rng, @timing.notice_delay))
  @probe.uart.wait(time)
}

// Returns false if no notice is coming.
pub fn Link.wait_for_notice(edit self) -> Bool { @probe.uart.wait_for_notice(100_000) }

pub fn Link.has_notice(edit self) -> Bool { @probe.uart.wait_for_notice(0) }

// Interrupts one in eight of the receiver's reads.
pub fn Link.add_stalls(edit self, longest: Int) {
  for _ in 0..2000 {
    @probe.uart.stall_reads([if @rng.below(8) == 0 { @rng.below(longest) } else { 0 }])
  }
}

// How many messages have begun to arrive.
pub fn Link.count_begun(self) -> Size {
  for index, end in @ends {
    if end - @sent[index].size >= @bytes_received() { return index }
  }

  @sent.size
}
