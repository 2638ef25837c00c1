// Runs random sessions on the simulator, and judges each event against what was really sent. The
// judge knows nothing of how the receiver works.

import random
import serialring { Config, Delimiter, Loss, Message, Receiver }
import ../hardware { Nanos, Timing }
import ../simulator { Simulator }
import ./limits { Pace, with_least_gap }
import ./probe { Probe }

type Session {
  rng: random.Rng,
  timing: Timing,
  probe: Probe,
  receiver: Receiver,

  // No byte value is used twice, so an overwritten byte can't pass for the right one.
  sent: List<List<u8>> = [],
  last_value: u8 = 0,

  // Every byte takes at least this much longer than it has to.
  least_slowdown: Nanos = 0,

  // Where each message ends in the stream.
  ends: List<Int> = [],
  stream_size: Int = 0,

  // The messages before this one have been delivered or reported lost.
  expected: Size = 0,
  is_after_loss: Bool = false,
  is_loss_due: Bool = false,
  outcomes: Set<Outcome> = Set(),

  // One poll in this many is a discard instead.
  polls_per_discard: Size? = none,

  // Whether the next poll is a discard that promises that the line is between messages.
  is_promising: Bool = false,

  // How many messages had begun when the last discard was called, and when it returned.
  stale: Size = 0,
  maybe_stale: Size = 0,
  is_discard_due: Bool = false,

  // Whether a message has gone missing that no discard accounts for.
  has_missed_fresh: Bool = false,
}

type Outcome =
  | intact
  | merged
  | overwritten
  | possible_lap
  | overrun
  | queue_full
  | joined_late
  | discarded

fn random_timing(edit rng: random.Rng) -> Timing {
  pause_time = 11 + rng.below(30)
  Timing {
    byte_time: 10,
    pause_time,
    message_gap: pause_time + sometimes(edit rng, 150),
    notice_delay: sometimes(edit rng, 80),
    clock_tick: sometimes(edit rng, 20),
  }
}

fn sometimes(edit rng: random.Rng, most: Int) -> Int {
  if rng.below(3) == 0 { 0 } else { rng.below(most + 1) }
}

// The smallest ring of at least `least` bytes that a receiver accepts.
fn accepted_ring(least: Size, timing: Timing) -> Size {
  config = Config { timing, rescue_size: 0, rescue_margin: 0 }
  for ring_size in least..1000 {
    config.check(ring_size) catch _ { continue }
    return ring_size
  }

  panic("no ring is accepted")
}

fn Session.new(take rng: random.Rng, ring_size: Size, config: Config) -> Session {
  var probe = Probe { uart: Simulator(ring_size, config.timing) }
  receiver = Receiver(edit probe, config)
  Session { rng, timing: config.timing, probe, receiver }
}

fn Session.new_message(edit self, size: Size) -> List<u8> {
  message = List.filled_by(size, index => u8(@last_value + 1 + index))
  @last_value += u8(size)
  @sent.push(message)
  @stream_size += size
  @ends.push(@stream_size)
  message
}

fn Session.send_at_full_speed(edit self, size: Size) {
  message = @new_message(size)
  @probe.uart.send(message)
}

fn Session.send(edit self, size: Size) {
  message = @new_message(size)
  @send_burst(message)
}

fn Session.send_burst(edit self, bytes: [u8]) {
  slack = @timing.pause_time - @timing.byte_time - @least_slowdown
  slowdown = @least_slowdown + @rng.below(2) * @rng.below(slack)
  @probe.uart.send(bytes, delay: @rng.below(2) * @rng.below(500), slowdown: slowdown)
}

fn Session.send_many(edit self, longest: Size) {
  while @last_value + longest < 250 { @send(1 + @rng.below(longest)) }
}

// Ends each message with one or more zeros, and pauses anywhere.
fn Session.send_many_delimited(edit self, longest: Size, shortest: Size = 1) {
  var stream = List<u8>()
  most_spare = sometimes(edit @rng, 2 * longest)
  while @last_value + longest < 250 {
    stream += @new_message(longest - sometimes(edit @rng, longest - shortest))
    delimiters = 1 + sometimes(edit @rng, most_spare)
    stream.grow_by(delimiters, 0)
    @stream_size += delimiters
  }

  longest_burst = 2 << @rng.below(10)
  while not stream.is_empty() {
    rest = stream.split_off(1 + @rng.below(min(longest_burst, stream.size)))
    @send_burst(replace(edit stream, rest))
  }
}

// Sends a message, a zero and perhaps a leftover, which counts as a message that never ends.
// Returns the index of the first.
fn Session.send_reply(edit self, longest: Size) -> Size {
  index = @sent.size
  var reply = @new_message(longest - sometimes(edit @rng, longest - 1))
  reply.push(0)
  @stream_size += 1
  leftover = sometimes(edit @rng, longest)
  if leftover > 0 { reply += @new_message(leftover) }
  @send_burst(reply)
  index
}

fn Session.is_line_busy(self) -> Bool { @probe.uart.bytes_received < @stream_size }

fn Session.wait(edit self, time: Nanos) {
  @probe.uart.set_notice_delay(@timing.notice_delay - sometimes(edit @rng, @timing.notice_delay))
  @probe.uart.wait(time)
}

// Interrupts one in eight of the receiver's reads.
fn Session.add_stalls(edit self, longest: Int) {
  for _ in 0..2000 {
    @probe.uart.stall_reads([if @rng.below(8) == 0 { @rng.below(longest) } else { 0 }])
  }
}

fn Session.poll(edit self) { @receiver.poll(edit @probe) }

fn Session.count_begun(self) -> Size {
  for index, end in @ends {
    if end - @sent[index].size >= @probe.uart.bytes_received { return index }
  }

  @sent.size
}

fn Session.poll_or_discard(edit self) {
  between_messages = replace(edit @is_promising, false)
  is_discarding = @polls_per_discard is some(polls) and @rng.below(polls) == 0
  if not is_discarding and not between_messages { return @poll() }

  @stale = @count_begun()
  @receiver.discard(edit @probe, between_messages)
  expect @receiver.is_synchronized() or not between_messages
  @maybe_stale = @count_begun()
  if @stale > @expected and not @is_after_loss { @is_discard_due = true }
}

// Gives the receiver time to see that the line is silent.
fn Session.settle(edit self) {
  @poll()
  for _ in 0..@timing.pause_time + @timing.notice_delay + 2 * @timing.clock_tick by 5 {
    @wait(5)
    @poll()
  }
}

// Handles one event, and returns false if there was none.
fn Session.handle_event(edit self, time_per_byte: Int = 0) -> Bool {
  event = @receiver.next() else {
    expect @probe.laps.all(lap => lap.is_reported) and not @is_loss_due and not @is_discard_due
    return false
  }

  match take event {
    :message(message) => @read_and_judge(message, :intact, time_per_byte)
    :merged(message) => @read_and_judge(message, :merged, time_per_byte)
    :lost(loss) => @note_loss(loss)
  }

  true
}

fn Session.note_loss(edit self, loss: Loss) {
  @is_after_loss = true
  @is_loss_due = false
  expect loss.discarded or not @is_discard_due
  @is_discard_due = false
  if loss.discarded { @outcomes.add(:discarded) }
  if loss.overrun { @outcomes.add(:overrun) }
  if loss.queue_full { @outcomes.add(:queue_full) }
  if loss.joined_late { @outcomes.add(:joined_late) }
  if loss.possible_lap {
    @outcomes.add(:possible_lap)
    for edit lap in @probe.laps { lap.is_reported = true }
  }
}

fn Session.read_and_judge(edit self, take message: Message, kind: Outcome, time_per_byte: Int) {
  expect not @is_loss_due and not @is_discard_due
  var seen = List<u8>()
  size = @receiver.view(@probe, message).size()
  for index in 0..size {
    if time_per_byte > 0 {
      if @rng.below(4) == 0 { @poll() }
      @wait(@rng.below(time_per_byte))
    }

    seen.push(@receiver.view(@probe, message).at(index))
  }

  match @receiver.confirm(edit @probe, message) {
    :intact => @judge(seen, kind)
    :overwritten => {
      @outcomes.add(:overwritten)
      @is_loss_due = true
    }
  }
}

fn Session.judge(edit self, seen: [u8], kind: Outcome) {
  first = @sent.find_where(sent => sent.first() == seen.first()) else panic("began mid-message")
  last = @sent.find_where(sent => sent.last() == seen.last()) else panic("ended mid-message")
  expect seen == @sent[first..last + 1].flat_map(sent => sent)
  expect first == last or kind == :merged
  expect first == @expected or (first > @expected and @is_after_loss)
  expect first >= @stale
  if first > max(@expected, @maybe_stale) { @has_missed_fresh = true }
  @expected = last + 1
  @is_after_loss = false
  @outcomes.add(kind)
  @judge_laps(@ends[last])
}

// A message that ends just before byte `end` has been delivered. The laps before it must have been
// reported, and no report so far counts for those after it.
fn Session.judge_laps(edit self, end: Int) {
  expect @probe.laps.all(lap => lap.start >= end or lap.is_reported)
  @probe.laps.retain(lap => lap.start >= end)
  for edit lap in @probe.laps { lap.is_reported = false }
}

fn Session.finish(edit self) {
  @settle()
  while @handle_event() {}
  expect @expected == @sent.size or @is_after_loss
}

// The same line, as it's described by a program that's wrong about its pauses.
fn with_wrong_pauses(timing: Timing, edit rng: random.Rng) -> Timing {
  Timing { pause_time, message_gap, .. } = random_timing(edit rng)
  Timing { ..timing, pause_time, message_gap, response_time: rng.below(20) }
}

fn careless_session(seed: Int, has_delimiter: Bool, discards: Bool = false) -> Set<Outcome> {
  var rng = random.new(seed)
  timing = random_timing(edit rng)
  ring_size = accepted_ring(2 + rng.below(40), timing)
  var config = Config {
    timing,
    max_messages: 1 + rng.below(8),
    rescue_size: sometimes(edit rng, 30),
    rescue_margin: rng.below(ring_size + 1),
  }

  longest_wait = 5 << rng.below(8)
  polls_per_read = 1 << rng.below(6)
  time_per_byte = sometimes(edit rng, 60)
  var session = Session(rng, ring_size, config)
  longest = 1 + session.rng.below(ring_size + 2)
  if has_delimiter {
    session.send_many_delimited(longest)
    config.delimiter = Delimiter { byte: 0 }
    config.timing = with_wrong_pauses(timing, edit session.rng)
  } else {
    session.send_many(longest)
  }

  session.probe.uart.wait(sometimes(edit session.rng, 100))
  if session.rng.below(2) == 0 { session.add_stalls(2 * longest_wait) }

  // The receiver starts over on a busy line. It isn't owed the messages that have already begun.
  session.probe.counted = none
  session.receiver = Receiver(edit session.probe, config)
  session.is_after_loss = session.probe.uart.bytes_received > 0
  if discards { session.polls_per_discard = 2 << session.rng.below(7) }

  while not session.probe.uart.is_finished() {
    session.wait(session.rng.below(if session.rng.below(50) == 0 { 600 } else { longest_wait }))
    session.poll_or_discard()
    if session.rng.below(polls_per_read) == 0 { _ = session.handle_event(time_per_byte) }
  }

  session.finish()
  session.outcomes
}

test "however late the program is, nothing is wrong or silently missing" (seed: Int) {
  _ = careless_session(seed, has_delimiter: false)
}

test "with a delimiter, nothing is wrong, merged or silently missing, whatever the pauses" (
  seed: Int,
) {
  expect not careless_session(seed, has_delimiter: true).has(:merged)
}

test "however late the program is, nothing from before a discard is offered after it" (seed: Int) {
  _ = careless_session(seed, has_delimiter: each(true, false), discards: true)
}

test "however late the program is, a true promise makes nothing wrong or silently missing" (
  seed: Int,
) {
  var rng = random.new(seed)
  timing = random_timing(edit rng)
  ring_size = accepted_ring(2 + rng.below(20), timing)
  config = Config {
    timing,
    rescue_size: sometimes(edit rng, 30),
    rescue_margin: rng.below(ring_size + 1),
    delimiter: Delimiter { byte: 0 },
  }

  longest = 1 + rng.below(ring_size + 2)
  longest_wait = 5 << rng.below(8)
  var session = Session(rng, ring_size, config)
  session.polls_per_discard = 2 << session.rng.below(7)
  if session.rng.below(2) == 0 { session.add_stalls(2 * longest_wait) }
  while Int(session.last_value) + 2 * longest < 250 {
    _ = session.send_reply(longest)
    while session.is_line_busy() {
      session.wait(session.rng.below(longest_wait))
      if session.rng.below(2) == 0 { session.poll_or_discard() }
      if session.rng.below(2) == 0 { _ = session.handle_event(time_per_byte: 20) }
    }

    session.is_promising = true
    session.poll_or_discard()
  }

  session.finish()
}

test "careless sessions that discard reach every outcome" {
  set_time_limit(120s)
  var outcomes = Set<Outcome>()
  for seed in 0..300 {
    outcomes.add_all(careless_session(seed, has_delimiter: seed % 2 == 0, discards: true))
  }

  expect outcomes == Set.of(Outcome.all)
}

test "careless sessions reach every outcome" {
  set_time_limit(120s)
  var outcomes = Set<Outcome>()
  for seed in 0..1500 {
    outcomes.add_all(careless_session(seed, has_delimiter: false))
  }

  expect outcomes == Set.of(Outcome.all.filter(outcome => outcome != :discarded))
}

test "careless sessions with a delimiter reach every other outcome" {
  set_time_limit(120s)
  var outcomes = Set<Outcome>()
  for seed in 0..1000 {
    outcomes.add_all(careless_session(seed, has_delimiter: true))
  }

  expect outcomes == Set.of(Outcome.all.filter(outcome => outcome is not :merged | :discarded))
}

type Absence = one_wait | short_waits | stalled_read

// Keeps the program away for long enough that a busy line is sure to go a lap.
fn Session.be_absent(edit self, absence: Absence) {
  steps = @probe.ring().size + @rng.below(3)
  match absence {
    :one_wait => @wait(steps * @timing.byte_time)
    :short_waits => for _ in 0..steps { @wait(@timing.byte_time) }
    :stalled_read => {
      // This may be any read of the next poll, or of a rescue or a confirm that follows it.
      @probe.uart.stall_reads(List.filled(@rng.below(12), Nanos(0)))
      @probe.uart.stall_reads([steps * @timing.byte_time])
    }
  }
}

test "a lap is reported in its place, wherever the program spent the time" (seed: Int) {
  var rng = random.new(seed)
  absence = each(Absence.all)
  timing = with_least_gap(random_timing(edit rng), Pace { sleeps: false, wait: 5 })
  ring_size = accepted_ring(8 + rng.below(24), timing)
  config = Config { timing, rescue_size: sometimes(edit rng, 30), rescue_margin: ring_size / 2 }
  var session = Session(rng, ring_size, config)
  session.settle()
  for size in [3, 4, 80, 5] { session.send_at_full_speed(size) }

  // It leaves during the long message, with the first two still unread.
  leaves_at = 8 + session.rng.below(ring_size)
  while session.probe.uart.bytes_received < leaves_at {
    session.wait(5)
    session.poll()
  }

  session.be_absent(absence)
  while not session.probe.uart.is_finished() {
    session.poll()
    _ = session.handle_event()
    session.wait(5)
  }

  session.finish()
  expect session.outcomes.has(:possible_lap) and session.expected == 4
}

test "a program that polls in time gets every message, however late it reads" (seed: Int) {
  var rng = random.new(seed)
  interval = 5 + rng.below(100)
  margin = interval / 10 + 1
  longest = 5 + rng.below(20)
  timing = with_least_gap(random_timing(edit rng), Pace { sleeps: false, wait: interval })
  reads_promptly = each(true, false)
  rescue_size = if reads_promptly { 0 } else { 250 }
  config = Config { timing, max_messages: 250, rescue_size, rescue_margin: margin }
  var session = Session(rng, accepted_ring(longest + margin, timing), config)
  session.settle()
  session.send_many(longest)
  while not session.probe.uart.is_finished() {
    session.wait(interval)
    session.poll()
    while reads_promptly and session.handle_event() {}
  }

  session.finish()
  expect session.outcomes.keys() == [:intact]
}

// Polls and reads after every notice, until there are no more.
fn Session.respond_within(edit self, time: Nanos) {
  while @probe.uart.wait_for_notice(100_000) {
    @wait(time - sometimes(edit @rng, time))
    @poll()
    while @handle_event() {}
  }
}

test "a program that sleeps between notices is safe, and misses nothing if it's prompt" (
  seed: Int,
) {
  var rng = random.new(seed)
  is_prompt = each(true, false)
  response_time = rng.below(if is_prompt { 60 } else { 400 })
  prompt = Pace { sleeps: true, wait: min(response_time, 60) }
  timing = Timing { ..with_least_gap(random_timing(edit rng), prompt), response_time }
  var config = Config { timing, rescue_size: 0, rescue_margin: 0 }
  if response_time > 60 {
    expect config.check(64) fails :response_too_slow
    config.timing.response_time = none
  }

  var session = Session(rng, 64, config)
  session.settle()
  session.send_many(1 + session.rng.below(63))
  session.respond_within(response_time)
  session.finish()
  expect not is_prompt or session.outcomes.keys() == [:intact]
}

// The tick and the delay can each be as long as many bytes.
fn coarse_timing(edit rng: random.Rng) -> Timing {
  Timing {
    ..random_timing(edit rng),
    notice_delay: short_or_long(edit rng),
    clock_tick: short_or_long(edit rng),
  }
}

fn short_or_long(edit rng: random.Rng) -> Int {
  most = 20 << rng.below(4)
  sometimes(edit rng, most)
}

test "any settings that are accepted work for a program that's quick enough" (seed: Int) {
  var rng = random.new(seed)
  sleeps = each(true, false)
  var timing = with_least_gap(coarse_timing(edit rng), Pace { sleeps, wait: 5 })
  if sleeps { timing.response_time = 0 }
  ring_size = accepted_ring(2 + sometimes(edit rng, 10), timing)
  var session = Session(rng, ring_size, Config { timing, rescue_size: 0, rescue_margin: 0 })
  session.settle()
  session.send_many(limits.longest_message(ring_size))
  while not session.probe.uart.is_finished() {
    if sleeps { _ = session.probe.uart.wait_for_notice(100_000) }
    session.wait(if sleeps { 0 } else { 5 })
    session.poll()
    while session.handle_event() {}
  }

  session.finish()
  expect session.outcomes.keys() == [:intact]
}

// The same timing, with the shortest gap that a receiver accepts.
fn with_accepted_gap(timing: Timing, ring_size: Size) -> Timing {
  var config = Config { timing, rescue_size: 0, rescue_margin: 0 }
  for message_gap in timing.pause_time..1000 {
    config.timing.message_gap = message_gap
    config.check(ring_size) catch _ { continue }
    return config.timing
  }

  panic("no gap is accepted")
}

test "any gap that's accepted works for a sleeper that keeps its response time" (seed: Int) {
  var rng = random.new(seed)
  response_time = short_or_long(edit rng)
  timing = with_accepted_gap(Timing { ..coarse_timing(edit rng), response_time }, 256)
  var session = Session(rng, 256, Config { timing, rescue_size: 0, rescue_margin: 0 })
  session.settle()
  session.send_many(1 + session.rng.below(63))
  session.respond_within(response_time)
  expect session.expected == session.sent.size and session.outcomes.keys() == [:intact]
}

fn random_pace(edit rng: random.Rng, sleeps: Bool, reads_late: Bool) -> Pace {
  wait = 5 + short_or_long(edit rng)

  // A sleeper's notice may have to wait for the end of one turn and the start of the next.
  work = sometimes(edit rng, if sleeps { wait / 2 } else { wait })
  Pace { sleeps, reads_late, wait, work }
}

// Waits, polls and reads, as slowly as the pace allows or less so.
fn Session.take_turn(edit self, pace: Pace) {
  // The work is spread over the poll's four reads of the hardware, and the reading of its events.
  var delays: [Nanos; 5] = [0; 5]
  share = sometimes(edit @rng, pace.work)
  for time in [share, pace.work - share] { delays[@rng.below(5)] += time }

  longest_wait = pace.wait - (if pace.sleeps { delays[0] } else { pace.work })
  is_notice_waiting = pace.sleeps and @probe.uart.wait_for_notice(0)
  if not is_notice_waiting {
    if pace.sleeps and @receiver.is_synchronized() { _ = @probe.uart.wait_for_notice(100_000) }
    @wait(longest_wait - sometimes(edit @rng, longest_wait))
  }

  @probe.uart.stall_reads(delays[..4])
  @poll_or_discard()
  @wait(delays[4])
  while (not pace.reads_late or @rng.below(32) == 0) and @handle_event() {}
}

fn Session.expect_only_stale_missing(self) {
  expect not @has_missed_fresh and max(@expected, @maybe_stale) == @sent.size
  expect @outcomes.all(outcome => outcome is :intact | :discarded) and @receiver.is_synchronized()
}

// Each setting is the least that README.md allows, except that the ring may have bytes to spare.
fn session_at_the_limits(seed: Int, sleeps: Bool, reads_late: Bool, discards: Bool = false) {
  var rng = random.new(seed)
  pace = random_pace(edit rng, sleeps, reads_late)
  var timing = with_least_gap(coarse_timing(edit rng), pace)
  if sleeps { timing.response_time = pace.wait }
  spare = sometimes(edit rng, 20)
  ring_size = max(limits.least_ring(timing, pace) + spare, limits.smallest_ring(timing))
  var config = Config { timing, max_messages: 1, rescue_size: 0, rescue_margin: 0 }
  if reads_late {
    rescue_margin = limits.least_margin(timing, pace, ring_size)
    config = Config { timing, max_messages: 250, rescue_size: 250, rescue_margin }
  }

  var session = Session(rng, ring_size, config)
  while not session.receiver.is_synchronized() { session.take_turn(pace) }
  expect sleeps or session.probe.uart.time <= limits.silence_to_synchronize(timing, pace)

  longest = limits.longest_message(ring_size)
  session.send_many(longest - sometimes(edit session.rng, longest - 1))
  if discards { session.polls_per_discard = 2 << session.rng.below(6) }
  while not session.probe.uart.is_finished() {
    session.take_turn(pace)
    expect session.receiver.is_synchronized()
  }

  session.finish()
  if discards { return session.expect_only_stale_missing() }
  expect session.outcomes.keys() == [:intact]
}

test "a program at the limits in README.md gets every message and no report" (seed: Int) {
  session_at_the_limits(seed, each(true, false), each(true, false))
}

test "a sleeper loses nothing in a rare session where a message ends during a rescue" {
  session_at_the_limits(59_652, sleeps: true, reads_late: true)
}

// The ring, the queue and the margin are the least that README.md allows.
fn Session.at_delimited_limits(
  take rng: random.Rng,
  pace: Pace,
  longest: Size,
  shortest: Size,
) -> Session {
  timing = coarse_timing(edit rng)
  slowdown = sometimes(edit rng, timing.pause_time - timing.byte_time - 1)
  ring_size = max(limits.least_delimited_ring(timing, pace, longest), limits.smallest_ring(timing))
  queue_size = limits.least_queue(timing, pace, ring_size, shortest, slowdown)
  rescue_margin = limits.least_margin(timing, pace, ring_size)
  config = Config {
    timing,
    max_messages: if pace.reads_late { 250 } else { queue_size },
    rescue_size: if pace.reads_late { 250 } else { 0 },
    rescue_margin,
    delimiter: Delimiter { byte: 0, starts_between_messages: true },
  }

  var session = Session(rng, ring_size, config)
  session.least_slowdown = slowdown
  session
}

fn Session.take_remaining_turns(edit self, pace: Pace) {
  while not @probe.uart.is_finished() { @take_turn(pace) }

  // A sleeper only polls again if there's a notice to wake it.
  if not pace.sleeps or @probe.uart.wait_for_notice(0) { @take_turn(pace) }
  while @handle_event() {}
}

fn delimited_session_at_the_limits(
  seed: Int,
  sleeps: Bool,
  reads_late: Bool,
  discards: Bool = false,
) {
  var rng = random.new(seed)
  pace = random_pace(edit rng, sleeps, reads_late)
  longest = 1 + rng.below(30)
  shortest = 1 + sometimes(edit rng, longest - 1)
  var session = Session.at_delimited_limits(rng, pace, longest, shortest)
  session.send_many_delimited(longest, shortest)
  if discards { session.polls_per_discard = 2 << session.rng.below(6) }
  session.take_remaining_turns(pace)
  if discards { return session.expect_only_stale_missing() }
  expect session.expected == session.sent.size and session.outcomes.keys() == [:intact]
}

test "a program at the limits for a delimiter gets every message and no report" (seed: Int) {
  delimited_session_at_the_limits(seed, each(true, false), each(true, false))
}

test "at the limits, a discard only costs the messages that had begun" (seed: Int) {
  (sleeps, reads_late) = (each(true, false), each(true, false))
  session_at_the_limits(seed, sleeps, reads_late, discards: true)
  delimited_session_at_the_limits(seed, sleeps, reads_late, discards: true)
}

test "at the limits, a discard with a true promise costs no reply, whatever was left over" (
  seed: Int,
) {
  var rng = random.new(seed)
  pace = random_pace(edit rng, each(true, false), each(true, false))
  longest = 1 + rng.below(30)
  var session = Session.at_delimited_limits(rng, pace, longest, shortest: 1)
  while Int(session.last_value) + 2 * longest < 250 {
    reply = session.send_reply(longest)

    // Sometimes it gives up on a reply, whose notices may then come after the discard.
    if session.rng.below(3) == 0 {
      while session.is_line_busy() { session.take_turn(pace) }
    } else {
      session.take_remaining_turns(pace)
      expect session.expected == reply + 1
    }

    // Even a sleeper doesn't wait for a notice before it makes a request.
    session.is_promising = true
    has_notice = session.probe.uart.wait_for_notice(0)
    session.take_turn(Pace { ..pace, sleeps: pace.sleeps and has_notice })
  }

  session.finish()
  session.expect_only_stale_missing()
}

// A sleeper whose receiver is made late, on a busy line whose notices nobody has collected.
fn sleeper_on_busy_line(seed: Int) -> (Session, Pace) {
  var rng = random.new(seed)
  pace = Pace { sleeps: true, wait: 5 + rng.below(20) }
  timing = Timing { ..with_least_gap(random_timing(edit rng), pace), response_time: pace.wait }
  config = Config { timing, rescue_size: 0, rescue_margin: 0 }
  var session = Session(rng, 32, config)
  for _ in 0..3 { session.send(1 + session.rng.below(8)) }
  session.wait(sometimes(edit session.rng, 1000))
  session.probe.counted = none
  session.receiver = Receiver(edit session.probe, config)
  session.is_after_loss = session.probe.uart.bytes_received > 0
  (session, pace)
}

// Stays away until the message that's arriving has been overrun, with or without a whole lap. Does
// nothing if too little is left to arrive.
fn Session.oversleep(edit self) {
  var start = 0
  for message in @sent {
    if start + message.size > @probe.uart.bytes_received { break }
    start += message.size
  }

  overrun_at = start + @probe.ring().size
  if overrun_at > @sent.sum(message => message.size) { return }
  while @probe.uart.bytes_received < overrun_at { @wait(@timing.byte_time) }
  @wait(sometimes(edit @rng, 300))
}

test "a sleeper that has lost its place finds a real boundary, however late it is" (seed: Int) {
  var (session, pace) = sleeper_on_busy_line(seed)
  session.send_many(1 + session.rng.below(40))
  discards = each(false, true)
  if discards { session.polls_per_discard = 2 << session.rng.below(3) }
  while not session.probe.uart.is_finished() {
    if session.rng.below(8) == 0 { session.oversleep() }
    if not session.receiver.is_synchronized() { session.wait(short_or_long(edit session.rng)) }
    session.take_turn(pace)
  }

  session.finish()
}

test "a prompt sleeper that has lost its place finds it within one message" (seed: Int) {
  var (session, pace) = sleeper_on_busy_line(seed)

  // It has to find its place first as it joins, and then after each message that's too long.
  for round in 0..4 {
    if round > 0 { session.send(32 + session.rng.below(16)) }
    for _ in 0..2 { session.send_at_full_speed(1 + session.rng.below(8)) }
    while not session.probe.uart.is_finished() { session.take_turn(pace) }
    session.take_turn(pace)
    expect session.expected == session.sent.size and not session.outcomes.has(:merged)
  }
}
