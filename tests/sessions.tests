// Runs random sessions on the simulator, and judges each event against what was really sent. The
// judge knows nothing of how the receiver works.

import random
import serialring { Config, Delimiter, Message, Receiver }
import ../hardware { Nanos, Timing }
import ./limits { Pace, with_least_gap }
import ./sessions/draws { accepted_ring, coarse_timing, random_timing, short_or_long, sometimes }
import ./sessions/judge { Judge, Outcome }
import ./sessions/link { Link }

type Session {
  link: Link,
  receiver: Receiver,
  judge: Judge,

  // One poll in this many is a discard instead.
  polls_per_discard: Size? = none,

  // Whether the next poll is a discard that promises that the line is between messages.
  is_promising: Bool = false,
}

// If the line is busy already, the receiver isn't owed the messages that have begun.
fn Session.new(take link: Link, config: Config) -> Session {
  receiver = Receiver(edit link.probe, config)
  judge = Judge { is_after_loss: link.bytes_received() > 0 }
  Session { link, receiver, judge }
}

fn Session.poll(edit self) { @receiver.poll(edit @link.probe) }

fn Session.poll_or_discard(edit self) {
  between_messages = replace(edit @is_promising, false)
  is_discarding = @polls_per_discard is some(polls) and @link.rng.below(polls) == 0
  if not is_discarding and not between_messages { return @poll() }

  stale = @link.count_begun()
  @receiver.discard(edit @link.probe, between_messages)
  expect @receiver.is_synchronized() or not between_messages
  @judge.note_discard(stale, maybe_stale: @link.count_begun())
}

// Gives the receiver time to see that the line is silent.
fn Session.settle(edit self) {
  @poll()
  Timing { pause_time, notice_delay, clock_tick, .. } = @link.timing
  for _ in 0..pause_time + notice_delay + 2 * clock_tick by 5 {
    @link.wait(5)
    @poll()
  }
}

// Handles one event, and returns false if there was none.
fn Session.handle_event(edit self, time_per_byte: Int = 0) -> Bool {
  event = @receiver.next() else {
    @judge.expect_nothing_due(@link)
    return false
  }

  match take event {
    :message(message) => @read_and_judge(message, :intact, time_per_byte)
    :merged(message) => @read_and_judge(message, :merged, time_per_byte)
    :lost(loss) => @judge.note_loss(loss, @link)
  }

  true
}

fn Session.read_and_judge(edit self, take message: Message, kind: Outcome, time_per_byte: Int) {
  @judge.note_offer()
  var seen = List<u8>()
  size = @receiver.view(@link.probe, message).size()
  for index in 0..size {
    if time_per_byte > 0 {
      if @link.rng.below(4) == 0 { @poll() }
      @link.wait(@link.rng.below(time_per_byte))
    }

    seen.push(@receiver.view(@link.probe, message).at(index))
  }

  match @receiver.confirm(edit @link.probe, message) {
    :intact => @judge.note_intact(seen, kind, @link)
    :overwritten => @judge.note_overwritten()
  }
}

fn Session.finish(edit self) {
  @settle()
  while @handle_event() {}
  @judge.expect_all_accounted_for(@link)
}

// The same line, as it's described by a program that's wrong about its pauses.
fn with_wrong_pauses(timing: Timing, edit rng: random.Rng) -> Timing {
  Timing { pause_time, message_gap, .. } = random_timing(edit rng)
  Timing { ..timing, pause_time, message_gap, response_time: rng.below(20) }
}

fn careless_session(seed: Int, has_delimiter: Bool, discards: Bool = false) -> Set<Outcome> {
  var rng = random.new(seed)
  timing = random_timing(edit rng)
  ring_size = accepted_ring(2 + rng.below(40), timing)
  var config = Config {
    timing,
    max_messages: 1 + rng.below(8),
    rescue_size: sometimes(edit rng, 30),
    rescue_margin: rng.below(ring_size + 1),
  }

  longest_wait = 5 << rng.below(8)
  polls_per_read = 1 << rng.below(6)
  time_per_byte = sometimes(edit rng, 60)
  var link = Link(rng, ring_size, timing)
  longest = 1 + link.rng.below(ring_size + 2)
  if has_delimiter {
    link.send_many_delimited(longest)
    config.delimiter = Delimiter { byte: 0 }
    config.timing = with_wrong_pauses(timing, edit link.rng)
  } else {
    link.send_many(longest)
  }

  // The line may be busy by the time that the receiver is made.
  link.probe.uart.wait(sometimes(edit link.rng, 100))
  if link.rng.below(2) == 0 { link.add_stalls(2 * longest_wait) }

  var session = Session(link, config)
  if discards { session.polls_per_discard = 2 << session.link.rng.below(7) }

  while not session.link.is_finished() {
    session.link.wait(
      session.link.rng.below(if session.link.rng.below(50) == 0 { 600 } else { longest_wait })
    )
    session.poll_or_discard()
    if session.link.rng.below(polls_per_read) == 0 { _ = session.handle_event(time_per_byte) }
  }

  session.finish()
  session.judge.outcomes
}

test "however late the program is, nothing is wrong or silently missing" (seed: Int) {
  _ = careless_session(seed, has_delimiter: false)
}

test "with a delimiter, nothing is wrong, merged or silently missing, whatever the pauses" (
  seed: Int,
) {
  expect not careless_session(seed, has_delimiter: true).has(:merged)
}

test "however late the program is, nothing from before a discard is offered after it" (seed: Int) {
  _ = careless_session(seed, has_delimiter: each(true, false), discards: true)
}

test "however late the program is, a true promise makes nothing wrong or silently missing" (
  seed: Int,
) {
  var rng = random.new(seed)
  timing = random_timing(edit rng)
  ring_size = accepted_ring(2 + rng.below(20), timing)
  config = Config {
    timing,
    rescue_size: sometimes(edit rng, 30),
    rescue_margin: rng.below(ring_size + 1),
    delimiter: Delimiter { byte: 0 },
  }

  longest = 1 + rng.below(ring_size + 2)
  longest_wait = 5 << rng.below(8)
  var session = Session(Link(rng, ring_size, timing), config)
  session.polls_per_discard = 2 << session.link.rng.below(7)
  if session.link.rng.below(2) == 0 { session.link.add_stalls(2 * longest_wait) }
  while session.link.can_send(2 * longest) {
    _ = session.link.send_reply(longest)
    while session.link.is_busy() {
      session.link.wait(session.link.rng.below(longest_wait))
      if session.link.rng.below(2) == 0 { session.poll_or_discard() }
      if session.link.rng.below(2) == 0 { _ = session.handle_event(time_per_byte: 20) }
    }

    session.is_promising = true
    session.poll_or_discard()
  }

  session.finish()
}

test "careless sessions that discard reach every outcome" {
  set_time_limit(120s)
  var outcomes = Set<Outcome>()
  for seed in 0..300 {
    outcomes.add_all(careless_session(seed, has_delimiter: seed % 2 == 0, discards: true))
  }

  expect outcomes == Set.of(Outcome.all)
}

test "careless sessions reach every outcome" {
  set_time_limit(120s)
  var outcomes = Set<Outcome>()
  for seed in 0..1500 {
    outcomes.add_all(careless_session(seed, has_delimiter: false))
  }

  expect outcomes == Set.of(Outcome.all.filter(outcome => outcome != :discarded))
}

test "careless sessions with a delimiter reach every other outcome" {
  set_time_limit(120s)
  var outcomes = Set<Outcome>()
  for seed in 0..1000 {
    outcomes.add_all(careless_session(seed, has_delimiter: true))
  }

  expect outcomes == Set.of(Outcome.all.filter(outcome => outcome is not :merged | :discarded))
}

type Absence = one_wait | short_waits | stalled_read

// Keeps the program away for long enough that a busy line is sure to go a lap.
fn Session.be_absent(edit self, absence: Absence) {
  steps = @link.probe.ring().size + @link.rng.below(3)
  match absence {
    :one_wait => @link.wait(steps * @link.timing.byte_time)
    :short_waits => for _ in 0..steps { @link.wait(@link.timing.byte_time) }
    :stalled_read => {
      // This may be any read of the next poll, or of a rescue or a confirm that follows it.
      @link.probe.uart.stall_reads(List.filled(@link.rng.below(12), Nanos(0)))
      @link.probe.uart.stall_reads([steps * @link.timing.byte_time])
    }
  }
}

test "a lap is reported in its place, wherever the program spent the time" (seed: Int) {
  var rng = random.new(seed)
  absence = each(Absence.all)
  timing = with_least_gap(random_timing(edit rng), Pace { sleeps: false, wait: 5 })
  ring_size = accepted_ring(8 + rng.below(24), timing)
  config = Config { timing, rescue_size: sometimes(edit rng, 30), rescue_margin: ring_size / 2 }
  var session = Session(Link(rng, ring_size, timing), config)
  session.settle()
  for size in [3, 4, 80, 5] { session.link.send_at_full_speed(size) }

  // It leaves during the long message, with the first two still unread.
  leaves_at = 8 + session.link.rng.below(ring_size)
  while session.link.bytes_received() < leaves_at {
    session.link.wait(5)
    session.poll()
  }

  session.be_absent(absence)
  while not session.link.is_finished() {
    session.poll()
    _ = session.handle_event()
    session.link.wait(5)
  }

  session.finish()
  expect session.judge.outcomes.has(:possible_lap) and session.judge.expected == 4
}

test "a program that polls in time gets every message, however late it reads" (seed: Int) {
  var rng = random.new(seed)
  interval = 5 + rng.below(100)
  margin = interval / 10 + 1
  longest = 5 + rng.below(20)
  timing = with_least_gap(random_timing(edit rng), Pace { sleeps: false, wait: interval })
  reads_promptly = each(true, false)
  rescue_size = if reads_promptly { 0 } else { 250 }
  config = Config { timing, max_messages: 250, rescue_size, rescue_margin: margin }
  var session = Session(Link(rng, accepted_ring(longest + margin, timing), timing), config)
  session.settle()
  session.link.send_many(longest)
  while not session.link.is_finished() {
    session.link.wait(interval)
    session.poll()
    while reads_promptly and session.handle_event() {}
  }

  session.finish()
  expect session.judge.has_seen_only_intact()
}

// Polls and reads after every notice, until there are no more.
fn Session.respond_within(edit self, time: Nanos) {
  while @link.wait_for_notice() {
    @link.wait(time - sometimes(edit @link.rng, time))
    @poll()
    while @handle_event() {}
  }
}

test "a program that sleeps between notices is safe, and misses nothing if it's prompt" (
  seed: Int,
) {
  var rng = random.new(seed)
  is_prompt = each(true, false)
  response_time = rng.below(if is_prompt { 60 } else { 400 })
  prompt = Pace { sleeps: true, wait: min(response_time, 60) }
  timing = Timing { ..with_least_gap(random_timing(edit rng), prompt), response_time }
  var config = Config { timing, rescue_size: 0, rescue_margin: 0 }
  if response_time > 60 {
    expect config.check(64) fails :response_too_slow
    config.timing.response_time = none
  }

  var session = Session(Link(rng, 64, timing), config)
  session.settle()
  session.link.send_many(1 + session.link.rng.below(63))
  session.respond_within(response_time)
  session.finish()
  expect not is_prompt or session.judge.has_seen_only_intact()
}

test "any settings that are accepted work for a program that's quick enough" (seed: Int) {
  var rng = random.new(seed)
  sleeps = each(true, false)
  var timing = with_least_gap(coarse_timing(edit rng), Pace { sleeps, wait: 5 })
  if sleeps { timing.response_time = 0 }
  ring_size = accepted_ring(2 + sometimes(edit rng, 10), timing)
  var session =
    Session(Link(rng, ring_size, timing), Config { timing, rescue_size: 0, rescue_margin: 0 })
  session.settle()
  session.link.send_many(limits.longest_message(ring_size))
  while not session.link.is_finished() {
    if sleeps { _ = session.link.wait_for_notice() }
    session.link.wait(if sleeps { 0 } else { 5 })
    session.poll()
    while session.handle_event() {}
  }

  session.finish()
  expect session.judge.has_seen_only_intact()
}

// The same timing, with the shortest gap that a receiver accepts.
fn with_accepted_gap(timing: Timing, ring_size: Size) -> Timing {
  var config = Config { timing, rescue_size: 0, rescue_margin: 0 }
  for message_gap in timing.pause_time..1000 {
    config.timing.message_gap = message_gap
    config.check(ring_size) catch _ { continue }
    return config.timing
  }

  panic("no gap is accepted")
}

test "any gap that's accepted works for a sleeper that keeps its response time" (seed: Int) {
  var rng = random.new(seed)
  response_time = short_or_long(edit rng)
  timing = with_accepted_gap(Timing { ..coarse_timing(edit rng), response_time }, 256)
  var session = Session(Link(rng, 256, timing), Config { timing, rescue_size: 0, rescue_margin: 0 })
  session.settle()
  session.link.send_many(1 + session.link.rng.below(63))
  session.respond_within(response_time)
  expect session.judge.expected == session.link.sent.size and session.judge.has_seen_only_intact()
}

fn random_pace(edit rng: random.Rng, sleeps: Bool, reads_late: Bool) -> Pace {
  wait = 5 + short_or_long(edit rng)

  // A sleeper's notice may have to wait for the end of one turn and the start of the next.
  work = sometimes(edit rng, if sleeps { wait / 2 } else { wait })
  Pace { sleeps, reads_late, wait, work }
}

// Waits, polls and reads, as slowly as the pace allows or less so.
fn Session.take_turn(edit self, pace: Pace) {
  // The work is spread over the poll's four reads of the hardware, and the reading of its events.
  var delays: [Nanos; 5] = [0; 5]
  share = sometimes(edit @link.rng, pace.work)
  for time in [share, pace.work - share] { delays[@link.rng.below(5)] += time }

  longest_wait = pace.wait - (if pace.sleeps { delays[0] } else { pace.work })
  is_notice_waiting = pace.sleeps and @link.has_notice()
  if not is_notice_waiting {
    if pace.sleeps and @receiver.is_synchronized() { _ = @link.wait_for_notice() }
    @link.wait(longest_wait - sometimes(edit @link.rng, longest_wait))
  }

  @link.probe.uart.stall_reads(delays[..4])
  @poll_or_discard()
  @link.wait(delays[4])
  while (not pace.reads_late or @link.rng.below(32) == 0) and @handle_event() {}
}

fn Session.expect_only_stale_missing(self) {
  @judge.expect_only_stale_missing(@link)
  expect @receiver.is_synchronized()
}

// Each setting is the least that README.md allows, except that the ring may have bytes to spare.
fn session_at_the_limits(seed: Int, sleeps: Bool, reads_late: Bool, discards: Bool = false) {
  var rng = random.new(seed)
  pace = random_pace(edit rng, sleeps, reads_late)
  var timing = with_least_gap(coarse_timing(edit rng), pace)
  if sleeps { timing.response_time = pace.wait }
  spare = sometimes(edit rng, 20)
  ring_size = max(limits.least_ring(timing, pace) + spare, limits.smallest_ring(timing))
  var config = Config { timing, max_messages: 1, rescue_size: 0, rescue_margin: 0 }
  if reads_late {
    rescue_margin = limits.least_margin(timing, pace, ring_size)
    config = Config { timing, max_messages: 250, rescue_size: 250, rescue_margin }
  }

  var session = Session(Link(rng, ring_size, timing), config)
  while not session.receiver.is_synchronized() { session.take_turn(pace) }
  expect sleeps or session.link.probe.uart.time <= limits.silence_to_synchronize(timing, pace)

  longest = limits.longest_message(ring_size)
  session.link.send_many(longest - sometimes(edit session.link.rng, longest - 1))
  if discards { session.polls_per_discard = 2 << session.link.rng.below(6) }
  while not session.link.is_finished() {
    session.take_turn(pace)
    expect session.receiver.is_synchronized()
  }

  session.finish()
  if discards { return session.expect_only_stale_missing() }
  expect session.judge.has_seen_only_intact()
}

test "a program at the limits in README.md gets every message and no report" (seed: Int) {
  session_at_the_limits(seed, each(true, false), each(true, false))
}

test "a sleeper loses nothing in a rare session where a message ends during a rescue" {
  session_at_the_limits(59_652, sleeps: true, reads_late: true)
}

// The ring, the queue and the margin are the least that README.md allows.
fn Session.at_delimited_limits(
  take rng: random.Rng,
  pace: Pace,
  longest: Size,
  shortest: Size,
) -> Session {
  timing = coarse_timing(edit rng)
  slowdown = sometimes(edit rng, timing.pause_time - timing.byte_time - 1)
  ring_size = max(limits.least_delimited_ring(timing, pace, longest), limits.smallest_ring(timing))
  queue_size = limits.least_queue(timing, pace, ring_size, shortest, slowdown)
  rescue_margin = limits.least_margin(timing, pace, ring_size)
  config = Config {
    timing,
    max_messages: if pace.reads_late { 250 } else { queue_size },
    rescue_size: if pace.reads_late { 250 } else { 0 },
    rescue_margin,
    delimiter: Delimiter { byte: 0, starts_between_messages: true },
  }

  Session(Link(rng, ring_size, timing, slowdown), config)
}

fn Session.take_remaining_turns(edit self, pace: Pace) {
  while not @link.is_finished() { @take_turn(pace) }

  // A sleeper only polls again if there's a notice to wake it.
  if not pace.sleeps or @link.has_notice() { @take_turn(pace) }
  while @handle_event() {}
}

fn delimited_session_at_the_limits(
  seed: Int,
  sleeps: Bool,
  reads_late: Bool,
  discards: Bool = false,
) {
  var rng = random.new(seed)
  pace = random_pace(edit rng, sleeps, reads_late)
  longest = 1 + rng.below(30)
  shortest = 1 + sometimes(edit rng, longest - 1)
  var session = Session.at_delimited_limits(rng, pace, longest, shortest)
  session.link.send_many_delimited(longest, shortest)
  if discards { session.polls_per_discard = 2 << session.link.rng.below(6) }
  session.take_remaining_turns(pace)
  if discards { return session.expect_only_stale_missing() }
  expect session.judge.expected == session.link.sent.size and session.judge.has_seen_only_intact()
}

test "a program at the limits for a delimiter gets every message and no report" (seed: Int) {
  delimited_session_at_the_limits(seed, each(true, false), each(true, false))
}

test "at the limits, a discard only costs the messages that had begun" (seed: Int) {
  (sleeps, reads_late) = (each(true, false), each(true, false))
  session_at_the_limits(seed, sleeps, reads_late, discards: true)
  delimited_session_at_the_limits(seed, sleeps, reads_late, discards: true)
}

test "at the limits, a discard with a true promise costs no reply, whatever was left over" (
  seed: Int,
) {
  var rng = random.new(seed)
  pace = random_pace(edit rng, each(true, false), each(true, false))
  longest = 1 + rng.below(30)
  var session = Session.at_delimited_limits(rng, pace, longest, shortest: 1)
  while session.link.can_send(2 * longest) {
    reply = session.link.send_reply(longest)

    // Sometimes it gives up on a reply, whose notices may then come after the discard.
    if session.link.rng.below(3) == 0 {
      while session.link.is_busy() { session.take_turn(pace) }
    } else {
      session.take_remaining_turns(pace)
      expect session.judge.expected == reply + 1
    }

    // Even a sleeper doesn't wait for a notice before it makes a request.
    session.is_promising = true
    has_notice = session.link.has_notice()
    session.take_turn(Pace { ..pace, sleeps: pace.sleeps and has_notice })
  }

  session.finish()
  session.expect_only_stale_missing()
}

// A sleeper whose receiver is made late, on a busy line whose notices nobody has collected.
fn sleeper_on_busy_line(seed: Int) -> (Session, Pace) {
  var rng = random.new(seed)
  pace = Pace { sleeps: true, wait: 5 + rng.below(20) }
  timing = Timing { ..with_least_gap(random_timing(edit rng), pace), response_time: pace.wait }
  config = Config { timing, rescue_size: 0, rescue_margin: 0 }
  var link = Link(rng, 32, timing)
  for _ in 0..3 { link.send(1 + link.rng.below(8)) }
  link.wait(sometimes(edit link.rng, 1000))
  (Session(link, config), pace)
}

// Stays away until the message that's arriving has been overrun, with or without a whole lap. Does
// nothing if too little is left to arrive.
fn Session.oversleep(edit self) {
  var start = 0
  for message in @link.sent {
    if start + message.size > @link.bytes_received() { break }
    start += message.size
  }

  overrun_at = start + @link.probe.ring().size
  if overrun_at > @link.sent.sum(message => message.size) { return }
  while @link.bytes_received() < overrun_at { @link.wait(@link.timing.byte_time) }
  @link.wait(sometimes(edit @link.rng, 300))
}

test "a sleeper that has lost its place finds a real boundary, however late it is" (seed: Int) {
  var (session, pace) = sleeper_on_busy_line(seed)
  session.link.send_many(1 + session.link.rng.below(40))
  discards = each(false, true)
  if discards { session.polls_per_discard = 2 << session.link.rng.below(3) }
  while not session.link.is_finished() {
    if session.link.rng.below(8) == 0 { session.oversleep() }
    if not session.receiver.is_synchronized() {
      session.link.wait(short_or_long(edit session.link.rng))
    }

    session.take_turn(pace)
  }

  session.finish()
}

test "a prompt sleeper that has lost its place finds it within one message" (seed: Int) {
  var (session, pace) = sleeper_on_busy_line(seed)

  // It has to find its place first as it joins, and then after each message that's too long.
  for round in 0..4 {
    if round > 0 { session.link.send(32 + session.link.rng.below(16)) }
    for _ in 0..2 {
      session.link.send_at_full_speed(1 + session.link.rng.below(8))
    }

    while not session.link.is_finished() { session.take_turn(pace) }
    session.take_turn(pace)
    expect session.judge.expected == session.link.sent.size
      and not session.judge.outcomes.has(:merged)
  }
}
