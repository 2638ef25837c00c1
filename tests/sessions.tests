// Runs random sessions on the simulator, and judges each event against what was really sent. The
// judge knows nothing of how the receiver works.

import random
import serialring { Config, Delimiter }
import ../hardware { Nanos, Timing }
import ./limits { Pace, with_least_gap }
import ./sessions/draws { accepted_ring, coarse_timing, random_timing, short_or_long, sometimes }
import ./sessions/judge { Outcome }
import ./sessions/link { Link }
import ./sessions/polling {
  act, random_action, random_pace, respond_within, take_remaining_turns, take_turn,
}
import ./sessions/session { Session }

// The same line, as it's described by a program that's wrong about its pauses.
fn with_wrong_pauses(timing: Timing, edit rng: random.Rng) -> Timing {
  Timing { pause_time, message_gap, .. } = random_timing(edit rng)
  Timing { ..timing, pause_time, message_gap, response_time: rng.below(20) }
}

fn careless_session(seed: Int, has_delimiter: Bool, discards: Bool = false) -> Set<Outcome> {
  var rng = random.new(seed)
  timing = random_timing(edit rng)
  ring_size = accepted_ring(2 + rng.below(40), timing)
  var config = Config {
    timing,
    max_messages: 1 + rng.below(8),
    rescue_size: sometimes(edit rng, 30),
    rescue_margin: rng.below(ring_size + 1),
  }

  longest_wait = 5 << rng.below(8)
  polls_per_read = 1 << rng.below(6)
  time_per_byte = sometimes(edit rng, 60)
  var link = Link(rng, ring_size, timing)
  longest = 1 + link.rng.below(ring_size + 2)
  if has_delimiter {
    link.send_many_delimited(longest)
    config.delimiter = Delimiter { byte: 0 }
    config.timing = with_wrong_pauses(timing, edit link.rng)
  } else {
    link.send_many(longest)
  }

  // The line may be busy by the time that the receiver is made.
  link.probe.uart.wait(sometimes(edit link.rng, 100))
  if link.rng.below(2) == 0 { link.add_stalls(2 * longest_wait) }

  var session = Session(link, config)
  action = random_action(edit session.link.rng, discards, doublings: 7)

  while not session.link.is_finished() {
    session.link.wait(
      session.link.rng.below(if session.link.rng.below(50) == 0 { 600 } else { longest_wait })
    )
    act(edit session, action)
    if session.link.rng.below(polls_per_read) == 0 { _ = session.handle_event(time_per_byte) }
  }

  session.finish()
  session.judge.outcomes
}

test "however late the program is, nothing is wrong or silently missing" (seed: Int) {
  _ = careless_session(seed, has_delimiter: false)
}

test "with a delimiter, nothing is wrong, merged or silently missing, whatever the pauses" (
  seed: Int,
) {
  expect not careless_session(seed, has_delimiter: true).has(:merged)
}

test "however late the program is, nothing from before a discard is offered after it" (seed: Int) {
  _ = careless_session(seed, has_delimiter: each(true, false), discards: true)
}

test "however late the program is, a true promise makes nothing wrong or silently missing" (
  seed: Int,
) {
  var rng = random.new(seed)
  timing = random_timing(edit rng)
  ring_size = accepted_ring(2 + rng.below(20), timing)
  config = Config {
    timing,
    rescue_size: sometimes(edit rng, 30),
    rescue_margin: rng.below(ring_size + 1),
    delimiter: Delimiter { byte: 0 },
  }

  longest = 1 + rng.below(ring_size + 2)
  longest_wait = 5 << rng.below(8)
  var session = Session(Link(rng, ring_size, timing), config)
  action = random_action(edit session.link.rng, discards: true, doublings: 7)
  if session.link.rng.below(2) == 0 { session.link.add_stalls(2 * longest_wait) }
  while session.link.can_send(2 * longest) {
    _ = session.link.send_reply(longest)
    while session.link.is_busy() {
      session.link.wait(session.link.rng.below(longest_wait))
      if session.link.rng.below(2) == 0 { act(edit session, action) }
      if session.link.rng.below(2) == 0 { _ = session.handle_event(time_per_byte: 20) }
    }

    session.discard(between_messages: true)
  }

  session.finish()
}

test "careless sessions that discard reach every outcome" {
  set_time_limit(120s)
  var outcomes = Set<Outcome>()
  for seed in 0..300 {
    outcomes.add_all(careless_session(seed, has_delimiter: seed % 2 == 0, discards: true))
  }

  expect outcomes == Set.of(Outcome.all)
}

test "careless sessions reach every outcome" {
  set_time_limit(120s)
  var outcomes = Set<Outcome>()
  for seed in 0..1500 {
    outcomes.add_all(careless_session(seed, has_delimiter: false))
  }

  expect outcomes == Set.of(Outcome.all.filter(outcome => outcome != :discarded))
}

test "careless sessions with a delimiter reach every other outcome" {
  set_time_limit(120s)
  var outcomes = Set<Outcome>()
  for seed in 0..1000 {
    outcomes.add_all(careless_session(seed, has_delimiter: true))
  }

  expect outcomes == Set.of(Outcome.all.filter(outcome => outcome is not :merged | :discarded))
}

type Absence = one_wait | short_waits | stalled_read

// Keeps the program away for long enough that a busy line is sure to go a lap.
fn be_absent(edit session: Session, absence: Absence) {
  steps = session.link.probe.ring().size + session.link.rng.below(3)
  match absence {
    :one_wait => session.link.wait(steps * session.link.timing.byte_time)
    :short_waits => for _ in 0..steps { session.link.wait(session.link.timing.byte_time) }
    :stalled_read => {
      // This may be any read of the next poll, or of a rescue or a confirm that follows it.
      session.link.probe.uart.stall_reads(List.filled(session.link.rng.below(12), Nanos(0)))
      session.link.probe.uart.stall_reads([steps * session.link.timing.byte_time])
    }
  }
}

test "a lap is reported in its place, wherever the program spent the time" (seed: Int) {
  var rng = random.new(seed)
  absence = each(Absence.all)
  timing = with_least_gap(random_timing(edit rng), Pace { sleeps: false, wait: 5 })
  ring_size = accepted_ring(8 + rng.below(24), timing)
  config = Config { timing, rescue_size: sometimes(edit rng, 30), rescue_margin: ring_size / 2 }
  var session = Session(Link(rng, ring_size, timing), config)
  session.settle()
  for size in [3, 4, 80, 5] { session.link.send_at_full_speed(size) }

  // It leaves during the long message, with the first two still unread.
  leaves_at = 8 + session.link.rng.below(ring_size)
  while session.link.bytes_received() < leaves_at {
    session.link.wait(5)
    session.poll()
  }

  be_absent(edit session, absence)
  while not session.link.is_finished() {
    session.poll()
    _ = session.handle_event()
    session.link.wait(5)
  }

  session.finish()
  expect session.judge.outcomes.has(:possible_lap) and session.judge.expected == 4
}

test "a program that polls in time gets every message, however late it reads" (seed: Int) {
  var rng = random.new(seed)
  interval = 5 + rng.below(100)
  margin = interval / 10 + 1
  longest = 5 + rng.below(20)
  timing = with_least_gap(random_timing(edit rng), Pace { sleeps: false, wait: interval })
  reads_promptly = each(true, false)
  rescue_size = if reads_promptly { 0 } else { 250 }
  config = Config { timing, max_messages: 250, rescue_size, rescue_margin: margin }
  var session = Session(Link(rng, accepted_ring(longest + margin, timing), timing), config)
  session.settle()
  session.link.send_many(longest)
  while not session.link.is_finished() {
    session.link.wait(interval)
    session.poll()
    while reads_promptly and session.handle_event() {}
  }

  session.finish()
  expect session.judge.has_seen_only_intact()
}

test "a program that sleeps between notices is safe, and misses nothing if it's prompt" (
  seed: Int,
) {
  var rng = random.new(seed)
  is_prompt = each(true, false)
  response_time = rng.below(if is_prompt { 60 } else { 400 })
  prompt = Pace { sleeps: true, wait: min(response_time, 60) }
  timing = Timing { ..with_least_gap(random_timing(edit rng), prompt), response_time }
  var config = Config { timing, rescue_size: 0, rescue_margin: 0 }
  if response_time > 60 {
    expect config.check(64) fails :response_too_slow
    config.timing.response_time = none
  }

  var session = Session(Link(rng, 64, timing), config)
  session.settle()
  session.link.send_many(1 + session.link.rng.below(63))
  respond_within(edit session, response_time)
  session.finish()
  expect not is_prompt or session.judge.has_seen_only_intact()
}

test "any settings that are accepted work for a program that's quick enough" (seed: Int) {
  var rng = random.new(seed)
  sleeps = each(true, false)
  var timing = with_least_gap(coarse_timing(edit rng), Pace { sleeps, wait: 5 })
  if sleeps { timing.response_time = 0 }
  ring_size = accepted_ring(2 + sometimes(edit rng, 10), timing)
  var session =
    Session(Link(rng, ring_size, timing), Config { timing, rescue_size: 0, rescue_margin: 0 })
  session.settle()
  session.link.send_many(limits.longest_message(ring_size))
  while not session.link.is_finished() {
    if sleeps { _ = session.link.wait_for_notice() }
    session.link.wait(if sleeps { 0 } else { 5 })
    session.poll()
    while session.handle_event() {}
  }

  session.finish()
  expect session.judge.has_seen_only_intact()
}

// The same timing, with the shortest gap that a receiver accepts.
fn with_accepted_gap(timing: Timing, ring_size: Size) -> Timing {
  var config = Config { timing, rescue_size: 0, rescue_margin: 0 }
  for message_gap in timing.pause_time..1000 {
    config.timing.message_gap = message_gap
    config.check(ring_size) catch _ { continue }
    return config.timing
  }

  panic("no gap is accepted")
}

test "any gap that's accepted works for a sleeper that keeps its response time" (seed: Int) {
  var rng = random.new(seed)
  response_time = short_or_long(edit rng)
  timing = with_accepted_gap(Timing { ..coarse_timing(edit rng), response_time }, 256)
  var session = Session(Link(rng, 256, timing), Config { timing, rescue_size: 0, rescue_margin: 0 })
  session.settle()
  session.link.send_many(1 + session.link.rng.below(63))
  respond_within(edit session, response_time)
  expect session.judge.expected == session.link.sent.size and session.judge.has_seen_only_intact()
}

// Each setting is the least that README.md allows, except that the ring may have bytes to spare.
fn session_at_the_limits(seed: Int, sleeps: Bool, reads_late: Bool, discards: Bool = false) {
  var rng = random.new(seed)
  pace = random_pace(edit rng, sleeps, reads_late)
  var timing = with_least_gap(coarse_timing(edit rng), pace)
  if sleeps { timing.response_time = pace.wait }
  spare = sometimes(edit rng, 20)
  ring_size = max(limits.least_ring(timing, pace) + spare, limits.smallest_ring(timing))
  var config = Config { timing, max_messages: 1, rescue_size: 0, rescue_margin: 0 }
  if reads_late {
    rescue_margin = limits.least_margin(timing, pace, ring_size)
    config = Config { timing, max_messages: 250, rescue_size: 250, rescue_margin }
  }

  var session = Session(Link(rng, ring_size, timing), config)
  while not session.receiver.is_synchronized() { take_turn(edit session, pace) }
  expect sleeps or session.link.probe.uart.time <= limits.silence_to_synchronize(timing, pace)

  longest = limits.longest_message(ring_size)
  session.link.send_many(longest - sometimes(edit session.link.rng, longest - 1))
  action = random_action(edit session.link.rng, discards, doublings: 6)
  while not session.link.is_finished() {
    take_turn(edit session, pace, action)
    expect session.receiver.is_synchronized()
  }

  session.finish()
  if discards { return session.expect_only_stale_missing() }
  expect session.judge.has_seen_only_intact()
}

test "a program at the limits in README.md gets every message and no report" (seed: Int) {
  session_at_the_limits(seed, each(true, false), each(true, false))
}

test "a sleeper loses nothing in a rare session where a message ends during a rescue" {
  session_at_the_limits(59_652, sleeps: true, reads_late: true)
}

// The ring, the queue and the margin are the least that README.md allows.
fn new_delimited_session(
  take rng: random.Rng,
  pace: Pace,
  longest: Size,
  shortest: Size,
) -> Session {
  timing = coarse_timing(edit rng)
  slowdown = sometimes(edit rng, timing.pause_time - timing.byte_time - 1)
  ring_size = max(limits.least_delimited_ring(timing, pace, longest), limits.smallest_ring(timing))
  queue_size = limits.least_queue(timing, pace, ring_size, shortest, slowdown)
  rescue_margin = limits.least_margin(timing, pace, ring_size)
  config = Config {
    timing,
    max_messages: if pace.reads_late { 250 } else { queue_size },
    rescue_size: if pace.reads_late { 250 } else { 0 },
    rescue_margin,
    delimiter: Delimiter { byte: 0, starts_between_messages: true },
  }

  Session(Link(rng, ring_size, timing, slowdown), config)
}

fn delimited_session_at_the_limits(
  seed: Int,
  sleeps: Bool,
  reads_late: Bool,
  discards: Bool = false,
) {
  var rng = random.new(seed)
  pace = random_pace(edit rng, sleeps, reads_late)
  longest = 1 + rng.below(30)
  shortest = 1 + sometimes(edit rng, longest - 1)
  var session = new_delimited_session(rng, pace, longest, shortest)
  session.link.send_many_delimited(longest, shortest)
  action = random_action(edit session.link.rng, discards, doublings: 6)
  take_remaining_turns(edit session, pace, action)
  if discards { return session.expect_only_stale_missing() }
  expect session.judge.expected == session.link.sent.size and session.judge.has_seen_only_intact()
}

test "a program at the limits for a delimiter gets every message and no report" (seed: Int) {
  delimited_session_at_the_limits(seed, each(true, false), each(true, false))
}

test "at the limits, a discard only costs the messages that had begun" (seed: Int) {
  (sleeps, reads_late) = (each(true, false), each(true, false))
  session_at_the_limits(seed, sleeps, reads_late, discards: true)
  delimited_session_at_the_limits(seed, sleeps, reads_late, discards: true)
}

test "at the limits, a discard with a true promise costs no reply, whatever was left over" (
  seed: Int,
) {
  var rng = random.new(seed)
  pace = random_pace(edit rng, each(true, false), each(true, false))
  longest = 1 + rng.below(30)
  var session = new_delimited_session(rng, pace, longest, shortest: 1)
  while session.link.can_send(2 * longest) {
    reply = session.link.send_reply(longest)

    // Sometimes it gives up on a reply, whose notices may then come after the discard.
    if session.link.rng.below(3) == 0 {
      while session.link.is_busy() { take_turn(edit session, pace) }
    } else {
      take_remaining_turns(edit session, pace)
      expect session.judge.expected == reply + 1
    }

    // Even a sleeper doesn't wait for a notice before it makes a request.
    has_notice = session.link.has_notice()
    take_turn(
      edit session,
      Pace { ..pace, sleeps: pace.sleeps and has_notice },
      :discard_with_promise,
    )
  }

  session.finish()
  session.expect_only_stale_missing()
}

// A sleeper whose receiver is made late, on a busy line whose notices nobody has collected.
fn sleeper_on_busy_line(seed: Int) -> (Session, Pace) {
  var rng = random.new(seed)
  pace = Pace { sleeps: true, wait: 5 + rng.below(20) }
  timing = Timing { ..with_least_gap(random_timing(edit rng), pace), response_time: pace.wait }
  config = Config { timing, rescue_size: 0, rescue_margin: 0 }
  var link = Link(rng, 32, timing)
  for _ in 0..3 { link.send(1 + link.rng.below(8)) }
  link.wait(sometimes(edit link.rng, 1000))
  (Session(link, config), pace)
}

// Stays away until the message that's arriving has been overrun, with or without a whole lap. Does
// nothing if too little is left to arrive.
fn oversleep(edit session: Session) {
  var start = 0
  for message in session.link.sent {
    if start + message.size > session.link.bytes_received() { break }
    start += message.size
  }

  overrun_at = start + session.link.probe.ring().size
  if overrun_at > session.link.sent.sum(message => message.size) { return }
  while session.link.bytes_received() < overrun_at {
    session.link.wait(session.link.timing.byte_time)
  }

  session.link.wait(sometimes(edit session.link.rng, 300))
}

test "a sleeper that has lost its place finds a real boundary, however late it is" (seed: Int) {
  var (session, pace) = sleeper_on_busy_line(seed)
  session.link.send_many(1 + session.link.rng.below(40))
  discards = each(false, true)
  action = random_action(edit session.link.rng, discards, doublings: 3)
  while not session.link.is_finished() {
    if session.link.rng.below(8) == 0 { oversleep(edit session) }
    if not session.receiver.is_synchronized() {
      session.link.wait(short_or_long(edit session.link.rng))
    }

    take_turn(edit session, pace, action)
  }

  session.finish()
}

test "a prompt sleeper that has lost its place finds it within one message" (seed: Int) {
  var (session, pace) = sleeper_on_busy_line(seed)

  // It has to find its place first as it joins, and then after each message that's too long.
  for round in 0..4 {
    if round > 0 { session.link.send(32 + session.link.rng.below(16)) }
    for _ in 0..2 {
      session.link.send_at_full_speed(1 + session.link.rng.below(8))
    }

    while not session.link.is_finished() { take_turn(edit session, pace) }
    take_turn(edit session, pace)
    expect session.judge.expected == session.link.sent.size
      and not session.judge.outcomes.has(:merged)
  }
}
