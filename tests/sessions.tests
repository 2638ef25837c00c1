// Runs random sessions on the simulator, and judges each event against what was really sent. The
// judge knows nothing of how the receiver works.

import random
import serialring { Config, Delimiter }
import ../hardware { Timing }
import ./limits { Pace, with_least_gap }
import ./sessions/draws { accepted_ring, coarse_timing, random_timing, short_or_long, sometimes }
import ./sessions/link { Link }
import ./sessions/polling {
  random_action, random_pace, respond_within, take_remaining_turns, take_turn,
}
import ./sessions/session { Session }

test "a program that polls in time gets every message, however late it reads" (seed: Int) {
  var rng = random.new(seed)
  interval = 5 + rng.below(100)
  margin = interval / 10 + 1
  longest = 5 + rng.below(20)
  timing = with_least_gap(random_timing(edit rng), Pace { sleeps: false, wait: interval })
  reads_promptly = each(true, false)
  rescue_size = if reads_promptly { 0 } else { 250 }
  config = Config { timing, max_messages: 250, rescue_size, rescue_margin: margin }
  var session = Session(Link(rng, accepted_ring(longest + margin, timing), timing), config)
  session.settle()
  session.link.send_many(longest)
  while not session.link.is_finished() {
    session.link.wait(interval)
    session.poll()
    while reads_promptly and session.handle_event() {}
  }

  session.finish()
  expect session.judge.has_seen_only_intact()
}

test "a program that sleeps between notices is safe, and misses nothing if it's prompt" (
  seed: Int,
) {
  var rng = random.new(seed)
  is_prompt = each(true, false)
  response_time = rng.below(if is_prompt { 60 } else { 400 })
  prompt = Pace { sleeps: true, wait: min(response_time, 60) }
  timing = Timing { ..with_least_gap(random_timing(edit rng), prompt), response_time }
  var config = Config { timing, rescue_size: 0, rescue_margin: 0 }
  if response_time > 60 {
    expect config.check(64) fails :response_too_slow
    config.timing.response_time = none
  }

  var session = Session(Link(rng, 64, timing), config)
  session.settle()
  session.link.send_many(1 + session.link.rng.below(63))
  respond_within(edit session, response_time)
  session.finish()
  expect not is_prompt or session.judge.has_seen_only_intact()
}

test "any settings that are accepted work for a program that's quick enough" (seed: Int) {
  var rng = random.new(seed)
  sleeps = each(true, false)
  var timing = with_least_gap(coarse_timing(edit rng), Pace { sleeps, wait: 5 })
  if sleeps { timing.response_time = 0 }
  ring_size = accepted_ring(2 + sometimes(edit rng, 10), timing)
  var session =
    Session(Link(rng, ring_size, timing), Config { timing, rescue_size: 0, rescue_margin: 0 })
  session.settle()
  session.link.send_many(limits.longest_message(ring_size))
  while not session.link.is_finished() {
    if sleeps { _ = session.link.wait_for_notice() }
    session.link.wait(if sleeps { 0 } else { 5 })
    session.poll()
    while session.handle_event() {}
  }

  session.finish()
  expect session.judge.has_seen_only_intact()
}

// The same timing, with the shortest gap that a receiver accepts.
fn with_accepted_gap(timing: Timing, ring_size: Size) -> Timing {
  var config = Config { timing, rescue_size: 0, rescue_margin: 0 }
  for message_gap in timing.pause_time..1000 {
    config.timing.message_gap = message_gap
    config.check(ring_size) catch _ { continue }
    return config.timing
  }

  panic("no gap is accepted")
}

test "any gap that's accepted works for a sleeper that keeps its response time" (seed: Int) {
  var rng = random.new(seed)
  response_time = short_or_long(edit rng)
  timing = with_accepted_gap(Timing { ..coarse_timing(edit rng), response_time }, 256)
  var session = Session(Link(rng, 256, timing), Config { timing, rescue_size: 0, rescue_margin: 0 })
  session.settle()
  session.link.send_many(1 + session.link.rng.below(63))
  respond_within(edit session, response_time)
  expect session.judge.expected == session.link.sent.size and session.judge.has_seen_only_intact()
}

// Each setting is the least that README.md allows, except that the ring may have bytes to spare.
fn session_at_the_limits(seed: Int, sleeps: Bool, reads_late: Bool, discards: Bool = false) {
  var rng = random.new(seed)
  pace = random_pace(edit rng, sleeps, reads_late)
  var timing = with_least_gap(coarse_timing(edit rng), pace)
  if sleeps { timing.response_time = pace.wait }
  spare = sometimes(edit rng, 20)
  ring_size = max(limits.least_ring(timing, pace) + spare, limits.smallest_ring(timing))
  var config = Config { timing, max_messages: 1, rescue_size: 0, rescue_margin: 0 }
  if reads_late {
    rescue_margin = limits.least_margin(timing, pace, ring_size)
    config = Config { timing, max_messages: 250, rescue_size: 250, rescue_margin }
  }

  var session = Session(Link(rng, ring_size, timing), config)
  while not session.receiver.is_synchronized() { take_turn(edit session, pace) }
  expect sleeps or session.link.probe.uart.time <= limits.silence_to_synchronize(timing, pace)

  longest = limits.longest_message(ring_size)
  session.link.send_many(longest - sometimes(edit session.link.rng, longest - 1))
  action = random_action(edit session.link.rng, discards, doublings: 6)
  while not session.link.is_finished() {
    take_turn(edit session, pace, action)
    expect session.receiver.is_synchronized()
  }

  session.finish()
  if discards { return session.expect_only_stale_missing() }
  expect session.judge.has_seen_only_intact()
}

test "a program at the limits in README.md gets every message and no report" (seed: Int) {
  session_at_the_limits(seed, each(true, false), each(true, false))
}

test "a sleeper loses nothing in a rare session where a message ends during a rescue" {
  session_at_the_limits(59_652, sleeps: true, reads_late: true)
}

// The ring, the queue and the margin are the least that README.md allows.
fn new_delimited_session(
  take rng: random.Rng,
  pace: Pace,
  longest: Size,
  shortest: Size,
) -> Session {
  timing = coarse_timing(edit rng)
  slowdown = sometimes(edit rng, timing.pause_time - timing.byte_time - 1)
  ring_size = max(limits.least_delimited_ring(timing, pace, longest), limits.smallest_ring(timing))
  queue_size = limits.least_queue(timing, pace, ring_size, shortest, slowdown)
  rescue_margin = limits.least_margin(timing, pace, ring_size)
  config = Config {
    timing,
    max_messages: if pace.reads_late { 250 } else { queue_size },
    rescue_size: if pace.reads_late { 250 } else { 0 },
    rescue_margin,
    delimiter: Delimiter { byte: 0, starts_between_messages: true },
  }

  Session(Link(rng, ring_size, timing, slowdown), config)
}

fn delimited_session_at_the_limits(
  seed: Int,
  sleeps: Bool,
  reads_late: Bool,
  discards: Bool = false,
) {
  var rng = random.new(seed)
  pace = random_pace(edit rng, sleeps, reads_late)
  longest = 1 + rng.below(30)
  shortest = 1 + sometimes(edit rng, longest - 1)
  var session = new_delimited_session(rng, pace, longest, shortest)
  session.link.send_many_delimited(longest, shortest)
  action = random_action(edit session.link.rng, discards, doublings: 6)
  take_remaining_turns(edit session, pace, action)
  if discards { return session.expect_only_stale_missing() }
  expect session.judge.expected == session.link.sent.size and session.judge.has_seen_only_intact()
}

test "a program at the limits for a delimiter gets every message and no report" (seed: Int) {
  delimited_session_at_the_limits(seed, each(true, false), each(true, false))
}

test "at the limits, a discard only costs the messages that had begun" (seed: Int) {
  (sleeps, reads_late) = (each(true, false), each(true, false))
  session_at_the_limits(seed, sleeps, reads_late, discards: true)
  delimited_session_at_the_limits(seed, sleeps, reads_late, discards: true)
}

test "at the limits, a discard with a true promise costs no reply, whatever was left over" (
  seed: Int,
) {
  var rng = random.new(seed)
  pace = random_pace(edit rng, each(true, false), each(true, false))
  longest = 1 + rng.below(30)
  var session = new_delimited_session(rng, pace, longest, shortest: 1)
  while session.link.can_send(2 * longest) {
    reply = session.link.send_reply(longest)

    // Sometimes it gives up on a reply, whose notices may then come after the discard.
    if session.link.rng.below(3) == 0 {
      while session.link.is_busy() { take_turn(edit session, pace) }
    } else {
      take_remaining_turns(edit session, pace)
      expect session.judge.expected == reply + 1
    }

    // Even a sleeper doesn't wait for a notice before it makes a request.
    has_notice = session.link.has_notice()
    take_turn(
      edit session,
      Pace { ..pace, sleeps: pace.sleeps and has_notice },
      :discard_with_promise,
    )
  }

  session.finish()
  session.expect_only_stale_missing()
}
