// Programs that only just keep README.md's limits. They lose nothing but what they discard.

import random
import serialring { Config, Delimiter }
import ../limits { Pace, with_least_gap }
import ./draws { coarse_timing, sometimes }
import ./link { Link }
import ./polling { random_action, random_pace, take_remaining_turns, take_turn }
import ./session { Session }

// Each setting is the least that README.md allows, except that the ring may have bytes to spare.
fn session_at_the_limits(seed: Int, sleeps: Bool, reads_late: Bool, discards: Bool = false) {
  var rng = random.new(seed)
  pace = random_pace(edit rng, sleeps, reads_late)
  var timing = with_least_gap(coarse_timing(edit rng), pace)
  if sleeps { timing.response_time = pace.wait }
  spare = sometimes(edit rng, 20)
  ring_size = max(limits.least_ring(timing, pace) + spare, limits.smallest_ring(timing))
  var config = Config { timing, max_messages: 1, rescue_size: 0, rescue_margin: 0 }
  if reads_late {
    rescue_margin = limits.least_margin(timing, pace, ring_size)
    config = Config { timing, max_messages: 250, rescue_size: 250, rescue_margin }
  }

  var session = Session(Link(rng, ring_size, timing), config)
  while not session.receiver.is_synchronized() { take_turn(edit session, pace) }
  expect sleeps or session.link.probe.uart.time <= limits.silence_to_synchronize(timing, pace)

  longest = limits.longest_message(ring_size)
  session.link.send_many(longest - sometimes(edit session.link.rng, longest - 1))
  action = random_action(edit session.link.rng, discards, doublings: 6)
  while not session.link.is_finished() {
    take_turn(edit session, pace, action)
    expect session.receiver.is_synchronized()
  }

  session.finish()
  if discards { return session.expect_only_stale_missing() }
  expect session.judge.has_seen_only_intact()
}

test "a program at the limits in README.md gets every message and no report" (seed: Int) {
  session_at_the_limits(seed, each(true, false), each(true, false))
}

test "a sleeper loses nothing in a rare session where a message ends during a rescue" {
  session_at_the_limits(59_652, sleeps: true, reads_late: true)
}

// The ring, the queue and the margin are the least that README.md allows.
fn new_delimited_session(
  take rng: random.Rng,
  pace: Pace,
  longest: Size,
  shortest: Size,
) -> Session {
  timing = coarse_timing(edit rng)
  slowdown = sometimes(edit rng, timing.pause_time - timing.byte_time - 1)
  ring_size = max(limits.least_delimited_ring(timing, pace, longest), limits.smallest_ring(timing))
  queue_size = limits.least_queue(timing, pace, ring_size, shortest, slowdown)
  rescue_margin = limits.least_margin(timing, pace, ring_size)
  config = Config {
    timing,
    max_messages: if pace.reads_late { 250 } else { queue_size },
    rescue_size: if pace.reads_late { 250 } else { 0 },
    rescue_margin,
    delimiter: Delimiter { byte: 0, starts_between_messages: true },
  }

  Session(Link(rng, ring_size, timing, slowdown), config)
}

fn delimited_session_at_the_limits(
  seed: Int,
  sleeps: Bool,
  reads_late: Bool,
  discards: Bool = false,
) {
  var rng = random.new(seed)
  pace = random_pace(edit rng, sleeps, reads_late)
  longest = 1 + rng.below(30)
  shortest = 1 + sometimes(edit rng, longest - 1)
  var session = new_delimited_session(rng, pace, longest, shortest)
  session.link.send_many_delimited(longest, shortest)
  action = random_action(edit session.link.rng, discards, doublings: 6)
  take_remaining_turns(edit session, pace, action)
  if discards { return session.expect_only_stale_missing() }
  expect session.judge.expected == session.link.sent.size and session.judge.has_seen_only_intact()
}

test "a program at the limits for a delimiter gets every message and no report" (seed: Int) {
  delimited_session_at_the_limits(seed, each(true, false), each(true, false))
}

test "at the limits, a discard only costs the messages that had begun" (seed: Int) {
  (sleeps, reads_late) = (each(true, false), each(true, false))
  session_at_the_limits(seed, sleeps, reads_late, discards: true)
  delimited_session_at_the_limits(seed, sleeps, reads_late, discards: true)
}

test "at the limits, a discard with a true promise costs no reply, whatever was left over" (
  seed: Int,
) {
  var rng = random.new(seed)
  pace = random_pace(edit rng, each(true, false), each(true, false))
  longest = 1 + rng.below(30)
  var session = new_delimited_session(rng, pace, longest, shortest: 1)
  while session.link.can_send(2 * longest) {
    reply = session.link.send_reply(longest)

    // Sometimes it gives up on a reply, whose notices may then come after the discard.
    if session.link.rng.below(3) == 0 {
      while session.link.is_busy() { take_turn(edit session, pace) }
    } else {
      take_remaining_turns(edit session, pace)
      expect session.judge.expected == reply + 1
    }

    // Even a sleeper doesn't wait for a notice before it makes a request.
    has_notice = session.link.has_notice()
    take_turn(
      edit session,
      Pace { ..pace, sleeps: pace.sleeps and has_notice },
      :discard_with_promise,
    )
  }

  session.finish()
  session.expect_only_stale_missing()
}
