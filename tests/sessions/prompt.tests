// Programs that are quick enough for their settings, and so get every message.

import random
import serialring { Config }
import ../../hardware { Timing }
import ../limits { Pace, with_least_gap }
import ./draws { accepted_ring, coarse_timing, random_timing, short_or_long, sometimes }
import ./link { Link }
import ./polling { respond_within }
import ./session { Session }

test "a program that polls in time gets every message, however late it reads" (seed: Int) {
  var rng = random.new(seed)
  interval = 5 + rng.below(100)
  margin = interval / 10 + 1
  longest = 5 + rng.below(20)
  timing = with_least_gap(random_timing(edit rng), Pace { sleeps: false, wait: interval })
  reads_promptly = each(true, false)
  rescue_size = if reads_promptly { 0 } else { 250 }
  config = Config { timing, max_messages: 250, rescue_size, rescue_margin: margin }
  var session = Session(Link(rng, accepted_ring(longest + margin, timing), timing), config)
  session.settle()
  session.link.send_many(longest)
  while not session.link.is_finished() {
    session.link.wait(interval)
    session.poll()
    while reads_promptly and session.handle_event() {}
  }

  session.finish()
  expect session.judge.has_seen_only_intact()
}

test "a program that sleeps between notices is safe, and misses nothing if it's prompt" (
  seed: Int,
) {
  var rng = random.new(seed)
  is_prompt = each(true, false)
  response_time = rng.below(if is_prompt { 60 } else { 400 })
  prompt = Pace { sleeps: true, wait: min(response_time, 60) }
  timing = Timing { ..with_least_gap(random_timing(edit rng), prompt), response_time }
  var config = Config { timing, rescue_size: 0, rescue_margin: 0 }
  if response_time > 60 {
    expect config.check(64) fails :response_too_slow
    config.timing.response_time = none
  }

  var session = Session(Link(rng, 64, timing), config)
  session.settle()
  session.link.send_many(1 + session.link.rng.below(63))
  respond_within(edit session, response_time)
  session.finish()
  expect not is_prompt or session.judge.has_seen_only_intact()
}

test "any settings that are accepted work for a program that's quick enough" (seed: Int) {
  var rng = random.new(seed)
  sleeps = each(true, false)
  var timing = with_least_gap(coarse_timing(edit rng), Pace { sleeps, wait: 5 })
  if sleeps { timing.response_time = 0 }
  ring_size = accepted_ring(2 + sometimes(edit rng, 10), timing)
  var session =
    Session(Link(rng, ring_size, timing), Config { timing, rescue_size: 0, rescue_margin: 0 })
  session.settle()
  session.link.send_many(limits.longest_message(ring_size))
  while not session.link.is_finished() {
    if sleeps { _ = session.link.wait_for_notice() }
    session.link.wait(if sleeps { 0 } else { 5 })
    session.poll()
    while session.handle_event() {}
  }

  session.finish()
  expect session.judge.has_seen_only_intact()
}

// The same timing, with the shortest gap that a receiver accepts.
fn with_accepted_gap(timing: Timing, ring_size: Size) -> Timing {
  var config = Config { timing, rescue_size: 0, rescue_margin: 0 }
  for message_gap in timing.pause_time..1000 {
    config.timing.message_gap = message_gap
    config.check(ring_size) catch _ { continue }
    return config.timing
  }

  panic("no gap is accepted")
}

test "any gap that's accepted works for a sleeper that keeps its response time" (seed: Int) {
  var rng = random.new(seed)
  response_time = short_or_long(edit rng)
  timing = with_accepted_gap(Timing { ..coarse_timing(edit rng), response_time }, 256)
  var session = Session(Link(rng, 256, timing), Config { timing, rescue_size: 0, rescue_margin: 0 })
  session.settle()
  session.link.send_many(1 + session.link.rng.below(63))
  respond_within(edit session, response_time)
  expect session.judge.expected == session.link.sent.size and session.judge.has_seen_only_intact()
}
