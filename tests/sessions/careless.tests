// Programs that keep no limits. They may lose messages, but are never misled.

import random
import serialring { Config, Delimiter }
import ../../hardware { Nanos, Timing }
import ../limits { Pace, with_least_gap }
import ./draws { accepted_ring, random_timing, sometimes }
import ./judge { Outcome }
import ./link { Link }
import ./polling { act, random_action }
import ./session { Session }

// The same line, as it's described by a program that's wrong about its pauses.
fn with_wrong_pauses(timing: Timing, edit rng: random.Rng) -> Timing {
  Timing { pause_time, message_gap, .. } = random_timing(edit rng)
  Timing { ..timing, pause_time, message_gap, response_time: rng.below(20) }
}

fn careless_session(seed: Int, has_delimiter: Bool, discards: Bool = false) -> Set<Outcome> {
  var rng = random.new(seed)
  timing = random_timing(edit rng)
  ring_size = accepted_ring(2 + rng.below(40), timing)
  var config = Config {
    timing,
    max_messages: 1 + rng.below(8),
    rescue_size: sometimes(edit rng, 30),
    rescue_margin: rng.below(ring_size + 1),
  }

  longest_wait = 5 << rng.below(8)
  polls_per_read = 1 << rng.below(6)
  time_per_byte = sometimes(edit rng, 60)
  var link = Link(rng, ring_size, timing)
  longest = 1 + link.rng.below(ring_size + 2)
  if has_delimiter {
    link.send_many_delimited(longest)
    config.delimiter = Delimiter { byte: 0 }
    config.timing = with_wrong_pauses(timing, edit link.rng)
  } else {
    link.send_many(longest)
  }

  // The line may be busy by the time that the receiver is made.
  link.probe.uart.wait(sometimes(edit link.rng, 100))
  if link.rng.below(2) == 0 { link.add_stalls(2 * longest_wait) }

  var session = Session(link, config)
  action = random_action(edit session.link.rng, discards, doublings: 7)

  while not session.link.is_finished() {
    longest_this_time = if session.link.rng.below(50) == 0 { 600 } else { longest_wait }
    session.link.wait(session.link.rng.below(longest_this_time))
    act(edit session, action)
    if session.link.rng.below(polls_per_read) == 0 { _ = session.handle_event(time_per_byte) }
  }

  session.finish()
  session.judge.outcomes
}

test "however late the program is, nothing is wrong or silently missing" (seed: Int) {
  _ = careless_session(seed, has_delimiter: false)
}

test "with a delimiter, nothing is wrong, merged or silently missing, whatever the pauses" (
  seed: Int,
) {
  expect not careless_session(seed, has_delimiter: true).has(:merged)
}

test "however late the program is, nothing from before a discard is offered after it" (seed: Int) {
  _ = careless_session(seed, has_delimiter: each(true, false), discards: true)
}

test "however late the program is, a true promise makes nothing wrong or silently missing" (
  seed: Int,
) {
  var rng = random.new(seed)
  timing = random_timing(edit rng)
  ring_size = accepted_ring(2 + rng.below(20), timing)
  config = Config {
    timing,
    rescue_size: sometimes(edit rng, 30),
    rescue_margin: rng.below(ring_size + 1),
    delimiter: Delimiter { byte: 0 },
  }

  longest = 1 + rng.below(ring_size + 2)
  longest_wait = 5 << rng.below(8)
  var session = Session(Link(rng, ring_size, timing), config)
  action = random_action(edit session.link.rng, discards: true, doublings: 7)
  if session.link.rng.below(2) == 0 { session.link.add_stalls(2 * longest_wait) }
  while session.link.can_send(2 * longest) {
    _ = session.link.send_reply(longest)
    while session.link.is_busy() {
      session.link.wait(session.link.rng.below(longest_wait))
      if session.link.rng.below(2) == 0 { act(edit session, action) }
      if session.link.rng.below(2) == 0 { _ = session.handle_event(time_per_byte: 20) }
    }

    session.discard(between_messages: true)
  }

  session.finish()
}

test "careless sessions that discard reach every outcome" {
  set_time_limit(120s)
  var outcomes = Set<Outcome>()
  for seed in 0..300 {
    outcomes.add_all(careless_session(seed, has_delimiter: seed % 2 == 0, discards: true))
  }

  expect outcomes == Set.of(Outcome.all)
}

test "careless sessions reach every outcome" {
  set_time_limit(120s)
  var outcomes = Set<Outcome>()
  for seed in 0..1500 {
    outcomes.add_all(careless_session(seed, has_delimiter: false))
  }

  expect outcomes == Set.of(Outcome.all.filter(outcome => outcome != :discarded))
}

test "careless sessions with a delimiter reach every other outcome" {
  set_time_limit(120s)
  var outcomes = Set<Outcome>()
  for seed in 0..1000 {
    outcomes.add_all(careless_session(seed, has_delimiter: true))
  }

  expect outcomes == Set.of(Outcome.all.filter(outcome => outcome is not :merged | :discarded))
}

type Absence = one_wait | short_waits | stalled_read

// Keeps the program away for long enough that a busy line is sure to go a lap.
fn be_absent(edit session: Session, absence: Absence) {
  steps = session.link.probe.ring().size + session.link.rng.below(3)
  match absence {
    :one_wait => session.link.wait(steps * session.link.timing.byte_time)
    :short_waits => for _ in 0..steps { session.link.wait(session.link.timing.byte_time) }
    :stalled_read => {
      // This may be any read of the next poll, or of a rescue or a confirm that follows it.
      session.link.probe.uart.stall_reads(List.filled(session.link.rng.below(12), Nanos(0)))
      session.link.probe.uart.stall_reads([steps * session.link.timing.byte_time])
    }
  }
}

test "a lap is reported in its place, wherever the program spent the time" (seed: Int) {
  var rng = random.new(seed)
  absence = each(Absence.all)
  timing = with_least_gap(random_timing(edit rng), Pace { sleeps: false, wait: 5 })
  ring_size = accepted_ring(8 + rng.below(24), timing)
  config = Config { timing, rescue_size: sometimes(edit rng, 30), rescue_margin: ring_size / 2 }
  var session = Session(Link(rng, ring_size, timing), config)
  session.settle()
  for size in [3, 4, 80, 5] { session.link.send_at_full_speed(size) }

  // It leaves during the long message, with the first two still unread.
  leaves_at = 8 + session.link.rng.below(ring_size)
  while session.link.bytes_received() < leaves_at {
    session.link.wait(5)
    session.poll()
  }

  be_absent(edit session, absence)
  while not session.link.is_finished() {
    session.poll()
    _ = session.handle_event()
    session.link.wait(5)
  }

  session.finish()
  expect session.judge.outcomes.has(:possible_lap) and session.judge.expected == 4
}
