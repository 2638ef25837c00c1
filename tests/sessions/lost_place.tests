// Programs that poll at every notice, and have to find their place on a busy line.

import random
import serialring { Config }
import ../../hardware { Timing }
import ../limits { Pace, with_least_gap }
import ./draws { random_timing, short_or_long, sometimes }
import ./link { Link }
import ./polling { random_action, take_turn }
import ./session { Session }

// A sleeper whose receiver is made late, on a busy line whose notices nobody has collected.
fn sleeper_on_busy_line(seed: Int) -> (Session, Pace) {
  var rng = random.new(seed)
  pace = Pace { sleeps: true, wait: 5 + rng.below(20) }
  timing = Timing { ..with_least_gap(random_timing(edit rng), pace), response_time: pace.wait }
  config = Config { timing, rescue_size: 0, rescue_margin: 0 }
  var link = Link(rng, 32, timing)
  for _ in 0..3 { link.send(1 + link.rng.below(8)) }
  link.wait(sometimes(edit link.rng, 1000))
  (Session(link, config), pace)
}

// Stays away until the message that's arriving has been overrun, with or without a whole lap. Does
// nothing if too little is left to arrive.
fn oversleep(edit session: Session) {
  var start = 0
  for message in session.link.sent {
    if start + message.size > session.link.bytes_received() { break }
    start += message.size
  }

  overrun_at = start + session.link.probe.ring().size
  if overrun_at > session.link.sent.sum(message => message.size) { return }
  while session.link.bytes_received() < overrun_at {
    session.link.wait(session.link.timing.byte_time)
  }

  session.link.wait(sometimes(edit session.link.rng, 300))
}

test "a sleeper that has lost its place finds a real boundary, however late it is" (seed: Int) {
  var (session, pace) = sleeper_on_busy_line(seed)
  session.link.send_many(1 + session.link.rng.below(40))
  discards = each(false, true)
  action = random_action(edit session.link.rng, discards, doublings: 3)
  while not session.link.is_finished() {
    if session.link.rng.below(8) == 0 { oversleep(edit session) }
    if not session.receiver.is_synchronized() {
      session.link.wait(short_or_long(edit session.link.rng))
    }

    take_turn(edit session, pace, action)
  }

  session.finish()
}

test "a prompt sleeper that has lost its place finds it within one message" (seed: Int) {
  var (session, pace) = sleeper_on_busy_line(seed)

  // It has to find its place first as it joins, and then after each message that's too long.
  for round in 0..4 {
    if round > 0 { session.link.send(32 + session.link.rng.below(16)) }
    for _ in 0..2 {
      session.link.send_at_full_speed(1 + session.link.rng.below(8))
    }

    while not session.link.is_finished() { take_turn(edit session, pace) }
    take_turn(edit session, pace)
    expect session.judge.expected == session.link.sent.size
      and not session.judge.outcomes.has(:merged)
  }
}
