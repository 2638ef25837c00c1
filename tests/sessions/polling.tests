// The ways in which a session's program polls.

import random
import ../../hardware { Nanos }
import ../limits { Pace }
import ./draws { short_or_long, sometimes }
import ./session { Session }

// What the program does when it's time to poll.
pub type Action = poll | discard_one_time_in(Size) | discard_with_promise

// A program that `discards` does so one time in 2, 4, 8 and so on, up to 2^doublings.
pub fn random_action(edit rng: random.Rng, discards: Bool, doublings: Size) -> Action {
  if discards { :discard_one_time_in(2 << rng.below(doublings)) } else { :poll }
}

pub fn act(edit session: Session, action: Action) {
  match action {
    :poll => session.poll()
    :discard_one_time_in(times) => {
      is_discarding = session.link.rng.below(times) == 0
      if is_discarding { session.discard(between_messages: false) } else { session.poll() }
    }
    :discard_with_promise => session.discard(between_messages: true)
  }
}

pub fn random_pace(edit rng: random.Rng, sleeps: Bool, reads_late: Bool) -> Pace {
  wait = 5 + short_or_long(edit rng)

  // A sleeper's notice may have to wait for the end of one turn and the start of the next.
  work = sometimes(edit rng, if sleeps { wait / 2 } else { wait })
  Pace { sleeps, reads_late, wait, work }
}

// Waits, polls and reads, as slowly as the pace allows or less so.
pub fn take_turn(edit session: Session, pace: Pace, action: Action = :poll) {
  // The work is spread over the poll's four reads of the hardware, and the reading of its events.
  var delays: [Nanos; 5] = [0; 5]
  share = sometimes(edit session.link.rng, pace.work)
  for time in [share, pace.work - share] { delays[session.link.rng.below(5)] += time }

  longest_wait = pace.wait - (if pace.sleeps { delays[0] } else { pace.work })
  is_notice_waiting = pace.sleeps and session.link.has_notice()
  if not is_notice_waiting {
    if pace.sleeps and session.receiver.is_synchronized() { _ = session.link.wait_for_notice() }
    session.link.wait(longest_wait - sometimes(edit session.link.rng, longest_wait))
  }

  session.link.probe.uart.stall_reads(delays[..4])
  act(edit session, action)
  session.link.wait(delays[4])
  while (not pace.reads_late or session.link.rng.below(32) == 0) and session.handle_event() {}
}

pub fn take_remaining_turns(edit session: Session, pace: Pace, action: Action = :poll) {
  while not session.link.is_finished() { take_turn(edit session, pace, action) }

  // A sleeper only polls again if there's a notice to wake it.
  if not pace.sleeps or session.link.has_notice() { take_turn(edit session, pace, action) }
  while session.handle_event() {}
}

// Polls and reads after every notice, until there are no more.
pub fn respond_within(edit session: Session, time: Nanos) {
  while session.link.wait_for_notice() {
    session.link.wait(time - sometimes(edit session.link.rng, time))
    session.poll()
    while session.handle_event() {}
  }
}
