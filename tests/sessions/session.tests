// A program in a random session. It calls a receiver on a link, and tells the judge every answer.

import serialring { Config, Message, Receiver }
import ../../hardware { Timing }
import ./judge { Judge, Outcome }
import ./link { Link }

pub data Session { link: Link, receiver: Receiver, judge: Judge }

// If the line is busy already, the receiver isn't owed the messages that have begun.
pub fn Session.new(take link: Link, config: Config) -> Session {
  receiver = Receiver(edit link.probe, config)
  judge = Judge { is_after_loss: link.bytes_received() > 0 }
  Session { link, receiver, judge }
}

pub fn Session.poll(edit self) { @receiver.poll(edit @link.probe) }

pub fn Session.discard(edit self, between_messages: Bool) {
  stale = @link.count_begun()
  @receiver.discard(edit @link.probe, between_messages)
  expect @receiver.is_synchronized() or not between_messages
  @judge.note_discard(stale, maybe_stale: @link.count_begun())
}

// Gives the receiver time to see that the line is silent.
pub fn Session.settle(edit self) {
  @poll()
  Timing { pause_time, notice_delay, clock_tick, .. } = @link.timing
  for _ in 0..pause_time + notice_delay + 2 * clock_tick by 5 {
    @link.wait(5)
    @poll()
  }
}

// Handles one event, and returns false if there was none.
pub fn Session.handle_event(edit self, time_per_byte: Int = 0) -> Bool {
  event = @receiver.next() else {
    @judge.expect_nothing_due(@link)
    return false
  }

  match take event {
    :message(message) => @read_and_judge(message, :intact, time_per_byte)
    :merged(message) => @read_and_judge(message, :merged, time_per_byte)
    :lost(loss) => @judge.note_loss(loss, @link)
  }

  true
}

fn Session.read_and_judge(edit self, take message: Message, kind: Outcome, time_per_byte: Int) {
  @judge.note_offer()
  var seen = List<u8>()
  size = @receiver.view(@link.probe, message).size()
  for index in 0..size {
    if time_per_byte > 0 {
      if @link.rng.below(4) == 0 { @poll() }
      @link.wait(@link.rng.below(time_per_byte))
    }

    seen.push(@receiver.view(@link.probe, message).at(index))
  }

  match @receiver.confirm(edit @link.probe, message) {
    :intact => @judge.note_intact(seen, kind, @link)
    :overwritten => @judge.note_overwritten()
  }
}

pub fn Session.finish(edit self) {
  @settle()
  while @handle_event() {}
  @judge.expect_all_accounted_for(@link)
}

pub fn Session.expect_only_stale_missing(self) {
  @judge.expect_only_stale_missing(@link)
  expect @receiver.is_synchronized()
}
