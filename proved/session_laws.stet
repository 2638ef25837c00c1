// Proves rules 1 to 4 and 7 of NOTES.md for a whole session, on any honest hardware. The program
// here makes the real calls, as late as it likes, and keeps its own account of what it has been
// told. Each call of `holds` states a rule.

import ../hardware { Line, Uart }
import ../serialring { Config, ConfigError, Message, Receiver, reports_stay_owed }
import ./replay { Replay }

// What a program may do while it holds a message.
pub type Act = wait | poll | read_byte

// If `next` returns a message, the program carries out the acts and then confirms it. A discard
// may promise that the line is between messages.
pub type Turn = wait | poll | discard(Bool) | next(List<Act>)

type Session {
  uart: Replay,
  receiver: Receiver,

  // Whether the line keeps the promises in the receiver's settings, and in its discards so far.
  keeps_promises: ProofOnly<Bool>,

  // Where the last intact message ended, and whether a loss has been reported since.
  expected: ProofOnly<Size>,
  is_after_loss: Bool = false,

  // How many laps had really passed by the last report of one.
  laps_reported: ProofOnly<Size>,

  // How many bytes had really arrived by the last call of `discard`.
  stale: ProofOnly<Size> = proof_only(0),
}

pub fn run(take uart: Replay, config: Config, turns: [Turn]) fails ConfigError {
  receiver = Receiver(edit uart, config)
  spec truth = uart.truth()
  var session = Session {
    uart,
    receiver,
    keeps_promises: proof_only(config.is_true_to(truth)),
    expected: proof_only(truth.counted),
    laps_reported: proof_only(truth.laps.size),
  }

  for turn in turns {
    invariant session.agrees()

    match turn {
      :wait => session.uart.wait()
      :poll => session.receiver.poll(edit session.uart)
      :discard(between_messages) => session.discard(between_messages)
      :next(acts) => session.handle_event(acts)
    }
  }
}

fn Session.discard(edit self, between_messages: Bool) {
  proved require @agrees()
  claim @agrees()

  spec was = @uart.truth()
  @stale = proof_only(was.arrived)
  @receiver.discard(edit @uart, between_messages)

  // Without a delimiter, it doesn't matter if the promise is false.
  @keeps_promises = proof_only(
    @keeps_promises
      and if between_messages and was.line.delimiter is not none {
        @uart.truth().is_between_messages_since(was)
      }
  )
}

fn Session.handle_event(edit self, acts: [Act]) {
  proved require @agrees()
  claim @agrees()

  event = @receiver.next() else {
    // The events only run out once every lap has been reported, and all that came before the
    // message that's arriving has been delivered or reported.
    @holds(proof_only(@laps_reported == @uart.truth().laps.size))
    @holds(
      proof_only(
        @uart.truth().line.is_blank(@expected, @receiver.arriving_from()) or @is_after_loss
      )
    )
    return
  }

  match take event {
    :message(message) => @read_and_judge(message, acts, is_single: true)
    :merged(messages) => @read_and_judge(messages, acts, is_single: false)
    :lost(loss) => {
      @is_after_loss = true
      if loss.possible_lap { @laps_reported = proof_only(@uart.truth().laps.size) }
    }
  }
}

fn Session.read_and_judge(edit self, take message: Message, acts: [Act], is_single: Bool) {
  proved require @agrees(), if @is_honest() { @receiver.rightly_offers(message, is_single) }
  proved require @receiver.has_lent(message)
  claim @agrees()

  spec line = @uart.truth().line
  spec start = @receiver.start_of(message)
  spec end = @receiver.end_of(message)

  // It runs from one real boundary to another, and has none inside it unless it's called merged.
  @holds(proof_only(line.has_messages(start, end, is_single)))

  // It isn't early or a repeat, and only delimiters are missing before it without a report.
  @holds(proof_only(line.is_blank(@expected, start) or (start > @expected and @is_after_loss)))

  // None of it arrived before a discard.
  @holds(proof_only(start >= @stale))

  // Every lap that began before it ended has been reported.
  @holds(
    proof_only(every index, lap in @uart.truth().laps { index < @laps_reported or lap >= end })
  )

  var seen = List<u8>()
  for act in acts {
    // Nothing that the program does meanwhile changes its account, or which message it holds.
    invariant @agrees(), @receiver.has_lent(message)
    invariant @is_reading(message, line, start, end), @has_read_truly(message, seen)

    @act(act, message, edit seen)
  }

  whole = @receiver.view(@uart, message).to_list()
  if @receiver.confirm(edit @uart, message) == :overwritten { return }

  // All that the program read is what was sent.
  @holds(proof_only(whole == line.sent(start, end) and seen.is_prefix_of(whole)))
  @expected = proof_only(end)
  @is_after_loss = false
}

fn Session.act(edit self, act: Act, message: Message, edit seen: List<u8>) {
  spec line = (old @uart).truth().line
  spec start = (old @receiver).start_of(message)
  spec end = (old @receiver).end_of(message)

  proved require @agrees(), @receiver.has_lent(message), @has_read_truly(message, seen)
  claim @agrees(), @receiver.has_lent(message), if @is_honest() { (old self).is_honest() }
  claim @is_reading(message, line, start, end), @has_read_truly(message, seen)

  match act {
    :wait => @uart.wait()
    :poll => {
      @receiver.poll(edit @uart)
      proof if @is_honest() {
        reports_stay_owed(old @receiver, (old @uart).truth(), @receiver, @uart.truth())
      }
    }
    :read_byte => {
      view = @receiver.view(@uart, message)
      if seen.size < view.size() { seen.push(view.at(seen.size)) }
    }
  }
}

fn Session.holds(self, rule: ProofOnly<Bool>) {
  proved require if @is_honest() { rule }
}

spec fn Session.is_honest(self) -> Bool { @keeps_promises and @uart.truth().is_known }

// Whether the receiver's account is the same as the program's.
spec fn Session.agrees(self) -> Bool {
  if @is_honest() {
    @receiver.is_in_step(@uart.truth())
      and @receiver.delivered_to() == @expected
      and @receiver.is_after_loss() == @is_after_loss
      and @stale <= @receiver.fresh_from()
      and @laps_reported <= @uart.truth().laps.size
      and every index, lap in @uart.truth().laps {
        index < @laps_reported or @receiver.owes_report(lap)
      }
  }
}

spec fn Session.is_reading(self, message: Message, line: Line, start: Int, end: Int) -> Bool {
  if @is_honest() {
    @uart.truth().line == line
      and @receiver.start_of(message) == start
      and @receiver.end_of(message) == end
  }
}

spec fn Session.has_read_truly(self, message: Message, seen: [u8]) -> Bool {
  sent = @uart.truth().line.sent(@receiver.start_of(message), @receiver.end_of(message))
  if @is_honest() {
    @receiver.is_spoiled(@uart.truth()) or seen.is_prefix_of(sent)
  }
}
