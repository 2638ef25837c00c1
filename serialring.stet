// Reads messages in place from a ring that serial hardware fills without stopping.
//
// Call `poll` regularly, and take events from `next`. `view` lends a message's bytes, which the
// hardware may overwrite at any time, so act on them only once `confirm` says that it didn't.

pub module

must only panic explicitly
must terminate

part serialring_search, serialring_terms, proved/receiver_proof, proved/search_proof

import ./clues/framing { Contents, Framer }
import ./clues/laps { Advance, advance_between }
import ./clues/sample { Sample, check_clock, read_sample }
import ./clues/search { Stretch, first_stretch }
import ./config as configs
import ./hardware { Truth, Uart }
import ./proved/framing_laws { Look, bears_out, shows, stepped }
import ./proved/lap_laws
import ./proved/line { bytes_take_time, slot_after }
import ./storage/backlog { Backlog, ByteNumber, Entry, Span, bytes_at }
import ./storage/loss as losses
import ./storage/view as views

pub type Config = configs.Config
pub type ConfigError = configs.ConfigError
pub type Delimiter = configs.Delimiter
pub type Loss = losses.Loss
pub type View = views.View

// The right to view a message. The only way to be rid of one is to confirm it.
pub unique type Message { span: Span } must finish

// `merged` begins and ends at a boundary, but a pause notice came too late to tell whether there
// are more inside it. `lost` stands for all that's missing before the next message.
pub type Event = message(Message) | merged(Message) | lost(Loss)
pub type Verdict = intact | overwritten

// A receiver is `joining` until its first boundary, and `skipping` from a loss to the next one.
// The others hold the number of the first byte of the message that's arriving. While it's
// `discarding`, it hasn't lost its place, but skips the rest of a message that a discard cut.
type Phase = joining | skipping | discarding(ByteNumber) | receiving(ByteNumber)

pub unique type Receiver {
  config: Config,
  ring_size: Size,
  latest: Sample,
  framer: Framer,
  backlog: Backlog,
  phase: Phase,

  // The next byte to search for the delimiter, if there is one.
  searched: ByteNumber,

  // The message that the program holds, from `next` until `confirm`.
  held: Span? = none,

  // Whether anything but delimiters has been skipped since the last event or discard.
  has_skipped: Bool = false,

  // The rest is only for proofs. This is the last message that `next` returned.
  lent: ProofOnly<Entry?> = proof_only(none),

  // The truth at the latest sample, and the true counts at the earlier ones and the last boundary.
  truth: ProofOnly<Truth>,
  counts: ProofOnly<List<Size>>,
  last_boundary: ProofOnly<Size>,

  // Where the delimiters in front of the arriving message begin.
  padded_start: ProofOnly<ByteNumber>,

  // How far the last discard reached.
  discarded_to: ProofOnly<ByteNumber> = proof_only(0),
} where latest.position < ring_size
  claim @backlog.ring_size == @ring_size
  claim @latest.started + @config.timing.clock_tick <= @latest.finished
  claim @held is none or @held == @lent?.span
  claim @searched <= @backlog.written, every lap in @backlog.laps { lap < @searched }
  claim not @backlog.is_overrun(@pending_from())
  // Once the arriving message is overrun, response_time isn't trusted to say where it ends.
  claim if @config.relies_on_response_time() and @is_synchronized() {
    not @backlog.is_overrun(@padded_start)
  }
  claim if not @has_delimiter() and @phase is :receiving(start) | :discarding(start) {
    start == @padded_start
  }
  // Nothing gets in front of a message once it has been lent.
  claim if @lent is some(lent) {
    lent.span.end() <= @pending_from()
      and (every entry in @backlog.waiting() { lent.span.start <= entry.span.start })
      and every lap in @backlog.laps { lent.span.end() <= lap }
  }
  // No message that's waiting or arriving began before the last discard.
  claim @discarded_to <= @pending_from()
  claim every entry in @backlog.waiting() { @discarded_to <= entry.span.start }
  // Wherever the next message begins, nothing before it is silently missing.
  claim match @phase {
    :joining => @backlog.can_resume_at(@examined())
    :skipping | :discarding(_) =>
      @backlog.ends_in_loss() and @backlog.last_gap_start() <= @examined()
    :receiving(start) =>
      @padded_start <= start <= @examined() and @backlog.can_resume_at(@padded_start)
  }

// The hardware may be running already. Every later call has to be given the same `uart`, and
// nothing else may collect its notices.
pub fn Receiver.new(edit uart: any Uart, config: Config) -> Receiver fails ConfigError {
  // The other calls' claims about the line hold from here on, while the hardware is honest.
  claim if succeeds and config.is_true_to(uart.truth()) { result.is_in_step(uart.truth()) }

  ring_size = uart.ring().size
  config.check(ring_size)
  is_start_promised = config.delimiter?.starts_between_messages == true
  first = read_sample(edit uart, ring_size, config.timing)
  spec truth = uart.truth()

  // This starts the induction that `observe` continues.
  proof if config.is_true_to(truth) and not config.has_delimiter() {
    framing_laws.start(truth.line, look_at(first, truth))
  }

  Receiver {
    config,
    ring_size,
    latest: first,
    framer: Framer(first, config.timing),
    backlog: Backlog(ring_size, first.position, config.max_messages, config.rescue_size),
    phase: if is_start_promised { :receiving(first.position) } else { :joining },
    searched: first.position,
    truth: proof_only(truth),
    counts: proof_only(extended([], first.position + 1, truth.counted)),
    last_boundary: proof_only(truth.counted),
    padded_start: proof_only(first.position),
  }
}

// Whether the receiver knows where the current message began. If it doesn't, it skips bytes.
pub fn Receiver.is_synchronized(self) -> Bool { @phase is :receiving(_) | :discarding(_) }

// Catches up with the hardware, and rescues the messages that are in danger. This may be called
// while a message is being read.
pub fn Receiver.poll(edit self, edit uart: any Uart) {
  spec was = (old uart).truth()
  spec is_spoiled = (old self).is_in_step(was) and (old self).is_spoiled(was)

  // Every lap is noted for `next` to report, and every rescued message survives.
  claim @has_kept_up(old self, was, uart.truth())
  claim @has_only_polled_since(old self)

  // A message that's being read is never rescued once it's spoiled.
  claim if is_spoiled and uart.truth().is_known { @is_spoiled(uart.truth()) }

  @catch_up(edit uart)
  @rescue(edit uart)
}

// Returns the oldest event as of the last poll. The previous message has to be confirmed first.
pub fn Receiver.next(edit self) -> Event? {
  // A message begins and ends at real boundaries, and all before it has been delivered or reported.
  claim if (old self).is_sound() {
    match result {
      some(:message(message)) => @rightly_offers(message, is_single: true)
      some(:merged(messages)) => @rightly_offers(messages, is_single: false)
      some(:lost(_)) => true
      none => @has_accounted_up_to(@arriving_from()) and @backlog.laps.is_empty()
    }
  }

  // No message that's waiting is held back, even after a loss.
  claim if result is none { @backlog.waiting().is_empty() }
  claim @backlog.keeps_unharmed_of(old @backlog)

  // Only a report counts as one, and only one of a possible lap settles a lap.
  claim @is_after_loss() == ((old self).is_after_loss() or result is some(:lost(_)))
  claim every lap in old @backlog.laps {
    @backlog.laps.has(lap) or (result is some(:lost(loss)) and loss.possible_lap)
  }

  claim @delivered_to() == (old self).delivered_to(), @backlog.keeps_rescued_of(old @backlog)
  claim if (old self).is_sound() { @is_sound() }
  claim never allocates
  claim never frees

  if @held is not none {
    panic("confirm each message before asking for the next event")
  }

  if @backlog.take_loss() is some(loss) {
    @has_skipped = false
    return :lost(loss)
  }

  entry = try @backlog.oldest()
  @has_skipped = false
  @held = entry.span
  @lent = proof_only(entry)
  message = Message { span: entry.span }
  match entry.contents {
    :one_message => :message(message)
    :one_or_more => :merged(message)
  }
}

// Lends a message's bytes without copying them. They could be anything until it's confirmed.
pub fn Receiver.view(self, uart: any Uart, message: Message) -> View {
  from self, uart

  // There's no answer for any message but the one that's being held.
  claim @held is not none and @has_lent(message)

  // It shows just what was sent, unless the message is spoiled, and then `confirm` will say so.
  claim if @is_in_step(uart.truth()) {
    @is_spoiled(uart.truth())
      or result.bytes() == uart.truth().line.sent(@start_of(message), @end_of(message))
  }

  // Whatever the hardware does, a rescued message shows the bytes that were copied.
  claim every entry in @backlog.waiting() {
    if entry.is_rescued and entry.span == message.span { result.bytes() == entry.copied }
  }

  @check_held(message.span)
  @backlog.view(uart.ring(), message.span)
}

// Polls, and says whether every view of the message showed what was sent. If that isn't certain,
// the answer is `overwritten`, and the next event reports the loss.
pub fn Receiver.confirm(edit self, edit uart: any Uart, take message: Message) -> Verdict {
  spec was = (old uart).truth()
  spec was_in_step = (old self).is_in_step(was)

  // There's no answer for any message but the one that's being held.
  claim (old @held) is not none and (old self).has_lent(message)

  // A spoiled message is never intact, and a rescued one always is.
  claim if was_in_step and uart.truth().is_known and (old self).is_spoiled(was) {
    result == :overwritten
  }

  claim if (old @backlog).has_rescued(message.span) { result == :intact }

  // The oldest message is only refused if the count has come round to it.
  claim if (old @backlog).oldest()?.span == message.span {
    result == :intact or @backlog.written - message.span.start >= @ring_size
  }

  // Only an intact message counts as delivered, so `next` has to report any other as lost.
  claim if was_in_step and uart.truth().is_known {
    @delivered_to()
      == if result == :intact { (old self).end_of(message) } else { (old self).delivered_to() }
  }

  claim @is_after_loss() == ((old self).is_after_loss() and result == :overwritten)

  // Otherwise it's like a poll.
  claim every entry in (old @backlog).waiting() {
    if entry.is_rescued and entry.span != message.span { @backlog.has(entry) }
  }

  claim @has_kept_up(old self, was, uart.truth())

  Message { span } = take message
  @check_held(span)
  @held = none
  @catch_up(edit uart)
  spec caught_up = self
  has_survived = @backlog.release(span)
  spec released = self
  spec midway = uart.truth()

  // The prover can do without the first two steps, but only by a long search.
  prove if caught_up.is_sound() { @is_sound() }
  prove if was_in_step and midway.is_known { @owes_reports_since(old self) }
  prove @has_kept_up(old self, was, midway)
  @rescue(edit uart)
  proof keeping_up_adds_up(old self, was, released, midway, self, uart.truth())
  if has_survived { :intact } else { :overwritten }
}

// Throws away all that has arrived, and the rest of any message that's arriving. Unless that's only
// delimiters, the next event reports it. The previous message has to be confirmed first.
//
// `between_messages` promises that no byte arrives during the call, and that the next begins a
// message or is a delimiter. A receiver that has a delimiter then skips nothing more, so a false
// promise can make a tail pass as a message. One that has none ignores the promise.
pub fn Receiver.discard(edit self, edit uart: any Uart, between_messages: Bool = false) {
  spec was = (old uart).truth()
  spec is_promised = between_messages and (old self).has_delimiter()

  // It only returns if no message is held, and then leaves none waiting.
  claim (old @held) is none, @backlog.is_empty()

  // `next` offers nothing from before `fresh_from`.
  claim if (old self).is_in_step(was) and uart.truth().is_known { was.arrived <= @fresh_from() }

  // After a true promise, the next byte to arrive isn't skipped.
  claim if is_promised { @is_synchronized() }
  claim if is_promised and (old self).is_in_step(was) and uart.truth().is_known {
    if uart.truth().is_between_messages_since(was) { @is_receiving_from(was.arrived) }
  }

  // Nothing counts as delivered or reported, so `next` still has to report every lap and loss.
  claim if not is_promised or uart.truth().is_between_messages_since(was) {
    @has_kept_up(old self, was, uart.truth())
  }

  claim if (old self).is_in_step(was) and uart.truth().is_known {
    @delivered_to() == (old self).delivered_to()
  }

  claim @is_after_loss() == (old self).is_after_loss()

  if @held is not none { panic("confirm each message before discarding the input") }

  @catch_up(edit uart)
  @discard_examined()
  if between_messages and @config.has_delimiter() { @start_as_promised() }
}

fn Receiver.discard_examined(edit self) {
  claim @backlog.is_empty(), @discarded_to == (old self).examined()
  claim @backlog.laps == old @backlog.laps
  claim if (old self).is_sound() { @is_sound() }

  end = if @config.has_delimiter() { @searched } else { @backlog.written }
  if @has_skipped { @backlog.add_loss(Loss { discarded: true }) }
  @has_skipped = false

  // The tail of a message mustn't pass as a whole one, so it's skipped when it comes.
  if @phase is :receiving(start) and start < end {
    @backlog.add_loss(Loss { discarded: true })
    @phase = :discarding(start)
  }

  // After a pause that couldn't be placed, there's no telling whether a message is still arriving.
  has_unplaced_pause = not @config.has_delimiter() and @framer.contents == :one_or_more
  if @phase is :discarding(_) and has_unplaced_pause { @phase = :skipping }

  @backlog.discard()
  @discarded_to = proof_only(end)
}

fn Receiver.start_as_promised(edit self) {
  proved require @has_delimiter()
  claim if (old self).is_sound() and @truth.line.is_boundary(@count_at(@searched)) { @is_sound() }

  // If it's still receiving, the discard cut no message, so it already starts at `searched`. Its
  // padded_start has to stay, or the delimiters since the last message would count as missing.
  if @phase is :receiving(_) { return }
  @phase = :receiving(@searched)
  @padded_start = proof_only(@searched)
}

// Another receiver's message would be judged by this one's ring, and could pass as intact.
fn Receiver.check_held(self, span: Span) {
  if @held != span { panic("the message isn't the one that this receiver lent") }
}

fn Receiver.rescue(edit self, edit uart: any Uart) {
  claim @has_kept_up(old self, (old uart).truth(), uart.truth())
  claim @has_only_polled_since(old self)

  // Each sample may bring another message that's in danger, so without a limit this might never
  // end. There's a try for each one that's waiting, and for as many new ones as could be kept.
  for _ in 0..@backlog.size() + @config.max_messages {
    // What each try keeps, all the tries so far have kept.
    invariant @has_kept_up(old self, (old uart).truth(), uart.truth())
    invariant @has_only_polled_since(old self)

    if not @try_one_rescue(edit uart) { return }
  }
}

// Returns false if there was no message to copy.
fn Receiver.try_one_rescue(edit self, edit uart: any Uart) -> Bool {
  claim @has_kept_up(old self, (old uart).truth(), uart.truth())
  claim @has_only_polled_since(old self)

  ring = uart.ring()
  span = @backlog.begin_rescue(ring, @config.rescue_margin) else return false
  proof if (old self).is_in_step(uart.truth()) {
    prove @is_sound()
    ring_has_what_was_sent(self, uart.truth(), ring, span)
  }

  // A copy can be overwritten as it's made, like any other read.
  @catch_up(edit uart)
  prove if (old self).is_in_step((old uart).truth())
      and uart.truth().is_known
      and not @backlog.is_overrun(span.start) {
    @backlog.new_copy(span) == @truth.line.sent(@count_at(span.start), @count_at(span.end()))
  }

  @backlog.finish_rescue(span)
  true
}

// This and end_message are inline, or a receiver with no delimiter would be a tenth slower.
inline fn Receiver.catch_up(edit self, edit uart: any Uart) {
  claim if (old self).is_in_step((old uart).truth()) and uart.truth().is_known {
    @truth.counted >= (old uart).truth().arrived
      and @count_at(@examined()) >= (old uart).truth().arrived
  }

  claim @has_kept_up(old self, (old uart).truth(), uart.truth())
  claim @has_only_looked_since(old self)

  @take_sample(edit uart)
  if @config.delimiter is some(delimiter) {
    spec sampled = self
    spec midway = uart.truth()
    @search(edit uart, delimiter.byte)
    proof keeping_up_adds_up(old self, (old uart).truth(), sampled, midway, self, uart.truth())
    proof looking_adds_up(old self, sampled, self)
  }
}

fn Receiver.take_sample(edit self, edit uart: any Uart) {
  claim if (old self).is_in_step((old uart).truth()) and uart.truth().is_known {
    @truth.counted >= (old uart).truth().arrived
  }

  claim @has_kept_up(old self, (old uart).truth(), uart.truth())
  claim @has_only_looked_since(old self), @keeps_search_of(old self)

  sample = read_sample(edit uart, @ring_size, @config.timing)
  @observe(sample, proof_only(uart.truth()))
}

fn Receiver.observe(edit self, sample: Sample, truth: ProofOnly<Truth>) {
  spec is_honest = (old self).is_sound() and truth.is_known and sample.is_true_to(old @truth, truth)

  require sample.position < @ring_size
  proved require sample.started + @config.timing.clock_tick <= sample.finished
  claim @truth == truth
  claim if is_honest { @is_sound() and @extends(old self) }
  claim if is_honest { @owes_reports_since(old self) }
  claim @has_only_looked_since(old self), @keeps_search_of(old self)
  claim never allocates

  check_clock(@latest.finished - @config.timing.clock_tick, sample.started)
  advance = advance_between(@latest, sample, @ring_size, @config.timing)
  @count_bytes(advance)

  // A program usually loses its place by being late, so its promise isn't used to find it again.
  // There's no need to ask relies_on_response_time, since the framer only runs without a delimiter,
  // and checks for itself that there's a response_time.
  trusts_response = @is_synchronized()
  boundary = if @config.has_delimiter() {
    none
  } else {
    @framer.step(@latest, sample, advance, @config.timing, trusts_response)
  }

  @latest = sample
  if boundary is some(contents) {
    @end_message(@backlog.written, @backlog.written, contents)
    @last_boundary = proof_only(truth.counted)
  }

  @truth = truth
  @counts = proof_only(extended(@counts, @backlog.written - old @backlog.written, truth.counted))
  proof if is_honest {
    observing_is_sound(old self, self, advance, trusts_response, boundary)
  }
}

fn Receiver.count_bytes(edit self, advance: Advance) {
  require advance.bytes < @ring_size

  if advance.may_have_lapped {
    @lose_place_to_lap()
  } else if @oldest_needed() is some(oldest) and advance.bytes >= @backlog.headroom(oldest) {
    @lose_place_to_overrun(advance.bytes)
  }

  // With a delimiter, it takes the search to tell which of the bytes belong to messages.
  if @phase is not :receiving(_) and not @config.has_delimiter() and advance.bytes > 0 {
    @note_skipped_bytes()
  }

  @backlog.advance(advance.bytes)
}

// The oldest byte whose overrun would cost the receiver its place, in a message or in the search.
fn Receiver.oldest_needed(self) -> ByteNumber? {
  if @phase is :receiving(start) { return start }
  if @config.has_delimiter() { return @searched }

  // Nobody wants a cut message's bytes. But if it's overrun, the program may have broken its
  // response_time, so the next boundary has to be found without that.
  if @phase is :discarding(start) and @config.relies_on_response_time() { return start }
  none
}

fn Receiver.lose_place_to_lap(edit self) {
  @backlog.add_possible_lap()
  @phase = :skipping
  @searched = @backlog.written
}

// This comes before the new bytes are counted.
fn Receiver.lose_place_to_overrun(edit self, new_bytes: Size) {
  require new_bytes < @ring_size

  // The discard's report covers a cut message, but bytes that weren't searched may hold others.
  is_covered = @phase is :discarding(_) and not @config.has_delimiter()
  if not is_covered { @backlog.add_loss(Loss { overrun: true }) }
  @phase = :skipping

  // The search goes on from the oldest byte that's left.
  if @config.has_delimiter() {
    @searched = max(@searched, @backlog.written + new_bytes - @ring_size + 1)
  }
}

// Notes that bytes other than delimiters have come while the receiver is skipping them.
fn Receiver.note_skipped_bytes(edit self) {
  @has_skipped = true
  if @phase == :joining {
    @backlog.add_loss(Loss { joined_late: true })
    @phase = :skipping
  }
}

// Any bytes from `end` to `next_start` are delimiters.
inline fn Receiver.end_message(
  edit self,
  end: ByteNumber,
  next_start: ByteNumber,
  contents: Contents,
) {
  proved require @examined() <= end <= next_start <= @backlog.written
  proved require if @phase == :joining { end == @examined() }

  if @phase is :receiving(start) and start < end {
    @backlog.add_message(start, end, contents, @padded_start)
  }

  @padded_start = proof_only(if @phase == :receiving(end) { @padded_start } else { end })
  @phase = :receiving(next_start)
  @searched = next_start
}
