// Reads messages in place from a ring that serial hardware fills without stopping.
//
// Call `poll` regularly, and take events from `next`. `view` lends a message's bytes, which the
// hardware may overwrite at any time, so act on them only once `confirm` says that it didn't.

pub module

must only panic explicitly
must terminate

part serialring_terms, proved/receiver_proof

import ./clues/framing { Contents, Framer }
import ./clues/laps { Advance, advance_between }
import ./clues/sample { Sample, check_clock, read_sample }
import ./config as configs
import ./hardware { Truth, Uart }
import ./proved/framing_laws { Look, bears_out, shows, stepped }
import ./proved/lap_laws
import ./proved/line { slot_after }
import ./storage/backlog { Backlog, ByteNumber, Entry, Span }
import ./storage/loss as losses
import ./storage/view as views

pub type Config = configs.Config
pub type ConfigError = configs.ConfigError
pub type Loss = losses.Loss
pub type View = views.View

// The right to view a message. The only way to be rid of one is to confirm it.
pub unique type Message { span: Span } must finish

// `merged` begins and ends at a boundary, but a pause notice came too late to tell whether there
// are more inside it. `lost` stands for all that's missing before the next message.
pub type Event = message(Message) | merged(Message) | lost(Loss)
pub type Verdict = intact | overwritten

// A receiver is `joining` until its first boundary, and `skipping` from a loss to the next one.
// `receiving` holds the number of the first byte of the message that's arriving.
type Phase = joining | skipping | receiving(ByteNumber)

pub unique type Receiver {
  config: Config,
  ring_size: Size,
  latest: Sample,
  framer: Framer,
  backlog: Backlog,
  phase: Phase = :joining,
  is_lending: Bool = false,

  // The rest is only for proofs. This is the last message that `next` returned.
  lent: ProofOnly<Entry?> = proof_only(none),

  // The truth at the latest sample, and the true counts at the earlier ones and the last boundary.
  truth: ProofOnly<Truth>,
  counts: ProofOnly<List<Size>>,
  last_boundary: ProofOnly<Size>,
} where latest.position < ring_size
  claim @backlog.ring_size == @ring_size
  claim @latest.started + @config.timing.clock_tick <= @latest.finished
  // Nothing gets in front of a message once it has been lent.
  claim if @lent is some(lent) {
    lent.span.end() <= (if @phase is :receiving(start) { start } else { @backlog.written })
      and (every entry in @backlog.waiting() { lent.span.start <= entry.span.start })
      and every lap in @backlog.laps { lent.span.end() <= lap }
  }
  // Wherever the next message begins, nothing before it is silently missing.
  claim match @phase {
    :joining => @backlog.can_resume_at(@backlog.written)
    :skipping => @backlog.ends_in_loss()
    :receiving(start) => start <= @backlog.written and @backlog.can_resume_at(start)
  }

// The hardware may be running already. Every later call has to be given the same `uart`, and
// nothing else may collect its notices.
pub fn Receiver.new(edit uart: any Uart, config: Config) -> Receiver fails ConfigError {
  // The other calls' claims about the line hold from here on, while the hardware is honest.
  claim if succeeds and uart.truth().keeps(config.timing) { result.is_in_step(uart.truth()) }

  ring_size = uart.ring().size
  config.check(ring_size)
  first = read_sample(edit uart, ring_size, config.timing)
  spec truth = uart.truth()
  proof if truth.keeps(config.timing) { framing_laws.start(truth.line, look_at(first, truth)) }
  Receiver {
    config,
    ring_size,
    latest: first,
    framer: Framer(first, config.timing),
    backlog: Backlog(ring_size, first.position, config.max_messages, config.rescue_size),
    truth: proof_only(truth),
    counts: proof_only(extended([], first.position + 1, truth.counted)),
    last_boundary: proof_only(truth.counted),
  }
}

// Whether the receiver knows where the current message began. If it doesn't, it skips bytes.
pub fn Receiver.is_synchronized(self) -> Bool { @phase is :receiving(_) }

// Catches up with the hardware, and rescues the messages that are in danger. This may be called
// while a message is being read.
pub fn Receiver.poll(edit self, edit uart: any Uart) {
  @catch_up(edit uart)
  @rescue(edit uart)
}

// Returns the oldest event as of the last poll. The previous message has to be confirmed first.
pub fn Receiver.next(edit self) -> Event? {
  claim never allocates
  claim never frees

  if @is_lending {
    panic("confirm each message before asking for the next event")
  }

  if @backlog.take_loss() is some(loss) { return :lost(loss) }
  entry = try @backlog.oldest()
  @is_lending = true
  message = Message { span: entry.span }
  match entry.contents {
    :one_message => :message(message)
    :one_or_more => :merged(message)
  }
}

// Lends a message's bytes without copying them. They could be anything until it's confirmed.
pub fn Receiver.view(self, uart: any Uart, message: Message) -> View {
  from self, uart

  @backlog.view(uart.ring(), message.span)
}

// Polls, and says whether every view of the message showed what was sent. If that isn't certain,
// the answer is `overwritten`, and the next event reports the loss.
pub fn Receiver.confirm(edit self, edit uart: any Uart, take message: Message) -> Verdict {
  Message { span } = take message
  @is_lending = false
  @catch_up(edit uart)
  has_survived = @backlog.release(span)
  @rescue(edit uart)
  if has_survived { :intact } else { :overwritten }
}

fn Receiver.rescue(edit self, edit uart: any Uart) {
  // Each sample may bring another message that's in danger, so without a limit this might never
  // end. There's a try for each one that's waiting, and for as many new ones as could be kept.
  for _ in 0..@backlog.size() + @config.max_messages {
    span = @backlog.begin_rescue(uart.ring(), @config.rescue_margin) else return

    // A copy can be overwritten as it's made, like any other read.
    @catch_up(edit uart)
    @backlog.finish_rescue(span)
  }
}

fn Receiver.catch_up(edit self, edit uart: any Uart) {
  claim @truth == uart.truth()
  claim if @truth.is_known { @truth.is_after((old uart).truth()) }
  claim if (old self).is_in_step((old uart).truth()) and @truth.is_known {
    @is_sound() and @extends(old self) and @truth.counted >= (old uart).truth().arrived
  }

  sample = read_sample(edit uart, @ring_size, @config.timing)
  @observe(sample, proof_only(uart.truth()))
}

fn Receiver.observe(edit self, sample: Sample, truth: ProofOnly<Truth>) {
  spec is_honest = (old self).is_sound() and truth.is_known and sample.is_true_to(old @truth, truth)

  require sample.position < @ring_size
  proved require sample.started + @config.timing.clock_tick <= sample.finished
  claim @truth == truth
  claim if is_honest { @is_sound() and @extends(old self) }
  claim never allocates

  check_clock(@latest.finished - @config.timing.clock_tick, sample.started)
  advance = advance_between(@latest, sample, @ring_size, @config.timing)
  boundary = @framer.step(@latest, sample, advance, @config.timing)
  @latest = sample
  @count_bytes(advance)
  if boundary is some(contents) {
    @end_message(contents)
    @last_boundary = proof_only(truth.counted)
  }

  @truth = truth
  @counts = proof_only(extended(@counts, @backlog.written - old @backlog.written, truth.counted))
  prove @has_observed(old self, advance, boundary)
  proof if is_honest { observing_is_sound(old self, self, advance, boundary) }
}

fn Receiver.count_bytes(edit self, advance: Advance) {
  if advance.may_have_lapped {
    @backlog.add_possible_lap()
    @phase = :skipping
  }

  if @phase == :joining and advance.bytes > 0 { @skip_to_boundary(Loss { joined_late: true }) }
  @backlog.advance(advance.bytes)
  if @phase is :receiving(start) and @backlog.is_overrun(start) {
    @skip_to_boundary(Loss { overrun: true })
  }
}

fn Receiver.skip_to_boundary(edit self, loss: Loss) {
  proved require loss != Loss {}

  @backlog.add_loss(loss)
  @phase = :skipping
}

fn Receiver.end_message(edit self, contents: Contents) {
  proved require if @phase is :receiving(start) { not @backlog.is_overrun(start) }

  if @phase is :receiving(start) and start < @backlog.written {
    @backlog.add_message(start, contents)
  }

  @phase = :receiving(@backlog.written)
}
