# serialring

Small controllers often let their serial hardware write bytes around a ring without stopping. The
hardware shows only a position, and raises notices at the halfway point, at the end and at each
pause. Those notices may be late, or merged into one.

This Stet package turns those clues and a clock into messages that you read in place. It finds where
messages end, tells you if one was overwritten as you read it, and reports a lap that it can't rule
out. It can also move messages that are in danger to a small rescue area. It comes with simulated
hardware, and hasn't been run on any that's real.

## A first program

In your project, run `stet add DIR serial/serialring`, where DIR is this folder. Then save this
program as src/main.stet, and run it with `stet run src/main.stet`.

```stet
import serial/serialring { Config, Receiver }
import serial/serialring/hardware { Timing, byte_time }
import serial/serialring/simulator { Simulator }

fn main() {
  // Times are in nanoseconds.
  timing = Timing {
    byte_time: byte_time(115_200),
    pause_time: 200_000,
    message_gap: 2_000_000,
    notice_delay: 10_000,
    clock_tick: 1_000,
  }

  var uart = Simulator(256, timing)
  var receiver = Receiver(edit uart, Config { timing, rescue_size: 64, rescue_margin: 32 })

  // The line is silent at first, so the receiver can tell where the first message begins.
  uart.send("hello", delay: 2_000_000)
  uart.send("world")

  while not uart.is_finished() {
    uart.wait(1_000_000)
    receiver.poll(edit uart)
    while receiver.next() is some(event) {
      match take event {
        :message(message) => {
          // Read first, then confirm, and only then act.
          text = receiver.view(uart, message).to_list().utf8_lossy()
          if receiver.confirm(edit uart, message) == :intact { Console.print(text) }
        }
        :merged(messages) => {
          _ = receiver.confirm(edit uart, messages)
          Console.print("dropped messages that couldn't be told apart")
        }
        :lost(loss) => Console.print("lost messages: {loss}")
      }
    }
  }
}
```

It prints:

```text
hello
world
```

| Call | What it does |
|-|-|
| `poll` | Catches up with the hardware, and rescues messages that are in danger. |
| `next` | Returns a `:message`, a `:merged` run of one or more whole messages, or a `:lost` report. |
| `view` | Lends a message's bytes where they lie, as the slices `first` and `second`. |
| `confirm` | Looks at the hardware again, and answers `:intact` or `:overwritten`. Code that forgets it doesn't compile. |
| `discard` | Throws away all that has arrived, as [before a new request](#discarding-stale-input). |
| `is_synchronized` | Says whether a boundary has been found. Until then, bytes are skipped and reported as lost. |

To see a rescue, a lap and an overwrite, run `stet run demo/main.stet` in this folder.

## Choosing how to receive

**Do messages end at pauses, or at a delimiter?** If each message ends in a byte that never appears
inside one, such as a newline, give that as the [delimiter](#ending-messages-at-a-delimiter). The
sender then needn't pause, and a late poll can still tell messages apart. Otherwise messages end at
pauses, as they do above. The sender has to leave a gap after each, and your program has to poll
during every gap, or it may get several messages as one `:merged` run.

**Will you poll on a timer, or at every notice?** A timer is simpler, and works with a ring of about
half the size. Polling at every notice lets your program sleep while the line is silent. With a
delimiter, that needs no other setting. With pauses, you have to promise in `response_time` how soon
a poll collects each notice, and poll on a timer too while the receiver isn't synchronized. If your
program can't always keep that promise, leave it out, and use a timer or a delimiter.

**Will you read each message at once, or later?** A program that reads every event after each poll
needs no rescue area, so its `rescue_size` can be 0. One that polls promptly but reads later needs
room there for the messages that are waiting.

Once you've chosen, check [the promises](#promises) that your settings make, since a broken promise
can make a wrong message pass as intact. Then size the ring by [the limits](#limits). Missing a
limit can only cost messages, or merge them.

## Ending messages at a delimiter

The delimiter can be any byte. This program also polls at every notice.

```stet
import serial/serialring { Config, Delimiter, Receiver }
import serial/serialring/hardware { Timing, byte_time }
import serial/serialring/simulator { Simulator }

fn main() {
  timing = Timing {
    byte_time: byte_time(115_200),
    pause_time: 200_000,
    message_gap: 200_000,
    notice_delay: 10_000,
    clock_tick: 1_000,
  }

  var uart = Simulator(256, timing)

  // Leave out starts_between_messages if the other end may be sending already.
  delimiter = Delimiter { byte: '\n', starts_between_messages: true }
  var receiver = Receiver(edit uart, Config { timing, rescue_size: 0, rescue_margin: 0, delimiter })
  uart.send("help\n\nstatus\n")

  while uart.wait_for_notice(1_000_000_000) {
    receiver.poll(edit uart)
    while receiver.next() is some(event) {
      match take event {
        :message(message) => {
          text = receiver.view(uart, message).to_list().utf8_lossy()
          if receiver.confirm(edit uart, message) == :intact { Console.print(text) }
        }
        :merged(_messages) => panic("nothing is merged if there's a delimiter")
        :lost(loss) => Console.print("lost messages: {loss}")
      }
    }
  }
}
```

It prints:

```text
help
status
```

- A message is the bytes between two delimiters, without either. Adjacent delimiters give no event,
  and delimiters take no room in the queue or the rescue area.
- Pauses mean nothing, so an unfinished message waits through any silence. `pause_time`,
  `message_gap` and `response_time` change no answer. The first two are still
  [refused](#settings-that-are-refused) if they make no sense, but any `response_time` is accepted.
- A new receiver skips all before the first delimiter, and reports any such bytes as `joined_late`.
  With the promise `starts_between_messages`, it's synchronized at once.
- After an overrun, delivery resumes right after that message's delimiter. After a possible lap, it
  resumes after the first delimiter among the bytes that the position has moved over, or else the
  next to arrive.
- A program that polls at every notice needs no timer and no `response_time`. It has to wake for
  pause notices too, which bring the end of a burst. It should call `next` until there's none before
  it sleeps, since `confirm` can find messages too.

## Discarding stale input

Call `discard` before a request, so that a late reply to an earlier one isn't taken for the answer.

```stet
import serial/serialring { Config, Delimiter, Receiver }
import serial/serialring/hardware { Timing, byte_time }
import serial/serialring/simulator { Simulator }

fn main() {
  timing = Timing {
    byte_time: byte_time(115_200),
    pause_time: 200_000,
    message_gap: 200_000,
    notice_delay: 10_000,
    clock_tick: 1_000,
  }

  var uart = Simulator(256, timing)
  delimiter = Delimiter { byte: '\n', starts_between_messages: true }
  var receiver = Receiver(edit uart, Config { timing, rescue_size: 0, rescue_margin: 0, delimiter })

  // An earlier request timed out, and then its reply came.
  uart.send("humidity 40\n")
  uart.wait(5_000_000)

  receiver.discard(edit uart)

  // Send the request here. The simulator plays the other end, which answers it.
  uart.send("temperature 21\n")
  Console.print(wait_for_reply(edit receiver, edit uart) else "timed out")
}

fn wait_for_reply(edit receiver: Receiver, edit uart: Simulator) -> Text? {
  for _ in 0..100 {
    uart.wait(1_000_000)
    receiver.poll(edit uart)
    while receiver.next() is some(event) {
      match take event {
        :message(message) => {
          text = receiver.view(uart, message).to_list().utf8_lossy()
          if receiver.confirm(edit uart, message) == :intact { return text }
        }
        :merged(_messages) => panic("nothing is merged if there's a delimiter")
        :lost(loss) => Console.print("lost messages: {loss}")
      }
    }
  }

  none
}
```

It prints:

```text
lost messages: the input was discarded
temperature 21
```

- A discard throws away all that has arrived, whether or not it was polled or rescued, and frees the
  queue and the rescue area. It never waits, so a late reply that only begins after the call isn't
  discarded.
- If it throws away anything but delimiters, the next event is a loss whose reason is `discarded`.
  Several discards in a row give one report, which keeps any reasons that were waiting, such as a
  lap.
- A receiver that was synchronized stays so, and the reply may begin just after the call. As at any
  poll, a possible lap or an overrun can still cost it its place.
- If a message is still arriving, the rest of it is thrown away too, or its tail would pass as a
  whole message. So if a stale message never gets its delimiter, the reply is lost with it, unless
  you give [the promise below](#devices-that-leave-something-after-a-reply).
- Without a delimiter, keep the limit "to tell messages apart" between requests too. Otherwise the
  receiver may not know whether the stale message has ended, and then it's no longer synchronized.
  Poll until `is_synchronized()` before you send the request, or a quick reply can be lost.
- Without a delimiter, **a `response_time` has to be kept between requests too, or the tail of a
  stale message can pass as a whole one.** Go on collecting notices even when you expect no reply.

### Devices that leave something after a reply

A device may print a prompt such as `"> "` after each reply's newline, or end its replies in
`"\r\n"` when the delimiter is `'\r'`. The receiver can't know that such a leftover is finished, so
a discard would cost the next reply. If you know that it is, [promise](#promises) so by calling
`receiver.discard(edit uart, between_messages: true)`.

With a delimiter, the receiver is then synchronized, even if it wasn't before or the discard found a
possible lap. Nothing more is skipped, and the report is as for any discard. Without a delimiter,
the promise changes nothing.

## Promises

The receiver takes all of these on trust. **If one is false, a wrong message can pass as intact,
with no report.** With a delimiter, it doesn't rely on `pause_time`, `message_gap` or
`response_time`.

- **`byte_time`** promises that bytes never arrive closer together than this. The function
  `byte_time(baud)` assumes 10 bits to a byte, counting the start, parity and stop bits, and a
  sender that's at most 2% fast. For any other line, pass `bits_per_byte` and `tolerance_percent`.
- **`pause_time`** is the silence that ends a message, so there's never one that long inside one.
- **`message_gap`** promises at least this long from a message's last byte to the next one's first.
- **`clock_tick`** is the most that your `Uart`'s `now` can be behind the true time. For a clock
  that counts milliseconds it's 1,000,000. If an interrupt does the counting, add the longest that
  the interrupt can be held up.
- **`notice_delay`** is the longest from the halfway point, the end or a pause until
  `collect_notices` would return that notice. Take it from the hardware's data sheet, and if a
  handler passes notices on, add the longest that it can take. The time until your program polls
  doesn't count.
- **`response_time`**, if you give one, promises that no notice waits longer than this for a poll,
  even between requests. Breaking it can split or join messages in the wrong place. A receiver that
  has lost its place doesn't rely on this promise to find it again. It loses its place at a possible
  lap, or if the arriving message is overrun, even one that a discard has cut. The overrun of a
  message that was already waiting doesn't count, so a tail can still follow that report.
- **`starts_between_messages`** promises that the line is between messages until `Receiver(…)`
  returns. If it isn't, the tail of a message can pass as a whole one.
- **`between_messages`** promises that no byte arrives during that discard, and that the next begins
  a message or is a delimiter. So wait for all of a leftover first, or its tail can pass as a
  message.

`clock_tick` and `notice_delay` have to be stated, even if they're 0, or the program doesn't
compile. If in doubt, round those two up. Too large a value can only cost messages, or have the
settings refused.

## Limits

A program that keeps its promises and these limits gets every message, and no report of a loss.
First work out these times, in which a discard counts as a poll:

    wait  = the longest from the start of one timed poll to the start of the next,
            or the longest that a notice waits to be collected
    work  = the longest that it takes to poll, and then read and confirm every event
    lag   = wait + work + 2 * clock_tick
    lap   = (ring size - 1) * byte_time
    quiet = message_gap - pause_time - notice_delay, which is timing.quiet_time()
    batch = ring size * byte_time / 2 + lag + notice_delay

### Settings that are refused

`Receiver(…)` fails with a `ConfigError` if its settings can't work for any program.

- The ring needs at least two bytes, and `byte_time` and `max_messages` can't be 0. `pause_time` has
  to be longer than `byte_time`, and no longer than `message_gap`. A lap can't take more than about
  nine years.
- It fails with `:lap_too_short` unless `lap > 2 * (clock_tick + notice_delay)`. In a smaller ring,
  a coarse clock or a late notice could hide a lap even from a prompt program.
- With a `response_time` and no delimiter, it fails with `:response_too_slow` unless
  `response_time + 2 * clock_tick < quiet`, since each pause notice has to be collected before the
  next message can begin. Any other reason to refuse the settings comes first. If the sender can't
  promise such a gap, use a delimiter.

It doesn't know how quick your program is or how long its messages are, so the other limits are
yours to keep.

### If messages end at pauses

| | On a timer | At every notice |
|-|-|-|
| To tell messages apart | `lag < quiet` | The same |
| To rule out a lap | `lap > lag` | `lap > 2 * (lag + notice_delay)` |
| To hold a message | The ring is larger than the longest | The same |
| To get the first message | The line is silent until `is_synchronized()` | The same |

The slot at the position counts as overwritten, so the longest message is one byte shorter than the
ring. On a timer, a new receiver is synchronized within `pause_time + notice_delay + lag` of
silence. At every notice, `wait` is the `response_time`, and the timer that runs until the receiver
is synchronized has to keep the limit "to tell messages apart" as well.

For example, at 921,600 baud `byte_time` is 10,637 ns. With a tick of 1 ms and no notice delay, a
ring of less than 190 bytes is refused. A `wait` of 100 µs and a `work` of 20 µs make a `lag` of
2.12 ms, so the ring needs 201 bytes on a timer, or 400 at every notice. If a pause is 50 µs,
messages have to be more than 2.17 ms apart.

### If messages end at a delimiter

Here `longest` and `shortest` are the sizes of the longest and shortest messages, and `half` is half
the ring's size, rounded down. `longest` has to allow for any leftover after a reply too.

| | On a timer | At every notice |
|-|-|-|
| To hold a message, and rule out a lap | `(ring size - longest - 2) * byte_time > lag` | `(half - longest) * byte_time > lag + notice_delay` |
| To queue them | `max_messages` holds all that end within `lag` | `max_messages * (shortest + 1) * byte_time > batch` |
| To get the first message | The start is promised, or a delimiter comes first | The same |

The longest message is two bytes shorter than the ring. At every notice, `wait` is no promise, so
being later can only cost messages. The limit for the queue is then the same however slow or uneven
the sender is, because half a ring of bytes can come between two notices.

For example, at 115,200 baud `byte_time` is 85,103 ns. With a ring of 256, messages of up to 82
bytes and no notice delay, `lag` can be 14.6 ms on a timer, or 3.9 ms at every notice. With a ring
of 1,024, messages of 7 bytes and a `lag` of 0, polling at every notice takes a queue of 65.

### If you read messages later

Keep these as well as the limits above, with a delimiter or without one. `work` is then just the
longest call of `poll` or `confirm`.

| | On a timer | At every notice |
|-|-|-|
| To keep them | `rescue_size` and `max_messages` hold all that aren't confirmed yet | The same |
| To rescue them in time | `rescue_margin * byte_time > lag` | `rescue_margin * byte_time > batch` |

While `max_messages` are waiting, each new message also costs about 3 ns for every rescued one, so
allow for that in `work` if the rescue area holds thousands.

## Other hardware

To use other hardware, implement the four methods of `Uart` in hardware.stet. Give every call of a
receiver the same `Uart`, and let nothing else collect its notices.

A `Uart` can't return its ring from a port. `ring` has to return memory that the `Uart` itself holds
or has borrowed, so `fn ring(self) -> [u8] { Dma.memory() }` doesn't compile. Memory can be passed
in from C, but Stet's rules for C say not to change what a call has borrowed, as the hardware would.

## What's proved

These hold for any session of `poll`, `next`, `view`, `confirm` and `discard`, however late the
calls are and wherever they're interrupted, with a delimiter or without. proved/session_laws.stet
states them.

- All that was read of a message that's confirmed as intact is what was sent, whether it was read
  from the ring or the rescue area, and even with polls in between.
- Each `:message` or `:merged` begins and ends at a real boundary, even after an overrun. A
  `:message` has no boundary inside it.
- With a delimiter, nothing is `:merged`, and a `:message` is never empty. It's all the bytes
  between two successive delimiters, or between a promised start and the next, even if the hardware
  overwrites bytes as they're searched. A discard with the promise counts as a promised start.
- Intact messages come in order, and none comes twice. If anything but delimiters is missing between
  two, a loss is reported between them.
- When `next` returns none, every message whose end has been found has been delivered, or a loss has
  been reported since the last intact one.
- If a whole lap passes between two reads of the position, a `possible_lap` is reported before any
  later message, and before `next` returns none.
- No byte that had arrived when `discard` was called is offered after it.
- With a delimiter, a discard with the promise leaves the receiver synchronized, and it takes the
  next byte for the start of a message, or a delimiter. This claim is on `discard` itself.

They assume that:

- The hardware behaves as proved/truth.stet says. Every call is given the same UART, and nothing
  else collects its notices.
- The line keeps its `Timing`. With a delimiter, only `byte_time`, `notice_delay` and `clock_tick`
  matter. The last two may be larger than they need to be.
- Your program keeps the promises that it gives. With a delimiter, `starts_between_messages` and
  each `between_messages` have to be true of the line. Without one, no pause notice may wait longer
  than a `response_time` that you give, even between requests or before the receiver is made.

Whatever the hardware does:

- Unless it's discarded, a rescued message keeps its bytes and its turn until it's confirmed, and is
  then `:intact`.
- Any other message that's waiting is only lost to a discard, or once the position has come round to
  its first byte. A lap that can't be ruled out counts as coming round.
- `discard` leaves the whole queue and rescue area free, and never returns while a message is held.
- `next` only returns none if no message is waiting.
- A receiver that has a `response_time` and no delimiter is never synchronized once it has counted a
  ring of bytes since its last boundary, even if a discard has cut that message.
- A search for delimiters covers every byte that the receiver knows has arrived, unless more than a
  lap arrives while it runs, or seems to.
- `poll`, `next`, `view`, `confirm` and `discard` never allocate or free, unless your `Uart`'s
  methods do.
- Every loop ends, no index is out of range and no sum overflows, in the simulator too. The
  package's own code can only panic at [its own checks](#whats-checked-at-run-time).

Whatever the tick and notice delay, proved/false_alarm_laws.stet rules out these false alarms:

- No lap is flagged if a program keeps the limit "to rule out a lap" for its way of polling.
- With any settings that are accepted, none is flagged between two polls at the same instant, even
  if the clock ticks just then.
- With any settings that are accepted, none is flagged however long a program sleeps between
  notices. This law, `sleeping_is_no_cause_for_alarm`, needs each halfway or end notice to be
  collected before the position reaches the other mark, by a poll during which the clock doesn't
  move.

Those are proved of the function that judges a lap from two looks at the hardware. That they carry
over to a whole program's polls is only tested.

With any `response_time` that's accepted and no delimiter, a synchronized receiver finds a boundary
at a pause notice, if the poll takes no time. That too is proved for two looks at the hardware, and
only tested for a whole program.

Your program's first release proves some of these claims again, which took 8 to 16 seconds.

## What's only tested

Tests check the following, but no proof covers them.

- A prompt program gets every message and no report. The proofs don't say that every boundary is
  found, or that a message in danger is rescued in time. tests/sessions/ runs both ways of polling
  right at the limits above, with a delimiter and without, and with senders that are fast, slow and
  uneven.
- The checks at run time never panic in a program that uses the receiver correctly.
- With a delimiter, delivery resumes at the first one that it can, and a message is offered by the
  poll that finds it. Each poll's events are compared with the plain model in tests/model.tests.
- A discard costs a prompt program only the messages that had begun, and leaves it synchronized. The
  same sessions at the limits check that, also with leftovers and the promise. That it gives one
  `discarded` report, or none if there was nothing to throw away, is checked by examples and the
  plain model.
- A search takes time in proportion to the new bytes alone. test/load.stet polls after each byte of
  a 16 MB message, and finds 500,000 messages in one poll.
- A loss gives the right reasons, which is only proved of a real lap, and it's the very next event
  after `:overwritten`. Examples and the plain model check the reasons, and random sessions with
  late polls, late notices and stalled reads are judged against what was really sent.
- A receiver that is joining or has lost its place resumes at a real boundary even if
  `response_time` is broken, with discards or without. A boundary that's found without that promise
  is proved to be real, but that the receiver does without it at those times is only tested.
- A `Timing` can't leave out any setting but `response_time`, as test/required_settings.sh shows.
- `byte_time` rounds down, so that the line is never faster than assumed.
- The simulator behaves as the proofs assume, as tests/truth.tests shows. Nothing checks that of
  your own `Uart`, and nothing has been run on real hardware.

test/load.stet runs over 50 million messages through the built code. Polling for a message, viewing
it and confirming it took about 35 ns, or 50 ns with a rescue, or 55 ns with a delimiter. A search
reads the clock once more for each message, and looks at the hardware again if that can't rule out
an overwrite.

## What's checked at run time

`Receiver(…)` fails on [settings that can't work](#settings-that-are-refused). It allocates all of
`max_messages` and `rescue_size` at once, and the program stops if memory runs out. It's a panic if:

- The clock goes back, the position is outside the ring, or the ring changes size.
- `next` or `discard` is called before the last message is confirmed.
- `view` or `confirm` is given any message but the one that the receiver has lent. Two mix-ups can
  go unnoticed, and make wrong bytes pass as intact: passing another UART whose ring is the same
  size, and swapping two messages that are held at once, with the same size and place in the stream.
- A receiver has counted 2^62 bytes, which takes 146 years at a byte a nanosecond.
- `View.at` is given an index outside the message, or `byte_time` a baud of 0.
- The simulator is given a ring or a timing that can't work, or a slowdown or a notice delay that
  its timing doesn't allow, or runs past 146 years or 2^56 bytes.

## Working on the package

A change has to pass `stet prove --thorough`, and then `stet test --thorough --scripts`. NOTES.md
has the rules that it must keep.

| Where | What's there |
|-|-|
| serialring.stet | The receiver. Its search and its claims' terms are in the two parts beside it |
| clues/ | The code that works out laps and boundaries from what the hardware shows |
| storage/ | The waiting messages, their losses and the rescue area |
| proved/ | The laws, their proofs and what they assume of the hardware |
| A .tests file beside a module | That module's tests, which can see its private names |
| tests/ | Tests of the whole package, with the rig, timings, limits and model that they share |
| tests/sessions/ | Random sessions, with their senders, their judge and their ways of polling |
| test/ | Scripts, such as the load test, which only run with `--scripts`. Stet looks for them here |
