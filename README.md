# serialring

Reads messages in place from a ring that serial hardware fills without stopping. The hardware shows
only a position, and notices at the halfway point, the end and each pause, which may be late or
merged. From those and a clock, the receiver finds where messages end, judges whether a lap could
have passed, and moves messages that are in danger to a small rescue area.

## Using it

Add the package with `stet add DIR serial/serialring`, where DIR is this folder.

```stet
import serial/serialring { Config, Receiver }
import serial/serialring/hardware { Timing, byte_time }
import serial/serialring/simulator { Simulator }

fn main() {
  // Times are in nanoseconds.
  timing = Timing { byte_time: byte_time(115_200), pause_time: 200_000, message_gap: 2_000_000 }
  var uart = Simulator(256, timing)
  var receiver = Receiver(edit uart, Config { timing, rescue_size: 64, rescue_margin: 32 })
  uart.send("hello", delay: 2_000_000)

  while not uart.is_finished() {
    uart.wait(1_000_000)
    receiver.poll(edit uart)
    while receiver.next() is some(event) {
      match take event {
        :message(message) => {
          // Read first, then confirm, and only then act.
          text = receiver.view(uart, message).to_list().utf8_lossy()
          if receiver.confirm(edit uart, message) == :intact { Console.print(text) }
        }
        :merged(messages) => {
          _ = receiver.confirm(edit uart, messages)
          Console.print("dropped messages that couldn't be told apart")
        }
        :lost(loss) => Console.print("lost messages: {loss}")
      }
    }
  }
}
```

| Call | What it does |
|-|-|
| `poll` | Catches up with the hardware, and rescues messages that are in danger. |
| `next` | Returns a `:message`, a `:merged` run of one or more whole messages, or a `:lost` report. |
| `view` | Lends a message's bytes where they lie, as the slices `first` and `second`. |
| `confirm` | Looks at the hardware again, and answers `:intact` or `:overwritten`. Code that forgets it doesn't compile. |
| `is_synchronized` | Says whether a boundary has been found. Until then, bytes are skipped and reported as lost. |

For other hardware, implement the four methods of `Uart` in hardware.stet. The demo shows a rescue,
a lap and an overwrite: `stet build demo/main.stet -o tmp/demo && tmp/demo`.

### The smallest ring

With too small a ring, a coarse clock or a late notice could hide a lap even from a prompt program.
So `Receiver(…)` fails with `:lap_too_short` unless

    (ring size - 1) * byte_time > 2 * (clock_tick + notice_delay)

### How often to poll

Polling late can cost messages, but doesn't make a wrong one pass as intact. A wrong `Timing` can,
and so can a broken promise of `response_time`, since the receiver takes those on trust. To get every
message, do one of these:

- Poll more often than `timing.quiet_time()`, less two clock ticks. The ring has to hold the longest
  message plus the bytes that arrive between two polls.
- Poll at every notice, and promise in `response_time` to do so within that same time. Poll on a
  timer too while the receiver isn't synchronized. Half the ring can pass between notices, so use a
  `rescue_margin` of more than that.

## What's proved

For a line that keeps its `Timing`, and however late the polls are:

- The number of bytes counted between two polls is exact, unless a possible lap is flagged. None is
  flagged if there was no time for one.
- Each boundary that's found is the real end of a message, and what's judged to be one message has
  no boundary inside it.

And for the storage:

- The check behind `confirm` passes a message exactly when it's the oldest, and either it was
  rescued or the count hasn't come round to its first byte. A rescue copy is dropped if it has.
- Keeping track of messages, lending one and rescuing one never allocate.

## What's only tested

The code that joins those parts is tested, and so the rules in NOTES.md as a whole: the order of the
hardware reads, that a view has the bytes that were sent, that each loss is reported in its place,
and that a prompt program misses nothing. tests/sessions.tests judges random sessions, with late
polls, late notices and interruptions between any two reads, against what was really sent. Nothing
has been run on real hardware.

test/load.stet runs 30 million messages through the built code. Polling for a message, viewing it
and confirming it took about 30 ns, or 50 ns with a rescue.

## What's checked at run time

`Receiver(…)` fails on settings that can't work. It's a panic if the clock goes back, the position
is outside the ring, or `next` is called before the last message is confirmed.
