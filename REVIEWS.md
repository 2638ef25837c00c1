# Reviews

## 2027-01-08, at b56281b

One bug was found. No wrong message passed as intact while the settings' promises were kept.

### What was tried
All of it was from a user's project, which isn't committed.

- Two million random sessions on a `Uart` written for the review, with odd and even rings, any
  starting position, junk in the slot at the position, and delays on both sides of every read. They
  mixed delimiters and pauses, both ways of polling, late reading and discards. A third were
  careless, and gave nothing wrong or silently missing. Those that kept README.md's limits, with a
  queue sized for a sender at full speed, lost only what they discarded.
- Senders that are slower than `byte_time`, stale input of about a lap, and a receiver that's made
  at each moment of a busy line, after its pause notice has waited past `response_time`.
- A ring of 16 MB with 4 million rescued messages, which took under a second.
- README.md's three examples and its figures, and a release of a program with its own `Uart`.

### Bug: a program that polls at every notice keeps README.md's limits, and loses half its messages
**Input.** Use the timing and the loop of README.md's delimiter example (115,200 baud, a pause time
and a gap of 200,000 ns, a newline, a promised start and no rescue area), with a ring of 1,024 and
the default `max_messages` of 32. Send the 1,000 lines `T=00000\n` to `T=00999\n` as one text, by
`uart.send(text, slowdown: 100_000)`. The program polls and reads at once at every notice, so `lag`
is 0.

**The right answer** is all 1,000 messages and no report, by rule 5 of NOTES.md. The line keeps its
`Timing`, and the program keeps every limit. In particular, `max_messages` has to hold all that end
within `ring size * byte_time / 2 + lag + notice_delay`. That's 43.6 ms, and a line ends every
1.48 ms, so at most 30 do.

**What it did.** It gave 512 messages, and 16 reports of "max_messages were already waiting". With a
`max_messages` of 63, over twice the limit, it still lost 15. On a timer of 1 ms it lost none.

A sender at exactly 115,200 baud shows it too. With `slowdown: 1_703` and a ring of 4,096, the limit
asks for 251, and a `max_messages` of 252 lost 12 messages.

### For the owner to decide
README.md or NOTES.md names each of these gaps, and each could hurt a user. Unless it says
otherwise, a case has the discard ticket's settings.

1. **With a device that prints a prompt, a discard before each request loses every reply but the
   first.** Each reply is `"reply N\n> "`. After the first, each request gives only "the input was
   discarded", though `is_synchronized()` is true. The ticket says that a reply needs no leading
   delimiter. This is NOTES.md's first open question, but here the loss never ends.
2. **Without a delimiter, discarding a reply that wasn't polled loses a quick answer.** "old"
   arrives, 1 ms passes with no poll, and the program discards. It's no longer synchronized, and an
   "ok" that begins within 3,000 ns is lost under the discard's report. The ticket says that a reply
   needs no extra silence.
3. **With `response_time`, not polling between requests can make a tail pass as a whole message.**
   Promise 2,000 ns, send "old" and "do not open", and discard 19,000 ns later with no poll in
   between. The receiver stays synchronized, and gives a report and then "open", intact. The promise
   was broken, but README.md's section on discards only warns of losing synchronization.
4. **Other broken promises give a wrong message as intact, with no report.**
   - `starts_between_messages`, in a receiver that's made 7 bytes into "do not open\n", gave "open".
   - A `byte_time` of 2,000 ns on a line of 1,000 ns, with a ring of 16 and one late poll, gave
     "er open" for "please do not ever open\n".
   - Giving `view` another UART with a ring of the same size gave "open" for "shut".
5. **A full queue of rescued messages is slow.** With 100,000 rescued and waiting, polling for
   100,000 more took 10 s. With 10,000 of each it took 0.1 s.

## 2027-01-08, at 31b94a1

This review looked where the one above didn't. It found one small bug, which needs a broken promise
of `response_time`. The code hasn't changed, so the bug above is still open.

### What was tried
All of it was from users' projects, which aren't committed.

- A `Uart` on a port, built as a C library, with a second thread that overwrote the ring during
  searches, rescues and reads. About 8,000 careless sessions, with any byte as the delimiter or
  none, gave 7.8 million intact messages. None was wrong, stale or silently missing.
- The same 100,000 random sessions on this code and on af5d285, from before `discard`. The events
  were identical, and that commit's load test is no slower now, within the machine's noise.
- Those sessions again with every time a billion times longer and the clock near its limit, which
  changed no event.
- Eight ways to drop a message, confirm it twice or use its view after `confirm`. None compiles.
- A release with two kinds of `Uart`, one of which allocates and waits, and `stet prove deps`.

### Bug: after a discard and an overrun, delivery resumes in the middle of a message
**Input.** Use the discard ticket's timing with no delimiter, a `response_time` of 2,000 ns and a
ring of 16. Poll every 1,000 ns through 20,000 ns of silence, and then send "stale reply!",
"do not open" and "ok". Go on polling until 10 bytes have arrived, and discard. Oversleep for
18,000 ns, by when 19 bytes have arrived and overrun the first message. Then poll and read every
1,000 ns.

**The right answer** is a report, and "ok". SPEC.md says that after an overrun, delivery resumes only
at a message boundary. The oversleep breaks the promise, but NOTES.md says that `response_time`
isn't used to find the first boundary "after the arriving message is overrun", and makes no
exception for a discard. Without the discard, the same input gives "the ring was overrun", and "ok".

**What it did.** It gave "the input was discarded", then "open" as an intact `:message`, and "ok".

### For the owner to decide
These are further gaps that could hurt a user. Unless it says otherwise, a case has the discard
ticket's settings.

1. **Settings are accepted with which polling at every notice can't work.** With no delimiter, set
   `message_gap` to `pause_time`, as hardware.stet advises for a sender that promises nothing, and
   `response_time` to 0. With a ring of 1,024, 100 messages that were 100 ms apart gave no event at
   all, while `is_synchronized()` was true. README.md leaves the limits to the user, but here the
   settings alone show that `lag < quiet` can't hold.
2. **`clock_tick` and `notice_delay` default to 0, so leaving one out is a promise.** Both cases
   gave wrong messages as intact, with no report.
   - With a real tick of 1 ms, a ring of 16 and one late poll, "please do not ever open\n" gave
     "er open". So did an exact clock when other code cleared the notices, as a handler might.
   - With notices 13,000 ns late and no delimiter, a prompt program got "old", "do not " and "open"
     for "old" and "do not open".
3. **The first gap of the review above doesn't need a prompt.** With a delimiter of `'\r'` and
   replies that end in `"\r\n"`, a discard before each request also loses every reply but the first.
4. **An old program can stop compiling,** as NOTES.md's second open question says. A pattern that
   lists the four old fields of `Loss` is refused.
5. **A `Uart` can't get its ring from a port.** `fn ring(self) -> [u8] { Dma.memory() }` is refused
   as `borrow-escapes`. Passing the memory in from C worked, but Stet's rules for C say not to change
   what a call has borrowed. SPEC.md only asks for simulated hardware, but README.md invites other
   hardware and doesn't mention this.
