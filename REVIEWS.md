# Reviews

## 2027-01-08, at b56281b

One bug was found. No wrong message passed as intact while the settings' promises were kept.

### What was tried
All of it was from a user's project, which isn't committed.

- Two million random sessions on a `Uart` written for the review, with odd and even rings, any
  starting position, junk in the slot at the position, and delays on both sides of every read. They
  mixed delimiters and pauses, both ways of polling, late reading and discards. A third were
  careless, and gave nothing wrong or silently missing. Those that kept README.md's limits, with a
  queue sized for a sender at full speed, lost only what they discarded.
- Senders that are slower than `byte_time`, stale input of about a lap, and a receiver that's made
  at each moment of a busy line, after its pause notice has waited past `response_time`.
- A ring of 16 MB with 4 million rescued messages, which took under a second.
- README.md's three examples and its figures, and a release of a program with its own `Uart`.

### Bug: a program that polls at every notice keeps README.md's limits, and loses half its messages
**Input.** Use the timing and the loop of README.md's delimiter example (115,200 baud, a pause time
and a gap of 200,000 ns, a newline, a promised start and no rescue area), with a ring of 1,024 and
the default `max_messages` of 32. Send the 1,000 lines `T=00000\n` to `T=00999\n` as one text, by
`uart.send(text, slowdown: 100_000)`. The program polls and reads at once at every notice, so `lag`
is 0.

**The right answer** is all 1,000 messages and no report, by rule 5 of NOTES.md. The line keeps its
`Timing`, and the program keeps every limit. In particular, `max_messages` has to hold all that end
within `ring size * byte_time / 2 + lag + notice_delay`. That's 43.6 ms, and a line ends every
1.48 ms, so at most 30 do.

**What it did.** It gave 512 messages, and 16 reports of "max_messages were already waiting". With a
`max_messages` of 63, over twice the limit, it still lost 15. On a timer of 1 ms it lost none.

A sender at exactly 115,200 baud shows it too. With `slowdown: 1_703` and a ring of 4,096, the limit
asks for 251, and a `max_messages` of 252 lost 12 messages.

### For the owner to decide
README.md or NOTES.md names each of these gaps, and each could hurt a user. Unless it says
otherwise, a case has the discard ticket's settings.

1. **With a device that prints a prompt, a discard before each request loses every reply but the
   first.** Each reply is `"reply N\n> "`. After the first, each request gives only "the input was
   discarded", though `is_synchronized()` is true. The ticket says that a reply needs no leading
   delimiter. This is NOTES.md's first open question, but here the loss never ends.
2. **Without a delimiter, discarding a reply that wasn't polled loses a quick answer.** "old"
   arrives, 1 ms passes with no poll, and the program discards. It's no longer synchronized, and an
   "ok" that begins within 3,000 ns is lost under the discard's report. The ticket says that a reply
   needs no extra silence.
3. **With `response_time`, not polling between requests can make a tail pass as a whole message.**
   Promise 2,000 ns, send "old" and "do not open", and discard 19,000 ns later with no poll in
   between. The receiver stays synchronized, and gives a report and then "open", intact. The promise
   was broken, but README.md's section on discards only warns of losing synchronization.
4. **Other broken promises give a wrong message as intact, with no report.**
   - `starts_between_messages`, in a receiver that's made 7 bytes into "do not open\n", gave "open".
   - A `byte_time` of 2,000 ns on a line of 1,000 ns, with a ring of 16 and one late poll, gave
     "er open" for "please do not ever open\n".
   - Giving `view` another UART with a ring of the same size gave "open" for "shut".
5. **A full queue of rescued messages is slow.** With 100,000 rescued and waiting, polling for
   100,000 more took 10 s. With 10,000 of each it took 0.1 s.
