# Notes

## Rules that must always hold
They all hold with a delimiter or without one.

1. A message confirmed as intact is exactly what was sent, with nothing overwritten during reading.
   With a delimiter, that's the bytes between two successive delimiters, or between a promised start
   and the next, and a discard with the promise counts as a promised start. That's so however late
   or interrupted the program is, even if the hardware overwrites bytes while they're being
   searched. With a delimiter, it's so even if the pause time, message gap or response time is
   broken.
2. If a lost lap can't be ruled out, it is reported.
3. After an overrun, delivery resumes only at a message boundary, with or without a discard. After
   a lap, or an overrun of the message that's arriving, that's so even if `response_time` is broken.
4. Messages come in the order they were sent, none comes twice, and none goes missing unless a loss
   is reported in its place.
5. A program whose settings are accepted, and that keeps README.md's limits for either way of
   polling, gets every message and no report of a loss, whatever its clock tick and notice delay,
   and at any speed that its timing allows. A discard only costs it the messages that had begun by
   the end of that call. With a true promise, that's so even if the last of those had no delimiter.
6. A message that has been rescued survives whatever then happens to the ring, until a discard.
7. No byte that arrived before a discard is offered after it.

## Other rules
- A lap that can't be ruled out is treated as real, and costs every message that's still in the
  ring.
- One loss report covers everything up to the next message. It doesn't say how much is missing.
- Only complete messages are rescued, oldest first. One that doesn't fit yet makes those behind it
  wait, and one that's larger than the whole rescue area is passed over.
- When `max_messages` are waiting, a new message takes the place of an overwritten one. If there's
  none, the new one is lost.
- A receiver that isn't synchronized, whether it's new or has lost its place, finds a boundary
  without `response_time`. That can cost a prompt program that polls at every notice one more
  message.
- Bytes that may have been overwritten before the search for a delimiter was done with them are
  reported as an overrun, even if they were all delimiters. Delivery resumes after the first
  delimiter that survived.
- A new receiver that meets a possible lap or such an overrun before anything else reports just
  that, and not that it joined late.
- A discard's report stands for all that the program hadn't been told of, whether or not a poll saw
  it. So it gives an overrun or a full queue among the messages that it throws away, and it gives
  `discarded` for bytes that were skipped since the last event, or are behind a waiting report.
- A discard without the promise skips, along with the rest of a cut message, any reply that can't be
  told from it, such as one after a pause that the program polled too late to place.
- If a message that a discard cut is then overrun, there's no further report. That only costs the
  receiver its place if it has a `response_time` and no delimiter.
