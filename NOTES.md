# Notes

## Open questions
- **A broken `response_time`, and then an overrun of a message that's already waiting.** The ticket
  asks for a real boundary after any overrun. But a sleeper that's late by too little to overrun the
  arriving message can end it in the wrong place. If a waiting message is overrun too, the program
  can get that report and then the tail, with or without a discard. The hardware shows the same for
  a slow sender and a kept promise, so the only cure is to drop unharmed messages after an overrun.
  That would change today's answers for correct programs, and break rule 6 and the proof that a
  waiting message is only lost to a discard or its own overrun. So it's left. Is that acceptable?

## Rules that must always hold
All but rule 7 hold with a delimiter or without one.

1. A message confirmed as intact is exactly what was sent, with nothing overwritten during reading.
2. If a lost lap can't be ruled out, it is reported.
3. After an overrun, delivery resumes only at a message boundary, with or without a discard. After
   a lap, or an overrun of the message that's arriving, that's so even if `response_time` is broken.
4. Messages come in the order they were sent, none comes twice, and none goes missing unless a loss
   is reported in its place.
5. A program whose settings are accepted, and that keeps README.md's limits for either way of
   polling, gets every message and no report of a loss, whatever its clock tick and notice delay,
   and at any speed that its timing allows. A discard only costs it the messages that had begun by
   the end of that call. With a true promise, that's so even if the last of those had no delimiter.
6. A message that has been rescued survives whatever then happens to the ring, until a discard.
7. With a delimiter, a message confirmed as intact is exactly the bytes sent between two successive
   delimiters, or between a promised start and the next. A discard with the promise counts as a
   promised start. That's so however late or interrupted the program is, even if the hardware
   overwrites bytes while they're being searched, and even if the pause time, message gap or
   response time is broken.
8. No byte that arrived before a discard is offered after it.

## Other rules
- The slot at the position counts as overwritten, so the longest message is one byte shorter than
  the ring, or two with a delimiter.
- A lap that can't be ruled out is treated as real, and costs every message that's still in the ring.
- `response_time` isn't used to find the first boundary, or the first after a lap or after the
  arriving message is overrun. That can cost a prompt sleeper one more message.
- If a message that a discard cut is then overrun, there's no further report. That only costs the
  receiver its place if it has a `response_time` and no delimiter.
- One loss report covers everything up to the next message. It doesn't say how much is missing.
- Only complete messages are rescued, oldest first. One that doesn't fit yet makes those behind it
  wait, and one that's larger than the whole rescue area is passed over.
- When `max_messages` are waiting, a new message takes the place of an overwritten one. If there's
  none, the new one is lost.
- Bytes that may have been overwritten before the search for a delimiter was done with them are
  reported as an overrun, even if they were all delimiters. Delivery resumes after the first
  delimiter that survived.
- A new receiver that meets a possible lap or such an overrun before anything else reports just
  that, and not that it joined late.
- A discard's report keeps the reasons of every loss that hadn't been reported yet. That includes
  an overrun or a full queue among the messages that it throws away.
- Bytes that were skipped since the last event count as thrown away by a discard, and so do those
  behind a report that's still waiting. So it gives `discarded` whether or not a poll saw them.
- A discard without the promise skips the rest of a cut message, and any reply that can't be told
  from it, such as one after a pause that the program polled too late to place.
