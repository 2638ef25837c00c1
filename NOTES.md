# Notes

## Open questions
- **Should rule 1 survive a broken `response_time`?** It doesn't today. If a sleeper is late, but
  not so late that it loses its place, "hi" and "do not open" can be confirmed as "hido not " and
  "open". That poll can look just like a prompt one. The alternative is to drop `response_time`, so
  that a sleeper has to poll again to see the silence, needs longer gaps, and gets `:merged`.
- **Should a receiver own its UART?** Each call is given one, and if it's another port's with a ring
  of the same size, wrong bytes can pass as intact. Owning it would rule that out, but would change
  every caller's code.
- **What separates messages?** SPEC.md names no delimiter or length field, so a message is taken to
  be the bytes between two pauses. Its contents are never examined.
- **What if a pause notice comes too late to place?** The bytes are good, but nothing says where to
  split them. They are offered as `:merged`, never as `:message`, and the caller may discard them.
- **How late can a notice be?** The program may collect one as late as it likes. The hardware's own
  delay in raising one needs a stated limit, or a missing notice would rule nothing out.
- **Which prompt program decides what's refused?** Either kind. A notice delay of half a lap gives
  false alarms to one that sleeps between notices, so it's refused, though a fast timer would cope.
  One case is left to README.md's limits: if the clock ticks during a sleeper's poll, half a lap
  has to outlast two ticks. Requiring that would refuse rings with room to spare on a timer.

## Rules that must always hold
1. A message confirmed as intact is exactly what was sent, with nothing overwritten during reading.
2. If a lost lap can't be ruled out, it is reported.
3. After an overrun, delivery resumes only at a message boundary.
4. Messages come in the order they were sent, none comes twice, and none goes missing unless a loss
   is reported in its place.
5. A program whose settings are accepted, and that keeps README.md's limits for either way of
   polling, gets every message and no report of a loss, whatever its clock tick and notice delay.
6. A message that has been rescued survives whatever then happens to the ring.

## Other rules
- The slot at the position counts as overwritten, so the longest message is one byte shorter than
  the ring.
- A lap that can't be ruled out is treated as real, and costs every message that's still in the ring.
- `response_time` isn't used to find the first boundary, or the first after a lap or after the
  arriving message is overrun. That can cost a prompt sleeper one more message.
- One loss report covers everything up to the next message. It doesn't say how much is missing.
- Only complete messages are rescued, oldest first. One that doesn't fit yet makes those behind it
  wait, and one that's larger than the whole rescue area is passed over.
- When `max_messages` are waiting, a new message takes the place of an overwritten one. If there's
  none, the new one is lost.
