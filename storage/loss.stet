// Why messages may be missing at one point in the stream. Losses with no message between them are
// combined, so there can be several reasons.

pub data Loss {
  // The hardware may have gone a whole lap without being seen.
  possible_lap: Bool = false,

  // The hardware reached a message, or may have, before it was confirmed or rescued.
  overrun: Bool = false,

  // A message ended while max_messages others were waiting.
  queue_full: Bool = false,

  // Bytes arrived before the receiver had found its first boundary.
  joined_late: Bool = false,

  // The program threw the input away.
  discarded: Bool = false,
}

pub fn Loss.combined_with(self, other: Loss) -> Loss {
  Loss {
    possible_lap: @possible_lap or other.possible_lap,
    overrun: @overrun or other.overrun,
    queue_full: @queue_full or other.queue_full,
    joined_late: @joined_late or other.joined_late,
    discarded: @discarded or other.discarded,
  }
}

Loss is Shown {
  fn text(self) -> Text {
    var reasons = List<Str>()
    if @possible_lap { reasons.push("a lap may have been missed") }
    if @overrun { reasons.push("the ring was overrun") }
    if @queue_full { reasons.push("max_messages were already waiting") }
    if @joined_late { reasons.push("the line was already busy") }
    if @discarded { reasons.push("the input was discarded") }
    reasons.join(", and ")
  }
}
