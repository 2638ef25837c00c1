// Random numbers and settings for the sessions.

import random
import serialring { Config }
import ../../hardware { Timing }

// A number from 0 to `most`, which is 0 at least a third of the time.
pub fn sometimes(edit rng: random.Rng, most: Int) -> Int {
  if rng.below(3) == 0 { 0 } else { rng.below(most + 1) }
}

pub fn short_or_long(edit rng: random.Rng) -> Int {
  most = 20 << rng.below(4)
  sometimes(edit rng, most)
}

pub fn random_timing(edit rng: random.Rng) -> Timing {
  pause_time = 11 + rng.below(30)
  Timing {
    byte_time: 10,
    pause_time,
    message_gap: pause_time + sometimes(edit rng, 150),
    notice_delay: sometimes(edit rng, 80),
    clock_tick: sometimes(edit rng, 20),
  }
}

// The tick and the delay can each be as long as many bytes.
pub fn coarse_timing(edit rng: random.Rng) -> Timing {
  Timing {
    ..random_timing(edit rng),
    notice_delay: short_or_long(edit rng),
    clock_tick: short_or_long(edit rng),
  }
}

// The smallest ring of at least `least` bytes that a receiver accepts.
pub fn accepted_ring(least: Size, timing: Timing) -> Size {
  config = Config { timing, rescue_size: 0, rescue_margin: 0 }
  for ring_size in least..1000 {
    config.check(ring_size) catch _ { continue }
    return ring_size
  }

  panic("no ring is accepted")
}
