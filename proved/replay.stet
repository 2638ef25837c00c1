// A Uart that gives whatever answers its script has, so it can stand for any run of any hardware.
// Generic code is proved for the types that it's given, and this is the only one that has a known
// truth. Without it, the claims about the line could pass and say nothing.

import ../hardware { Instant, Notices, Uart }
import ./truth { Truth }

// The answer to one call, whichever that is, and how things stand until the next.
pub data Step {
  now: Instant,
  position: Size,
  notices: Notices,
  ring: List<u8>,
  truth: ProofOnly<Truth>,
}

pub type Replay { script: List<Step>, at: Size, actual: ProofOnly<Truth> } where at < script.size
  claim @actual.allows_ring(@script[@at].ring)

fn Replay.next_step(self) -> Size {
  claim result < @script.size

  if @at + 1 < @script.size { @at + 1 } else { @at }
}

// The script's truth is believed unless this step broke a promise.
fn Replay.move_to(edit self, at: Size, is_honest: ProofOnly<Bool>) {
  require at < @script.size

  spec step = @script[at]
  @at = at
  @actual = proof_only(
    if is_honest and step.truth.allows_ring(step.ring) { step.truth } else { Truth.unknown() }
  )
}

pub fn Replay.wait(edit self) {
  claim @truth().follows_wait((old self).truth())

  at = @next_step()
  @move_to(at, proof_only(@script[at].truth.follows_wait(@actual)))
}

pub Replay is Uart {
  spec fn truth(self) -> Truth { @actual }

  fn ring(self) -> [u8] { @script[@at].ring }

  fn position(edit self) -> Size {
    at = @next_step()
    position = @script[at].position
    @move_to(at, proof_only(@script[at].truth.follows_position(@actual, position)))
    position
  }

  fn collect_notices(edit self) -> Notices {
    at = @next_step()
    notices = @script[at].notices
    @move_to(at, proof_only(@script[at].truth.follows_notices(@actual, notices)))
    notices
  }

  fn now(edit self) -> Instant {
    at = @next_step()
    reading = @script[at].now
    @move_to(at, proof_only(@script[at].truth.follows_clock(@actual, reading)))
    reading
  }
}
