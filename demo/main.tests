import system { FakeLog, FakeStdout }

const story = """
  The reader keeps up:
    intact: wind 12 kt
    intact: rain 0 mm
  It polls but doesn't read, so the oldest two are rescued:
    intact: wind 14 kt
    intact: rain 1 mm
    lost: the ring was overrun
    intact: cloud broken at 2500 ft
    intact: visibility 8 km and falling
  It sleeps through two pauses:
    merged: wind 19 ktrain 3 mm
  It sleeps through a lap, and wakes during a message:
    lost: a lap may have been missed
    intact: wind 35 kt
  It's interrupted just before it reads:
    rejected: ######1 kt
    lost: the ring was overrun
  """

test "the demo shows each way that a message can end up" {
  var stdout = FakeStdout.new()
  code = with Console = edit stdout, Log = FakeLog.new() { main() }
  expect code == 0
  expect stdout.out.utf8_lossy() == "{story}\n"
}
