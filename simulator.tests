import sim
import tasks
import ./tests/timings { quick }

test "bytes go around the ring, over whatever was there" {
  var uart = Simulator(4, quick)
  uart.send("abcdef")
  uart.wait(60)
  expect uart.ring() == "efcd".bytes and uart.bytes_received == 6
  expect uart.position() == 2
}

test "a slot changes before the counter does" {
  var uart = Simulator(4, quick)
  uart.send("a")
  uart.wait(9)
  expect uart.ring()[0] == 'a'
  expect uart.position() == 0
}

test "each notice is raised after its delay" {
  delay = each(0, 7)
  var uart = Simulator(4, Timing { ..quick, notice_delay: delay })
  uart.send("abcd")
  expected = [
    (20, Notices { halfway: true }),
    (40, Notices { end: true }),
    (60, Notices { pause: true }),
  ]

  for (time, notices) in expected {
    expect uart.wait_for_notice(1000)
    expect uart.time == time + delay
    expect uart.collect_notices() == notices
  }

  expect uart.is_finished()
  expect not uart.wait_for_notice(1000)
}

test "notices that aren't collected merge" {
  var uart = Simulator(4, quick)
  for _ in 0..3 { uart.send("abcd") }
  uart.wait(1000)
  expect uart.collect_notices() == Notices { halfway: true, end: true, pause: true }
  expect uart.collect_notices() == Notices {}
}

test "messages are kept apart, and can be delayed or slowed" {
  var uart = Simulator(8, quick)
  uart.send("a")
  uart.send("bc", delay: 3, slowdown: 5)
  for count, time in [10, 113, 128] {
    uart.wait(time - 1 - uart.time)
    expect uart.bytes_received == count
    uart.wait(1)
    expect uart.bytes_received == count + 1
  }
}

test "a stall follows the read, and a coarse clock rounds down" {
  var uart = Simulator(8, Timing { ..quick, clock_tick: 8 })
  uart.send("abcd")
  uart.stall_reads([30])
  expect uart.position() == 0
  expect uart.position() == 3
  expect uart.now() == 24
}

fn time_after_longest_waits(count: Size) -> Instant {
  var uart = Simulator(4, quick)
  for _ in 0..count { uart.wait(1 << 58) }
  uart.time
}

test "the clock runs to the last instant, and no further" {
  sim.allow_panics(1)
  expect time_after_longest_waits(16) == 1 << 62
  expect tasks.isolated(() => time_after_longest_waits(17)) fails tasks.StopReport { .. }
}

fn delay_notices(delay: Nanos) {
  var uart = Simulator(4, Timing { ..quick, notice_delay: 7 })
  uart.set_notice_delay(delay)
}

test "a notice can't be made later than the timing allows" {
  sim.allow_panics(1)
  expect delay_notices(7) succeeds
  expect tasks.isolated(() => delay_notices(8)) fails tasks.StopReport { .. }
}
