import ./tests/timings { usual }

const timing = Timing { ..usual, byte_time: 10, pause_time: 11, message_gap: 11 }
const least = Config { timing, max_messages: 1, rescue_size: 0, rescue_margin: 0 }

test "the smallest settings that work are accepted, and anything less is refused" {
  expect least.check(2) succeeds
  expect least.check(1) fails :ring_too_small
  expect Config { ..least, max_messages: 0 }.check(2) fails :zero_max_messages
  expect Config { ..least, timing: Timing { ..timing, byte_time: 0 } }.check(
    2
  ) fails :zero_byte_time
  expect Config { ..least, timing: Timing { ..timing, pause_time: 10 } }.check(
    2
  ) fails :pause_too_short
  expect Config { ..least, timing: Timing { ..timing, message_gap: 10 } }.check(
    2
  ) fails :gap_too_short
}

test "a lap whose time would overflow is refused" {
  slow = Config {
    ..least,
    timing: Timing { ..timing, byte_time: 1 << 50, pause_time: 1 << 51, message_gap: 1 << 51 },
  }

  expect slow.check(256) succeeds
  expect slow.check(each(257, 1 << 40)) fails :lap_too_long
}

test "a lap has to outlast twice the tick and the notice delay" {
  (clock_tick, notice_delay, smallest) = each((5, 0, 3), (0, 49, 11), (0, 50, 12), (20, 30, 12))
  coarse = Config { ..least, timing: Timing { ..timing, clock_tick, notice_delay } }
  expect coarse.check(smallest) succeeds
  expect coarse.check(smallest - 1) fails :lap_too_short
}

test "the longest tick and delay are refused without overflowing" {
  longest = Timing { ..timing, clock_tick: 1 << 58, notice_delay: 1 << 58 }
  expect Config { ..least, timing: longest }.check(1 << 54) fails :lap_too_short
}

test "without a delimiter, a response and two ticks have to fit in the quiet time" {
  (clock_tick, notice_delay, refused) = each((0, 0, 7000), (1000, 0, 5000), (1000, 500, 4500))
  var config = Config { ..least, timing: Timing { ..usual, notice_delay, clock_tick } }
  expect config.check(1024) succeeds
  config.timing.response_time = refused - 1
  expect config.check(1024) succeeds
  config.timing.response_time = each(refused, 1 << 58)
  expect config.check(1024) fails :response_too_slow
  config.delimiter = Delimiter { byte: '\n' }
  expect config.check(1024) succeeds
}

test "any other reason comes before a slow response" {
  var config = Config { ..least, timing: Timing { ..timing, response_time: 0 } }
  expect config.check(2) fails :response_too_slow
  expect Config { ..config, delimiter: Delimiter { byte: '\n' } }.check(2) succeeds
  expect Config { ..config, max_messages: 0 }.check(2) fails :zero_max_messages
  config.timing.clock_tick = 5
  expect config.check(2) fails :lap_too_short
  config.timing.message_gap = 10
  expect config.check(2) fails :gap_too_short
}

expect "{ConfigError.zero_byte_time}" == "byte_time can't be 0"
expect "{ConfigError.lap_too_short}".contains("use a larger ring")
expect "{ConfigError.response_too_slow}".contains("a longer message_gap")
