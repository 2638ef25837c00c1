test "a byte's time is rounded down, so that the line is never faster than assumed" {
  expect byte_time(1_000_000, tolerance_percent: 0) == 10_000
  expect byte_time(115_200, tolerance_percent: 0) == 86_805
  expect byte_time(115_200) == 85_103
  expect byte_time(9600, 11, 5) == 1_091_269
}
