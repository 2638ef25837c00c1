import ../simulator { Simulator }
import ../tests/timings { quick }
import ./laps { advance_between }
import ./sample { read_sample }

// Two messages arrive, at 110 to 140 and at 240 to 270. The result has a character for the sample
// at each time: "1" for a boundary after one message, "+" after one or more, and "." for neither.
fn findings(times: [Int], timing: Timing = quick) -> Text {
  var uart = Simulator(64, timing)
  uart.send("abcd", delay: 100)
  uart.send("efgh")
  var before = read_sample(edit uart, 64, timing), framer = Framer(before, timing), found = ""
  for time in times {
    uart.wait(time - uart.time)
    after = read_sample(edit uart, 64, timing)
    advance = advance_between(before, after, 64, timing)
    found.add(match framer.step(before, after, advance, timing, trusts_response: true) {
      some(:one_message) => "1"
      some(:one_or_more) => "+"
      none => "."
    })

    before = after
  }

  found
}

test "silence is a boundary once its notice is due" {
  expect findings([19, 20]) == ".1"
  expect findings([24, 25], Timing { ..quick, notice_delay: 5 }) == ".1"
}

test "a prompt notice marks a boundary" {
  expect findings([80, 150, 160, 239, 280, 290]) == "1.11.1"
}

test "a late notice is placed if there was no time for a gap among the bytes" {
  expect findings([100, 219]) == "11"
  expect findings([100, 220, 240]) == "1.."
}

test "a notice that's collected during the next message isn't a boundary" {
  expect findings([100, 130, 250, 280, 290]) == "1...+"
}

test "two notices that merged don't look like one message" {
  expect findings([100, 400, 419, 420, 421]) == "1..+1"
}

test "a notice that the hardware raises during the next message isn't a boundary" {
  slow = Timing { ..quick, notice_delay: 95 }
  expect findings([135, 145, 245, 254, 256, 275, 384, 385], slow) == ".......+"
}

test "a promise to respond in time lets a program sleep until the notice" {
  expect findings([20, 160, 290]) == "1.."
  expect findings([20, 160, 290], Timing { ..quick, response_time: 79 }) == "111"
  expect findings([20, 160, 290], Timing { ..quick, response_time: 80 }) == "1.."
}
