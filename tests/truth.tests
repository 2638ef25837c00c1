// The proofs would say nothing if no hardware behaved as they assume. So this works out the truth
// behind a run of the simulator, and holds each of its answers to that.

import random
import ../hardware { Timing, Uart }
import ../proved/line { Line }
import ../proved/truth { Truth }
import ../simulator { Simulator }

fn add_message(edit line: Line, bytes: [u8], start: Int, spacing: Int) {
  arrivals = List.filled_by(bytes.size, index => start + index * spacing)
  notice_time = line.timing.pause_time + line.timing.notice_delay
  line = Line {
    ..line,
    bytes: line.bytes + bytes,
    arrivals: line.arrivals + arrivals,
    is_last: line.is_last + List.filled_by(bytes.size, index => index == bytes.size - 1),
    notices: line.notices + arrivals.map(time => time + notice_time),
  }
}

// Sends some messages. A new simulator is like one that received a lap of zeros long ago.
fn send_messages(edit uart: Simulator, timing: Timing, edit rng: random.Rng) -> Truth {
  ring_size = uart.ring().size
  var line = Line { timing, ring_size, bytes: [], arrivals: [], is_last: [], notices: [] }
  add_message(edit line, uart.ring(), -10_000, timing.byte_time)

  var earliest = timing.byte_time
  for _ in 0..6 {
    message = List.filled_by(1 + rng.below(12), _ => u8(rng.below(256)))
    delay = rng.below(50)
    slowdown = rng.below(timing.pause_time - timing.byte_time)
    uart.send(message, delay, slowdown)
    add_message(edit line, message, earliest + delay, timing.byte_time + slowdown)
    earliest = line.arrivals[line.arrivals.size - 1] + timing.message_gap
  }

  Truth {
    is_known: true,
    line,
    time: 0,
    arrived: ring_size,
    collected_at: 0,
    counted: ring_size,
    laps: [],
  }
}

fn catch_up(edit truth: Truth, uart: Simulator) {
  truth.time = uart.time
  truth.arrived = truth.line.ring_size + uart.bytes_received
}

type Call = now | position | collect_notices | wait

test "the simulator behaves as the proofs assume" (seed: Int) {
  var rng = random.new(seed)
  timing = Timing {
    byte_time: 10,
    pause_time: 20,
    message_gap: 20 + rng.below(50),
    notice_delay: rng.below(40),
    clock_tick: rng.below(20),
  }

  var uart = Simulator(2 + rng.below(8), timing), truth = send_messages(edit uart, timing, edit rng)

  // With a delimiter, it doesn't matter that every promise about pauses is broken.
  has_delimiter = each(false, true)
  if has_delimiter {
    truth.line.delimiter = 0
    truth.line.timing = Timing { ..timing, pause_time: 11, message_gap: 1000, response_time: 0 }
  }

  claim truth.line.keeps_timing()

  while not uart.is_finished() {
    was = copy truth
    uart.stall_reads([rng.below(2) * rng.below(40)])
    match Call.all[rng.below(4)] {
      :now => {
        reading = uart.now()
        catch_up(edit truth, uart)
        claim truth.follows_clock(was, reading)
      }
      :position => {
        position = uart.position()
        truth.counted = was.arrived
        if truth.counted - was.counted >= uart.ring().size { truth.laps.push(was.counted) }
        catch_up(edit truth, uart)
        claim truth.follows_position(was, position)
      }
      :collect_notices => {
        notices = uart.collect_notices()
        truth.collected_at = was.time
        catch_up(edit truth, uart)
        claim truth.follows_notices(was, notices)
      }
      :wait => {
        uart.wait(rng.below(60))
        catch_up(edit truth, uart)
        claim truth.follows_wait(was)
      }
    }

    claim truth.allows_ring(uart.ring())
  }
}
