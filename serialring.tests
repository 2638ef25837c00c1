import sim
import tasks
import ./hardware { Instant, Nanos, Notices, Timing, Uart }
import ./simulator { Simulator }
import ./tests/rig { Rig, joined_late, overrun, pauses, possible_lap, queue_full, report_of }
import ./tests/timings { quick }

const plain = Config { ..pauses, timing: quick }
const rescuing = Config { ..plain, rescue_size: 8, rescue_margin: 4 }

// A receiver on a ring of 16 bytes, which has seen that the line is silent.
fn synchronized_rig(config: Config = plain) -> Rig {
  var rig = Rig(config)
  rig.poll_after(config.timing.pause_time)
  rig
}

test "messages are delivered in order, around the end of the ring" {
  var rig = synchronized_rig()
  for _ in 0..16 {
    rig.receive_messages(["one", "2", "and three"])
    expect rig.read_events() == ["one", "2", "and three"]
  }
}

test "a message can be one byte shorter than the ring" {
  var rig = synchronized_rig()
  rig.receive_messages(["fifteen letters"])
  expect rig.read_events() == ["fifteen letters"]
  rig.receive_messages(["x".repeat(each(16, 17, 100)), "next"])
  expect rig.read_events() == [overrun, "next"]
}

test "a message that's overwritten as it's read is rejected, without a poll in between" {
  var rig = synchronized_rig()
  rig.receive_messages(["open valve 1"])
  rig.uart.send("....SHUT")
  events = rig.read_events_with((edit held) => held.uart.wait(150))
  expect events == ["rejected SHUT valve 1", overrun]
}

test "an exact lap is reported, and the rest of that message is skipped" {
  var rig = synchronized_rig()
  rig.uart.send("0123456789abcdef tail")
  rig.poll_after(160)
  expect rig.read_events() == [possible_lap]
  expect not rig.receiver.is_synchronized()
  rig.receive_messages(["next"])
  expect rig.read_events() == ["next"]
}

test "a sleeper that oversleeps a lap doesn't resume in the middle of a message" {
  var rig = synchronized_rig(Config { ..plain, timing: Timing { ..quick, response_time: 10 } })
  rig.uart.send("0123456789abcdef")
  rig.uart.send("do not open")

  // It wakes after "do not ", and finds the first message's pause notice.
  rig.poll_after(325)
  rig.receive_messages(["next"])
  expect rig.read_events() == [possible_lap, "next"]
}

test "the overrun of a waiting message doesn't cost a prompt sleeper the one behind it" {
  var rig = synchronized_rig(Config { ..plain, timing: Timing { ..quick, response_time: 10 } })
  rig.uart.send("fifteen letters", slowdown: 9)
  rig.uart.send("next")
  while rig.uart.wait_for_notice(1000) { rig.poll_after(10) }
  expect rig.read_events() == [overrun, "next"]
}

test "a long silence isn't taken for a lap" {
  var rig = synchronized_rig()
  rig.receive_messages(["kept"])
  rig.poll_after(1 << 58)
  expect rig.read_events() == ["kept"]
}

test "messages whose notices merged are offered together" {
  var rig = synchronized_rig()
  rig.uart.send("ab")
  rig.uart.send("cd")
  rig.poll_after(1000)
  rig.poll_after(20)
  rig.receive_messages(["ef"])
  expect rig.read_events() == ["merged abcd", "ef"]
}

test "a receiver that starts during a message skips it" {
  var uart = Simulator(16, quick)
  uart.send("half a message")
  uart.wait(70)
  var rig = Rig.on(uart, plain)
  rig.receive_messages(["whole"])
  expect rig.read_events() == [joined_late, "whole"]
}

test "a full queue keeps its oldest messages" {
  var rig = synchronized_rig(Config { ..plain, max_messages: 2 })
  rig.receive_messages(["a", "b", "c", "d"])
  expect rig.read_events() == ["a", "b", queue_full]
}

test "rescued messages survive any number of laps" {
  var rig = synchronized_rig(rescuing)
  rig.receive_messages(["one", "other", "four"])
  rig.receive_messages(["five"])
  rig.uart.send("x".repeat(100))
  rig.poll_after(2000)
  expect rig.read_events() == ["one", "other", report_of([possible_lap, overrun])]
}

test "a message stays in the ring until it's within the margin" {
  later_bytes = each(8, 9)
  var rig = synchronized_rig(rescuing)
  rig.receive_messages(["one", "x".repeat(later_bytes)])
  expect rig.receiver.backlog.oldest()?.is_rescued == (later_bytes == 9)
}

test "a message can be rescued while it's being read" {
  var rig = synchronized_rig(rescuing)
  rig.receive_messages(["held"])
  events = rig.read_events_with((edit held) => held.receive_messages(["x".repeat(40)]))
  expect events == ["held", overrun]
}

test "a message that ends during a rescue is rescued by the same poll" {
  var rig = synchronized_rig(Config { ..rescuing, rescue_size: 16 })
  rig.receive_messages(["one"])
  rig.uart.send("twelve bytes")
  while rig.uart.bytes_received < 11 { rig.poll_after(10) }
  rig.uart.wait(40)

  // The pause is noticed while "one" is being copied.
  rig.uart.stall_reads([0, 0, 0, 20])
  rig.poll()

  // No more than the margin arrives before the next poll.
  rig.uart.send("next")
  rig.poll_after(110)
  rig.wait(100)
  expect rig.read_events() == ["one", "twelve bytes", "next"]
}

data Turn { size: u8, wait: u8, stalls: [u8; 4] }

fn expect_none_left_in_danger(turns: [Turn]) {
  margin = each(4, 12, 16)
  var rig = synchronized_rig(Config {
    ..plain,
    max_messages: each(2, 32),
    rescue_size: 99,
    rescue_margin: margin,
  })

  for turn in turns { rig.uart.send("x".repeat(1 + turn.size % 8)) }
  for turn in turns {
    rig.uart.stall_reads(turn.stalls.map(stall => Nanos(stall % 32)))
    rig.poll_after(turn.wait % 64)
    expect rig.receiver.backlog.begin_rescue(rig.uart.ring(), margin) is none
  }
}

test "a poll that's held up before it copies leaves no message in danger" (turns: List<Turn>) {
  expect_none_left_in_danger(turns)
}

test "a spoiled copy doesn't cost a later message its rescue" {
  expect_none_left_in_danger([
    Turn { size: 1, wait: 19, stalls: [21, 21, 21, 21] },
    Turn { size: 0, wait: 52, stalls: [11, 13, 29, 5] },
    Turn { size: 6, wait: 61, stalls: [27, 27, 27, 27] },
    Turn { size: 5, wait: 7, stalls: [7, 2, 28, 24] },
  ])
}

test "a copy that the hardware spoils is never delivered" {
  var rig = synchronized_rig(rescuing)
  rig.receive_messages(["spoiled"])
  rig.uart.send("x".repeat(12))
  rig.uart.wait(120)

  // The poll sees the danger, and is held up before it copies.
  rig.uart.stall_reads([0, 0, 0, 50])
  rig.poll()
  rig.wait(100)
  expect rig.read_events() == [overrun, "x".repeat(12)]
}

test "a message that's too large to rescue doesn't hold up the next" {
  var rig = synchronized_rig(rescuing)
  rig.receive_messages(["too large", "small", "fifteen letters"])
  expect rig.read_events() == [overrun, "small", "fifteen letters"]
}

test "confirming a rescued message makes room for one that's waiting" {
  var rig = synchronized_rig(Config { ..rescuing, rescue_size: 5, rescue_margin: 16 }), reads = 0
  rig.receive_messages(["first", "later"])
  events = rig.read_events_with((edit held) => {
    reads += 1
    if reads == 2 {
      held.uart.send("x".repeat(40))
      held.uart.wait(1000)
    }
  })

  expect events == ["first", "later", possible_lap]
}

test "a lost message behind a rescued one gives up its place in the queue" {
  var rig = synchronized_rig(Config { ..rescuing, max_messages: 2 })
  rig.receive_messages(["rescued", "lost", "fifteen letters"])
  expect rig.read_events() == ["rescued", overrun, "fifteen letters"]
}

fn ask_while_holding() {
  var rig = synchronized_rig()
  rig.receive_messages(["a", "b"])
  _ = rig.read_events_with((edit held) => { _ = held.read_events() })
}

test "only one message can be held at a time" {
  sim.allow_panics(1)
  expect tasks.isolated(() => ask_while_holding()) fails tasks.StopReport { .. }
}

fn confirm_with_another_receiver() -> Verdict {
  var rig = synchronized_rig(), other = synchronized_rig()
  rig.receive_messages(["open"])
  other.receive_messages(["shut"])
  message = rig.hold()
  rig.receive_messages(["x".repeat(16)])
  other.receiver.confirm(edit other.uart, message)
}

test "a receiver doesn't vouch for a message that was overwritten in another's ring" {
  sim.allow_panics(1)
  expect tasks.isolated(() => confirm_with_another_receiver()) fails tasks.StopReport { .. }
}

fn use_another_uart(is_viewing: Bool) {
  var rig = synchronized_rig(), other = Simulator(8, quick)
  rig.receive_messages(["a"])
  if not is_viewing { rig.receiver.poll(edit other) }
  _ = rig.read_events_with((edit held) => if is_viewing { swap(edit held.uart, edit other) })
}

test "a UART whose ring has another size isn't read" {
  sim.allow_panics(1)
  is_viewing = each(true, false)
  expect tasks.isolated(() => use_another_uart(is_viewing)) fails tasks.StopReport { .. }
}

type BrokenUart { clock: List<Instant>, counter: Size = 0, memory: [u8; 4] = [0; 4] }

BrokenUart is Uart {
  fn ring(self) -> [u8] { @memory }
  fn position(edit self) -> Size { @counter }
  fn collect_notices(edit self) -> Notices { Notices {} }
  fn now(edit self) -> Instant { @clock.remove(0) }
}

fn poll_once(take uart: BrokenUart, config: Config = plain) {
  var receiver = Receiver(edit uart, config)
  receiver.poll(edit uart)
}

test "a clock that goes back, or a position outside the ring, isn't believed" {
  sim.allow_panics(3)
  expect poll_once(BrokenUart { clock: [5, 5, 5, 5], counter: 3 }) succeeds
  expect tasks.isolated(() => poll_once(BrokenUart {
    clock: [5, 5, 5, 5],
    counter: 4,
  })) fails tasks.StopReport { .. }

  expect tasks.isolated(() => poll_once(BrokenUart {
    clock: [4, 6, 5, 7],
  })) fails tasks.StopReport { .. }

  expect tasks.isolated(() => poll_once(BrokenUart {
    clock: [4, 5, 7, 6],
  })) fails tasks.StopReport { .. }
}

test "a coarse clock may stand still, but can't go back by even part of a tick" {
  sim.allow_panics(1)
  coarse = Config { ..plain, timing: Timing { ..quick, clock_tick: 4 } }
  expect poll_once(BrokenUart { clock: [6, 6, 6, 6] }, coarse) succeeds
  backward = BrokenUart { clock: [4, 6, 5, 7] }
  expect tasks.isolated(() => poll_once(backward, coarse)) fails tasks.StopReport { .. }
}

fn search_with_clock(take clock: List<Instant>) {
  var uart = BrokenUart { clock }
  var receiver = Receiver(edit uart, Config { ..plain, delimiter: Delimiter { byte: 0 } })
  uart.counter = 1
  receiver.poll(edit uart)
}

test "a clock that goes back during a search isn't believed" {
  sim.allow_panics(1)
  expect search_with_clock([5, 5, 5, 5, 5]) succeeds
  expect tasks.isolated(() => search_with_clock([5, 5, 5, 5, 4])) fails tasks.StopReport { .. }
}
