// A simulated line and UART. Time passes only when it's told to, so a run repeats exactly.

pub module

must only panic explicitly
must terminate

import ./hardware { Instant, Nanos, Notices, Timing, Uart }

type Arrival { time: Instant, byte: u8 }
type NoticeKind = halfway | end | pause
type DueNotice { time: Instant, kind: NoticeKind }

pub type Simulator {
  timing: Timing,
  memory: List<u8>,
  pub readonly time: Instant = 0,
  pub readonly bytes_received: Size = 0,
  arrivals: Deque<Arrival> = Deque(),
  next_message_at: Instant = 0,
  pause_at: Instant? = none,
  notice_delay: Nanos,
  due: List<DueNotice> = [],
  raised: Notices = Notices {},
  stalls: Deque<Nanos> = Deque(),
} where memory.size >= 2
  // A receiver relies on this to rule out a lap.
  claim @notice_delay <= @timing.notice_delay

pub fn Simulator.new(ring_size: Size, timing: Timing) -> Simulator {
  require ring_size >= 2, 0 < timing.byte_time < timing.pause_time <= timing.message_gap

  Simulator { timing, memory: List.filled(ring_size, u8(0)), notice_delay: timing.notice_delay }
}

// Queues a message behind those already sent. It begins `delay` later than it could, and each byte
// after the first takes `slowdown` longer than it has to.
pub fn Simulator.send(edit self, message: [u8], delay: Nanos = 0, slowdown: Nanos = 0) {
  spacing = @timing.byte_time + slowdown
  if spacing >= @timing.pause_time { panic("bytes this far apart would be separate messages") }

  start = max(@time + @timing.byte_time, @next_message_at) + delay
  for index, byte in message {
    time = instant(start + i128(index) * spacing)
    @arrivals.push_back(Arrival { time, byte })
    @next_message_at = instant(time + @timing.message_gap)
  }
}

// Sets how late the notices of later events are. At first they're as late as the timing allows.
pub fn Simulator.set_notice_delay(edit self, delay: Nanos) {
  if delay > @timing.notice_delay { panic("the timing doesn't allow a notice to be this late") }
  @notice_delay = delay
}

// Holds the program up after each of its next few reads of the clock, the position or the notices,
// as an interrupt would.
pub fn Simulator.stall_reads(edit self, stalls: [Nanos]) {
  for stall in stalls { @stalls.push_back(stall) }
}

pub fn Simulator.wait(edit self, duration: Nanos) {
  until = @time + duration
  while @next_event_time() is some(time) and time <= until {
    decreases @work_left()

    @move_to(time)
  }

  @move_to(instant(until))
}

// Waits until a notice is raised. Returns false if there was none within the limit.
pub fn Simulator.wait_for_notice(edit self, limit: Nanos) -> Bool {
  until = @time + limit
  while @raised == Notices {} {
    decreases @work_left() + (if @time == until { 0 } else { 1 })

    if @time == until { return false }
    @move_to(instant(min(@next_event_time() else until, until)))
  }

  true
}

// Whether all that was sent has arrived, and all its notices have been raised.
pub fn Simulator.is_finished(self) -> Bool { @next_event_time() is none }

// Each event counts for more than all those that it can cause.
spec fn Simulator.work_left(self) -> Int {
  5 * @arrivals.size + (if @pause_at is none { 0 } else { 2 }) + @due.size
}

spec fn Simulator.has_event_at(self, time: Instant) -> Bool {
  @pause_at == time or @arrivals.first()?.time == time or @due.any(notice => notice.time == time)
}

fn Simulator.next_event_time(self) -> Instant? {
  claim if result is some(time) { @has_event_at(time) }

  var next = @pause_at
  if @arrivals.first() is some(arrival) { next = earlier(next, arrival.time) }
  for notice in @due { next = earlier(next, notice.time) }
  next
}

fn earlier(known: Instant?, time: Instant) -> Instant { min(known else time, time) }

fn instant(time: i128) -> Instant {
  Instant.of(time) else panic("the simulated clock has run past 146 years")
}

// Carries out the events at `time`. There mustn't be any before it.
fn Simulator.move_to(edit self, time: Instant) {
  claim @time == time, @work_left() <= (old self).work_left()
  claim if (old self).has_event_at(time) { @work_left() < (old self).work_left() }

  @time = time
  if @pause_at == time {
    @pause_at = none
    @schedule(:pause)
  }

  @receive()
  for notice in @due {
    if notice.time > time { continue }
    match notice.kind {
      :halfway => @raised.halfway = true
      :end => @raised.end = true
      :pause => @raised.pause = true
    }
  }

  @due.retain(notice => notice.time > time)
}

fn Simulator.receive(edit self) {
  Arrival { time, byte } = @arrivals.first() else return

  // As on real hardware, the memory changes before the counter does.
  if time - @time < @timing.byte_time { @memory[@counter()] = byte }
  if time > @time { return }

  _ = @arrivals.pop_front()
  @bytes_received = Size.of(@bytes_received + 1) else panic("the simulator has received 2^56 bytes")
  @pause_at = instant(time + @timing.pause_time)
  if @counter() == @memory.size / 2 { @schedule(:halfway) }
  if @counter() == 0 { @schedule(:end) }
}

fn Simulator.counter(self) -> Size { @bytes_received % @memory.size }

fn Simulator.schedule(edit self, kind: NoticeKind) {
  @due.push(DueNotice { time: instant(@time + @notice_delay), kind })
}

fn Simulator.stall(edit self) {
  if @stalls.pop_front() is some(duration) { @wait(duration) }
}

pub Simulator is Uart {
  fn ring(self) -> [u8] { @memory }

  fn position(edit self) -> Size {
    position = @counter()
    @stall()
    position
  }

  fn collect_notices(edit self) -> Notices {
    notices = replace(edit @raised, Notices {})
    @stall()
    notices
  }

  fn now(edit self) -> Instant {
    reading = if @timing.clock_tick == 0 { @time } else { @time - @time % @timing.clock_tick }
    @stall()
    reading
  }
}
