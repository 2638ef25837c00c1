fn Backlog.receive(edit self, size: Size) -> Span {
  start = @written
  @advance(size)
  @add_message(start, @written, :one_message, proof_only(start))
  Span { start, size }
}

test "a message survives until the position reaches its first byte" {
  later_bytes = each(4, 5)
  var backlog = Backlog(8, 6, 2, 0)
  span = backlog.receive(3)
  expect backlog.view("c.....ab", span).to_list() == "abc".bytes
  backlog.advance(later_bytes)
  expect backlog.release(span) == (later_bytes == 4)
  expect backlog.take_loss() == if later_bytes == 4 { none } else { Loss { overrun: true } }
  expect backlog.oldest() is none
}

test "a loss is reported once, after the messages that came before it" {
  var backlog = Backlog(8, 0, 1, 0)
  span = backlog.receive(1)
  _ = backlog.receive(1)
  expect backlog.take_loss() is none
  expect backlog.release(span)
  expect backlog.take_loss() == Loss { queue_full: true }
  expect backlog.take_loss() is none
}

test "an overrun message gives up its place, and passes on the loss before it" {
  var backlog = Backlog(8, 0, 1, 0)
  backlog.add_loss(Loss { possible_lap: true })
  overrun = backlog.receive(4)
  newer = backlog.receive(4)
  expect not backlog.release(overrun)
  expect "{try backlog.take_loss()}" == "a lap may have been missed, and the ring was overrun"
  expect backlog.release(newer)
}

test "a discard leaves one loss, with the reasons of all those that it covers" {
  later_bytes = each(4, 5)
  var backlog = Backlog(8, 0, 2, 0)
  _ = backlog.receive(1)
  backlog.add_loss(Loss { possible_lap: true })
  _ = backlog.receive(1)
  _ = backlog.receive(1)
  backlog.advance(later_bytes)
  backlog.discard()
  expect backlog.oldest() is none
  expect backlog.take_loss()
    == Loss { possible_lap: true, overrun: later_bytes == 5, queue_full: true, discarded: true }

  backlog.discard()
  expect backlog.take_loss() is none
}
