fn loss_of(reasons: Int) -> Loss {
  Loss {
    possible_lap: (reasons & 1) != 0,
    overrun: (reasons & 2) != 0,
    queue_full: (reasons & 4) != 0,
    joined_late: (reasons & 8) != 0,
    discarded: (reasons & 16) != 0,
  }
}

test "a combined loss has the reasons of both, and no others" {
  first = each(0..32)
  second = each(0..32)
  expect loss_of(first).combined_with(loss_of(second)) == loss_of(first | second)
}
