test "a view has the bytes that follow its offset, around the end" {
  offset = each(0..5)
  size = each(0..=5)
  view = view_of("abcde", offset, size)
  expected = "abcdeabcde".bytes[offset..offset + size]
  expect view.to_list() == expected
  expect List.filled_by(view.size(), index => view.at(index)) == expected
  expect view.second.is_empty() == (offset + size <= 5)
}
