test first_stretch {
  "", ';'        => Stretch { others: 0, size: 0 }
  "abc", ';'     => Stretch { others: 3, size: 3 }
  "abc;", ';'    => Stretch { others: 3, size: 4 }
  "ab;;;c;", ';' => Stretch { others: 2, size: 5 }
  ";;a;", ';'    => Stretch { others: 0, size: 2 }
}

test "any byte can be the delimiter" {
  delimiter = u8(each(0..256))
  bytes = [delimiter +% 1, delimiter -% 1, delimiter, ~delimiter]
  expect first_stretch(bytes, delimiter) == Stretch { others: 2, size: 3 }
}
