// Looks for delimiters, in bytes that the hardware may be overwriting.

// The first `others` bytes aren't delimiters, and the rest of the `size` bytes are.
pub data Stretch { others: Size, size: Size } where others <= size

// Reads as far as the end of the first run of delimiters, or all the bytes if there's none.
pub fn first_stretch(bytes: [u8], delimiter: u8) -> Stretch {
  claim min(bytes.size, 1) <= result.size <= bytes.size
  claim every n in 0..result.size { (bytes[n] == delimiter) == (n >= result.others) }

  others = bytes.find_or_end(delimiter)
  var size = min(others + 1, bytes.size)
  while size < bytes.size and bytes[size] == delimiter { size += 1 }
  Stretch { others, size }
}
