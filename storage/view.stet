// Bytes in circular memory, borrowed where they lie.

// The second piece is empty unless the bytes wrap around the end of the memory.
pub data View { first: [u8], second: [u8] }

pub spec fn View.bytes(self) -> [u8] { @first + @second }

pub fn view_of(memory: [u8], offset: Size, size: Size) -> View {
  require offset <= memory.size, size <= memory.size
  claim result.bytes() == (memory + memory)[offset..offset + size]

  first_size = min(size, memory.size - offset)
  View { first: memory[offset..offset + first_size], second: memory[..size - first_size] }
}

pub fn View.size(self) -> Int { @first.size + @second.size }

pub fn View.at(self, index: Int) -> u8 {
  require 0 <= index < @size()
  claim result == @bytes()[index]

  if index < @first.size { @first[index] } else { @second[index - @first.size] }
}

pub fn View.to_list(self) -> List<u8> {
  claim result == @bytes()

  concat([@first, @second])
}
