// The rescue area. Messages leave it in the order they came, so it's a second ring, and none of its
// room is lost to gaps.

import ./view { View, view_of }

pub type RescueArea { memory: List<u8>, front: Size = 0, used: Size = 0 }
  where front <= memory.size and used <= memory.size

// The bytes of all the copies that were kept and haven't been released, oldest first.
pub spec fn RescueArea.kept(self) -> [u8] { @from_front()[..@used] }

// The bytes in the free room, where a new copy waits to be kept.
pub spec fn RescueArea.spare(self) -> [u8] { @from_front()[@used..] }

spec fn RescueArea.from_front(self) -> [u8] {
  opaque

  claim result.size == @memory.size
  claim every distance in 0..@memory.size { result[distance] == @memory[@offset(distance)] }

  @memory[@front..] + @memory[..@front]
}

pub fn RescueArea.new(capacity: Size) -> RescueArea {
  claim result.kept().is_empty(), result.room() == capacity

  RescueArea { memory: List.filled(capacity, u8(0)) }
}

pub fn RescueArea.capacity(self) -> Size { @memory.size }
pub fn RescueArea.room(self) -> Size { @memory.size - @used }

// Copies a message into the free room, which stays free unless `keep_copy` is called.
pub fn RescueArea.copy_in(edit self, message: View) {
  require message.size() <= @room()
  claim @kept() == (old self).kept()
  claim message.bytes().is_prefix_of(@spare())

  @write(@used, message.first)
  @write(@used + message.first.size, message.second)
}

pub fn RescueArea.keep_copy(edit self, size: Size) {
  require size <= @room()
  claim @kept() == (old self).kept() + (old self).spare()[..size]

  @used += size
}

pub fn RescueArea.view_oldest(self, size: Size) -> View {
  require size <= @used
  claim result.bytes() == @kept()[..size]

  view_of(@memory, @front, size)
}

pub fn RescueArea.release_oldest(edit self, size: Size) {
  require size <= @used
  claim @kept() == (old self).kept()[size..]

  @front = @offset(size)
  @used -= size
}

pub fn RescueArea.clear(edit self) {
  claim @kept().is_empty(), @room() == @capacity()

  @used = 0
}

fn RescueArea.write(edit self, distance: Size, bytes: [u8]) {
  spec before = (old self).from_front()

  require distance + bytes.size <= @memory.size
  claim @from_front() == before[..distance] + bytes + before[distance + bytes.size..]

  offset = @offset(distance)
  first_size = min(bytes.size, @memory.size - offset)
  @memory[offset..offset + first_size].copy_from(bytes[..first_size])
  @memory[..bytes.size - first_size].copy_from(bytes[first_size..])
}

// The index of the byte that's `distance` from the front.
fn RescueArea.offset(self, distance: Size) -> Size {
  require distance <= @memory.size

  offset = @front + distance
  if offset < @memory.size { offset } else { offset - @memory.size }
}
