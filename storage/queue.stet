// A queue of fixed capacity. Unlike a Deque, it never allocates once it's made.

pub type Queue<T: Plain> { slots: List<T>, front: Size = 0, pub readonly size: Size = 0 }
  where front < slots.size and size <= slots.size

pub fn Queue.new(capacity: Size, filler: T) -> Queue<T> {
  require capacity > 0

  Queue { slots: List.filled(capacity, filler) }
}

pub fn Queue.is_full(self) -> Bool { @size == @slots.size }

pub fn Queue.at(self, index: Size) -> edit T {
  require index < @size

  slot = @front + index
  @slots[if slot < @slots.size { slot } else { slot - @slots.size }]
}

pub fn Queue.push(edit self, item: T) {
  require not @is_full()

  @size += 1
  @at(@size - 1) = item
}

// Moves the items in front of it up, so this is quickest near the front.
pub fn Queue.remove(edit self, index: Size) -> T {
  require index < @size

  item = @at(index)
  for earlier in reverse 0..index { @at(earlier + 1) = @at(earlier) }
  @front = if @front + 1 < @slots.size { @front + 1 } else { 0 }
  @size -= 1
  item
}
