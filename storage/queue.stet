// A queue of fixed capacity. Unlike a Deque, it never allocates once it's made.

pub type Queue<T: Plain> { slots: List<T>, front: Size = 0, pub readonly size: Size = 0 }
  where front < slots.size and size <= slots.size

// The items, from the front to the back.
pub spec fn Queue.items(self) -> [T] {
  opaque

  claim result.size == @size
  claim every index in 0..@size { identical(result[index], @slots[@slot(index)]) }

  (@slots + @slots)[@front..@front + @size]
}

pub fn Queue.new(capacity: Size, filler: T) -> Queue<T> {
  require capacity > 0
  claim result.items().is_empty()

  Queue { slots: List.filled(capacity, filler) }
}

pub fn Queue.is_full(self) -> Bool { @size == @slots.size }

pub fn Queue.at(self, index: Size) -> read T {
  require index < @size
  claim identical(result, @items()[index])

  @slots[@slot(index)]
}

pub fn Queue.set(edit self, index: Size, item: T) {
  require index < @size
  claim identical(@items(), (old self).items().with_item_at(index, item))

  @slots[@slot(index)] = item
}

pub fn Queue.push(edit self, item: T) {
  require not @is_full()
  claim identical(@items(), (old self).items() + [item])

  @size += 1
  @set(@size - 1, item)
}

// Moves the items in front of it up, so this is quickest near the front.
pub fn Queue.remove(edit self, index: Size) -> T {
  require index < @size
  claim identical(result, (old self).items()[index])
  claim identical(@items(), (old self).items().without(index))

  item = @at(index)
  for earlier in reverse 0..index {
    invariant every n in 0..@size {
      identical(@items()[n], (old self).items()[if earlier < n <= index { n - 1 } else { n }])
    }

    @set(earlier + 1, @at(earlier))
  }

  @front = if @front + 1 < @slots.size { @front + 1 } else { 0 }
  @size -= 1
  item
}

pub fn Queue.clear(edit self) {
  claim @items().is_empty()

  @size = 0
}

fn Queue.slot(self, index: Size) -> Size {
  require index < @size

  slot = @front + index
  if slot < @slots.size { slot } else { slot - @slots.size }
}
