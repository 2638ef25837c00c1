type Step = push(u8) | remove(u8) | clear

test "a Queue agrees with a plain list" (steps: List<Step>) {
  capacity = each(1, 4)
  var queue = Queue<u8>.new(capacity, 0), model = List<u8>()
  for step in steps {
    match step {
      :push(item) => if model.size < capacity {
        queue.push(item)
        model.push(item)
      }
      :remove(pick) => if not model.is_empty() {
        index = Int(pick) % model.size
        expect queue.remove(index) == model.remove(index)
      }
      :clear => {
        queue.clear()
        model.clear()
      }
    }

    expect List.filled_by(queue.size, index => queue.at(index)) == model
    expect queue.is_full() == (model.size == capacity)
  }
}
