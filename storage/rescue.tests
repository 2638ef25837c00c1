type Piece = List<u8> where it.size <= 4
type Step = keep(Piece, Piece) | abandon(Piece) | release | clear

test "the rescue area agrees with a list of messages" (steps: List<Step>) {
  capacity = each(0, 1, 11)
  var area = RescueArea(capacity), model = List<List<u8>>()
  for step in steps {
    match step {
      :keep(first, second) => if first.size + second.size <= area.room() {
        area.copy_in(View { first, second })
        area.keep_copy(first.size + second.size)
        model.push(first + second)
      }
      :abandon(first) => if first.size <= area.room() { area.copy_in(View { first, second: [] }) }
      :release => if not model.is_empty() { area.release_oldest(model.remove(0).size) }
      :clear => {
        area.clear()
        model.clear()
      }
    }

    expect area.room() == capacity - model.sum(message => message.size)
    if model.first() is some(oldest) { expect area.view_oldest(oldest.size).to_list() == oldest }
  }
}
