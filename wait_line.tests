const slot_count = 5

type Slot = u32 where it < slot_count

fn WaitLine.list(self) -> List<u32> {
  var slots = List<u32>(), cursor = @first()
  while cursor is some(slot) {
    slots.push(slot)
    cursor = @after(slot)
  }

  slots
}

// Each slot joins the line if it's outside, and otherwise leaves.
test "the line agrees with a plain list" (slots: List<Slot>) {
  var line = WaitLine(), model = List<u32>()
  for _ in 0..slot_count { line.add_slot() }
  for slot in slots {
    if model.find(slot) is some(at) {
      line.remove(slot)
      model.remove(at)
    } else {
      line.push(slot)
      model.push(slot)
    }

    expect line.list() == model and line.size == model.size
  }
}
