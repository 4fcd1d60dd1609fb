import random

fn WaitLine.list(self) -> List<u32> {
  var slots = List<u32>(), cursor = @first()
  while cursor is some(place) {
    slots.push(@slot_at(place))
    cursor = @after(place)
  }

  slots
}

// Each slot joins the line if it's outside, and otherwise leaves.
fn expect_agreement(slots: [u32]) {
  var line = WaitLine(), model = List<u32>(), places = Map<u32, Place>(), peak = 0
  for slot in slots {
    if model.find(slot) is some(at) {
      line.remove(places[slot])
      model.remove(at)
    } else {
      places[slot] = line.push(slot)
      model.push(slot)
    }

    expect line.list() == model and line.size == model.size
    peak = max(peak, model.size)
  }

  // Empty blocks are used again, so the line's memory doesn't grow with time.
  expect line.links.size <= peak + 1
}

type FewSlots = u32 where it < 5

test "the line agrees with a plain list" (slots: List<FewSlots>) {
  expect_agreement(slots.map(slot => u32(slot)))
}

test "a line of several blocks agrees with a plain list" (seed: Int) {
  var rng = random.new(seed)
  slot_count = 1 + rng.below(150)

  // Low slots come up most often, so that some tasks are left far behind.
  expect_agreement(List.filled_by(400, _ => u32(rng.below(1 + rng.below(slot_count)))))
}
