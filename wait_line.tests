import random

fn WaitLine.list(take self) -> List<u32> {
  @rewind()
  List.filled_by(@size, _ => @step(_ => {}))
}

// Each slot joins the line if it's outside, and otherwise leaves. After every third one, the cursor
// steps or rewinds, or the first task leaves.
fn expect_agreement(slots: [u32]) {
  var line = WaitLine(), places = Map<u32, Place>()
  var model = List<u32>(), passed = 0, peak = 0, arrivals = List<u32>()
  for index, slot in slots {
    if model.find(slot) is some(at) {
      line.remove(places[slot])
      expect line.arrivals_before(places[slot]) == arrivals.find_last_where(other => other == slot)
      model.remove(at)
      if at < passed { passed -= 1 }
    } else {
      places[slot] = line.push(slot)
      model.push(slot)
      arrivals.push(slot)
    }

    peak = max(peak, model.size)
    if index % 150 == 149 {
      line.rewind()
      passed = 0
    } else if index % 12 == 11 {
      expect line.pop_first(_ => {}) == model.first()
      if not model.is_empty() { model.remove(0) }
      passed = max(passed - 1, 0)
    } else if index % 3 == 2 and passed < model.size {
      expect line.step(_ => {}) == model[passed]
      passed += 1
    }

    expect (copy line).list() == model and line.first() == model.first()
    expect line.arrivals() == arrivals.size
  }

  // Empty blocks are used again, so the line's memory doesn't grow with time.
  expect line.blocks.links.size <= peak + 1
}

type FewSlots = u32 where it < 5

test "the line agrees with a plain list" (slots: List<FewSlots>) {
  expect_agreement(slots.map(slot => u32(slot)))
}

test "a line of several blocks agrees with a plain list" (seed: Int) {
  var rng = random.new(seed)
  slot_count = 1 + rng.below(150)

  // Low slots come up most often, so that some tasks are left far behind.
  expect_agreement(List.filled_by(400, _ => u32(rng.below(1 + rng.below(slot_count)))))
}
