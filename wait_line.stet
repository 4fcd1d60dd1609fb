// The waiting tasks, in the order in which they began to wait.
//
// It's a doubly linked list of task slots, so a task can join at the back or leave from anywhere in
// constant time. The front is always the task that has waited longest.

// Slot n's links are at position n + 1. Position 0 closes the ring, so that neither end of the line
// is a special case.
type Links { previous: u32 = 0, next: u32 = 0 }

pub const max_slots = 0xffff_ffff

pub type WaitLine { links: List<Links>, pub readonly size: Size }

pub fn WaitLine.new() -> WaitLine { WaitLine { links: [Links {}], size: 0 } }

// Makes room for the next slot, which starts outside the line.
pub fn WaitLine.add_slot(edit self) { @links.push(Links {}) }

pub fn WaitLine.first(self) -> u32? { slot_at(@links[0].next) }

// Returns the slot behind one that's in the line.
pub fn WaitLine.after(self, slot: u32) -> u32? { slot_at(@links[slot + 1].next) }

// Adds a slot that isn't in the line.
pub fn WaitLine.push(edit self, slot: u32) {
  position = slot + 1
  last = @links[0].previous
  @links[position] = Links { previous: last, next: 0 }
  @links[last].next = position
  @links[0].previous = position
  @size += 1
}

// Removes a slot that's in the line.
pub fn WaitLine.remove(edit self, slot: u32) {
  Links { previous, next } = @links[slot + 1]
  @links[previous].next = next
  @links[next].previous = previous
  @size -= 1
}

fn slot_at(position: u32) -> u32? {
  if position == 0 { none } else { position - 1 }
}
