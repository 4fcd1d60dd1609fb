// The waiting tasks, in the order in which they began to wait.
//
// It's a doubly linked list of blocks of task slots. A task joins at the back, and leaves from
// anywhere by clearing its bit, so both take constant time. The front is always the task that has
// waited longest, and those behind it can be seen without visiting each in turn.

import hint

// A block's `live` has a bit for each of its slots.
const block_size = 32

// Block 0 holds no task and closes the ring, so that neither end of the line is a special case.
// Every other block in the ring holds at least one.
type Links { live: u32 = 0, previous: u32 = 0, next: u32 = 0 }

pub type Offset = u8 where it < block_size

// Where a task is in the line. It doesn't change while the task waits.
pub data Place { block: u32, offset: Offset }

pub type WaitLine {
  links: List<Links> = [Links {}],
  slots: List<[u32; block_size]> = [[0; block_size]],

  // How many of the last block's slots have been used.
  last_used: Size = block_size,

  // The blocks that are outside the ring, linked by `next` and ended by 0.
  spare: u32 = 0,
  pub readonly size: Size = 0,
}

pub fn WaitLine.new() -> WaitLine { WaitLine {} }

pub inline fn WaitLine.first(self) -> Place? { @first_in(@links[0].next) }

pub inline fn WaitLine.slot_at(self, place: Place) -> u32 { @slots[place.block][place.offset] }

// Returns the place behind one that's in the line.
pub inline fn WaitLine.after(self, place: Place) -> Place? {
  links = @links[place.block]
  later = links.live & (u32(0xffff_fffe) <<% place.offset)
  if later == 0 { return @first_in(links.next) }
  Place { block: place.block, offset: Offset(later.trailing_zeros()) }
}

// Adds a slot at the back.
pub inline fn WaitLine.push(edit self, slot: u32) -> Place {
  if @last_used >= block_size { @add_block() }
  place = Place { block: @links[0].previous, offset: Offset(@last_used) }
  @last_used += 1
  @size += 1
  @links[place.block].live |= u32(1) << place.offset
  @slots[place.block][place.offset] = slot
  place
}

// Removes a task that's in the line.
pub inline fn WaitLine.remove(edit self, place: Place) {
  live = @links[place.block].live & ~(u32(1) << place.offset)
  @links[place.block].live = live
  @size -= 1
  if live == 0 { @remove_block(place.block) }
}

// Removes the task at the front. `foresee` is given slots that are further back, as by
// `look_ahead`.
pub inline fn WaitLine.pop_first(edit self, foresee: fn(u32)) -> u32? {
  block = @links[0].next
  live = @links[block].live
  if live == 0 { return none }

  slot = @slots[block][live.trailing_zeros()]
  rest = live & (live - 1)
  @links[block].live = rest
  @size -= 1
  if rest == 0 {
    @remove_block(block)
    @look_ahead(@links[0].next, foresee)
  }

  slot
}

// Visits the slots of the second block behind this one, so that a caller that's going down the line
// can prefetch their tasks.
pub inline fn WaitLine.look_ahead(self, block: u32, visit: fn(u32)) {
  ahead = @links[@links[block].next].next
  @slots.prefetch(@links[ahead].next)
  var live = @links[ahead].live
  while live != 0 {
    visit(@slots[ahead][live.trailing_zeros()])
    live &= live - 1
  }
}

inline fn WaitLine.first_in(self, block: u32) -> Place? {
  live = @links[block].live
  if live == 0 { none } else { Place { block, offset: Offset(live.trailing_zeros()) } }
}

fn WaitLine.add_block(edit self) {
  hint.no_inline()
  if @spare == 0 {
    @spare = u32(@links.size)
    @links.push(Links {})
    @slots.push([0; block_size])
  }

  block = @spare
  last = @links[0].previous
  @spare = @links[block].next
  @links[block] = Links { previous: last }
  @links[last].next = block
  @links[0].previous = block
  @last_used = 0
}

fn WaitLine.remove_block(edit self, block: u32) {
  hint.no_inline()
  Links { previous, next, .. } = @links[block]
  @links[previous].next = next
  @links[next].previous = previous
  @links[block].next = @spare
  @spare = block
  if next == 0 { @last_used = block_size }
}
