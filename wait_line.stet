// The waiting tasks, in the order in which they began to wait.
//
// It's a doubly linked list of blocks of task slots. A task joins at the back, and leaves from
// anywhere by clearing its bit, so both take constant time. The front is always the task that has
// waited longest, and those behind it can be seen without visiting each in turn.

import ./growth { push_smoothly }

// A block's `live` has a bit for each of its slots.
pub const block_size = 32

const all_bits: u32 = 0xffff_ffff

// A slot's bit is set until its task leaves, so also before one has come. A block is removed when
// its last bit is cleared, which never happens to the back one, since that always has room.
type Links { live: u32 = all_bits, previous: u32 = 0, next: u32 = 0 }

pub type Offset = u8 where it < block_size

// Where a task is in the line. It doesn't change while the task waits.
pub data Place { block: u32, offset: Offset }

// A position in the line: a block, and a bit for each of its slots that's still to be passed.
type Cursor { block: u32 = 0, ahead: u32 = all_bits }

pub type WaitLine {
  links: List<Links> = [Links {}],
  slots: List<[u32; block_size]> = [[0; block_size]],
  front: u32 = 0,

  // Where the next task goes.
  back: Place = Place { block: 0, offset: 0 },
  cursor: Cursor = Cursor {},
  spare_blocks: List<u32> = [],
  pub readonly size: Int = 0,
}

pub fn WaitLine.new() -> WaitLine { WaitLine {} }

pub inline fn WaitLine.first(self) -> u32? {
  if @size == 0 { none } else { @slots[@front][@links[@front].live.trailing_zeros()] }
}

// Adds a slot at the back.
pub inline fn WaitLine.push(edit self, slot: u32) -> Place {
  place = @back
  @slots[place.block][place.offset] = slot
  @size += 1
  if place.offset < block_size - 1 { @back.offset = place.offset + 1 } else { @add_block() }

  place
}

// Removes a task that's in the line.
pub inline fn WaitLine.remove(edit self, place: Place) {
  live = @links[place.block].live & ~(u32(1) << place.offset)
  @links[place.block].live = live
  @size -= 1
  if live == 0 { @remove_block(place.block) }
}

// Removes the task at the front. Now and then `foresee` is given the slots of tasks that are
// further back, so that it can prefetch them.
pub inline fn WaitLine.pop_first(edit self, foresee: fn(u32)) -> u32? {
  if @size == 0 { return none }

  block = @front
  live = @links[block].live
  slot = @slots[block][live.trailing_zeros()]
  rest = live & (live - 1)
  @links[block].live = rest
  @size -= 1
  if rest == 0 {
    @remove_block(block)
    @look_ahead(@front, foresee)
  }

  slot
}

// Puts the cursor before the first task. It keeps its position as tasks join and leave.
pub fn WaitLine.rewind(edit self) { @cursor = Cursor { block: @front } }

// Moves the cursor past the next task, which has to exist, and returns its slot. `foresee` is as in
// `pop_first`.
pub inline fn WaitLine.step(edit self, foresee: fn(u32)) -> u32 {
  var block = @cursor.block
  var ahead = @cursor.ahead & @links[block].live
  if ahead == 0 {
    block = @links[block].next
    ahead = @links[block].live
    @cursor.block = block
    @look_ahead(block, foresee)
  }

  @cursor.ahead = ahead & (ahead - 1)
  @slots[block][ahead.trailing_zeros()]
}

// Visits the slots of the second block behind this one.
fn WaitLine.look_ahead(self, block: u32, visit: fn(u32)) {
  next = @links[block].next
  if block == @back.block or next == @back.block { return }

  later = @links[next].next
  @slots.prefetch(@links[later].next)
  slots = @slots[later]
  var live = @links[later].live
  while live != 0 {
    visit(slots[live.trailing_zeros()])
    live &= live - 1
  }
}

fn WaitLine.add_block(edit self) {
  block = @spare_blocks.pop() else u32(@links.size)
  if block == @links.size {
    push_smoothly(edit @links, Links {}, item_bytes: 12)
    push_smoothly(edit @slots, [0; block_size], item_bytes: 4 * block_size)
  }

  @links[block] = Links { previous: @back.block }
  @links[@back.block].next = block
  @back = Place { block, offset: 0 }
}

fn WaitLine.remove_block(edit self, block: u32) {
  Links { previous, next, .. } = @links[block]
  if block == @front { @front = next } else { @links[previous].next = next }
  @links[next].previous = previous
  if block == @cursor.block { @cursor = Cursor { block: next } }
  @spare_blocks.push(block)
}
