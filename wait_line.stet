// The waiting tasks, in the order in which they began to wait.
//
// It's a doubly linked list of blocks of task slots. A task joins at the back, and leaves from
// anywhere by clearing its bit, so both take constant time. The front is always the task that has
// waited longest, and those behind it can be seen without visiting each in turn.

import ./blocks { Blocks, all_bits }
import ./growth { push_smoothly }

// A block's `live` has a bit for each of its slots, which is set until the slot's task leaves, so
// also before one has come. A block is removed when its last bit is cleared, which never happens to
// the back one, since that always has room.
pub const block_size = 32

pub type Offset = u8 where it < block_size

// Where a task is in the line. It doesn't change while the task waits.
pub data Place { block: u32, offset: Offset }

// A position in the line: a block, and a bit for each of its slots that's still to be passed.
type Cursor { block: u32 = 0, ahead: u32 = all_bits }

pub type WaitLine {
  blocks: Blocks = Blocks(),
  slots: List<[u32; block_size]> = [[0; block_size]],

  // How many of the back block's slots have been used.
  filled: Offset = 0,
  cursor: Cursor = Cursor {},
  pub readonly size: Int = 0,
}

pub fn WaitLine.new() -> WaitLine { WaitLine {} }

pub inline fn WaitLine.first(self) -> u32? {
  if @size == 0 {
    none
  } else {
    @slots[@blocks.front][@blocks.links[@blocks.front].live.trailing_zeros()]
  }
}

// Adds a slot at the back.
pub inline fn WaitLine.push(edit self, slot: u32) -> Place {
  place = Place { block: @blocks.back, offset: @filled }
  @slots[place.block][place.offset] = slot
  @size += 1
  if place.offset < block_size - 1 { @filled = place.offset + 1 } else { @add_block() }

  place
}

// Removes a task that's in the line.
pub inline fn WaitLine.remove(edit self, place: Place) {
  live = @blocks.links[place.block].live & ~(u32(1) << place.offset)
  @blocks.set_live(place.block, live)
  @size -= 1
  if live == 0 { @remove_block(place.block) }
}

// Removes the task at the front. Now and then `foresee` is given the slots of tasks that are
// further back, so that it can prefetch them.
pub inline fn WaitLine.pop_first(edit self, foresee: fn(u32)) -> u32? {
  if @size == 0 { return none }

  block = @blocks.front
  live = @blocks.links[block].live
  slot = @slots[block][live.trailing_zeros()]
  rest = live & (live - 1)
  @blocks.set_live(block, rest)
  @size -= 1
  if rest == 0 {
    @remove_block(block)
    @look_ahead(@blocks.front, foresee)
  }

  slot
}

// Puts the cursor before the first task. It keeps its position as tasks join and leave.
pub fn WaitLine.rewind(edit self) { @cursor = Cursor { block: @blocks.front } }

// Moves the cursor past the next task, which has to exist, and returns its slot. `foresee` is as in
// `pop_first`.
pub inline fn WaitLine.step(edit self, foresee: fn(u32)) -> u32 {
  var block = @cursor.block
  var ahead = @cursor.ahead & @blocks.links[block].live
  if ahead == 0 {
    block = @blocks.links[block].next
    ahead = @blocks.links[block].live
    @cursor.block = block
    @look_ahead(block, foresee)
  }

  @cursor.ahead = ahead & (ahead - 1)
  @slots[block][ahead.trailing_zeros()]
}

// Visits the slots of the second block behind this one.
fn WaitLine.look_ahead(self, block: u32, visit: fn(u32)) {
  next = @blocks.links[block].next
  if block == @blocks.back or next == @blocks.back { return }

  later = @blocks.links[next].next
  @slots.prefetch(@blocks.links[later].next)
  slots = @slots[later]
  var live = @blocks.links[later].live
  while live != 0 {
    visit(slots[live.trailing_zeros()])
    live &= live - 1
  }
}

fn WaitLine.add_block(edit self) {
  @blocks.add()
  if @blocks.back == @slots.size {
    push_smoothly(edit @slots, [0; block_size], item_bytes: 4 * block_size)
  }

  @filled = 0
}

fn WaitLine.remove_block(edit self, block: u32) {
  next = @blocks.remove(block)
  if block == @cursor.block { @cursor = Cursor { block: next } }
}
