// The waiting tasks, in the order in which they began to wait.
//
// It's a doubly linked list of blocks of task slots. A task joins at the back, and leaves from
// anywhere by clearing its bit, so both take constant time. The front is always the task that has
// waited longest, and those behind it can be seen without visiting each in turn.
//
// Its claims say that it behaves as a plain list, `waiters`, which only exists in proofs.

import ./bits { all_bits, in_both, is_set, lowest, without, without_lowest }
import ./blocks { Blocks }
import ./growth { push_smoothly }

// A block's `live` has a bit for each of its slots, which is set until the slot's task leaves, so
// also before one has come. A block is removed when its last bit is cleared, which never happens to
// the back one, since that always has room.
pub const block_size = 32

pub type Offset = u8 where it < block_size

// Where a task is in the line. It doesn't change while the task waits.
pub data Place { block: u32, offset: Offset }
pub data Waiter { slot: u32, place: Place }

// A position in the line: a block, and a bit for each of its slots that's still to be passed.
type Cursor { block: u32 = 0, ahead: u32 = all_bits }

pub type WaitLine {
  blocks: Blocks = Blocks(),
  slots: List<[u32; block_size]> = [[0; block_size]],

  // How many of the back block's slots have been used.
  filled: Offset = 0,
  cursor: Cursor = Cursor {},
  pub readonly size: Int = 0,
  pub readonly waiters: ProofOnly<List<Waiter>> = proof_only([]),

  // How many of the waiters the cursor has passed.
  pub readonly passed: ProofOnly<Int> = proof_only(0),
}
  claim @size == @waiters.size and @slots.size == @blocks.links.size
  // The waiters are exactly the places that are in use, in order.
  claim every waiter in @waiters {
    @is_used(waiter.place) and @slots[waiter.place.block][waiter.place.offset] == waiter.slot
  }
  claim every place: Place {
    if @is_used(place) {
      any waiter in @waiters { waiter.place == place }
    }
  }
  claim every j in 0..@waiters.size {
    every i in 0..j { @is_before(@waiters[i].place, @waiters[j].place) }
  }
  // No block is empty, and the places that are still to be used are live and ahead of the cursor.
  claim every block: u32 {
    if @blocks.has(block) { @blocks.links[block].live != 0 }
  }
  claim every offset: Offset {
    if offset >= @filled {
      is_set(@blocks.links[@blocks.back].live, offset)
        and if @cursor.block == @blocks.back { is_set(@cursor.ahead, offset) }
    }
  }
  claim @blocks.has(@cursor.block) and 0 <= @passed <= @size
  claim every i, waiter in @waiters { @is_passed(waiter.place) == (i < @passed) }

spec fn WaitLine.is_used(self, place: Place) -> Bool {
  @blocks.has(place.block)
    and is_set(@blocks.links[place.block].live, place.offset)
    and (place.block != @blocks.back or place.offset < @filled)
}

spec fn WaitLine.is_before(self, a: Place, b: Place) -> Bool {
  if a.block == b.block {
    a.offset < b.offset
  } else {
    @blocks.rank(a.block) < @blocks.rank(b.block)
  }
}

spec fn WaitLine.is_passed(self, place: Place) -> Bool {
  if place.block == @cursor.block {
    not is_set(@cursor.ahead, place.offset)
  } else {
    @blocks.rank(place.block) < @blocks.rank(@cursor.block)
  }
}

// Where a place is among the waiters, if it's in use.
pub spec fn WaitLine.index_of(self, place: Place) -> Int {
  opaque

  claim if @is_used(place) {
    0 <= result < @waiters.size and @waiters[result].place == place
  }

  claim every i, waiter in @waiters {
    if waiter.place == place { result == i }
  }

  @waiters.find_where(waiter => waiter.place == place) else 0
}

pub fn WaitLine.new() -> WaitLine {
  claim result.waiters == []

  WaitLine {}
}

pub inline fn WaitLine.first(self) -> u32? {
  claim result == @waiters.first()?.slot

  if @size == 0 { return none }
  place = @first_place()
  @slots[place.block][place.offset]
}

inline fn WaitLine.first_place(self) -> Place {
  proved require @size > 0
  claim result == @waiters[0].place

  block = @blocks.front
  place = Place { block, offset: Offset(lowest(@blocks.links[block].live)) }

  // This place is some waiter's.
  prove @is_used(@waiters[0].place) and @is_used(place)

  // The first waiter's can't come before it.
  prove not @is_before(@waiters[0].place, place)
  place
}

// How many times a task has joined the line.
pub fn WaitLine.arrivals(self) -> Int {
  @arrivals_before(Place { block: @blocks.back, offset: @filled })
}

// How many of those came before the task at this place. If that task leaves, the answer is still
// right until the next `push`.
pub inline fn WaitLine.arrivals_before(self, place: Place) -> Int {
  @blocks.links[place.block].rank * block_size + place.offset
}

// Adds a slot at the back.
pub inline fn WaitLine.push(edit self, slot: u32) -> Place {
  claim @waiters == old @waiters + [Waiter { slot, place: result }] and @passed == old @passed

  place = Place { block: @blocks.back, offset: @filled }
  @slots[place.block][place.offset] = slot
  @size += 1
  @waiters = proof_only(@waiters + [Waiter { slot, place }])
  if place.offset < block_size - 1 {
    @filled = place.offset + 1
  } else {
    add_block(edit @blocks, edit @slots)
    @filled = 0
  }

  place
}

// Removes a task that's in the line.
pub inline fn WaitLine.remove(edit self, place: Place) {
  spec at = (old self).index_of(place)

  proved require @waiters.get(at)?.place == place
  claim @waiters == (old @waiters).without(at) and @passed == old @passed - Int(at < old @passed)

  live = without(@blocks.links[place.block].live, place.offset)
  prove @is_used(place)

  @blocks.set_live(place.block, live)
  @size -= 1
  if live == 0 { remove_block(edit @blocks, edit @cursor, place.block) }

  // Every other place is as it was, which takes a long search to find without these steps.
  spec before = old self
  prove every other: Place {
    @is_used(other) == (before.is_used(other) and other != place)
  }

  prove every other: Place {
    if @is_used(other) { @is_passed(other) == before.is_passed(other) }
  }

  prove every i, waiter in @waiters { i == at or @is_used(waiter.place) }
  @waiters = proof_only(@waiters.without(at))
  @passed = proof_only(@passed - Int(at < @passed))
}

// Removes the task at the front. Now and then `foresee` is given the slots of tasks that are
// further back, so that it can prefetch them.
pub inline fn WaitLine.pop_first(edit self, foresee: fn(u32)) -> u32? {
  claim result == (old @waiters).first()?.slot
  claim @waiters == if result is none { [] } else { (old @waiters).without(0) }
  claim @passed == max(old @passed - 1, 0)

  if @size == 0 { return none }

  place = @first_place()
  slot = @slots[place.block][place.offset]
  @remove(place)
  if @blocks.front != place.block { @look_ahead(@blocks.front, foresee) }
  slot
}

// Puts the cursor before the first task. It keeps its position as tasks join and leave.
pub fn WaitLine.rewind(edit self) {
  claim @waiters == old @waiters and @passed == 0

  @cursor = Cursor { block: @blocks.front }
  @passed = proof_only(0)
}

// Moves the cursor past the next task, and returns its slot. `foresee` is as in `pop_first`.
pub inline fn WaitLine.step(edit self, foresee: fn(u32)) -> u32 {
  proved require @passed < @size
  claim result == @waiters[old @passed].slot
  claim @waiters == old @waiters and @passed == old @passed + 1

  spec next = @waiters[@passed].place
  prove @is_used(next) and not @is_passed(next)
  var block = @cursor.block
  var ahead = in_both(@cursor.ahead, @blocks.links[block].live)
  prove if next.block == block { is_set(ahead, next.offset) }
  if ahead == 0 {
    block = @blocks.links[block].next
    ahead = @blocks.links[block].live
    @look_ahead(block, foresee)
  }

  // This place is still to be passed, and the next waiter's can't come before it.
  spec place = Place { block, offset: u8(lowest(ahead)) }
  prove @is_used(place) and not @is_passed(place)
  prove not @is_before(next, place)
  @cursor.block = block
  @cursor.ahead = without_lowest(ahead)
  @passed = proof_only(@passed + 1)
  @slots[block][lowest(ahead)]
}

// Visits the slots of the second block behind this one.
fn WaitLine.look_ahead(self, block: u32, visit: fn(u32)) {
  next = @blocks.links[block].next
  if block == @blocks.back or next == @blocks.back { return }

  later = @blocks.links[next].next
  @slots.prefetch(@blocks.links[later].next)
  slots = @slots[later]
  var live = @blocks.links[later].live
  while live != 0 {
    visit(slots[lowest(live)])
    live = without_lowest(live)
  }
}

fn add_block(edit blocks: Blocks, edit slots: List<[u32; block_size]>) {
  blocks.add()
  if blocks.back == slots.size { push_smoothly(edit slots, [0; block_size]) }
}

fn remove_block(edit blocks: Blocks, edit cursor: Cursor, block: u32) {
  proved require blocks.has(block) and block != blocks.back

  next = blocks.remove(block)
  if block == cursor.block { cursor = Cursor { block: next } }
}
