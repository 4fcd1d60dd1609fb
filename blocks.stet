// The wait line's blocks, as a doubly linked list. A block joins at the back, and leaves from
// anywhere else, so the list is never empty.

import ./bits { all_bits }
import ./growth { Measured, push_smoothly }

// `live` is for the line to use. It's here so that one fetch gets all that's known of a block.
// `rank` counts the blocks that were added before this one, so it gives their order.
pub data Links { live: u32 = all_bits, previous: u32 = 0, next: u32 = 0, rank: Int = 0 }

Links is Measured { byte_size = 24 }

pub type Blocks {
  pub readonly links: List<Links> = [Links {}],
  pub readonly front: u32 = 0,
  pub readonly back: u32 = 0,
  spare: List<u32> = [],
  is_listed: ProofOnly<List<Bool>> = proof_only([true]),
}
  claim @is_listed.size == @links.size
  claim @has(@front) and @has(@back)
  claim every block: u32 {
    if @has(block) { @rank(@front) <= @rank(block) <= @rank(@back) }
  }
  claim every a: u32 {
    every b: u32 {
      if @has(a) and @has(b) and @rank(a) == @rank(b) { a == b }
    }
  }
  // Each block is linked to the one with the next rank, and that one is linked back.
  claim every block: u32 {
    if @has(block) and block != @back {
      next = @links[block].next
      @has(next) and @rank(block) < @rank(next) and @links[next].previous == block
    }
  }
  claim every a: u32 {
    every b: u32 {
      if @has(a) and @has(b) and @rank(a) < @rank(b) { @rank(@links[a].next) <= @rank(b) }
    }
  }
  claim every block: u32 {
    if @has(block) and block != @front {
      previous = @links[block].previous
      @has(previous) and previous != @back and @links[previous].next == block
    }
  }
  // A new block never overwrites one that's in use.
  claim every block in @spare { block < @links.size and not @has(block) }
  claim every j in 0..@spare.size {
    every i in 0..j { @spare[i] != @spare[j] }
  }

pub spec fn Blocks.has(self, block: u32) -> Bool { block < @is_listed.size and @is_listed[block] }

pub spec fn Blocks.rank(self, block: u32) -> Int {
  if block < @links.size { @links[block].rank } else { 0 }
}

// Whether the block is as it was in `before`, apart from its links.
pub spec fn Blocks.keeps(self, before: Blocks, block: u32) -> Bool {
  @has(block) == before.has(block)
    and if @has(block) {
      @rank(block) == before.rank(block) and @links[block].live == before.links[block].live
    }
}

pub fn Blocks.new() -> Blocks {
  claim result.links == [Links {}] and result.back == 0

  Blocks {}
}

pub inline fn Blocks.set_live(edit self, block: u32, live: u32) { @links[block].live = live }

// Adds a block at the back, with all of its bits set.
pub inline fn Blocks.add(edit self) {
  claim not (old self).has(@back) and @rank(@back) == @rank(old @back) + 1
  claim @links[@back].live == all_bits and @front == old @front
  claim every other: u32 { other == @back or @keeps(old self, other) }
  claim @links.size == max(old @links.size, @back + 1) and @back <= old @links.size

  block = @spare.pop() else u32(@links.size)
  @is_listed = proof_only(
    if block == @is_listed.size {
      @is_listed + [true]
    } else {
      @is_listed.with_item_at(block, true)
    }
  )
  if block == @links.size { push_smoothly(edit @links, Links {}) }
  @links[block] = Links { previous: @back, rank: @links[@back].rank + 1 }
  @links[@back].next = block
  @back = block
}

// Removes a block, and returns the one that came after it.
pub inline fn Blocks.remove(edit self, block: u32) -> u32 {
  proved require @has(block) and block != @back
  claim not @has(block) and result == (old @links)[block].next
  claim every other: u32 { other == block or @keeps(old self, other) }
  claim @links.size == old @links.size and @back == old @back

  Links { previous, next, .. } = @links[block]
  if block == @front { @front = next } else { @links[previous].next = next }
  @links[next].previous = previous
  @spare.push(block)
  @is_listed = proof_only(@is_listed.with_item_at(block, false))
  next
}
