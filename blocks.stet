// The wait line's blocks, as a doubly linked list. A block joins at the back, and leaves from
// anywhere else, so the list is never empty.

import ./bits { all_bits }
import ./growth { push_smoothly }

// `live` is for the line to use. It's here so that one fetch gets all that's known of a block.
pub data Links { live: u32 = all_bits, previous: u32 = 0, next: u32 = 0 }

// Ranks give the blocks' order, and only exist in proofs. A new block's is higher than any other.
spec data Rank { is_listed: Bool, value: Int }

pub type Blocks {
  pub readonly links: List<Links> = [Links {}],
  pub readonly front: u32 = 0,
  pub readonly back: u32 = 0,
  spare: List<u32> = [],
  ranks: ProofOnly<List<Rank>> = proof_only([Rank { is_listed: true, value: 0 }]),
}
  claim @ranks.size == @links.size
  claim @has(@front) and @has(@back)
  claim every block: u32 {
    if @has(block) { @rank(@front) <= @rank(block) <= @rank(@back) }
  }
  claim every a: u32 {
    every b: u32 {
      if @has(a) and @has(b) and @rank(a) == @rank(b) { a == b }
    }
  }
  // Each block is linked to the one with the next rank, and that one is linked back.
  claim every block: u32 {
    if @has(block) and block != @back {
      next = @links[block].next
      @has(next) and @rank(block) < @rank(next) and @links[next].previous == block
    }
  }
  claim every a: u32 {
    every b: u32 {
      if @has(a) and @has(b) and @rank(a) < @rank(b) { @rank(@links[a].next) <= @rank(b) }
    }
  }
  claim every block: u32 {
    if @has(block) and block != @front {
      previous = @links[block].previous
      @has(previous) and previous != @back and @links[previous].next == block
    }
  }
  // A new block never overwrites one that's in use.
  claim every block in @spare { block < @links.size and not @has(block) }
  claim every j in 0..@spare.size {
    every i in 0..j { @spare[i] != @spare[j] }
  }

pub spec fn Blocks.has(self, block: u32) -> Bool { block < @ranks.size and @ranks[block].is_listed }

pub spec fn Blocks.rank(self, block: u32) -> Int {
  if block < @ranks.size { @ranks[block].value } else { 0 }
}

// Whether the block is as it was in `before`, apart from its links.
pub spec fn Blocks.keeps(self, before: Blocks, block: u32) -> Bool {
  @has(block) == before.has(block)
    and if @has(block) {
      @rank(block) == before.rank(block) and @links[block].live == before.links[block].live
    }
}

pub fn Blocks.new() -> Blocks {
  claim result.links == [Links {}] and result.back == 0

  Blocks {}
}

pub inline fn Blocks.set_live(edit self, block: u32, live: u32) { @links[block].live = live }

// Adds a block at the back, with all of its bits set.
pub inline fn Blocks.add(edit self) {
  claim not (old self).has(@back) and @rank(@back) > @rank(old @back)
  claim @links[@back].live == all_bits and @front == old @front
  claim every other: u32 { other == @back or @keeps(old self, other) }
  claim @links.size == max(old @links.size, @back + 1) and @back <= old @links.size

  block = @spare.pop() else u32(@links.size)
  spec rank = Rank { is_listed: true, value: @ranks[@back].value + 1 }
  @ranks = proof_only(
    if block == @ranks.size { @ranks + [rank] } else { @ranks.with_item_at(block, rank) }
  )
  if block == @links.size { push_smoothly(edit @links, Links {}, item_bytes: 12) }
  @links[block] = Links { previous: @back }
  @links[@back].next = block
  @back = block
}

// Removes a block, and returns the one that came after it.
pub inline fn Blocks.remove(edit self, block: u32) -> u32 {
  proved require @has(block) and block != @back
  claim not @has(block) and result == (old @links)[block].next
  claim every other: u32 { other == block or @keeps(old self, other) }
  claim @links.size == old @links.size and @back == old @back

  Links { previous, next, .. } = @links[block]
  if block == @front { @front = next } else { @links[previous].next = next }
  @links[next].previous = previous
  @spare.push(block)
  @ranks = proof_only(@ranks.with_item_at(block, Rank { ..@ranks[block], is_listed: false }))
  next
}
