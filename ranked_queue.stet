// A policy's tickets, with the lowest rank first. Equals are in the order of a TicketQueue.
//
// Most schedulers have few ranks, so each of the first ones to be seen gets a queue of its own,
// which is its lane. Any further ranks share a sorted map.

import sorted { SortedMap }
import ./scheduling { TaskId, Ticket }
import ./ticket_queue { TicketQueue, Turn }

const max_lanes = 64

type Lane { rank: Int, queue: TicketQueue }

pub type RankedQueue {
  // These are sorted by rank, and those before `first_busy` are empty.
  lanes: List<Lane> = [],
  first_busy: Size = 0,

  // For each value of a rank's low bits, where such a rank's lane was last found.
  guesses: [u8; max_lanes] = [0; max_lanes],
  others: SortedMap<(Int, Turn), TaskId> = SortedMap(),
}

pub fn RankedQueue.new() -> RankedQueue { RankedQueue {} }

pub inline fn RankedQueue.add(edit self, rank: Int, turn: Turn, task: TaskId) {
  if @lane_for(rank) is some(at) {
    @first_busy = min(@first_busy, at)
    @lanes[at].queue.add(turn, task)
  } else {
    _ = @others.put((rank, turn), task)
  }
}

pub fn RankedQueue.remove(edit self, rank: Int, turn: Turn) {
  if @lane_for(rank) is some(at) {
    @lanes[at].queue.remove(turn)
  } else {
    _ = @others.remove((rank, turn))
  }
}

pub inline fn RankedQueue.pop(edit self) -> Ticket? {
  while edit @lanes.get(@first_busy) is some(lane) {
    if not @others.is_empty() and @others.first() is some(other) and other.key.0 < lane.rank {
      break
    }

    if lane.queue.pop() is some(ticket) { return ticket }
    @first_busy += 1
  }

  first = try @others.pop_first()
  (_, turn) = first.key
  Ticket { number: turn.number, task: first.value }
}

pub inline fn RankedQueue.later_slot(self) -> u32? {
  (try @lanes.get(@first_busy)).queue.later_slot()
}

// Returns the position of a rank's lane, which is added if there's room.
inline fn RankedQueue.lane_for(edit self, rank: Int) -> Size? {
  guess = @guesses[rank & (max_lanes - 1)]
  if @lanes.get(guess) is some(lane) and lane.rank == rank { guess } else { @search_lanes(rank) }
}

fn RankedQueue.search_lanes(edit self, rank: Int) -> Size? {
  at = @lanes.partition_point(lane => lane.rank < rank)
  if @lanes.get(at)?.rank != rank {
    if @lanes.size == max_lanes { return none }
    @lanes.insert(at, Lane { rank, queue: TicketQueue() })
    @first_busy = min(@first_busy, at)
  }

  @guesses[rank & (max_lanes - 1)] = u8(at)
  at
}
