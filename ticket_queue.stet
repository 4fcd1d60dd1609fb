// A policy's tickets, in the order in which their tasks began to wait. Ties go by ticket number.
//
// Tickets nearly always arrive in that order, except that a handover mixes old tasks in with new
// ones. So the queue is two sorted runs, which only grow at the back, and a sorted map for any
// ticket that fits neither. A run is kept in small chunks, so no call copies or clears much.

import sorted { SortedMap }
import ./durations { Micros, max_micros }
import ./scheduling { Span, TaskId, Ticket }

// A chunk's `live` has a bit for each entry.
const chunk_size = 32

// A chunk with fewer tickets than this isn't worth its memory, so they move to the sorted map.
const min_chunk_tickets = 4

// Finding a ticket means waiting for memory, so removals are saved up and wait for it together.
const max_removals = 16

// The ranges spare the queue most of its overflow checks.
type Number = Int where it >= 0
type RunIndex = Int where 0 <= it <= 1

// A ticket's place in the order: when its task began to wait, in microseconds, and then its number.
pub data Turn { since: Micros, number: Int }

Turn is Ordered

pub inline fn Turn.new(ticket: Ticket, since: Span) -> Turn {
  Turn { since: since.micros(), number: ticket.number }
}

// This comes after every real turn. An optional in its place would slow `pop_from_any` down.
const no_turn = Turn { since: max_micros + 1, number: 0 }

// The turns are apart from the tasks, so that a search for one reads little memory.
type Entries {
  turns: [u64; chunk_size] = [0; chunk_size],
  tasks: [TaskId; chunk_size] = [TaskId { slot: 0, number: 0 }; chunk_size],
}

// An entry's turn is packed as two 32-bit offsets, from `since` and from `number`.
type Chunk { since: Micros = 0, number: Number = 0, live: u32 = 0, entries: Box<Entries>? = none }

// Tickets are taken from `front` and added to `back`.
type Run {
  front: Chunk = Chunk {},
  back: Chunk = Chunk {},
  back_used: Size = chunk_size,
  last_since: Int = 0,
  middle: Deque<Chunk> = Deque(),
}

pub type TicketQueue {
  last_number: Number = 0,

  // How many tickets the runs and the strays have, including those that are still to be removed.
  pub readonly stored: Size = 0,

  // The run that had the first ticket at the last look. No task outside it began to wait before
  // `others_since`, and nor did one inside it if its front chunk is empty. So a pop need look no
  // further while that chunk's first task is older.
  leader: RunIndex = 0,
  others_since: Int = no_turn.since,
  runs: [Run; 2] = [Run {}, Run {}],
  strays: SortedMap<Turn, TaskId> = SortedMap(),

  // These turns are still to be removed. None is earlier than `others_since`.
  removals: List<Turn> = [],
}

pub fn TicketQueue.new() -> TicketQueue { TicketQueue {} }

// Counts the tickets. It has to finish the removals first, since one may find nothing to remove.
pub inline fn TicketQueue.count(edit self) -> Size {
  if not @removals.is_empty() { @finish_removals() }
  @stored
}

// Adds a task's ticket, in place of any that has the same turn.
pub inline fn TicketQueue.add(edit self, turn: Turn, task: TaskId) {
  @stored += 1
  if turn.number > @last_number {
    @last_number = turn.number
    edit run = @runs[Int(turn.since < @runs[0].last_since)]
    if run.append(turn, task) { return }
    @add_outside_chunk(turn, task)
  } else {
    @add_again(turn, task)
  }
}

// Removes the ticket that has this turn, if there is one.
pub inline fn TicketQueue.remove(edit self, turn: Turn) {
  if turn.number > @last_number { return }
  @removals.push(turn)
  @others_since = min(@others_since, turn.since)
  if @removals.size == max_removals { @finish_removals() }
}

pub inline fn TicketQueue.pop(edit self) -> Ticket? {
  edit run = @runs[@leader]
  if run.front.live != 0 and run.front.first_since() < @others_since {
    @stored -= 1
    return run.pop()
  }

  if @count() == 0 { none } else { @pop_from_any() }
}

// Guesses the slot of the task whose ticket is first.
pub inline fn TicketQueue.next_slot(self) -> u32? {
  front = @runs[@leader].front
  front.slot_at(front.live.trailing_zeros())
}

// Guesses the slot of a task whose ticket is a chunk's length from the front.
pub inline fn TicketQueue.later_slot(self) -> u32? {
  run = @runs[@leader]
  (try run.middle.first()).slot_at(run.front.live.trailing_zeros())
}

fn TicketQueue.add_outside_chunk(edit self, turn: Turn, task: TaskId) {
  index = Int(turn.since < @runs[0].last_since)
  edit run = @runs[index]
  if index != @leader or run.front.live == 0 or turn.since < run.last_since {
    @others_since = min(@others_since, turn.since)
  }

  if turn.since < run.last_since {
    _ = @strays.put(turn, task)
    return
  }

  if run.back.live.count_ones() >= min_chunk_tickets {
    run.middle.push_back(replace(edit run.back, Chunk {}))
  } else if run.back.live != 0 {
    @others_since = min(@others_since, run.back.since)
    run.back.empty_into(edit @strays)
  }

  if run.back.entries is none { run.back.entries = Box.of(Entries {}) }
  (run.back.since, run.back.number, run.back_used) = (turn.since, turn.number, 0)
  if not run.append(turn, task) { panic("a new chunk has room for its first ticket") }
}

// A kernel's numbers only rise, but a policy that wraps another may queue an old ticket.
fn TicketQueue.add_again(edit self, turn: Turn, task: TaskId) {
  @finish_removals()
  @remove_turn(turn)
  @others_since = min(@others_since, turn.since)
  _ = @strays.put(turn, task)
}

fn TicketQueue.finish_removals(edit self) {
  var guesses = [0; max_removals]
  for index, turn in @removals {
    run = @runs[@likely_run(turn.since)]
    guesses[index] = run.middle_position(turn.number)
    if run.middle.get(guesses[index]) is some(chunk) { chunk.prefetch_turns() }
  }

  for index in 0..@removals.size {
    turn = @removals[index]
    if not @remove_from_middle(@likely_run(turn.since), guesses[index], turn) { @remove_turn(turn) }
  }

  @removals.clear()
}

inline fn TicketQueue.likely_run(self, since: Int) -> Size { Int(since <= @runs[1].last_since) }

fn TicketQueue.remove_turn(edit self, turn: Turn) {
  likely = @likely_run(turn.since)
  for index in [likely, 1 - likely] {
    if @runs[index].front.remove(turn) or @runs[index].back.remove(turn) {
      @stored -= 1
      return
    }

    if @remove_from_middle(index, @runs[index].middle_position(turn.number), turn) { return }
  }

  if @strays.remove(turn) is not none { @stored -= 1 }
}

inline fn TicketQueue.remove_from_middle(edit self, run: Size, at: Size, turn: Turn) -> Bool {
  edit chunk = @runs[run].middle.get(at) else return false
  if not chunk.remove(turn) { return false }
  @stored -= 1
  if chunk.live.count_ones() < min_chunk_tickets {
    @others_since = min(@others_since, chunk.since)
    chunk.empty_into(edit @strays)
    @runs[run].middle.remove(at)
  }

  true
}

fn TicketQueue.pop_from_any(edit self) -> Ticket {
  require @removals.is_empty(), @stored > 0

  @stored -= 1
  turns = [@runs[0].first_turn(), @runs[1].first_turn()]
  stray = @strays.first()?.key else no_turn
  @leader = Int(turns[1] < turns[0])
  @others_since = min(turns[1 - @leader].since, stray.since)
  if turns[@leader] < stray { return @runs[@leader].pop() }

  first = @strays.pop_first() else panic("a ticket that's in neither run is a stray")
  Ticket { number: first.key.number, task: first.value }
}

// Returns false if the ticket is out of order, or needs a new chunk.
inline fn Run.append(edit self, turn: Turn, task: TaskId) -> Bool {
  at = @back_used
  if at >= chunk_size or turn.since < @last_since { return false }
  packed = @back.pack(turn) else return false
  edit entries = @back.entries else return false
  entries.turns[at] = packed
  entries.tasks[at] = task
  @back.live |= u32(1) << at
  @back_used = at + 1
  @last_since = turn.since
  true
}

// Returns the position of the only chunk in `middle` that could have this number. It's a binary
// search with no branch to mispredict.
inline fn Run.middle_position(self, number: Int) -> Size {
  var at = 0, left = @middle.size
  while left > 1 {
    half = left / 2
    at += half * Int(@middle[at + half].number <= number)
    left -= half
  }

  at
}

// Brings the run's first ticket into `front`, and returns its turn.
inline fn Run.first_turn(edit self) -> Turn {
  if @front.live == 0 { @advance() }
  if @front.live == 0 { no_turn } else { @front.first_turn() }
}

inline fn Run.pop(edit self) -> Ticket {
  ticket = @front.pop()
  if @front.live == 0 { @advance() }

  ticket
}

// Replaces an empty front chunk with the next one.
fn Run.advance(edit self) {
  if @middle.pop_front() is some(next) {
    @front = next
    if @middle.get(1) is some(later) { later.prefetch() }
  } else {
    swap(edit @front, edit @back)
    @back_used = chunk_size
  }
}

// Returns none if the offsets don't fit.
inline fn Chunk.pack(self, turn: Turn) -> u64? {
  since_offset = try u32.of(turn.since - @since)
  number_offset = try u32.of(try turn.number.checked_sub(@number))
  (u64(since_offset) << 32) | u64(number_offset)
}

inline fn Chunk.filled_entries(self) -> read Entries {
  (@entries else panic("a chunk with a ticket has entries")).value
}

inline fn Chunk.first_since(self) -> Int {
  @since + Int(@filled_entries().turns[@live.trailing_zeros()] >> 32)
}

inline fn Chunk.first_number(self) -> Int {
  @number + Int(@filled_entries().turns[@live.trailing_zeros()] & 0xffff_ffff)
}

inline fn Chunk.first_turn(self) -> Turn { Turn { since: @first_since(), number: @first_number() } }

inline fn Chunk.slot_at(self, at: Int) -> u32? { (try @entries).tasks.get(at)?.slot }

inline fn Chunk.pop(edit self) -> Ticket {
  ticket = Ticket { number: @first_number(), task: @filled_entries().tasks[@live.trailing_zeros()] }
  @live &= @live - 1
  ticket
}

simd fn Chunk.remove(edit self, turn: Turn) -> Bool {
  entries = @entries else return false
  wanted = @pack(turn) else return false
  var found: u32 = 0
  for at in 0..chunk_size {
    found |= if entries.turns[at] == wanted { u32(1) << at } else { 0 }
  }

  found &= @live
  @live ^= found
  found != 0
}

fn Chunk.empty_into(edit self, edit strays: SortedMap<Turn, TaskId>) {
  while @live != 0 {
    turn = @first_turn()
    _ = strays.put(turn, @pop().task)
  }
}

// The steps are a cache line's worth of items, or a little less.
inline fn Chunk.prefetch(self) {
  entries = @entries else return
  @prefetch_turns()
  for at in 0..chunk_size by 5 { entries.tasks.prefetch(at) }
}

inline fn Chunk.prefetch_turns(self) {
  entries = @entries else return
  for at in 0..chunk_size by 8 { entries.turns.prefetch(at) }
}
