// The supplied policies in their plain form, with every queue a sorted map.

import scheduling { Choice, Core, Policy, Span, Task, Ticket }
import sorted { SortedMap }

// Gives each core a queue, whose tasks take turns. A core with an empty queue steals from the
// longest one.
pub type PlainRoundRobin {
  time_slice: Duration,
  queues: List<SortedMap<Turn, Ticket>> = [],

  // For each core, the one that it was last compared with.
  partners: List<Size> = [],
}

// Tasks are ordered by when they began to wait, and not by ticket alone, because a handover can
// bring an old task after a new one.
type Turn = (Duration, Int)

pub fn PlainRoundRobin.new(time_slice: Duration) -> PlainRoundRobin {
  PlainRoundRobin { time_slice }
}

pub PlainRoundRobin is Policy {
  fn start(edit self, core_count: Size) {
    @queues = List.filled_by(core_count, _ => SortedMap<Turn, Ticket>())
    @partners = List.filled_by(core_count, core => core)
  }

  // Comparing the task's own core with just one other balances the queues without a search. Each
  // core goes through the others by itself, or busy ones would keep meeting the same partners.
  fn place(edit self, task: Task, cores: [Core]) -> Int {
    other = (@partners[task.core] + 1) % cores.size
    @partners[task.core] = other
    if cores[other].queued < cores[task.core].queued { other } else { task.core }
  }

  fn enqueue(edit self, ticket: Ticket, task: Task) {
    _ = @queues[task.core].put((task.since, ticket.number), ticket)
  }

  fn withdraw(edit self, ticket: Ticket, task: Task) {
    _ = @queues[task.core].remove((task.since, ticket.number))
  }

  fn pick(edit self, core: Size, _cores: [Core]) -> Choice {
    if @queues[core].pop_first() is some(entry) { return :run(entry.value) }
    busiest = @queues.find_max_by(queue => queue.size) else panic("a kernel has a core")
    if @queues[busiest].pop_first() is some(entry) { :steal(entry.value) } else { :idle }
  }

  fn should_preempt(edit self, _task: Task, ran: Duration) -> Bool { ran >= @time_slice }
}

// Gives each free core the task with the lowest priority number, wherever it's queued. Equals take
// turns, and a queued task whose priority is changed takes its turn as a newcomer. Enough urgent
// work starves everything else, until the kernel falls back.
pub type PlainStrictPriority {
  time_slice: Duration,
  queue: SortedMap<(Int, Turn), Ticket>,

  // The turn of each queued ticket, by its number.
  turns: SortedMap<Int, Turn> = SortedMap(),

  // For each task slot, the turn of the newest ticket that came from a change. It's kept in case a
  // policy that wraps this one puts the ticket back.
  changes: SortedMap<u32, Turn> = SortedMap(),
}

pub fn PlainStrictPriority.new(time_slice: Duration) -> PlainStrictPriority {
  PlainStrictPriority { time_slice, queue: SortedMap() }
}

pub PlainStrictPriority is Policy {
  fn start(edit self, _core_count: Size) { self = PlainStrictPriority(@time_slice) }
  fn place(edit self, task: Task, _cores: [Core]) -> Int { task.core }

  fn enqueue(edit self, ticket: Ticket, task: Task) {
    var turn: Turn = (task.since, ticket.number)
    if @changes.get(ticket.task.slot) is some(change) and change.1 == ticket.number {
      turn = change
    }

    _ = @turns.put(ticket.number, turn)
    _ = @queue.put((task.priority, turn), ticket)
  }

  fn withdraw(edit self, ticket: Ticket, task: Task) {
    turn = @turns.remove(ticket.number) else return
    _ = @queue.remove((task.priority, turn))
  }

  fn priority_changed(edit self, ticket: Ticket, now: Span) {
    if @changes.get(ticket.task.slot) is some((_, number)) and number > ticket.number { return }
    _ = @changes.put(ticket.task.slot, (now, ticket.number))
  }

  fn pick(edit self, _core: Size, _cores: [Core]) -> Choice {
    ticket = @queue.pop_first()?.value else return :idle
    _ = @turns.remove(ticket.number)
    :steal(ticket)
  }

  fn should_preempt(edit self, _task: Task, ran: Duration) -> Bool { ran >= @time_slice }
}
