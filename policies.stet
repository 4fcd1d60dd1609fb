// Two policies to use as they are. Their queues are private, so to write your own, copy one of
// their plain forms from tests/plain_policies.tests.

pub module

import ./change_times { ChangeTimes }
import ./ranked_queue { RankedQueue }
import ./scheduling { Choice, Core, Policy, Span, Task, Ticket }
import ./ticket_queue { TicketQueue, Turn }

// Gives each core a queue, whose tasks take turns. A core with an empty queue steals from the
// longest one.
pub type RoundRobin {
  time_slice: Duration,
  queues: List<TicketQueue> = [],

  // For each core, the one that it was last compared with.
  partners: List<Size> = [],

  // The queues' lengths at some time since the last enqueue, so none is longer than it says here.
  // It's empty until a core wants to steal, and then spares each other idle core a search.
  lengths: Heap<Length> = Heap(),
}

// A core's queue has at most this many tickets.
type Length { core: Size, at_most: Size }

fn is_longer(a: Length, b: Length) -> Bool { (a.at_most, b.core) > (b.at_most, a.core) }

pub fn RoundRobin.new(time_slice: Duration) -> RoundRobin { RoundRobin { time_slice } }

pub RoundRobin is Policy {
  fn start(edit self, core_count: Size) {
    @queues = List.filled_by(core_count, _ => TicketQueue())
    @partners = List.filled_by(core_count, core => core)
    @lengths.clear()
  }

  // Comparing the task's own core with just one other balances the queues without a search. Each
  // core goes through the others by itself, or busy ones would keep meeting the same partners.
  fn place(edit self, task: Task, cores: [Core]) -> Int {
    edit other = @partners[task.core]
    other = if other + 1 < cores.size { other + 1 } else { 0 }

    // A branch here would often be mispredicted.
    task.core + (other - task.core) * Int(cores[other].queued < cores[task.core].queued)
  }

  inline fn enqueue(edit self, ticket: Ticket, task: Task) {
    @queues[task.core].add(Turn(ticket, task.since), ticket.task)
    @lengths.clear()
  }

  inline fn withdraw(edit self, ticket: Ticket, task: Task) {
    @queues[task.core].remove(Turn(ticket, task.since))
  }

  inline fn pick(edit self, core: Size, _cores: [Core]) -> Choice {
    if @queues[core].pop() is some(ticket) { return :run(ticket) }
    if @queues[@busiest()].pop() is some(ticket) { :steal(ticket) } else { :idle }
  }

  fn should_preempt(edit self, _task: Task, ran: Duration) -> Bool { ran >= @time_slice }

  // A core picks again a tick later at the soonest, which is time enough to fetch a task.
  fn slot_to_prefetch(self, core: Size) -> u32? { @queues[core].next_slot() }
}

// Returns the first of the cores with the longest queue. The kernel's counts won't do, since they
// include the tickets of any other tier in a policy that wraps this one.
fn RoundRobin.busiest(edit self) -> Size {
  if @lengths.is_empty() {
    // An exact count takes work, so it's left until a queue may be the longest. Of the empty
    // queues, only the first core's can be the answer.
    for core, queue in @queues {
      if queue.stored > 0 or core == 0 {
        @lengths.push(Length { core, at_most: queue.stored }, is_longer)
      }
    }
  }

  loop {
    Length { core, at_most } = @lengths.peek() else panic("a kernel has a core")
    count = @queues[core].count()
    if at_most == count { return core }
    @lengths.replace_first(Length { core, at_most: count }, is_longer)
  }
}

// Gives each free core the task with the lowest priority number, wherever it's queued. Equals take
// turns, and a queued task whose priority is changed takes its turn as a newcomer. Enough urgent
// work starves everything else, until the kernel falls back.
pub type StrictPriority {
  time_slice: Duration,
  queue: RankedQueue,
  change_times: ChangeTimes = ChangeTimes(),
}

pub fn StrictPriority.new(time_slice: Duration) -> StrictPriority {
  StrictPriority { time_slice, queue: RankedQueue() }
}

pub StrictPriority is Policy {
  fn start(edit self, _core_count: Size) { self = StrictPriority(@time_slice) }
  fn place(edit self, task: Task, _cores: [Core]) -> Int { task.core }

  inline fn enqueue(edit self, ticket: Ticket, task: Task) {
    since = @change_times.enter_queue(ticket) else task.since
    @queue.add(task.priority, Turn(ticket, since), ticket.task)
  }

  inline fn withdraw(edit self, ticket: Ticket, task: Task) {
    since = @change_times.leave_queue(ticket) else task.since
    @queue.remove(task.priority, Turn(ticket, since))
  }

  fn priority_changed(edit self, ticket: Ticket, now: Span) {
    @change_times.add_notice(ticket, now)
  }

  inline fn pick(edit self, _core: Size, _cores: [Core]) -> Choice {
    ticket = @queue.pop() else return :idle
    _ = @change_times.leave_queue(ticket)
    :steal(ticket)
  }

  fn should_preempt(edit self, _task: Task, ran: Duration) -> Bool { ran >= @time_slice }

  // The cores pick one after another from the same queue, so the next task would come too late.
  fn slot_to_prefetch(self, _core: Size) -> u32? { @queue.later_slot() }
}
