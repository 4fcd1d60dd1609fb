// Calls the supplied policies as a wrapping policy might, with no kernel. They get some tickets and
// not others, with any priorities and times, and tickets are put back or withdrawn late.
import random
import scheduling { Choice, Core, Policy, Span, Task, TaskId, Ticket }
import scheduling/policies { RoundRobin, StrictPriority }
import ./plain_policies { PlainRoundRobin, PlainStrictPriority }

// All that a policy has been told of one ticket.
type Told { ticket: Ticket, shown: Task, notice: Span? = none, is_held: Bool = false }

fn Told.turn(self) -> (Int, Duration, Int) {
  (@shown.priority, @notice else @shown.since, @ticket.number)
}

// There are few slots, so tickets often share a task, and tasks a slot.
fn any_ticket(number: Int, edit rng: random.Rng) -> Ticket {
  Ticket { number, task: TaskId { slot: u32(rng.below(8)), number: 1 + number / 20 } }
}

fn any_task(id: TaskId, edit rng: random.Rng) -> Task {
  Task { id, priority: rng.below(3), core: 0, since: rng.below(10) * 1ms }
}

test "under strict priority, a ticket's turn depends only on what it was told of that ticket" (
  seed: Int,
) {
  expect_own_turns(StrictPriority(1ms), seed)
  expect_own_turns(PlainStrictPriority(1ms), seed)
}

fn expect_own_turns<P: Policy>(take policy: P, seed: Int) {
  var rng = random.new(seed), tickets = List<Told>()
  policy.start(1)
  for number in 1..=300 {
    if rng.below(4) == 0 or tickets.is_empty() {
      ticket = any_ticket(number, edit rng)
      tickets.push(Told { ticket, shown: any_task(ticket.task, edit rng) })
    }

    // A ticket is stale if a later one has its slot, and then it isn't queued again.
    at = tickets.size - 1 - rng.below(min(tickets.size, 12))
    is_stale =
      tickets[at + 1..].any(later => later.ticket.task.slot == tickets[at].ticket.task.slot)
    edit told = tickets[at]
    match rng.below(6) {
      0 => {
        policy.withdraw(told.ticket, told.shown)
        told.is_held = false
      }
      1 | 2 => if not told.is_held {
        now = told.notice else (rng.below(10) * 1ms)
        policy.priority_changed(told.ticket, now)
        told.notice = now
      }
      else => if not told.is_held and not is_stale {
        told.shown = any_task(told.ticket.task, edit rng)
        policy.enqueue(told.ticket, told.shown)
        told.is_held = true
      }
    }

    if rng.below(6) != 0 { continue }
    choice = policy.pick(0, [Core {}])
    first = tickets.filter(other => other.is_held).min_by(other => other.turn())?.ticket
    expect choice == if first is some(ticket) { :steal(ticket) } else { :idle }
    forget_choice(edit tickets, choice)
  }
}

// Tickets 1 and 2, for tasks in slots 0 and 1 that have waited since 0 ms and 1 ms.
fn two_tickets() -> List<Told> {
  List.filled_by(2, slot => {
    id = TaskId { slot: u32(slot), number: slot + 1 }
    shown = Task { id, priority: 0, core: 0, since: slot * 1ms }
    Told { ticket: Ticket { number: slot + 1, task: id }, shown }
  })
}

// Returns the ticket's number for each of the next picks, or 0 if it's idle.
fn picks<P: Policy>(edit policy: P, count: Size) -> List<Int> {
  List.filled_by(count, _ => {
    if policy.pick(0, [Core {}]) is :run(ticket) | :steal(ticket) { ticket.number } else { 0 }
  })
}

test "a notice that comes after its ticket only counts once the ticket is put back" {
  expect_late_notice_deferred(StrictPriority(1ms))
  expect_late_notice_deferred(PlainStrictPriority(1ms))
}

fn expect_late_notice_deferred<P: Policy>(take policy: P) {
  both = two_tickets()
  policy.start(1)
  for told in both { policy.enqueue(told.ticket, told.shown) }
  policy.priority_changed(both[0].ticket, 2ms)
  expect picks(edit policy, count: 1) == [1]

  policy.enqueue(both[0].ticket, both[0].shown)
  expect picks(edit policy, count: 3) == [2, 1, 0]
}

test "once its slot has a newer notice, a ticket keeps its turn only while it stays queued" {
  is_withdrawn = each(true, false)
  expect_turn_outlasts_notice(StrictPriority(1ms), is_withdrawn)
  expect_turn_outlasts_notice(PlainStrictPriority(1ms), is_withdrawn)
}

fn expect_turn_outlasts_notice<P: Policy>(take policy: P, is_withdrawn: Bool) {
  both = two_tickets()
  policy.start(1)
  policy.priority_changed(both[0].ticket, 2ms)
  for told in both { policy.enqueue(told.ticket, told.shown) }
  policy.priority_changed(Ticket { ..both[0].ticket, number: 3 }, 3ms)
  if is_withdrawn {
    policy.withdraw(both[0].ticket, both[0].shown)
    expect picks(edit policy, count: 2) == [2, 0]
  } else {
    expect picks(edit policy, count: 2) == [2, 1]
    for told in both { policy.enqueue(told.ticket, told.shown) }
    expect picks(edit policy, count: 2) == [1, 2]
  }
}

test "round robin steals from its own longest queue, and is only idle when it holds no ticket" (
  seed: Int,
) {
  expect_own_queues(RoundRobin(1ms), seed)
  expect_own_queues(PlainRoundRobin(1ms), seed)
}

fn expect_own_queues<P: Policy>(take policy: P, seed: Int) {
  var rng = random.new(seed), tickets = List<Told>()
  core_count = 1 + rng.below(8)
  policy.start(core_count)
  for number in 1..=150 {
    ticket = any_ticket(number, edit rng)
    shown = Task { ..any_task(ticket.task, edit rng), core: rng.below(1 + rng.below(core_count)) }
    tickets.push(Told { ticket, shown })

    // It may be given a ticket that it holds already, or told to withdraw one that it doesn't hold.
    edit told = tickets[tickets.size - 1 - rng.below(min(tickets.size, 6))]
    told.is_held = rng.below(3) != 0
    if told.is_held {
      policy.enqueue(told.ticket, told.shown)
    } else {
      policy.withdraw(told.ticket, told.shown)
    }

    while rng.below(4) == 0 {
      // The kernel's counts say nothing of what this policy holds.
      cores = List.filled_by(core_count, _ => Core { queued: rng.below(5) })
      core = rng.below(core_count)
      choice = policy.pick(core, cores)
      expect choice == round_robin_choice(tickets.filter(other => other.is_held), core)
      forget_choice(edit tickets, choice)
    }
  }
}

fn round_robin_choice(held: [Told], core: Size) -> Choice {
  first = held.min_by(told => {
    length = held.count(other => other.shown.core == told.shown.core)
    ((told.shown.core != core, -length, told.shown.core), told.shown.since, told.ticket.number)
  }) else return :idle

  if first.shown.core == core { :run(first.ticket) } else { :steal(first.ticket) }
}

fn forget_choice(edit tickets: List<Told>, choice: Choice) {
  (:run(ticket) | :steal(ticket)) = choice else return
  if edit tickets.first_where(told => told.ticket == ticket) is some(told) { told.is_held = false }
}
