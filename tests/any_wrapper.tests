// Calls the supplied policies as a wrapping policy might, with no kernel. They get some tickets and
// not others, with any priorities and times, and tickets are put back or withdrawn late.
import random
import scheduling { Core, Policy, Span, Task, TaskId, Ticket }
import scheduling/policies { StrictPriority }
import ./plain_policies { PlainStrictPriority }

// All that a policy has been told of one ticket.
type Told { ticket: Ticket, shown: Task, notice: Span? = none, is_held: Bool = false }

fn Told.turn(self) -> (Int, Duration, Int) {
  (@shown.priority, @notice else @shown.since, @ticket.number)
}

// There are few slots, so tickets often share a task, and tasks a slot.
fn any_ticket(number: Int, edit rng: random.Rng) -> Ticket {
  Ticket { number, task: TaskId { slot: u32(rng.below(8)), number: 1 + number / 20 } }
}

fn any_task(id: TaskId, edit rng: random.Rng) -> Task {
  Task { id, priority: rng.below(3), core: 0, since: rng.below(10) * 1ms }
}

test "under strict priority, a ticket's turn depends only on what it was told of that ticket" (
  seed: Int,
) {
  expect_own_turns(StrictPriority(1ms), seed)
  expect_own_turns(PlainStrictPriority(1ms), seed)
}

fn expect_own_turns<P: Policy>(take policy: P, seed: Int) {
  var rng = random.new(seed), tickets = List<Told>()
  policy.start(1)
  for number in 1..=300 {
    if rng.below(4) == 0 or tickets.is_empty() {
      ticket = any_ticket(number, edit rng)
      tickets.push(Told { ticket, shown: any_task(ticket.task, edit rng) })
    }

    // A ticket is stale if a later one has its slot, and then it isn't queued again.
    at = tickets.size - 1 - rng.below(min(tickets.size, 12))
    is_stale =
      tickets[at + 1..].any(later => later.ticket.task.slot == tickets[at].ticket.task.slot)
    edit told = tickets[at]
    match rng.below(6) {
      0 => {
        policy.withdraw(told.ticket, told.shown)
        told.is_held = false
      }
      1 | 2 => if not told.is_held {
        now = told.notice else (rng.below(10) * 1ms)
        policy.priority_changed(told.ticket, now)
        told.notice = now
      }
      else => if not told.is_held and not is_stale {
        told.shown = any_task(told.ticket.task, edit rng)
        policy.enqueue(told.ticket, told.shown)
        told.is_held = true
      }
    }

    if rng.below(6) != 0 { continue }
    choice = policy.pick(0, [Core {}])
    first = tickets.filter(other => other.is_held).min_by(other => other.turn())?.ticket
    expect choice == if first is some(ticket) { :steal(ticket) } else { :idle }
    if edit tickets.first_where(other => other.ticket == first) is some(picked) {
      picked.is_held = false
    }
  }
}
