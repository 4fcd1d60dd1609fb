import scheduling { Choice, Fault, Installed, Kernel, Options, Refusal, TaskId, Ticket }
import ./helpers { on_cores }
import ./puppet { Puppet }

// Two cores, with this many tasks queued on core 0.
fn queued(task_count: Size) -> (Kernel, Installed<Puppet>) {
  var kernel = Kernel(Options { core_count: 2, wait_limit: 1s })
  var puppet = kernel.install(Puppet {})
  for _ in 0..task_count { _ = kernel.spawn(edit puppet) }
  (kernel, puppet)
}

// Runs a tick in which the policy makes these choices, and returns the faults that it's told of.
fn choose(edit kernel: Kernel, edit puppet: Installed<Puppet>, choices: [Choice]) -> List<Fault> {
  puppet.policy.choices = choices
  puppet.policy.refusals.clear()
  kernel.tick(1ms, edit puppet)
  puppet.policy.refusals.map(refusal => refusal.fault)
}

test "a task runs on the core that it's queued on, or on one that steals it" {
  var (kernel, puppet) = queued(task_count: 2)
  [first, second] = puppet.policy.tickets else panic("two tasks were spawned")
  expect choose(edit kernel, edit puppet, [:run(second), :run(first)]) == [:wrong_core(first)]
  expect on_cores(kernel) == [2, 0] and kernel.status(first.task) == :with_policy(first)
  expect choose(edit kernel, edit puppet, [:steal(first)]) == []
  expect on_cores(kernel) == [2, 1]
}

test "one ticket can't start its task on two cores" {
  var (kernel, puppet) = queued(task_count: 2)
  ticket = puppet.policy.tickets[0]
  expect choose(edit kernel, edit puppet, [:run(ticket), :steal(ticket)]) == [:stale_ticket(ticket)]
  expect on_cores(kernel) == [1, 0] and kernel.report.refusal_count == 1
  expect kernel.report.last_refusal is some(refusal)
    and "{refusal}" == "at 0s, policy 1 chose ticket 1, which isn't good for task 1"
}

test "a withdrawn ticket stays stale when its task wakes, or its slot is reused" {
  var (kernel, puppet) = queued(task_count: 2)
  [first, second] = puppet.policy.tickets else panic("two tasks were spawned")
  kernel.block(first.task, edit puppet)
  kernel.wake(first.task, edit puppet)
  kernel.exit(second.task, edit puppet)
  _ = kernel.spawn(edit puppet)
  expect puppet.policy.withdrawn == [first, second]
  expect choose(edit kernel, edit puppet, [:run(first), :steal(second)])
    == [:stale_ticket(first), :stale_ticket(second)]
  expect on_cores(kernel) == [0, 0]
}

test "a made-up ticket is refused" {
  var (kernel, puppet) = queued(task_count: 2)
  real = puppet.policy.tickets[0]
  unissued = Ticket { ..real, number: each(Int.min_value(), 0, 3, Int.max_value()) }
  task = each(
    puppet.policy.tickets[1].task,
    TaskId { slot: 0xffff_ffff, number: 1 },
    TaskId { slot: 0, number: 2 },
  )
  borrowed = Ticket { ..real, task }
  expect choose(edit kernel, edit puppet, [:run(unissued), :steal(borrowed)])
    == [:unknown_ticket(unissued), :stale_ticket(borrowed)]
  expect on_cores(kernel) == [0, 0]
}

test "a task that's placed on a core that doesn't exist is queued on its own" {
  var (kernel, puppet) = queued(task_count: 2)
  placement = each(-1, 2, Int.max_value())
  puppet.policy.placement = placement
  for _ in 0..2 { _ = kernel.spawn(edit puppet) }
  expect kernel.cores.map(core => core.queued) == [3, 1] and puppet.policy.tickets.size == 4
  expect puppet.policy.refusals.map(refusal => (refusal.core, refusal.fault))
    == [(0, :no_such_core(placement)), (1, :no_such_core(placement))]
}

test "a preempted task comes back with a new ticket" {
  var (kernel, puppet) = queued(task_count: 2)
  used = puppet.policy.tickets[0]
  _ = choose(edit kernel, edit puppet, [:run(used)])
  puppet.policy.preempts = true
  expect choose(edit kernel, edit puppet, [:run(used)]) == [:stale_ticket(used)]
  expect kernel.status(used.task) == :with_policy(Ticket { ..used, number: 3 })
}

test "a replaced policy can't be supplied, and its tickets are no use to its successor" {
  var (kernel, outgoing) = queued(task_count: 2)
  ticket = outgoing.policy.tickets[1]
  var incoming = kernel.install(Puppet {})
  expect kernel.spawn(edit outgoing) fails :wrong_policy(1)
  expect kernel.wake(ticket.task, edit outgoing) fails :wrong_policy(1)
  expect kernel.block(ticket.task, edit outgoing) fails :wrong_policy(1)
  expect kernel.exit(ticket.task, edit outgoing) fails :wrong_policy(1)
  expect kernel.tick(1ms, edit outgoing) fails :wrong_policy(1)
  expect kernel.hand_over(edit outgoing) fails :wrong_policy(1)
  expect choose(edit kernel, edit incoming, [:run(ticket)]) == [:stale_ticket(ticket)]
}

test "the report holds the latest refusal" {
  var (kernel, puppet) = queued(task_count: 1)
  ticket = puppet.policy.tickets[0]
  _ = choose(edit kernel, edit puppet, [:run(Ticket { ..ticket, number: 99 }), :idle])
  _ = choose(edit kernel, edit puppet, [:idle, :run(ticket)])
  expect kernel.report.refusal_count == 2
  expect kernel.report.last_refusal is some(refusal)
    and "{refusal}" == "at 1ms, policy 1 chose task 1 for core 1, where it isn't queued"
}

test "a refused choice names the core that asked, in the report and to the policy" {
  var (kernel, puppet) = queued(task_count: 1)
  ticket = puppet.policy.tickets[0]
  _ = choose(edit kernel, edit puppet, [:idle, :idle])
  _ = choose(edit kernel, edit puppet, [:idle, :run(ticket)])
  expected = Refusal { policy: 1, at: 1ms, core: 1, fault: :wrong_core(ticket) }
  expect kernel.report.refusal_count == 1 and kernel.report.last_refusal == expected
  expect puppet.policy.refusals == [expected]
}
