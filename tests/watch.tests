import scheduling { Kernel, Options, Starvation, Ticket }
import scheduling/policies { RoundRobin }
import ./helpers { on_cores }
import ./puppet { Puppet }

const options = Options { core_count: 1, wait_limit: 10ms, time_slice: 4ms, batch_size: 1 }

test "a wait of exactly the limit is allowed, and a longer one ends the policy's term" {
  var kernel = Kernel(options)
  var puppet = kernel.install(Puppet {})
  _ = kernel.spawn(edit puppet)
  starved = kernel.spawn(edit puppet)
  puppet.policy.choices = [:run(puppet.policy.tickets[0])]
  expect kernel.tick(10ms, edit puppet) is none and kernel.in_charge == puppet.id

  ticket = puppet.policy.tickets[1]
  expected = Starvation {
    task: starved,
    waited: 10_001us,
    at: 10_001us,
    replaced: puppet.id,
    ticket,
  }

  expect kernel.tick(1us, edit puppet) == expected and kernel.report.last_fallback == expected
  expect kernel.in_charge is none and kernel.status(starved) == :with_built_in
  expect "{expected}"
    == "at 10.001ms, task 2 had waited 10.001ms, so the built-in policy took over from policy 1"

  // The task that hogged the core loses it, and the policy is never asked anything again.
  puppet.policy.choices = [:run(ticket)]
  before = puppet.policy
  expect kernel.tick(1ms, edit puppet) is none and on_cores(kernel) == [2]
  kernel.exit(kernel.spawn(edit puppet), edit puppet)
  expect puppet.policy == before
}

test "time spent blocked or running isn't waiting" {
  var kernel = Kernel(options)
  var puppet = kernel.install(Puppet {})
  sleeper = kernel.spawn(edit puppet)
  kernel.block(sleeper, edit puppet)
  _ = kernel.spawn(edit puppet)
  puppet.policy.choices = [:run(puppet.policy.tickets[1])]
  expect kernel.tick(1h, edit puppet) is none

  kernel.wake(sleeper, edit puppet)
  puppet.policy.preempts = true
  expect kernel.tick(10ms, edit puppet) is none
  expect kernel.tick(1ms, edit puppet)?.task == sleeper
}

test "neither a swap nor another wake restarts a wait" {
  var kernel = Kernel(options)
  var puppet = kernel.install(Puppet {})
  starved = kernel.spawn(edit puppet)
  for elapsed in 1..=11 {
    puppet = kernel.install(Puppet {})
    kernel.wake(starved, edit puppet)
    expect kernel.tick(1ms, edit puppet)?.task == if elapsed == 11 { starved } else { none }
  }
}

test "a task that starves before it's handed over is reported without a ticket" {
  var kernel = Kernel(options)
  var outgoing = kernel.install(Puppet {})
  first = kernel.spawn(edit outgoing)
  starved = kernel.spawn(edit outgoing)

  // The first batch is just the first task, which gets ticket 3.
  var incoming = kernel.install(Puppet { choices: [:run(Ticket { number: 3, task: first })] })
  expect kernel.tick(11ms, edit incoming)
    == Starvation { task: starved, waited: 11ms, at: 11ms, replaced: incoming.id, ticket: none }
  expect kernel.handover_left() == 0
}

test "starvation under the built-in policy is reported, and isn't a fallback" {
  var kernel = Kernel(options)
  var plain = kernel.install_built_in()
  for _ in 0..2 { _ = kernel.spawn(edit plain) }
  expect kernel.tick(11ms, edit plain) is some(starvation)
    and "{starvation}" == "at 11ms, task 2 had waited 11ms under the built-in policy"
  expect kernel.report.last_fallback is none
}

test "overload causes a fallback, and the next policy gets no grace period" {
  var kernel = Kernel(Options { core_count: 1, wait_limit: 2ms })
  var policy = kernel.install(RoundRobin(1ms))
  tasks = List.filled_by(5, _ => kernel.spawn(edit policy))
  for _ in 0..2 { expect kernel.tick(1ms, edit policy) is none }
  expect kernel.tick(1ms, edit policy) is some(first)
    and (first.replaced, first.task, first.waited) == (1, tasks[3], 3ms)

  policy = kernel.install(RoundRobin(1ms))
  expect kernel.tick(1ms, edit policy) is some(second)
    and (second.replaced, second.task, second.waited) == (2, tasks[4], 4ms)
  expect kernel.in_charge is none
}

// Each time that a payment ends, the caller fills the core at once with a tick of no length. The
// next payment then arrives before any time has passed, and the policy prefers it.
test "a task that's only started in ticks of no length doesn't starve unnoticed" {
  var kernel = Kernel(options)
  var puppet = kernel.install(Puppet { preempts: true })
  export_job = kernel.spawn(edit puppet)
  for _ in 0..20 {
    if kernel.status(export_job) is :with_policy(ticket) { puppet.policy.choices = [:run(ticket)] }
    kernel.tick(0s, edit puppet)
    payment = kernel.spawn(edit puppet)
    if kernel.status(payment) is :with_policy(ticket) { puppet.policy.choices = [:run(ticket)] }
    kernel.tick(1ms, edit puppet)
    kernel.exit(payment, edit puppet)
  }

  expect kernel.task(export_job)?.cpu_time != 0s or kernel.report.last_fallback?.task == export_job
}

test "ticks of no length don't cost a task its turns under the built-in policy" {
  var kernel = Kernel(Options { ..options, time_slice: 0s })
  var plain = kernel.install_built_in()
  tasks = List.filled_by(2, _ => kernel.spawn(edit plain))
  for _ in 0..20 {
    kernel.tick(0s, edit plain)
    kernel.tick(1ms, edit plain)
  }

  for task in tasks { expect kernel.task(task)?.cpu_time == 10ms }
}
