// Changing a task's priority.
import random
import scheduling { Installed, Kernel, Options, Policy, Task, TaskId, Ticket, Wait }
import scheduling/policies { RoundRobin, StrictPriority }
import ./helpers { after_promotion, built_in, on_cores, run }
import ./puppet { Puppet }
import ./wrappers { Tiered, Wrapper }

const options = Options { core_count: 1, wait_limit: 1s, time_slice: 1ms }

test "a promoted task runs first, and goes on running when it's demoted" {
  var kernel = Kernel(options)
  var strict = kernel.install(StrictPriority(1ms))
  tasks = [5, 5, 5].map(priority => kernel.spawn(edit strict, priority))
  kernel.set_priority(tasks[2], edit strict, 0)
  expect run(edit kernel, edit strict, ticks: 3) == [3, 3, 3]

  kernel.set_priority(tasks[2], edit strict, 9)
  expect kernel.status(tasks[2]) == :running(0) and kernel.task(tasks[2])?.priority == 9
  expect run(edit kernel, edit strict, ticks: 4) == [1, 2, 1, 2]
}

test "a promoted task takes its turn as a newcomer" {
  var (kernel, strict, _) = after_promotion(StrictPriority(1ms))
  expect run(edit kernel, edit strict, ticks: 4) == [2, 1, 4, 3]
}

test "a promoted task can be blocked, and changed again while it's blocked" {
  var (kernel, strict, export_job) = after_promotion(StrictPriority(1ms))
  expect run(edit kernel, edit strict, ticks: 1) == [2]
  kernel.block(export_job, edit strict)
  expect run(edit kernel, edit strict, ticks: 3) == [4, 3, 2]

  kernel.set_priority(export_job, edit strict, -1000)
  expect kernel.status(export_job) == :blocked
  kernel.wake(export_job, edit strict)
  expect run(edit kernel, edit strict, ticks: 2) == [1, 1]
  expect kernel.report.refusal_count == 0
}

test "a promoted task doesn't push in front of payments that are still to be handed over" {
  var kernel = Kernel(Options { ..options, batch_size: 1 })
  var idler = kernel.install(Puppet {})
  tasks = [9, 0, 0].map(priority => kernel.spawn(edit idler, priority))
  kernel.tick(1ms, edit idler)
  var strict = kernel.install(StrictPriority(1ms))
  kernel.hand_over(edit strict)
  kernel.set_priority(tasks[0], edit strict, 0)
  expect run(edit kernel, edit strict, ticks: 3) == [2, 3, 1]
}

test "the next policy to be installed goes by a promoted task's whole wait" {
  (is_swapped, order) = each((false, [4, 2, 1, 3]), (true, [1, 4, 2, 3]))
  var kernel = Kernel(Options { ..options, batch_size: 1 })
  var strict = kernel.install(StrictPriority(1ms))
  tasks = [9, 0, 0, 0].map(priority => kernel.spawn(edit strict, priority))
  _ = run(edit kernel, edit strict, ticks: 5)
  kernel.set_priority(tasks[0], edit strict, 0)
  if is_swapped { strict = kernel.install(StrictPriority(1ms)) }
  expect run(edit kernel, edit strict, ticks: 4) == order
}

test "the same priority changes nothing, but a change there and back costs a task its turn" {
  cases: List<(List<Int>, Int, List<Int>)> = [([5], 1, [1, 2, 3]), ([6, 5], 5, [2, 3, 1])]
  (changes, number, order) = each(cases)
  var kernel = Kernel(options)
  var strict = kernel.install(StrictPriority(1ms))
  tasks = [5, 5, 5].map(priority => kernel.spawn(edit strict, priority))
  for priority in changes { kernel.set_priority(tasks[0], edit strict, priority) }
  expect kernel.status(tasks[0]) == :with_policy(Ticket { number, task: tasks[0] })
  expect run(edit kernel, edit strict, ticks: 3) == order
}

test "the policy gets a new ticket for the same core, and the old one goes stale" {
  var kernel = Kernel(Options { ..options, core_count: 2 })
  var puppet = kernel.install(Puppet { placement: 1 })
  id = kernel.spawn(edit puppet, priority: 5)
  kernel.set_priority(id, edit puppet, 1000)
  (first, second) = (Ticket { number: 1, task: id }, Ticket { number: 2, task: id })
  expect puppet.policy.withdrawn == [first] and puppet.policy.tickets == [first, second]
  expect kernel.cores.map(core => core.queued) == [0, 1]
  expect puppet.policy.shown == [
    ("place", Task { id, priority: 5, core: 0, since: 0s }),
    ("enqueue", Task { id, priority: 5, core: 1, since: 0s }),
    ("withdraw", Task { id, priority: 5, core: 1, since: 0s }),
    ("enqueue", Task { id, priority: 1000, core: 1, since: 0s }),
  ]

  puppet.policy.choices = [:steal(first), :steal(first)]
  kernel.tick(1ms, edit puppet)
  expect puppet.policy.refusals.map(refusal => refusal.core) == [0, 1]
  expect puppet.policy.refusals.all(refusal => refusal.fault == :stale_ticket(first))
  expect on_cores(kernel) == [0, 0]
}

test "a task that's still to be handed over waits for its batch" {
  var kernel = Kernel(Options { ..options, batch_size: 1 })
  var plain = kernel.install_built_in()
  tasks = [5, 5, 5].map(priority => kernel.spawn(edit plain, priority))
  var strict = kernel.install(StrictPriority(1ms))
  kernel.set_priority(tasks[2], edit strict, 0)
  expect kernel.handover_left() == 3
  expect run(edit kernel, edit strict, ticks: 5) == [1, 2, 3, 3, 3]
}

test "a wait is urgent or ordinary by the priority that its task starts with" {
  var kernel = Kernel(Options { ..options, core_count: 2 })
  var strict = kernel.install(StrictPriority(1ms))
  tasks = [9, 9, 9].map(priority => kernel.spawn(edit strict, priority))
  kernel.set_priority(tasks[2], edit strict, 0)
  kernel.tick(1ms, edit strict)

  card = kernel.card_for(strict.id) else panic("the current card is kept")
  expect card.urgent.count == 1 and card.urgent.longest?.task == tasks[2]
  expect card.ordinary.count == 1 and card.ordinary.longest?.task == tasks[0]
  expect card.still_waiting == 1 and card.longest_waiter == Wait { task: tasks[1], length: 1ms }
  expect card.abandoned == 0
}

test "an inherited wait stays inherited when its task is promoted" {
  var kernel = Kernel(options)
  var plain = kernel.install_built_in()
  tasks = [9, 9, 9].map(priority => kernel.spawn(edit plain, priority))
  kernel.tick(1ms, edit plain)
  var strict = kernel.install(StrictPriority(1ms))
  kernel.hand_over(edit strict)
  kernel.set_priority(tasks[2], edit strict, 0)
  expect run(edit kernel, edit strict, ticks: 1) == [3]

  card = kernel.current_card()
  expect card.inherited.count == 1
  expect card.inherited.longest == Wait { task: tasks[2], length: 1ms }
  expect card.urgent.count == 0 and card.ordinary.count == 0 and card.abandoned == 0
  expect card.preemptions == 1
}

test "a change fails for a task that has exited, or a policy that has been replaced" {
  var kernel = Kernel(options)
  var strict = kernel.install(StrictPriority(1ms))
  tasks = [5, 5].map(priority => kernel.spawn(edit strict, priority))
  kernel.exit(tasks[1], edit strict)
  priority = each(0, 5)
  expect kernel.set_priority(tasks[1], edit strict, priority) fails :no_such_task(_)

  _ = kernel.install(RoundRobin(1ms))
  expect kernel.set_priority(each(tasks), edit strict, priority) fails :wrong_policy(_)
  expect kernel.task(tasks[0])?.priority == 5
}

test "any priority can be changed to any other" {
  var kernel = Kernel(options)
  var strict = kernel.install(StrictPriority(1ms))
  priorities = [Int.min_value(), -129, -128, -127, 0, 127, 128, Int.max_value()]
  (first, second) = (each(priorities), each(priorities))
  tasks = [first, first].map(priority => kernel.spawn(edit strict, priority))
  kernel.set_priority(tasks[1], edit strict, second)
  expect kernel.task(tasks[0])?.priority == first and kernel.task(tasks[1])?.priority == second
  expect run(edit kernel, edit strict, ticks: 1) == [if second < first { 2 } else { 1 }]
}

test "changes don't restart a wait, so they can't hide starvation" {
  var kernel = Kernel(Options { ..options, wait_limit: 5ms })
  var strict = kernel.install(StrictPriority(1ms))
  tasks = [9, 0].map(priority => kernel.spawn(edit strict, priority))
  for priority in 1..=6 {
    kernel.set_priority(tasks[0], edit strict, priority)
    expect run(edit kernel, edit strict, ticks: 1) == [2]
  }

  fallback = kernel.report.last_fallback
  expect fallback?.task == tasks[0] and fallback?.waited == 6ms
}

test "round robin and the built-in policy ignore a new priority" {
  expect_change_ignored(RoundRobin(1ms))
  expect_change_ignored(built_in())
}

fn expect_change_ignored<P: Policy>(take policy: P) {
  var kernel = Kernel(options)
  var installed = kernel.install(policy)
  tasks = [5, 5, 5].map(priority => kernel.spawn(edit installed, priority))
  expect run(edit kernel, edit installed, ticks: 3) == [1, 2, 3]
  kernel.set_priority(each(tasks), edit installed, each(0, 9))
  expect run(edit kernel, edit installed, ticks: 6) == [1, 2, 3, 1, 2, 3]
}

test "under round robin, a new ticket only loses a task its ties" {
  var kernel = Kernel(options)
  var fair = kernel.install(RoundRobin(1ms))
  tasks = [5, 5, 5].map(priority => kernel.spawn(edit fair, priority))
  expect run(edit kernel, edit fair, ticks: 1) == [1]
  _ = kernel.spawn(edit fair)
  kernel.set_priority(tasks[1], edit fair, each(0, 9))
  expect run(edit kernel, edit fair, ticks: 4) == [3, 2, 4, 1]
}

test "under strict priority, equals start in the order that they joined their priority" (
  seed: Int,
) {
  expect_no_pushing_in(StrictPriority(1ms), seed)
  expect_no_pushing_in(Wrapper {}, seed)
  expect_no_pushing_in(Tiered { urgent: StrictPriority(1ms), ordinary: StrictPriority(1ms) }, seed)
}

// This keeps one list of who joined when, and looks at no times or tickets.
fn expect_no_pushing_in<P: Policy>(take policy: P, seed: Int) {
  var rng = random.new(seed), kernel = Kernel(options)
  var installed = kernel.install(policy)
  tasks = List.filled_by(8, _ => kernel.spawn(edit installed, rng.below(3)))
  var joined = copy tasks
  for _ in 0..150 {
    id = tasks[rng.below(tasks.size)]
    match rng.below(6) {
      0 => {
        kernel.block(id, edit installed)
        joined.retain(other => other != id)
      }
      1 | 2 => {
        if kernel.status(id) == :blocked { joined.push(id) }
        kernel.wake(id, edit installed)
      }
      3 | 4 => {
        priority = rng.below(3)
        if priority != priority_of(kernel, id) and joined.find(id) is some(at) {
          joined.push(joined.remove(at))
        }

        kernel.set_priority(id, edit installed, priority)
      }
      else => {
        if kernel.cores[0].running is some(preempted) { joined.push(preempted) }
        kernel.tick(1ms, edit installed)
        next = joined.find_min_by(other => priority_of(kernel, other))
        expect kernel.cores[0].running == next.map(at => joined.remove(at))
      }
    }
  }

  expect kernel.report.refusal_count == 0
}

fn priority_of(kernel: Kernel, id: TaskId) -> Int {
  kernel.task(id)?.priority else panic("the task hasn't exited")
}
