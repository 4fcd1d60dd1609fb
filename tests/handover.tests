import random
import scheduling { Installed, Kernel, Options, Policy, TaskId }
import scheduling/policies { RoundRobin, StrictPriority }
import ./helpers { on_cores }
import ./puppet { Puppet }

// One core, with task 1 running and tasks 2 to 7 waiting since 0s. The time is 1ms.
fn busy_kernel() -> (Kernel, List<TaskId>) {
  var kernel = Kernel(Options { core_count: 1, wait_limit: 1s, batch_size: 2 })
  var outgoing = kernel.install(Puppet {}), tasks = List<TaskId>()
  for _ in 0..7 { tasks.push(kernel.spawn(edit outgoing)) }
  outgoing.policy.choices = [:run(outgoing.policy.tickets[0])]
  kernel.tick(1ms, edit outgoing)
  (kernel, tasks)
}

fn given(puppet: Installed<Puppet>) -> List<Int> {
  puppet.policy.tickets.map(ticket => ticket.task.number)
}

test "each call hands over one batch, and the running task isn't disturbed" {
  var (kernel, tasks) = busy_kernel()
  var incoming = kernel.install(Puppet {})
  expect given(incoming) == [] and kernel.handover_left() == 6
  kernel.tick(1ms, edit incoming)
  expect given(incoming) == [2, 3] and kernel.handover_left() == 4
  expect kernel.status(tasks[2]) is :with_policy(_) and kernel.status(tasks[3]) == :with_built_in

  for _ in 0..3 { kernel.hand_over(edit incoming) }
  expect given(incoming) == [2, 3, 4, 5, 6, 7] and kernel.handover_left() == 0
  expect on_cores(kernel) == [1] and kernel.cores[0].queued == 6
  expect tasks.all(task => kernel.task(task)?.since == 0s)
}

test "a task that becomes runnable during a handover goes straight to the new policy, once" {
  var (kernel, tasks) = busy_kernel()
  var incoming = kernel.install(Puppet {})
  kernel.exit(tasks[1], edit incoming)
  kernel.block(tasks[6], edit incoming)
  kernel.wake(tasks[6], edit incoming)
  _ = kernel.spawn(edit incoming)
  for _ in 0..3 { kernel.hand_over(edit incoming) }
  expect given(incoming) == [7, 8, 3, 4, 5, 6] and incoming.policy.withdrawn == []
}

test "the built-in policy fills a core that the new policy leaves idle" {
  var (kernel, tasks) = busy_kernel()
  var incoming = kernel.install(Puppet {})
  kernel.exit(tasks[0], edit incoming)
  kernel.tick(1ms, edit incoming)
  expect given(incoming) == [2, 3] and on_cores(kernel) == [4]
  kernel.hand_over(edit incoming)
  expect given(incoming) == [2, 3, 5, 6]
}

test "a swap in the middle of a handover starts again from the longest waiter" {
  var (kernel, _) = busy_kernel()
  var second = kernel.install(Puppet {})
  kernel.hand_over(edit second)
  _ = kernel.spawn(edit second)
  var third = kernel.install(Puppet {})
  while kernel.handover_left() > 0 { kernel.hand_over(edit third) }
  expect given(third) == [2, 3, 4, 5, 6, 7, 8] and kernel.cores[0].queued == 7
}

test "going back to the built-in policy by installing it again keeps the cores busy" {
  var kernel = Kernel(Options { core_count: 2, wait_limit: 1s })
  var previous = kernel.install_built_in()
  for _ in 0..2 { _ = kernel.spawn(edit previous) }
  var trial = kernel.install(Puppet {})
  kernel.tick(1ms, edit trial)

  previous = kernel.install(previous.policy)
  kernel.tick(1ms, edit previous)
  expect on_cores(kernel) == [1, 2] and kernel.in_charge is none
}

// Runs tasks that never block under a policy, and then under a fresh copy of it. None may starve.
fn swap_for_itself<P: Policy + Copy>(
  policy: P,
  options: Options,
  task_count: Size,
  ticks_before: Size,
  ticks_after: Size,
) {
  var kernel = Kernel(options)
  var installed = kernel.install(policy)
  for _ in 0..task_count { _ = kernel.spawn(edit installed) }
  for _ in 0..ticks_before { expect kernel.tick(1ms, edit installed) == none }

  installed = kernel.install(policy)
  for _ in 0..ticks_after { expect kernel.tick(1ms, edit installed) == none }
  expect kernel.in_charge == 2
}

test "a swap on 512 cores, with the default batch size, doesn't throw out a good policy" {
  options = Options { core_count: 512, wait_limit: 294ms }
  swap_for_itself(
    RoundRobin(1ms),
    options,
    task_count: 100_000,
    ticks_before: 600,
    ticks_after: 600,
  )
}

test "a swap with a batch size of 1 doesn't throw out a good policy" {
  options = Options { core_count: 4, wait_limit: 9ms, batch_size: 1 }
  swap_for_itself(RoundRobin(1ms), options, task_count: 40, ticks_before: 30, ticks_after: 100)
  swap_for_itself(StrictPriority(1ms), options, task_count: 40, ticks_before: 30, ticks_after: 100)
}

test "a batch is the batch size or a task for each core, whichever is more" {
  cases: List<(Int, List<Int>)> = [(1, [10, 6, 2, 0]), (6, [20, 14, 8, 2, 0])]
  (batch_size, counts) = each(cases)
  options = Options { core_count: 4, wait_limit: 1s, batch_size }
  var kernel = Kernel(options)
  var built_in = kernel.install_built_in()
  for _ in 0..counts[0] { _ = kernel.spawn(edit built_in) }

  var round_robin = kernel.install(RoundRobin(1ms))
  for left in counts {
    expect kernel.handover_left() == left
    kernel.hand_over(edit round_robin)
  }

  expect kernel.options == options
}

test "a tick hands over a task for each core, and the built-in policy runs the next ones" {
  var kernel = Kernel(Options { core_count: 4, wait_limit: 1s, batch_size: 1 })
  var built_in = kernel.install_built_in()
  tasks = List.filled_by(10, _ => kernel.spawn(edit built_in))
  var idler = kernel.install(Puppet {})
  kernel.tick(1ms, edit idler)
  expect given(idler) == [1, 2, 3, 4] and tasks[..4].all(id => kernel.status(id) is :with_policy(_))
  expect on_cores(kernel) == [5, 6, 7, 8]
  expect kernel.handover_left() == 2 and tasks[8..].all(id => kernel.status(id) == :with_built_in)
}

// With equal priorities, strict priority picks its longest waiter, from any core's queue.
test "if a policy picks its longest waiter, no task starts ahead of the backlog" (seed: Int) {
  var rng = random.new(seed)
  var kernel = Kernel(Options {
    core_count: 1 + rng.below(12),
    wait_limit: if rng.below(4) == 0 { rng.below(40) * 1ms } else { 1h },
    time_slice: rng.below(4) * 1ms,
    batch_size: 1 + rng.below(16),
  })

  var policy = kernel.install(StrictPriority(1ms))
  var tasks = List.filled_by(rng.below(100), _ => kernel.spawn(edit policy))
  for _ in 0..60 {
    match rng.below(8) {
      0 | 1 => policy = kernel.install(StrictPriority(rng.below(3) * 1ms))
      2 => kernel.hand_over(edit policy)
      3 => tasks.push(kernel.spawn(edit policy))
      4 if not tasks.is_empty() =>
        kernel.exit(tasks.swap_remove(rng.below(tasks.size)), edit policy)
      else => {}
    }

    if rng.choice(tasks) is some(task) { kernel.block(task, edit policy) }
    if rng.choice(tasks) is some(task) { kernel.wake(task, edit policy) }
    before = kernel
    kernel.tick(rng.below(3) * 1ms, edit policy)
    if kernel.in_charge is not none { expect_none_started_ahead_of_backlog(before, kernel, tasks) }
  }
}

fn expect_none_started_ahead_of_backlog(before: Kernel, after: Kernel, tasks: [TaskId]) {
  backlog = tasks.filter(id => after.status(id) == :with_built_in)
  oldest = backlog.map(id => since(after, id)).min() else return
  for id in after.cores.filter_map(core => core.running) {
    if before.status(id) is not :running(_) {
      expect since(before, id) <= oldest
    } else if since(after, id) != since(before, id) {
      // It was preempted and started again, so it hasn't waited at all.
      expect before.now <= oldest
    }
  }
}

fn since(kernel: Kernel, id: TaskId) -> Duration {
  kernel.task(id)?.since else panic("the task hasn't exited")
}
