import random
import ./scheduling { Installed, Kernel, Options, TaskId }
import ./tests/helpers { on_cores }

test "round robin shares the cores evenly, and isn't thrown out during a handover" {
  var kernel = Kernel(Options { core_count: 4, wait_limit: 12ms, batch_size: 4 })
  var plain = kernel.install_built_in(), tasks = List<TaskId>()
  for _ in 0..40 { tasks.push(kernel.spawn(edit plain)) }

  var round_robin = kernel.install(RoundRobin(1ms))
  for _ in 0..200 { expect kernel.tick(1ms, edit round_robin) is none }
  expect tasks.all(id => kernel.task(id) is some(task) and 19ms <= task.cpu_time <= 21ms)
}

test "round robin evens out two queues after most of one's tasks have exited" {
  var kernel = Kernel(Options { core_count: 2, wait_limit: 1s })
  var round_robin = kernel.install(RoundRobin(1ms))
  tasks = List.filled_by(each(200, 201), _ => kernel.spawn(edit round_robin))
  on_second = tasks.filter(id => kernel.task(id)?.core == 1)
  for id in on_second[1..] { kernel.exit(id, edit round_robin) }

  for _ in 0..500 { kernel.tick(1ms, edit round_robin) }
  expect (kernel.cores[0].queued - kernel.cores[1].queued).abs() <= 2
}

test "however tasks come and go, round robin settles into fair waits" (seed: Int) {
  var rng = random.new(seed)
  core_count = 1 + rng.below(8)
  ticks_per_slice = 1 + rng.below(2)
  slice = ticks_per_slice * 1ms
  var kernel = Kernel(Options { core_count, wait_limit: 1h })
  var round_robin = kernel.install(RoundRobin(slice))
  var tasks = List.filled_by(rng.below(120), _ => kernel.spawn(edit round_robin))
  for _ in 0..rng.below(4) { kernel.tick(1ms, edit round_robin) }

  // Each core keeps a different share of its tasks.
  shares = List.filled_by(core_count, _ => rng.float().powi(3))
  for id in copy tasks {
    if kernel.task(id) is some(task) and not rng.chance(shares[task.core]) {
      kernel.exit(id, edit round_robin)
    }
  }

  tasks.retain(id => kernel.status(id) != :exited)
  for _ in 0..(3 * tasks.size + core_count) * ticks_per_slice { kernel.tick(1ms, edit round_robin) }

  // With a single queue, every task would have a turn in this many slices.
  round = tasks.size.ceil_div(core_count)
  for _ in 0..(round + core_count) * ticks_per_slice {
    kernel.tick(1ms, edit round_robin)
    for task in tasks.filter_map(id => kernel.task(id)) {
      expect kernel.now - task.since <= (round + 1) * slice
    }
  }
}

test "round robin can give one task about twice the time of its equal" {
  expect times_of_three_on_two_cores(RoundRobin(1ms)) == [31ms, 30ms, 59ms]
  expect times_of_three_on_two_cores(StrictPriority(1ms)) == [40ms, 40ms, 40ms]
}

fn times_of_three_on_two_cores<P: Policy>(take policy: P) -> List<Duration> {
  var kernel = Kernel(Options { core_count: 2, wait_limit: 1s })
  var installed = kernel.install(policy)
  tasks = List.filled_by(3, _ => kernel.spawn(edit installed))
  for _ in 0..60 { kernel.tick(1ms, edit installed) }
  tasks.filter_map(id => kernel.task(id)?.cpu_time)
}

test "a burst of wakes can throw round robin out, where strict priority stays in charge" {
  expect after_burst_of_wakes(RoundRobin(1ms)).report.last_fallback is some(fallback)
    and (fallback.at, fallback.task.number, fallback.waited) == (23ms, 244, 7ms)

  kernel = after_burst_of_wakes(StrictPriority(1ms))
  expect kernel.in_charge == 1 and kernel.current_card().urgent.longest?.length == 3ms
}

fn after_burst_of_wakes<P: Policy>(take policy: P) -> Kernel {
  var kernel = Kernel(Options { core_count: 64, wait_limit: 6ms, time_slice: 1ms })
  var installed = kernel.install(policy), tasks = List<TaskId>()
  for _ in 0..16 {
    group = List.filled_by(16, _ => kernel.spawn(edit installed))
    kernel.tick(1ms, edit installed)
    for id in group { kernel.block(id, edit installed) }
    tasks.extend(group)
  }

  for id in tasks { kernel.wake(id, edit installed) }
  for _ in 0..20 { kernel.tick(1ms, edit installed) }
  kernel
}

test "strict priority starves a task, which runs once the built-in policy has taken over" {
  var kernel = Kernel(Options { core_count: 1, wait_limit: 5ms, time_slice: 1ms })
  var strict = kernel.install(StrictPriority(1ms))
  starved = kernel.spawn(edit strict, priority: Int.max_value())
  for _ in 0..2 { _ = kernel.spawn(edit strict, priority: Int.min_value()) }
  for expected in [2, 3, 2, 3, 2, 3] {
    kernel.tick(1ms, edit strict)
    expect on_cores(kernel) == [expected]
  }

  expect kernel.report.last_fallback?.task == starved
  kernel.tick(1ms, edit strict)
  expect kernel.status(starved) == :running(0)
}

test "strict priority keeps only the notice of a change once the task has started or left" {
  var kernel = Kernel(Options { core_count: 1, wait_limit: 1s })
  var strict = kernel.install(StrictPriority(1ms))
  tasks = List.filled_by(3, _ => kernel.spawn(edit strict, priority: 5))
  kernel.tick(1ms, edit strict)
  for priority in 0..3 {
    for id in tasks { kernel.set_priority(id, edit strict, priority) }
  }

  expect strict.policy.change_times.for_withdrawal.size == 2
  kernel.exit(tasks[1], edit strict)
  kernel.tick(1ms, edit strict)
  expect strict.policy.change_times.for_withdrawal.is_empty()
}

type Supplied = built_in | round_robin | strict

test "no supplied policy makes an invalid choice, or idles a core while a task waits" (seed: Int) {
  var rng = random.new(seed), tasks = List<TaskId>()
  var kernel = Kernel(Options { core_count: 3, wait_limit: 1h, batch_size: 2 })
  var built_in = kernel.install_built_in()
  churn(edit kernel, edit built_in, edit tasks, edit rng)
  var round_robin = kernel.install(RoundRobin(2ms))
  churn(edit kernel, edit round_robin, edit tasks, edit rng)
  var strict = kernel.install(StrictPriority(2ms))
  churn(edit kernel, edit strict, edit tasks, edit rng)

  // Each is installed again as it is, with any tickets from its last term.
  var terms = Supplied.all[..] + Supplied.all
  rng.shuffle(edit terms)
  for term in terms {
    match term {
      :built_in => serve_again(edit kernel, edit built_in, edit tasks, edit rng)
      :round_robin => serve_again(edit kernel, edit round_robin, edit tasks, edit rng)
      :strict => serve_again(edit kernel, edit strict, edit tasks, edit rng)
    }
  }

  expect kernel.report.refusal_count == 0
}

fn serve_again<P: Policy + Copy>(
  edit kernel: Kernel,
  edit policy: Installed<P>,
  edit tasks: List<TaskId>,
  edit rng: random.Rng,
) {
  policy = kernel.install(policy.policy)
  churn(edit kernel, edit policy, edit tasks, edit rng)
}

fn churn<P: Policy>(
  edit kernel: Kernel,
  edit policy: Installed<P>,
  edit tasks: List<TaskId>,
  edit rng: random.Rng,
) {
  for _ in 0..30 {
    if rng.below(4) == 0 {
      tasks.push(kernel.spawn(edit policy, priority: rng.below(3)))
    }

    if rng.choice(tasks) is some(task) { kernel.block(task, edit policy) }
    if rng.choice(tasks) is some(task) { kernel.wake(task, edit policy) }
    kernel.tick(1ms, edit policy)
    expect kernel.waiting_count() == 0 or not on_cores(kernel).has(0)
  }
}
