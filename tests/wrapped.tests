// The supplied policies inside policies that wrap them.
import scheduling { Installed, Kernel, Options, Policy }
import scheduling/policies { RoundRobin, StrictPriority }
import ./helpers { after_promotion, on_cores, run }
import ./wrappers { Relay, Tiered, Wrapper }

const options = Options { core_count: 1, wait_limit: 1s }

test "strict priority goes by the priorities and times that it's shown" {
  var kernel = Kernel(options)
  var policy = kernel.install(Wrapper { ranks_by_cpu_time: true })
  _ = kernel.spawn(edit policy)
  _ = run(edit kernel, edit policy, ticks: 10)
  second = kernel.spawn(edit policy)
  kernel.block(second, edit policy)
  kernel.wake(second, edit policy)
  expect run(edit kernel, edit policy, ticks: 14) == List.filled(10, 2) + [1, 2, 1, 2]
}

test "a task that's promoted from another tier is a newcomer" {
  tiered = Tiered { urgent: StrictPriority(1ms), ordinary: RoundRobin(1ms) }
  var (kernel, policy, _) = after_promotion(tiered)
  expect run(edit kernel, edit policy, ticks: 4) == [2, 1, 4, 3]
}

test "a changed task goes by its whole wait unless the notice is passed on" {
  (passes_notices, order) = each((false, [1, 2, 4, 3]), (true, [2, 1, 4, 3]))
  var (kernel, policy, _) = after_promotion(Wrapper { passes_notices })
  expect run(edit kernel, edit policy, ticks: 4) == order
}

fn held_tick(edit kernel: Kernel, edit wrapper: Installed<Wrapper>) {
  wrapper.policy.is_holding = true
  kernel.tick(1ms, edit wrapper)
  wrapper.policy.is_holding = false
}

test "a promoted task that's put back gains no turn because another has blocked" {
  var kernel = Kernel(options)
  var policy = kernel.install(Wrapper {})
  tasks = [9, 0, 0, 9].map(priority => kernel.spawn(edit policy, priority))
  _ = run(edit kernel, edit policy, ticks: 2)
  kernel.set_priority(tasks[0], edit policy, 0)
  kernel.block(tasks[3], edit policy)
  held_tick(edit kernel, edit policy)
  expect run(edit kernel, edit policy, ticks: 3) == [2, 1, 3]
}

test "a promoted task that's put back loses no turn because another has been spawned" {
  var kernel = Kernel(options)
  var policy = kernel.install(Wrapper {})
  tasks = [9, 0, 0].map(priority => kernel.spawn(edit policy, priority))
  _ = run(edit kernel, edit policy, ticks: 2)
  kernel.set_priority(tasks[0], edit policy, 0)
  held_tick(edit kernel, edit policy)
  _ = kernel.spawn(edit policy, priority: 0)
  held_tick(edit kernel, edit policy)
  expect run(edit kernel, edit policy, ticks: 4) == [2, 1, 3, 4]
}

test "no export runs while a payment waits in a tier of round robin" {
  cases: List<(List<Int>, List<Int>)> = [
    ([9, 0, 9, 0], [2, 4]),
    ([9, 0, 0, 9, 9, 0, 9, 9], [3, 2, 6]),
  ]

  (priorities, running) = each(cases)
  var kernel = Kernel(Options { ..options, core_count: running.size })
  var tiered = kernel.install(Tiered { urgent: RoundRobin(1ms), ordinary: RoundRobin(1ms) })
  for priority in priorities { _ = kernel.spawn(edit tiered, priority) }
  kernel.tick(1ms, edit tiered)
  expect on_cores(kernel) == running
  expect kernel.report.refusal_count == 0
}

test "the built-in policy's stand-in runs nothing inside another policy" {
  var kernel = Kernel(Options { ..options, core_count: 2, time_slice: 1ms })
  stand_in = kernel.install_built_in().policy
  var relay = kernel.install(Relay { inner: stand_in })
  tasks = List.filled_by(3, _ => kernel.spawn(edit relay))
  for tick in 1..=1001 {
    expect (kernel.tick(1ms, edit relay) is none) == (tick < 1001)
    expect on_cores(kernel) == [0, 0]
  }

  expect kernel.report.last_fallback?.task == tasks[0]
  kernel.tick(1ms, edit relay)
  expect on_cores(kernel) == [1, 2]
}
