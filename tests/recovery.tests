// Getting back to a good policy after a bad trial.
import random
import scheduling { Kernel, Options }
import scheduling/policies { RoundRobin, StrictPriority }
import ./helpers { longest_duration, on_cores, run }

test "a shorter slice brings the waits back under the limit after a fallback" {
  var kernel = Kernel(Options { core_count: 1, wait_limit: 5ms, time_slice: 4ms })
  var trial = kernel.install(RoundRobin(1s))
  tasks = List.filled_by(3, _ => kernel.spawn(edit trial))
  expect run(edit kernel, edit trial, ticks: 8) == [1, 1, 1, 1, 1, 1, 2, 2]
  expect kernel.report.last_fallback is some(fallback)
    and (fallback.at, fallback.task) == (6ms, tasks[1])

  before = kernel
  kernel.set_time_slice(1ms)
  expect kernel.options.time_slice == 1ms and kernel.status(tasks[1]) == :running(0)
  expect kernel.report == before.report and kernel.cards() == before.cards()
  for expected in [3, 1, 2, 3, 1, 2] {
    expect kernel.tick(1ms, edit trial) is none
    expect on_cores(kernel) == [expected]
  }
}

test "if any slice fits the limit, a good policy can be put back after a bad trial" (seed: Int) {
  var rng = random.new(seed)
  core_count = 1 + rng.below(6)
  task_count = core_count + 1 + rng.below(40)
  slice = rng.below(8) * 500us

  // This is the README's longest wait, for ticks of 1 ms, and the limit has no slack.
  wait_ticks = (task_count.ceil_div(core_count) - 1) * max(slice.micros().ceil_div(1000), 1)
  options = Options { core_count, wait_limit: wait_ticks * 1ms, time_slice: rng.below(20) * 1ms }
  var kernel = Kernel(options)
  var trial = kernel.install(RoundRobin(1h))
  for _ in 0..task_count {
    _ = kernel.spawn(edit trial)
    if rng.chance(0.5) { kernel.tick(1ms, edit trial) }
  }

  for _ in 0..=wait_ticks + rng.below(50) { kernel.tick(1ms, edit trial) }
  expect kernel.in_charge is none

  kernel.set_time_slice(slice)
  for _ in 0..wait_ticks { kernel.tick(1ms, edit trial) }
  for _ in 0..rng.below(3) * wait_ticks { expect kernel.tick(1ms, edit trial) is none }

  var good = kernel.install(StrictPriority(slice))
  for _ in 0..3 * wait_ticks { expect kernel.tick(1ms, edit good) is none }
}

test "a new slice is only the built-in policy's, and lasts through installs and fallbacks" {
  var kernel = Kernel(Options { core_count: 1, wait_limit: 3ms })
  var trial = kernel.install(RoundRobin(1s))
  for _ in 0..2 { _ = kernel.spawn(edit trial) }
  kernel.set_time_slice(each(0s, 1ms))
  expect run(edit kernel, edit trial, ticks: 2) == [1, 1]

  trial = kernel.install(RoundRobin(1s))
  expect run(edit kernel, edit trial, ticks: 6) == [1, 1, 2, 1, 2, 1]
  var plain = kernel.install_built_in()
  expect run(edit kernel, edit plain, ticks: 2) == [2, 1]

  // This is the longest slice, and the task that's running gets it too.
  kernel.set_time_slice(longest_duration)
  expect run(edit kernel, edit plain, ticks: 5) == [1, 1, 1, 1, 1]
}
