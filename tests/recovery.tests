// Getting back to a good policy after a bad trial.
import scheduling { Kernel, Options }
import scheduling/policies { RoundRobin }
import ./puppet { on_cores, run }

test "the waits come back under the limit after a fallback" {
  var kernel = Kernel(Options { core_count: 1, wait_limit: 5ms, time_slice: 4ms })
  var trial = kernel.install(RoundRobin(1s))
  tasks = List.filled_by(3, _ => kernel.spawn(edit trial))
  expect run(edit kernel, edit trial, ticks: 8) == [1, 1, 1, 1, 1, 1, 2, 2]
  expect kernel.report.last_fallback is some(fallback)
    and (fallback.at, fallback.task) == (6ms, tasks[1])

  for expected in [3, 1, 2, 3, 1, 2] {
    expect kernel.tick(1ms, edit trial) is none
    expect on_cores(kernel) == [expected]
  }
}
