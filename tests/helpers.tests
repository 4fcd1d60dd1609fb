// Helpers that several files of tests share.
import scheduling { Installed, Kernel, NoPolicy, Options, Policy, TaskId }

// The package's own constant is private. `from_ms` stops at the longest Duration.
pub const longest_duration = Duration.from_ms(Int.max_value())

// Returns the built-in policy's stand-in, for a test that takes any policy.
pub fn built_in() -> NoPolicy {
  var kernel = Kernel(Options { core_count: 1, wait_limit: 1s })
  kernel.install_built_in().policy
}

// The number of the task on each core, or 0 if it's idle.
pub fn on_cores(kernel: Kernel) -> List<Int> {
  kernel.cores.map(core => core.running?.number else 0)
}

// Returns the number of the task that the first core runs in each of the next ticks.
pub fn run<P: Policy>(edit kernel: Kernel, edit policy: Installed<P>, ticks: Size) -> List<Int> {
  List.filled_by(ticks, _ => {
    kernel.tick(1ms, edit policy)
    on_cores(kernel)[0]
  })
}

// Returns a kernel whose export has been promoted between two payments and a third, and the export.
pub fn after_promotion<P: Policy>(take policy: P) -> (Kernel, Installed<P>, TaskId) {
  var kernel = Kernel(Options { core_count: 1, wait_limit: 1s })
  var installed = kernel.install(policy)
  tasks = [9, 0, 0].map(priority => kernel.spawn(edit installed, priority))
  expect run(edit kernel, edit installed, ticks: 2) == [2, 3]
  kernel.set_priority(tasks[0], edit installed, 0)
  _ = kernel.spawn(edit installed, priority: 0)
  (kernel, installed, tasks[0])
}
