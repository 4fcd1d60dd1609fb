// The kernels whose calls test/pauses.sh counts the work of.
import scheduling {
  Choice, Core, Installed, Kernel, NoPolicy, Options, Policy, Task, TaskId, Ticket,
}
import scheduling/policies { RoundRobin }

// A policy that only keeps its latest ticket, so that its own work is always the same.
pub data Minimal { placement: Int = 0, last: Ticket? = none }

pub Minimal is Policy {
  fn start(edit self, _core_count: Size) {}
  fn place(edit self, _task: Task, _cores: [Core]) -> Int { @placement }
  fn enqueue(edit self, ticket: Ticket, _task: Task) { @last = ticket }
  fn withdraw(edit self, _ticket: Ticket, _task: Task) {}
  fn should_preempt(edit self, _task: Task, _ran: Duration) -> Bool { true }

  fn pick(edit self, _core: Size, _cores: [Core]) -> Choice {
    if @last.take() is some(ticket) { :steal(ticket) } else { :idle }
  }
}

// Returns a kernel whose tasks are all waiting with the policy, and the last of those tasks.
pub fn crowded(task_count: Size, core_count: Size = 4) -> (Kernel, Installed<Minimal>, TaskId) {
  var kernel = Kernel(Options { core_count, wait_limit: 1s, batch_size: 64 })
  var policy = kernel.install(Minimal {})
  for _ in 1..task_count { _ = kernel.spawn(edit policy) }
  last = kernel.spawn(edit policy)
  (kernel, policy, last)
}

// Returns a kernel that has counted a wait on each core in each of this many ticks, with as many
// finished terms before them.
pub fn aged(tick_count: Size) -> (Kernel, Installed<NoPolicy>) {
  var kernel = Kernel(Options { core_count: 2, wait_limit: 1s, time_slice: 1ms })
  for _ in 0..tick_count { _ = kernel.install_built_in() }
  var policy = kernel.install_built_in()
  for priority in 0..4 { _ = kernel.spawn(edit policy, priority) }
  for _ in 0..tick_count { kernel.tick(1ms, edit policy) }
  (kernel, policy)
}

pub type Load = idle | light | lopsided | busy

// Returns a kernel whose next tick has to find work for every core.
pub fn loaded<P: Policy>(take policy: P, core_count: Size, load: Load) -> (Kernel, Installed<P>) {
  var kernel = Kernel(Options { core_count, wait_limit: 1s, time_slice: 1ms })
  var installed = kernel.install(policy)
  task_count = match load {
    :idle => 0
    :light => core_count / 2
    :lopsided | :busy => core_count * 8
  }

  tasks = List.filled_by(task_count, _ => kernel.spawn(edit installed))
  if load == :busy { kernel.tick(1ms, edit installed) }
  if load == :lopsided {
    for id in tasks {
      if kernel.task(id) is some(task) and task.core < core_count / 2 {
        kernel.exit(id, edit installed)
      }
    }
  }

  (kernel, installed)
}

test "a lopsided kernel has nothing queued on half of its cores" {
  (kernel, _) = loaded(RoundRobin(1ms), 4, :lopsided)
  expect kernel.cores.map(core => core.queued) == [0, 0, 8, 8]
}

test "a crowded kernel has all of its tasks waiting with the policy" {
  (kernel, _, last) = crowded(100)
  expect kernel.cores[0].queued == 100 and kernel.status(last) is :with_policy(_)
}
