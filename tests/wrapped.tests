// The supplied policies inside policies that wrap them.
import scheduling { Choice, Core, Installed, Kernel, Options, Policy, Span, Task, Ticket }
import scheduling/policies { RoundRobin, StrictPriority }
import ./puppet { on_cores, run }

const options = Options { core_count: 1, wait_limit: 1s }

// Gives priorities up to 0 to one policy, which picks first, and the rest to another.
pub data Tiered<A, B> { urgent: A, ordinary: B }

pub Tiered<A: Policy, B: Policy> is Policy {
  fn start(edit self, core_count: Size) {
    @urgent.start(core_count)
    @ordinary.start(core_count)
  }

  fn place(edit self, task: Task, _cores: [Core]) -> Int { task.core }

  fn enqueue(edit self, ticket: Ticket, task: Task) {
    if task.priority <= 0 { @urgent.enqueue(ticket, task) } else { @ordinary.enqueue(ticket, task) }
  }

  fn withdraw(edit self, ticket: Ticket, task: Task) {
    if task.priority <= 0 {
      @urgent.withdraw(ticket, task)
    } else {
      @ordinary.withdraw(ticket, task)
    }
  }

  fn priority_changed(edit self, ticket: Ticket, now: Span) {
    @urgent.priority_changed(ticket, now)
    @ordinary.priority_changed(ticket, now)
  }

  fn pick(edit self, core: Size, cores: [Core]) -> Choice {
    choice = @urgent.pick(core, cores)
    if choice is :idle { @ordinary.pick(core, cores) } else { choice }
  }

  fn should_preempt(edit self, _task: Task, _ran: Duration) -> Bool { true }
}

// Passes its calls to strict priority, with the differences that a test has set.
pub data Wrapper {
  inner: StrictPriority = StrictPriority(1ms),
  passes_notices: Bool = true,
  ranks_by_cpu_time: Bool = false,

  // While this is set, it picks every ticket, puts each back, and answers idle.
  is_holding: Bool = false,
  tasks: Map<Int, Task> = Map(),
}

pub Wrapper is Policy {
  fn start(edit self, core_count: Size) { @inner.start(core_count) }
  fn place(edit self, task: Task, cores: [Core]) -> Int { @inner.place(task, cores) }

  fn enqueue(edit self, ticket: Ticket, task: Task) {
    @tasks[ticket.number] = task
    @inner.enqueue(ticket, @shown(task))
  }

  fn withdraw(edit self, ticket: Ticket, task: Task) { @inner.withdraw(ticket, @shown(task)) }

  fn priority_changed(edit self, ticket: Ticket, now: Span) {
    if @passes_notices { @inner.priority_changed(ticket, now) }
  }

  fn pick(edit self, core: Size, cores: [Core]) -> Choice {
    if not @is_holding { return @inner.pick(core, cores) }

    var held = List<Ticket>()
    while @inner.pick(core, cores) is :run(ticket) | :steal(ticket) { held.push(ticket) }
    for ticket in held {
      @enqueue(ticket, @tasks.get(ticket.number) else panic("the ticket was queued"))
    }

    :idle
  }

  fn should_preempt(edit self, task: Task, ran: Duration) -> Bool {
    @inner.should_preempt(task, ran)
  }
}

fn Wrapper.shown(self, task: Task) -> Task {
  if not @ranks_by_cpu_time { return task }
  Task { ..task, priority: Int(task.cpu_time >= 2ms), since: task.cpu_time }
}

test "strict priority goes by the priorities and times that it's shown" {
  var kernel = Kernel(options)
  var policy = kernel.install(Wrapper { ranks_by_cpu_time: true })
  _ = kernel.spawn(edit policy)
  _ = run(edit kernel, edit policy, ticks: 10)
  second = kernel.spawn(edit policy)
  kernel.block(second, edit policy)
  kernel.wake(second, edit policy)
  expect run(edit kernel, edit policy, ticks: 14) == List.filled(10, 2) + [1, 2, 1, 2]
}

// Promotes an export between two payments and a third, and returns the tasks that run next.
fn turns_after_promotion<P: Policy>(take policy: P) -> List<Int> {
  var kernel = Kernel(options)
  var installed = kernel.install(policy)
  tasks = [9, 0, 0].map(priority => kernel.spawn(edit installed, priority))
  _ = run(edit kernel, edit installed, ticks: 2)
  kernel.set_priority(tasks[0], edit installed, 0)
  _ = kernel.spawn(edit installed, priority: 0)
  run(edit kernel, edit installed, ticks: 4)
}

test "a task that's promoted from another tier is a newcomer" {
  tiered = Tiered { urgent: StrictPriority(1ms), ordinary: RoundRobin(1ms) }
  expect turns_after_promotion(tiered) == [2, 1, 4, 3]
}

test "a changed task goes by its whole wait unless the notice is passed on" {
  expect turns_after_promotion(Wrapper { passes_notices: false }) == [1, 2, 4, 3]
  expect turns_after_promotion(Wrapper {}) == [2, 1, 4, 3]
}

fn held_tick(edit kernel: Kernel, edit wrapper: Installed<Wrapper>) {
  wrapper.policy.is_holding = true
  kernel.tick(1ms, edit wrapper)
  wrapper.policy.is_holding = false
}

test "a promoted task that's put back gains no turn because another has blocked" {
  var kernel = Kernel(options)
  var policy = kernel.install(Wrapper {})
  tasks = [9, 0, 0, 9].map(priority => kernel.spawn(edit policy, priority))
  _ = run(edit kernel, edit policy, ticks: 2)
  kernel.set_priority(tasks[0], edit policy, 0)
  kernel.block(tasks[3], edit policy)
  held_tick(edit kernel, edit policy)
  expect run(edit kernel, edit policy, ticks: 3) == [2, 1, 3]
}

test "a promoted task that's put back loses no turn because another has been spawned" {
  var kernel = Kernel(options)
  var policy = kernel.install(Wrapper {})
  tasks = [9, 0, 0].map(priority => kernel.spawn(edit policy, priority))
  _ = run(edit kernel, edit policy, ticks: 2)
  kernel.set_priority(tasks[0], edit policy, 0)
  held_tick(edit kernel, edit policy)
  _ = kernel.spawn(edit policy, priority: 0)
  held_tick(edit kernel, edit policy)
  expect run(edit kernel, edit policy, ticks: 4) == [2, 1, 3, 4]
}

test "no export runs while a payment waits in a tier of round robin" {
  cases: List<(List<Int>, List<Int>)> = [
    ([9, 0, 9, 0], [2, 4]),
    ([9, 0, 0, 9, 9, 0, 9, 9], [3, 2, 6]),
  ]

  (priorities, running) = each(cases)
  var kernel = Kernel(Options { ..options, core_count: running.size })
  var tiered = kernel.install(Tiered { urgent: RoundRobin(1ms), ordinary: RoundRobin(1ms) })
  for priority in priorities { _ = kernel.spawn(edit tiered, priority) }
  kernel.tick(1ms, edit tiered)
  expect on_cores(kernel) == running
  expect kernel.report.refusal_count == 0
}
