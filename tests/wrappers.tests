// Policies that wrap others, for any test to use.
import scheduling { Choice, Core, Policy, Refusal, Span, Task, Ticket }
import scheduling/policies { StrictPriority }

// Passes every call on as it is.
pub data Relay<P> { inner: P }

pub Relay<P: Policy> is Policy {
  fn start(edit self, core_count: Size) { @inner.start(core_count) }
  fn place(edit self, task: Task, cores: [Core]) -> Int { @inner.place(task, cores) }
  fn enqueue(edit self, ticket: Ticket, task: Task) { @inner.enqueue(ticket, task) }
  fn withdraw(edit self, ticket: Ticket, task: Task) { @inner.withdraw(ticket, task) }
  fn priority_changed(edit self, ticket: Ticket, now: Span) { @inner.priority_changed(ticket, now) }
  fn pick(edit self, core: Size, cores: [Core]) -> Choice { @inner.pick(core, cores) }
  fn refused(edit self, refusal: Refusal) { @inner.refused(refusal) }
  fn slot_to_prefetch(self, core: Size) -> u32? { @inner.slot_to_prefetch(core) }

  fn should_preempt(edit self, task: Task, ran: Duration) -> Bool {
    @inner.should_preempt(task, ran)
  }
}

// Gives priorities up to 0 to one policy, which picks first, and the rest to another.
pub data Tiered<A, B> { urgent: A, ordinary: B }

pub Tiered<A: Policy, B: Policy> is Policy {
  fn start(edit self, core_count: Size) {
    @urgent.start(core_count)
    @ordinary.start(core_count)
  }

  fn place(edit self, task: Task, _cores: [Core]) -> Int { task.core }

  fn enqueue(edit self, ticket: Ticket, task: Task) {
    if task.priority <= 0 { @urgent.enqueue(ticket, task) } else { @ordinary.enqueue(ticket, task) }
  }

  fn withdraw(edit self, ticket: Ticket, task: Task) {
    if task.priority <= 0 {
      @urgent.withdraw(ticket, task)
    } else {
      @ordinary.withdraw(ticket, task)
    }
  }

  fn priority_changed(edit self, ticket: Ticket, now: Span) {
    @urgent.priority_changed(ticket, now)
    @ordinary.priority_changed(ticket, now)
  }

  fn pick(edit self, core: Size, cores: [Core]) -> Choice {
    choice = @urgent.pick(core, cores)
    if choice is :idle { @ordinary.pick(core, cores) } else { choice }
  }

  fn should_preempt(edit self, _task: Task, _ran: Duration) -> Bool { true }
}

// Passes its calls to strict priority, with the differences that a test has set.
pub data Wrapper {
  inner: StrictPriority = StrictPriority(1ms),
  passes_notices: Bool = true,
  ranks_by_cpu_time: Bool = false,

  // While this is set, it picks every ticket, puts each back, and answers idle.
  is_holding: Bool = false,
  tasks: Map<Int, Task> = Map(),
}

pub Wrapper is Policy {
  fn start(edit self, core_count: Size) { @inner.start(core_count) }
  fn place(edit self, task: Task, cores: [Core]) -> Int { @inner.place(task, cores) }

  fn enqueue(edit self, ticket: Ticket, task: Task) {
    @tasks[ticket.number] = task
    @inner.enqueue(ticket, @shown(task))
  }

  fn withdraw(edit self, ticket: Ticket, task: Task) { @inner.withdraw(ticket, @shown(task)) }

  fn priority_changed(edit self, ticket: Ticket, now: Span) {
    if @passes_notices { @inner.priority_changed(ticket, now) }
  }

  fn pick(edit self, core: Size, cores: [Core]) -> Choice {
    if not @is_holding { return @inner.pick(core, cores) }

    var held = List<Ticket>()
    while @inner.pick(core, cores) is :run(ticket) | :steal(ticket) { held.push(ticket) }
    for ticket in held {
      @enqueue(ticket, @tasks.get(ticket.number) else panic("the ticket was queued"))
    }

    :idle
  }

  fn should_preempt(edit self, task: Task, ran: Duration) -> Bool {
    @inner.should_preempt(task, ran)
  }
}

fn Wrapper.shown(self, task: Task) -> Task {
  if not @ranks_by_cpu_time { return task }
  Task { ..task, priority: Int(task.cpu_time >= 2ms), since: task.cpu_time }
}
