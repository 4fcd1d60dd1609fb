// A slow and obvious kernel, which keeps each task's owner in one list and searches it for
// everything. It shares only data types with the package. Its caller gives the policy's answers.
import scheduling {
  Choice, CoreTime, Fault, Options, Refusal, Starvation, Status, TaskId, Ticket, PolicyId, Wait,
}

pub data PlainTask {
  id: TaskId,
  status: Status,
  core: Int,
  since: Duration,
  cpu_time: Duration = 0s,
  priority: Int,

  // The number of the term in which it last became runnable.
  woken_in: Int = 0,
}

// All that happened in one term.
pub data PlainTerm {
  policy: PolicyId? = none,
  install_id: PolicyId? = none,
  began: Duration = 0s,
  ended: Duration? = none,
  ended_by: Starvation? = none,
  core_time: CoreTime = CoreTime {},
  preemptions: Int = 0,
  faults: List<Fault> = [],
  inherited: List<Wait> = [],
  urgent: List<Wait> = [],
  ordinary: List<Wait> = [],
  abandoned: Int = 0,

  // The waits that were still going on when it ended.
  left: List<Wait> = [],
}

pub data PlainKernel {
  options: Options,
  now: Duration = 0s,
  in_charge: PolicyId? = none,

  // A task moves to the end when it becomes runnable, so those that wait are in order.
  tasks: List<PlainTask> = [],
  issued: List<Ticket> = [],
  withdrawn: List<Ticket> = [],
  refusals: List<Refusal> = [],
  last_fallback: Starvation? = none,
  terms: List<PlainTerm> = [PlainTerm {}],

  // The policy's answer to where a task should go.
  placement: Int = 0,
}

pub fn PlainTask.is_waiting(self) -> Bool { @status is :with_built_in | :with_policy(_) }

fn PlainKernel.task(self, id: TaskId) -> edit PlainTask {
  @tasks.first_where(task => task.id == id) else panic("the task was spawned")
}

pub fn PlainKernel.running_on(self, core: Size) -> TaskId? {
  @tasks.first_where(task => task.status == :running(core))?.id
}

pub fn PlainKernel.good_tickets(self) -> List<Ticket> {
  @tasks.filter_map(task => if task.status is :with_policy(ticket) { ticket } else { none })
}

pub fn PlainKernel.waits(self) -> List<Wait> {
  waiting = @tasks.filter(task => task.is_waiting())
  waiting.map(task => Wait { task: task.id, length: @now - task.since })
}

fn PlainKernel.term(self) -> edit PlainTerm { @terms[@terms.size - 1] }

pub fn PlainKernel.put_in_charge(edit self, policy: PolicyId?, install_id: PolicyId?) {
  @term().ended = @now
  @term().left = @waits()
  @terms.push(PlainTerm { policy, install_id, began: @now })
  @in_charge = policy
  for edit task in @tasks {
    if task.is_waiting() { task.status = :with_built_in }
  }
}

pub fn PlainKernel.spawn(edit self, id: TaskId, priority: Int) {
  @tasks.push(PlainTask {
    id,
    status: :blocked,
    core: @tasks.size % @options.core_count,
    since: @now,
    priority,
  })

  @wake(id)
}

pub fn PlainKernel.wake(edit self, id: TaskId) {
  if @task(id).status != :blocked { return }
  woken = PlainTask { ..@task(id), status: :with_built_in, since: @now, woken_in: @terms.size }
  @tasks.retain(task => task.id != id)
  @tasks.push(woken)
  if @in_charge is not none { @give_to_policy(id) }
}

pub fn PlainKernel.block(edit self, id: TaskId) {
  if @task(id).status == :blocked { return }
  if @task(id).status is :with_policy(ticket) { @withdrawn.push(ticket) }
  if @task(id).is_waiting() { @term().abandoned += 1 }
  @task(id).status = :blocked
  @task(id).since = @now
}

pub fn PlainKernel.exit(edit self, id: TaskId) {
  @block(id)
  @task(id).status = :exited
}

pub fn PlainKernel.set_priority(edit self, id: TaskId, priority: Int) {
  if @task(id).priority == priority { return }
  @task(id).priority = priority
  if @task(id).status is :with_policy(ticket) {
    @withdrawn.push(ticket)
    @issue_ticket(id)
  }
}

fn PlainKernel.give_to_policy(edit self, id: TaskId) {
  if 0 <= @placement < @options.core_count {
    @task(id).core = @placement
  } else {
    @refuse(@task(id).core, :no_such_core(@placement))
  }

  @issue_ticket(id)
}

fn PlainKernel.issue_ticket(edit self, id: TaskId) {
  ticket = Ticket { number: @issued.size + 1, task: id }
  @issued.push(ticket)
  @task(id).status = :with_policy(ticket)
}

pub fn PlainKernel.hand_over(edit self) {
  if @in_charge is none { return }
  left = @tasks.filter(task => task.status == :with_built_in)
  for at, task in left {
    if at < @options.batch_size or at < @options.core_count { @give_to_policy(task.id) }
  }
}

// `choose` is asked about each idle core, while a policy is in charge.
pub fn PlainKernel.tick(
  edit self,
  length: Duration,
  preempts: Bool,
  choose: fn(PlainKernel, Size) -> Choice,
) -> Starvation? {
  @hand_over()
  for core in 0..@options.core_count {
    id = @running_on(core) else continue
    if @task(id).since == @now { continue }
    if (if @in_charge is none { @now >= @task(id).since + @options.time_slice } else { preempts }) {
      @block(id)
      @wake(id)
      @term().preemptions += 1
    }
  }

  for core in 0..@options.core_count {
    if @running_on(core) is not none { continue }
    chosen = if @in_charge is none { none } else { @accept(core, choose(self, core)) }
    id = chosen else @tasks.first_where(task => task.status == :with_built_in)?.id else continue
    @record_wait(id)
    @task(id) = PlainTask { ..@task(id), status: :running(core), core, since: @now }
  }

  var unserved = @waits()
  for core in 0..@options.core_count {
    if @running_on(core) is not none {
      @term().core_time.busy += length
    } else if unserved.pop() is not none {
      @term().core_time.wasted += length
    } else {
      @term().core_time.spare += length
    }
  }

  @now += length
  for edit task in @tasks {
    if task.status is :running(_) { task.cpu_time += length }
  }

  @watch()
}

fn PlainKernel.record_wait(edit self, id: TaskId) {
  wait = Wait { task: id, length: @now - @task(id).since }
  if @task(id).woken_in != @terms.size {
    @term().inherited.push(wait)
  } else if @task(id).priority > @options.urgent_priority {
    @term().ordinary.push(wait)
  } else {
    @term().urgent.push(wait)
  }
}

fn PlainKernel.accept(edit self, core: Size, choice: Choice) -> TaskId? {
  (:run(ticket) | :steal(ticket)) = choice else return none
  if not @issued.any(issued => issued.number == ticket.number) {
    @refuse(core, :unknown_ticket(ticket))
  } else if not @good_tickets().has(ticket) {
    @refuse(core, :stale_ticket(ticket))
  } else if choice == :run(ticket) and @task(ticket.task).core != core {
    @refuse(core, :wrong_core(ticket))
  } else {
    return ticket.task
  }

  none
}

fn PlainKernel.refuse(edit self, core: Size, fault: Fault) {
  policy = @in_charge else panic("only the policy in charge is asked anything")
  @refusals.push(Refusal { policy, at: @now, core, fault })
  @term().faults.push(fault)
}

fn PlainKernel.watch(edit self) -> Starvation? {
  overdue = @tasks.filter(task => task.is_waiting() and task.since + @options.wait_limit < @now)
  worst = try overdue.min_by(task => task.since)
  starvation = Starvation {
    task: worst.id,
    waited: @now - worst.since,
    at: @now,
    replaced: @in_charge,
    ticket: if worst.status is :with_policy(ticket) { ticket } else { none },
  }

  if @in_charge is not none {
    @last_fallback = starvation
    @term().ended_by = starvation
    @put_in_charge(none, install_id: none)
  }

  starvation
}
