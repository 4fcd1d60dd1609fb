// The terms that the claims on the kernel's calls are written in.

part of scheduling

// Whether a call may be given this policy.
pub spec fn Kernel.accepts(self, supplied: PolicyId) -> Bool {
  @in_charge is none or @in_charge == supplied
}

// When a task began to wait, or none if it isn't waiting.
pub spec fn Kernel.waiting_since(self, id: TaskId) -> Duration? {
  if @status(id) is :with_built_in | :with_policy(_) { @slots.all[id.slot].since } else { none }
}

// The core that the policy in charge has queued a task on, if it has the task.
pub spec fn Kernel.queued_on(self, id: TaskId) -> Size? {
  if @status(id) is :with_policy(_) { @slots.core(id.slot) } else { none }
}

pub spec fn Kernel.is_overdue(self, id: TaskId) -> Bool {
  @waiting_since(id) is some(since) and @now - since > @options.wait_limit
}

// Whether the report is true of the task that it names, and no task has waited longer.
pub spec fn Kernel.is_worst(self, starvation: Starvation) -> Bool {
  @waiting_since(starvation.task) is some(since)
    and starvation.at == @now
    and starvation.waited == @now - since
    and every id: TaskId {
      if @waiting_since(id) is some(other) { since <= other }
    }
}

// The tasks that are still to be handed over, where `at` is from 0 up to `handover_left()`.
pub spec fn Kernel.in_backlog(self, at: Int) -> TaskId {
  require 0 <= at < @backlog

  slot = @line.waiters[@line.passed + at].slot
  TaskId { slot, number: @slots.all[slot].number }
}

pub spec fn Kernel.has_idle_core(self) -> Bool {
  any core in @cores { core.running is none }
}

// Whether a task has the same owner as before, and the same ticket, queue and wait if it has those.
pub spec fn Kernel.keeps(self, before: Kernel, id: TaskId) -> Bool {
  @status(id) == before.status(id)
    and @waiting_since(id) == before.waiting_since(id)
    and @queued_on(id) == before.queued_on(id)
}

pub spec fn Kernel.keeps_all_but(self, before: Kernel, changed: TaskId) -> Bool {
  every id: TaskId { id == changed or @keeps(before, id) }
}

// Whether a task has just begun to wait, with whichever policy is in charge.
pub spec fn Kernel.has_just_queued(self, id: TaskId) -> Bool {
  @waiting_since(id) == @now and (@status(id) == :with_built_in) == (@in_charge is none)
}

// Whether a task is runnable just if it was before, and its wait goes on unless it has started.
pub spec fn Kernel.carries_over(self, before: Kernel, id: TaskId) -> Bool {
  match before.status(id) {
    :blocked | :exited => @status(id) == before.status(id)
    :running(_) => @status(id) is :running(_) or @waiting_since(id) == before.now
    :with_built_in | :with_policy(_) =>
      @status(id) is :running(_) or @waiting_since(id) == before.waiting_since(id)
  }
}

// What a tick's preemptions may do to each task.
spec fn Kernel.has_only_preempted(self, before: Kernel) -> Bool {
  every id: TaskId {
    @keeps(before, id) or (before.status(id) is :running(_) and @has_just_queued(id))
  }
}

// What filling idle cores may do to each task.
spec fn Kernel.has_only_started(self, before: Kernel) -> Bool {
  every id: TaskId {
    @keeps(before, id) or (before.waiting_since(id) is not none and @status(id) is :running(_))
  }
}

// What a handover may do to each task.
spec fn Kernel.has_only_handed_over(self, before: Kernel) -> Bool {
  every id: TaskId {
    @waiting_since(id) == before.waiting_since(id)
      and (@status(id) == before.status(id)
        or (before.status(id) == :with_built_in and @status(id) is :with_policy(_)))
  }
}

// Whether the first `count` tasks of the backlog now have the next tickets in turn, the rest of it
// is in the same order, and no other task has changed hands.
pub spec fn Kernel.has_handed_over(self, before: Kernel, count: Int) -> Bool {
  0 <= count
    and @backlog == before.backlog - count
    and @last_ticket == before.last_ticket + count
    and @has_only_handed_over(before)
    and (every at in 0..count {
      @status(before.in_backlog(at)) is :with_policy(ticket)
        and ticket.number == before.last_ticket + 1 + at
    })
    and (every at in count..before.backlog {
      @in_backlog(at - count) == before.in_backlog(at)
        and @status(before.in_backlog(at)) == :with_built_in
    })
}

// Whether the policy had this ticket for this core's queue before, or has been given it since.
spec fn Kernel.had_or_gave(self, ticket: Ticket, core: Size) -> Bool {
  (@status(ticket.task) == :with_policy(ticket) and @queued_on(ticket.task) == core)
    or any give_ticket(_, given, task) returned _ {
      given == ticket and task.id == ticket.task and task.core == core
    }
}

// Whether the policy has been told of each task that it has, and of the core that it's queued on.
spec fn Kernel.has_told_policy(self, before: Kernel) -> Bool {
  every id: TaskId {
    if @status(id) is :with_policy(ticket) { before.had_or_gave(ticket, @slots.core(id.slot)) }
  }
}
