// Who has each waiting task, and how tasks get to a new policy.
//
// The policy in charge has the tasks whose tickets are good, and the built-in policy has the rest,
// which are the backlog. So one comparison says who has a task, and voiding every ticket at once
// moves all of them to the built-in policy. A handover then moves the backlog to the new policy a
// batch at a time, while the built-in policy runs it on any core that would otherwise be idle.
//
// The backlog is one unbroken stretch of the wait line, which starts at the line's cursor. Tasks
// that have been handed over are ahead of it, and those that became runnable since the policy was
// installed are behind it.

part of scheduling

// What a task has in place of a ticket's number until it's offered to a policy.
const no_ticket = 0

// How many tasks are still to be handed over to the policy in charge.
pub fn Kernel.handover_left(self) -> Size { @backlog }

// Hands over one batch, longest waiters first. Each tick does this too, so call it only to finish a
// handover sooner.
pub fn Kernel.hand_over<P: Policy>(edit self, edit installed: Installed<P>) fails Error {
  claim fails == not (old self).accepts(old installed.id)
  claim if succeeds {
    @has_handed_over(old self, min(@full_batch(), old @handover_left()))
  }

  @check_supplied(installed.id)
  @hand_over_batch(edit installed)
}

// A task keeps its place in the line and the time when it began to wait, or else frequent swaps
// would hide starvation.
simd fn Kernel.hand_over_batch<P: Policy>(edit self, edit installed: Installed<P>) {
  claim @has_handed_over(old self, min(@full_batch(), old @backlog))
  claim @backlog == 0 or @line.passed >= @cores.size
  claim @has_kept_score(old self)
  claim @has_done_bookkeeping(old self)

  // Every core may pick in one tick. With fewer tasks than that, the policy would run out of long
  // waiters, and start newer tasks ahead of the backlog.
  batch = max(@options.batch_size, @cores.size)
  for done in 0..min(batch, @backlog) {
    // Without this, the proof takes a long search.
    invariant @has_handed_over(old self, done) and @line.passed == old @line.passed + done

    @offer(@take_from_backlog(), edit installed)

    // The rest of the backlog has only moved up.
    prove every at in done + 1..old @backlog {
      @in_backlog(at - (done + 1)) == (old self).in_backlog(at)
    }
  }
}

// Gives a ticket to the backlog's longest waiter, which stays in the line, and returns its slot.
inline fn Kernel.take_from_backlog(edit self) -> u32 {
  proved require @backlog > 0
  claim @slots.id(result) == (old self).in_backlog(0)
  claim @line.passed == old @line.passed + 1
  claim @has_handed_over(old self, 1) and @keeps_all_but(old self, @slots.id(result))

  @backlog -= 1
  slot = @line.step(later => @slots.all.prefetch(later))
  @slots.all[slot].ticket = next_ticket(edit @last_ticket)
  slot
}

inline fn next_ticket(edit last_ticket: Int) -> Int {
  last_ticket += 1
  last_ticket
}

// Returns the ticket that the policy in charge has for a task, if it has the task.
inline fn Kernel.ticket_for(self, slot: u32) -> Ticket? {
  Slot { ticket: number, state, .. } = @slots.all[slot]
  if state >= running or number <= @last_void_ticket { return none }
  Ticket { number, task: @slots.id(slot) }
}

// Gives every waiting task to the built-in policy, without visiting any of them, and says which
// policy they're to be handed over to.
fn Kernel.put_in_charge(edit self, policy: PolicyId?) {
  @last_void_ticket = @last_ticket
  @in_charge = policy
  @backlog = if policy is none { 0 } else { @line.size }
  @line.rewind()
  for edit core in @cores { core.queued = 0 }
}

// Tells the policy in charge about a task that has just been given a ticket.
inline fn Kernel.offer<P: Policy>(edit self, slot: u32, edit installed: Installed<P>) {
  require @in_charge is not none, @slots.all[slot].is_waiting()
  claim @keeps_all_but(old self, @slots.id(slot))
  claim @status(@slots.id(slot)) == (old self).status(@slots.id(slot))
    and @slots.all[slot].ticket == (old @slots).all[slot].ticket
    and @slots.all[slot].since == (old @slots).all[slot].since
  claim @has_kept_score(old self)
  claim @has_kept_records(old self)

  // The ticket was issued before this call, so these take the place of `has_given_tickets`.
  claim give_ticket.calls.size == 1
  claim any give_ticket(_, ticket, task) returned _ {
    ticket == Ticket { number: @slots.all[slot].ticket, task: @slots.id(slot) }
      and task.id == ticket.task
      and task.core == @slots.core(slot)
  }

  var task = @slots.task(slot)
  wanted = installed.policy.place(task, @cores)
  if @carry_out_placement(slot, wanted) is some(fault) {
    @refuse(task.core, fault, edit installed)
  } else {
    task.core = wanted
  }

  @cores[task.core].queued += 1
  give_ticket(edit installed, Ticket { number: @slots.all[slot].ticket, task: task.id }, task)
}
