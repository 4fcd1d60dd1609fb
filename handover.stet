// Who has each waiting task, and how tasks get to a new policy.
//
// The policy in charge has the tasks whose tickets are good, and the built-in policy has the rest,
// which are the backlog. So one comparison says who has a task, and voiding every ticket at once
// moves all of them to the built-in policy. A handover then moves the backlog to the new policy a
// batch at a time, while the built-in policy runs it on any core that would otherwise be idle.

part of scheduling

// What a task has in place of a ticket's number until it's offered to a policy.
const no_ticket = 0

// The backlog is one unbroken stretch of the wait line. Tasks that have been handed over are ahead
// of it, and those that became runnable since the policy was installed are behind it.
type Backlog { first: Place? = none, size: Size = 0 }

// How many tasks are still to be handed over to the policy in charge.
pub fn Kernel.handover_left(self) -> Size {
  if @in_charge is none { 0 } else { @backlog.size }
}

// Hands over one batch, longest waiters first. Each tick does this too, so call it only to finish a
// handover sooner.
pub fn Kernel.hand_over<P: Policy>(edit self, edit installed: Installed<P>) fails Error {
  @check_supplied(installed.id)
  @hand_over_batch(edit installed)
}

// A task keeps its place in the line and the time when it began to wait, or else frequent swaps
// would hide starvation.
fn Kernel.hand_over_batch<P: Policy>(edit self, edit installed: Installed<P>) {
  for _ in 0..min(@options.batch_size, @handover_left()) {
    place = @backlog.first else panic("a backlog that isn't empty has a first task")
    @backlog.remove(place, @line)
    @look_ahead(place)
    @offer(@line.slot_at(place), edit installed)
  }
}

// Prefetches tasks that are further down the backlog, if its front has moved on to another block.
inline fn Kernel.look_ahead(self, last_taken: Place) {
  if @backlog.first is some(next) and next.block != last_taken.block {
    @line.look_ahead(next.block, slot => @slots.prefetch(slot))
  }
}

// Returns the ticket that the policy in charge has for a task, if it has the task.
fn Kernel.ticket_for(self, slot: Slot) -> Ticket? {
  :waiting(number) = slot.state else return none
  if number > @last_void_ticket { Ticket { number, task: slot.task.id } } else { none }
}

// Gives every waiting task to the built-in policy, without visiting any of them.
fn Kernel.recall_tickets(edit self) {
  @last_void_ticket = @last_ticket
  @backlog = Backlog { first: @line.first(), size: @line.size }
  for edit core in @cores { core.queued = 0 }
}

// Gives the policy in charge a waiting task that isn't in the backlog.
fn Kernel.offer<P: Policy>(edit self, slot: u32, edit installed: Installed<P>) {
  require @in_charge is not none, @slots[slot].state is :waiting(_)

  wanted = installed.policy.place(@slots[slot].task, @cores)
  if @carry_out_placement(slot, wanted) is some(fault) {
    @refuse(@slots[slot].task.core, fault, edit installed)
  }

  @last_ticket += 1
  edit offered = @slots[slot]
  offered.state = :waiting(@last_ticket)
  @cores[offered.task.core].queued += 1
  installed.policy.enqueue(Ticket { number: @last_ticket, task: offered.task.id }, offered.task)
}

// Adds the task at the back of the line.
fn Backlog.add(edit self, place: Place) {
  if @size == 0 { @first = place }
  @size += 1
}

// Removes a task, which has to be in the line still.
fn Backlog.remove(edit self, place: Place, line: WaitLine) {
  @size -= 1
  if @first == place {
    @first = if @size == 0 { none } else { line.after(place) }
  }
}
