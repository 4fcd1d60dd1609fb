// Who has each waiting task.
//
// The policy in charge has the tasks whose tickets are good, and the built-in policy has the rest,
// which are the backlog. So one comparison says who has a task, and voiding every ticket at once
// moves all of them to the built-in policy.

part of scheduling

// What a task has in place of a ticket's number until it's offered to a policy.
const no_ticket = 0

// The backlog is one unbroken stretch of the wait line. Tasks that have been handed over are ahead
// of it, and those that became runnable since the policy was installed are behind it.
type Backlog { first: u32? = none, size: Size = 0 }

// Returns the ticket that the policy in charge has for a task, if it has the task.
fn Kernel.ticket_for(self, slot: Slot) -> Ticket? {
  :waiting(number) = slot.state else return none
  if number > @last_void_ticket { Ticket { number, task: slot.task.id } } else { none }
}

// Gives every waiting task to the built-in policy, without visiting any of them.
fn Kernel.recall_tickets(edit self) {
  @last_void_ticket = @last_ticket
  @backlog = Backlog { first: @line.first(), size: @line.size }
  for edit core in @cores { core.queued = 0 }
}

// Gives the policy in charge a waiting task that isn't in the backlog.
fn Kernel.offer<P: Policy>(edit self, slot: u32, edit installed: Installed<P>) {
  wanted = installed.policy.place(@slots[slot].task, @cores)
  if @carry_out_placement(slot, wanted) is some(fault) {
    @refuse(@slots[slot].task.core, fault, edit installed)
  }

  @last_ticket += 1
  edit offered = @slots[slot]
  offered.state = :waiting(@last_ticket)
  @cores[offered.task.core].queued += 1
  installed.policy.enqueue(Ticket { number: @last_ticket, task: offered.task.id }, offered.task)
}

// Adds the task at the back of the line.
fn Backlog.add(edit self, slot: u32) {
  if @size == 0 { @first = slot }
  @size += 1
}

// Removes a task, which has to be in the line still.
fn Backlog.remove(edit self, slot: u32, line: WaitLine) {
  @size -= 1
  if @first == slot {
    @first = if @size == 0 { none } else { line.after(slot) }
  }
}
