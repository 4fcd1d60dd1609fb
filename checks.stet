// The checks on a policy's answers.

part of scheduling

pub type Fault =
  // The policy placed a task on this core, which doesn't exist.
  | no_such_core(Int)
  // No ticket has had this number.
  | unknown_ticket(Ticket)
  // The number has been issued, but it isn't a good ticket for this task now.
  | stale_ticket(Ticket)
  // The task is queued on another core, and the policy didn't say `steal`. The ticket is still
  // good.
  | wrong_core(Ticket)

// An answer that wasn't carried out. `core` is the one that asked what to run, or the one that a
// misplaced task was queued on instead.
pub data Refusal { policy: PolicyId, at: Duration, core: Size, fault: Fault }

Refusal is Shown {
  fn text(self) -> Text {
    what = match @fault {
      :no_such_core(core) => "placed a task on core {core}, which doesn't exist"
      :unknown_ticket(ticket) => "chose ticket {ticket.number}, which was never issued"
      :stale_ticket(ticket) => "chose ticket {ticket.number}, which isn't good for {ticket.task}"
      :wrong_core(ticket) => "chose {ticket.task} for core {@core}, where it isn't queued"
    }

    "at {@at}, policy {@policy} {what}"
  }
}

// Queues a task where the policy said to. If there's no such core, it stays on its last one.
inline fn Kernel.carry_out_placement(edit self, slot: u32, core: Int) -> Fault? {
  require @slots.all[slot].is_waiting()
  claim (result is none) == (0 <= core < old @cores.size)
  claim if result is none { @slots.core(slot) == core } else { identical(self, old self) }

  if not 0 <= core < @cores.size { return :no_such_core(core) }
  @slots.set_core(slot, core)
  none
}

// Starts the task that the policy chose for an idle core, unless the choice is invalid.
inline fn Kernel.carry_out_choice(edit self, core: Size, choice: Choice) -> Fault? {
  claim (result is none) == (old self).is_valid_choice(core, choice)
  claim if result is not none or choice is :idle { identical(self, old self) }
  claim if result is none and choice is :run(ticket) | :steal(ticket) {
    @status(ticket.task) == :running(core)
      and @running_since(ticket.task) == @now
      and @keeps_all_but(old self, ticket.task)
      and every id: TaskId { id == ticket.task or @task(id) == (old self).task(id) }
  }

  claim @keeps_other_cores(old self, core)
  claim @line.passed >= old @line.passed - 1
  claim @has_counted_turns(old self)

  // Whatever the policy says, it can't start a task that's running, blocked, gone or not its own.
  claim every id: TaskId {
    @status(id) == (old self).status(id) or (old self).status(id) is :with_policy(_)
  }

  (:run(ticket) | :steal(ticket)) = choice else return none
  if not @is_good(ticket) {
    is_issued = 1 <= ticket.number <= @last_ticket
    return if is_issued { :stale_ticket(ticket) } else { :unknown_ticket(ticket) }
  }

  slot = ticket.task.slot
  queued_on = @slots.core(slot)
  if choice is :run(_) and queued_on != core { return :wrong_core(ticket) }
  place = @slots.place(slot)
  @cores[queued_on].queued -= 1
  start(edit @slots, slot, edit @cores, core, @now, @line, edit @scorebook)
  @line.remove(place)
  none
}

inline fn Kernel.is_good(self, ticket: Ticket) -> Bool {
  @slots.all.get(ticket.task.slot) is some(slot)
    and slot.is_waiting()
    and slot.number == ticket.task.number
    and slot.ticket == ticket.number
    and ticket.number > @last_void_ticket
}

fn Kernel.refuse<P: Policy>(edit self, core: Size, fault: Fault, edit installed: Installed<P>) {
  refusal = Refusal { policy: installed.id, at: @now, core, fault }
  @report.refusal_count += 1
  @report.last_refusal = refusal
  @scorebook.current.refusals.add(fault)
  give_refusal(edit installed, refusal)
}
