// Tasks, cores, and the moves between a task's states.

part of scheduling

// A task's number is never reused. Its slot is, and slots are numbered densely from 0, so a caller
// or a policy can use one as an index into a table of its own.
pub data TaskId { slot: u32, number: Int }

TaskId is Shown {
  fn text(self) -> Text { "task {@number}" }
}

pub data Task {
  id: TaskId,

  // This is for policies to interpret. The kernel only uses it to group waits on scorecards.
  priority: Int,

  // The core that it's on, or was last on. New tasks are dealt out to the cores in turn.
  core: Size,

  // When it began to wait, to run or to be blocked.
  since: Span,

  // How long it has run in all.
  cpu_time: Duration = 0s,
}

// `queued` counts the tasks that the policy in charge has queued on this core.
pub data Core { running: TaskId? = none, queued: Size = 0 }

pub type Status = with_built_in | with_policy(Ticket) | running(Size) | blocked | exited

// Returns none if the task has exited.
pub fn Kernel.task(self, id: TaskId) -> Task? {
  if not @is_live(id) { return none }
  if @slots.all[id.slot].state == running { @running_task(id.slot) } else { @slots.task(id.slot) }
}

// Says who has a task.
pub fn Kernel.status(self, id: TaskId) -> Status {
  if not @is_live(id) { return :exited }
  state = @slots.all[id.slot].state
  if state == blocked { return :blocked }
  if state == running { return :running(@slots.core(id.slot)) }
  if @ticket_for(id.slot) is some(ticket) { :with_policy(ticket) } else { :with_built_in }
}

inline fn Kernel.running_task(self, slot: u32) -> Task {
  cpu_micros = @slots.all[slot].cpu_micros + (@now.micros() - @slots.all[slot].since.micros())
  Task { ..@slots.task(slot), cpu_time: cpu_micros * 1us }
}

inline fn Kernel.is_live(self, id: TaskId) -> Bool {
  @slots.all.get(id.slot) is some(slot) and slot.number == id.number and slot.state != exited
}

inline fn Kernel.slot_of(self, id: TaskId) -> u32 fails Error {
  if not @is_live(id) { fail :no_such_task(id) }
  id.slot
}

// Adds a blocked task, and returns its slot.
inline fn Kernel.add_task(edit self, priority: Int) -> u32 fails Error {
  if @vacant.is_empty() and @slots.all.size >= max_slots { fail :too_many_tasks }

  slot = @vacant.pop() else u32(@slots.all.size)
  core = @last_task_number % @cores.size
  @last_task_number += 1
  added = Slot { number: @last_task_number, since: @now }
  if slot < @slots.all.size {
    @slots.all[slot] = added
  } else {
    push_smoothly(edit @slots.all, added)
    if @cores.size > wide_core { push_smoothly(edit @slots.wide_cores, 0) }
  }

  @slots.set_core(slot, core)
  @slots.set_priority(slot, priority)
  slot
}

// Starts the wait of a blocked task.
inline fn Kernel.make_runnable<P: Policy>(edit self, slot: u32, edit installed: Installed<P>) {
  @begin_wait(slot)
  if @in_charge is not none { @offer(slot, edit installed) }
}

// Puts a blocked task at the back of the line. If a policy is in charge, the task gets a ticket,
// which the caller has to offer.
inline fn Kernel.begin_wait(edit self, slot: u32) {
  require @slots.all[slot].state == blocked
  claim @has_just_queued(@slots.id(slot)) and @keeps_all_but(old self, @slots.id(slot))

  place = @line.push(slot)
  edit waiter = @slots.all[slot]
  waiter.state = place.offset
  waiter.block = place.block
  waiter.since = @now
  if @in_charge is not none { waiter.ticket = next_ticket(edit @last_ticket) }
}

// Puts a waiting task on an idle core, and counts its wait. The caller takes it out of the line.
//
// Unlike `stop`, this takes fields and not `self`, because Kernel's claims have to hold on the way
// into and out of a method. Between this step and the caller's, the line and the slots disagree.
inline fn start(
  edit slots: Slots,
  slot: u32,
  edit cores: List<Core>,
  core: Size,
  now: Span,
  line: WaitLine,
  edit scorebook: Scorebook,
) {
  require slots.all[slot].is_waiting(), cores[core].running is none

  wait = slots.wait(slot, now)
  scorebook.add_wait(wait, slots.priority(slot), line.arrivals_before(slots.place(slot)))
  slots.all[slot].state = running
  slots.all[slot].since = now
  cores[core].running = slots.id(slot)
  slots.set_core(slot, core)
}

// Takes a running task off its core, and leaves it blocked.
inline fn Kernel.stop(edit self, slot: u32, core: Size) {
  proved require @slots.all.get(slot) is some(held) and held.state == running
  proved require @slots.core(slot) == core
  claim @status(@slots.id(slot)) == :blocked and @keeps_all_but(old self, @slots.id(slot))

  edit stopped = @slots.all[slot]
  stopped.cpu_micros += @now.micros() - stopped.since.micros()
  stopped.state = blocked
  stopped.since = @now
  @cores[core].running = none
}

// Takes a task from whoever has it, and leaves it blocked.
inline fn Kernel.suspend<P: Policy>(edit self, slot: u32, edit installed: Installed<P>) {
  if @slots.all[slot].state == running {
    @stop(slot, @slots.core(slot))
  } else if @slots.all[slot].is_waiting() {
    place = @slots.place(slot)
    if @ticket_for(slot) is some(ticket) {
      take_ticket_back(edit installed, ticket, @slots.task(slot))
      @cores[@slots.core(slot)].queued -= 1
    } else if @in_charge is not none {
      @backlog -= 1
    }

    @slots.all[slot].state = blocked
    @slots.all[slot].since = @now
    @line.remove(place)
    @scorebook.current.abandoned += 1
  }
}
