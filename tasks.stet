// Tasks, cores, and the moves between a task's states.

part of scheduling

// A task's number is never reused. Its slot is, and slots are numbered densely from 0, so a caller
// or a policy can use one as an index into a table of its own.
pub data TaskId { slot: u32, number: Int }

TaskId is Shown {
  fn text(self) -> Text { "task {@number}" }
}

pub data Task {
  id: TaskId,

  // This is for policies to interpret. The kernel ignores it.
  priority: Int,

  // The core that it's on, or was last on. New tasks are dealt out to the cores in turn.
  core: Size,

  // When it began to wait, to run or to be blocked.
  since: Span,

  // How long it has run in all.
  cpu_time: Duration = 0s,
}

// `queued` counts the tasks that the policy in charge has queued on this core.
pub data Core { running: TaskId? = none, queued: Size = 0 }

pub type Status = with_built_in | with_policy(Ticket) | running(Size) | blocked | exited

// A waiting task has the number of its latest ticket, which may have gone stale.
type State = waiting(Int) | running | blocked | exited
type Slot { task: Task, state: State, place: Place = Place { block: 0, offset: 0 } }

// Returns none if the task has exited.
pub fn Kernel.task(self, id: TaskId) -> Task? { (try @live_slot(id)).task }

// Says who has a task.
pub fn Kernel.status(self, id: TaskId) -> Status {
  slot = @live_slot(id) else return :exited
  match slot.state {
    :waiting(_) => if @ticket_for(slot) is some(ticket) {
      :with_policy(ticket)
    } else {
      :with_built_in
    }
    :running => :running(slot.task.core)
    :blocked => :blocked
    :exited => :exited
  }
}

fn Kernel.live_slot(self, id: TaskId) -> read Slot? {
  slot = try @slots.get(id.slot)
  if slot.task.id == id and slot.state is not :exited { slot } else { none }
}

fn Kernel.slot_of(self, id: TaskId) -> u32 fails Error {
  if @live_slot(id) is none { fail :no_such_task(id) }
  id.slot
}

// Adds a blocked task, and returns its slot.
fn Kernel.add_task(edit self, priority: Int) -> u32 fails Error {
  if @vacant.is_empty() and @slots.size >= max_slots { fail :too_many_tasks }

  slot = @vacant.pop() else u32(@slots.size)
  core = @last_task_number % @cores.size
  @last_task_number += 1
  task = Task { id: TaskId { slot, number: @last_task_number }, priority, core, since: @now }
  if slot < @slots.size {
    @slots[slot] = Slot { task, state: :blocked }
  } else {
    @slots.push(Slot { task, state: :blocked })
  }

  slot
}

// Starts the wait of a blocked task.
fn Kernel.make_runnable<P: Policy>(edit self, slot: u32, edit installed: Installed<P>) {
  require @slots[slot].state is :blocked

  @slots[slot].state = :waiting(no_ticket)
  @slots[slot].task.since = @now
  @slots[slot].place = @line.push(slot)
  if @in_charge is none { @backlog.add(@slots[slot].place) } else { @offer(slot, edit installed) }
}

// Moves a waiting task to an idle core.
fn Kernel.start(edit self, slot: u32, core: Size) {
  require @slots[slot].state is :waiting(_), @cores[core].running is none

  @end_wait(slot)
  edit started = @slots[slot]
  started.state = :running
  started.task.core = core
  started.task.since = @now
  @cores[core].running = started.task.id
}

// Takes a task from whoever has it, and leaves it blocked.
fn Kernel.suspend<P: Policy>(edit self, slot: u32, edit installed: Installed<P>) {
  if @ticket_for(@slots[slot]) is some(ticket) {
    installed.policy.withdraw(ticket, @slots[slot].task)
  }

  match @slots[slot].state {
    :waiting(_) => @end_wait(slot)
    :running => @cores[@slots[slot].task.core].running = none
    :blocked | :exited => return
  }

  @slots[slot].state = :blocked
  @slots[slot].task.since = @now
}

fn Kernel.end_wait(edit self, slot: u32) {
  if @ticket_for(@slots[slot]) is none {
    @backlog.remove(@slots[slot].place, @line)
  } else {
    @cores[@slots[slot].task.core].queued -= 1
  }

  @line.remove(@slots[slot].place)
}
