// Tasks, cores, and the moves between a task's states.

part of scheduling

// A task's number is never reused. Its slot is, and slots are numbered densely from 0, so a caller
// or a policy can use one as an index into a table of its own.
pub data TaskId { slot: u32, number: Int }

TaskId is Shown {
  fn text(self) -> Text { "task {@number}" }
}

pub data Task {
  id: TaskId,

  // The core that it's on, or was last on. New tasks are dealt out to the cores in turn.
  core: Size,

  // When it began to wait, to run or to be blocked.
  since: Duration,

  // How long it has run in all.
  cpu_time: Duration = 0s,
}

pub data Core { running: TaskId? = none }

pub type Status = with_built_in | running(Size) | blocked | exited

type State = waiting | running | blocked | exited
type Slot { task: Task, state: State }

// Returns none if the task has exited.
pub fn Kernel.task(self, id: TaskId) -> Task? { (try @live_slot(id)).task }

// Says who has a task.
pub fn Kernel.status(self, id: TaskId) -> Status {
  slot = @live_slot(id) else return :exited
  match slot.state {
    :waiting => :with_built_in
    :running => :running(slot.task.core)
    :blocked => :blocked
    :exited => :exited
  }
}

fn Kernel.live_slot(self, id: TaskId) -> read Slot? {
  slot = try @slots.get(id.slot)
  if slot.task.id == id and slot.state is not :exited { slot } else { none }
}

fn Kernel.slot_of(self, id: TaskId) -> u32 fails Error {
  if @live_slot(id) is none { fail :no_such_task(id) }
  id.slot
}

// Adds a blocked task, and returns its slot.
fn Kernel.add_task(edit self) -> u32 fails Error {
  if @vacant.is_empty() and @slots.size >= max_slots { fail :too_many_tasks }

  slot = @vacant.pop() else u32(@slots.size)
  core = @last_task_number % @cores.size
  @last_task_number += 1
  task = Task { id: TaskId { slot, number: @last_task_number }, core, since: @now }
  if slot < @slots.size {
    @slots[slot] = Slot { task, state: :blocked }
  } else {
    @slots.push(Slot { task, state: :blocked })
    @line.add_slot()
  }

  slot
}

// Starts the wait of a task that's blocked, or has just left its core.
fn Kernel.make_runnable(edit self, slot: u32) {
  @slots[slot].state = :waiting
  @slots[slot].task.since = @now
  @line.push(slot)
}

// Moves a waiting task to an idle core.
fn Kernel.start(edit self, slot: u32, core: Size) {
  require @slots[slot].state is :waiting, @cores[core].running is none

  @line.remove(slot)
  edit started = @slots[slot]
  started.state = :running
  started.task.core = core
  started.task.since = @now
  @cores[core].running = started.task.id
}

// Takes a task from whoever has it, and leaves it blocked.
fn Kernel.suspend(edit self, slot: u32) {
  match @slots[slot].state {
    :waiting => @line.remove(slot)
    :running => @cores[@slots[slot].task.core].running = none
    :blocked | :exited => return
  }

  @slots[slot].state = :blocked
  @slots[slot].task.since = @now
}
