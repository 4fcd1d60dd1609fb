// A kernel core that runs simulated tasks on simulated cores.

pub module

part tasks

import ./wait_line { WaitLine, max_slots }

// This is the longest Duration. Past it the clock would stand still.
const end_of_time = (1 << 60) * 1us

pub type Count = Int where it >= 1
pub type Span = Duration where it >= 0s

pub data Options {
  core_count: Count,

  // How long the built-in policy lets a task run before it goes to the back of the line.
  time_slice: Span = 4ms,
}

// A mistake by the kernel's caller. A call that fails has changed nothing.
pub type Error = no_such_task(TaskId) | too_many_tasks | negative_time | out_of_time

Error is Shown {
  fn text(self) -> Text {
    match self {
      :no_such_task(id) => "{id} has exited, or never existed"
      :too_many_tasks => "the kernel can't hold more than {max_slots} tasks"
      :negative_time => "a tick can't have a negative length"
      :out_of_time => "the tick would take the clock past 36,000 years"
    }
  }
}

pub type Kernel {
  pub readonly options: Options,
  pub readonly cores: List<Core>,

  // Simulated time, which starts at 0 and only passes in `tick`.
  pub readonly now: Duration = 0s,

  slots: List<Slot> = [],
  vacant: List<u32> = [],
  last_task_number: Int = 0,
  line: WaitLine = WaitLine(),
}

pub fn Kernel.new(options: Options) -> Kernel {
  Kernel { options, cores: List.filled(options.core_count, Core {}) }
}

// Adds a runnable task.
pub fn Kernel.spawn(edit self) -> TaskId fails Error {
  slot = @add_task()
  @make_runnable(slot)
  @slots[slot].task.id
}

// Makes a blocked task runnable. It does nothing to a task that's runnable already.
pub fn Kernel.wake(edit self, id: TaskId) fails Error {
  slot = @slot_of(id)
  if @slots[slot].state is :blocked { @make_runnable(slot) }
}

// Takes a task off its core or out of its queue until it's woken.
pub fn Kernel.block(edit self, id: TaskId) fails Error {
  slot = @slot_of(id)
  @suspend(slot)
}

// Ends a task, whatever it's doing. Its id never refers to a task again.
pub fn Kernel.exit(edit self, id: TaskId) fails Error {
  slot = @slot_of(id)
  @suspend(slot)
  @slots[slot].state = :exited
  @vacant.push(slot)
}

// Decides what each core runs, and then lets `length` pass. Afterward, `cores` has the tasks that
// ran for that time.
pub fn Kernel.tick(edit self, length: Duration) fails Error {
  if length < 0s { fail :negative_time }
  if length > end_of_time - @now { fail :out_of_time }

  // All preemptions come first, so that any core can pick any of the preempted tasks.
  for core in 0..@cores.size { @preempt_if_due(core) }
  for core in 0..@cores.size { @fill(core) }
  @pass_time(length)
}

pub fn Kernel.waiting_count(self) -> Size { @line.size }

fn Kernel.preempt_if_due(edit self, core: Size) {
  id = @cores[core].running else return
  if @now - @slots[id.slot].task.since >= @options.time_slice {
    @cores[core].running = none
    @make_runnable(id.slot)
  }
}

// Finds a task for a core, if it's idle.
fn Kernel.fill(edit self, core: Size) {
  if @cores[core].running is not none { return }
  if @line.first() is some(slot) { @start(slot, core) }
}

fn Kernel.pass_time(edit self, length: Duration) {
  @now += length
  for core in @cores {
    if core.running is some(id) { @slots[id.slot].task.cpu_time += length }
  }
}
