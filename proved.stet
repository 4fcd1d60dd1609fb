// This file is only here for its proofs, and the package's users can't import it.
//
// A generic function is proved for the types that it's given, so this gives the kernel a policy
// whose answers could be anything.
import ./scheduling { Choice, Core, Installed, Kernel, Policy, Span, Task, TaskId, Ticket }

pub data Arbitrary {
  placements: List<Int>,
  choices: List<Choice>,
  preemptions: List<Bool>,
  upcoming: u32?,
}

pub Arbitrary is Policy {
  fn start(edit self, _core_count: Size) {}
  fn place(edit self, _task: Task, _cores: [Core]) -> Int { @placements.pop() else 0 }
  fn enqueue(edit self, _ticket: Ticket, _task: Task) {}
  fn withdraw(edit self, _ticket: Ticket, _task: Task) {}
  fn pick(edit self, _core: Size, _cores: [Core]) -> Choice { @choices.pop() else :idle }

  fn should_preempt(edit self, _task: Task, _ran: Duration) -> Bool {
    @preemptions.pop() else false
  }

  fn slot_to_prefetch(self, _core: Size) -> u32? { @upcoming }
}

pub type Call =
  | spawn(Int)
  | wake(TaskId)
  | block(TaskId)
  | exit(TaskId)
  | set_priority(TaskId, Int)
  | set_time_slice(Span)
  | tick(Duration)
  | hand_over

// Has every call proved to keep the claims on Kernel.
pub fn make_call(edit kernel: Kernel, call: Call, edit policy: Installed<Arbitrary>) {
  match call {
    :spawn(priority) => _ = kernel.spawn(edit policy, priority)
    :wake(id) => kernel.wake(id, edit policy)
    :block(id) => kernel.block(id, edit policy)
    :exit(id) => kernel.exit(id, edit policy)
    :set_priority(id, priority) => kernel.set_priority(id, edit policy, priority)
    :set_time_slice(slice) => kernel.set_time_slice(slice)
    :tick(length) => kernel.tick(length, edit policy)
    :hand_over => kernel.hand_over(edit policy)
  }
}

// A swap makes every ticket stale, and changes nothing else about any task.
pub fn swap_policy(edit kernel: Kernel, take policy: Arbitrary) -> Installed<Arbitrary> {
  claim every id: TaskId {
    before = (old kernel).status(id)
    kernel.status(id) == if before is :with_policy(_) { :with_built_in } else { before }
  }

  claim every id: TaskId { kernel.task(id) == (old kernel).task(id) }

  kernel.install(policy)
}

// The harm that the claims on Kernel rule out, in terms of what a caller can see.
pub proof fn no_task_has_two_owners(kernel: Kernel, id: TaskId, core: Size) {
  require core < kernel.cores.size
  claim (kernel.cores[core].running == id) == (kernel.status(id) == :running(core))
  claim if kernel.status(id) is :with_policy(_) { kernel.in_charge is not none }
}

// The backlog has each task that's still to be handed over, once, with the longest waiters first.
pub proof fn backlog_is_exact(kernel: Kernel, id: TaskId) {
  spec left = kernel.handover_left()

  claim (kernel.in_charge is not none and kernel.status(id) == :with_built_in)
    == any at in 0..left { kernel.in_backlog(at) == id }
  claim every j in 0..left {
    every i in 0..j {
      kernel.in_backlog(i) != kernel.in_backlog(j)
        and kernel.waiting_since(kernel.in_backlog(i)) is some(first)
        and kernel.waiting_since(kernel.in_backlog(j)) is some(second)
        and first <= second
    }
  }
}

// The wait that the claims are about is the one that a caller sees.
pub proof fn wait_is_as_shown(kernel: Kernel, id: TaskId) {
  claim if kernel.waiting_since(id) is some(since) and kernel.task(id) returns task {
    task?.since == since
  }
}

// So is the priority.
pub proof fn priority_is_as_shown(kernel: Kernel, id: TaskId) {
  claim if kernel.task(id) returns task { task?.priority == kernel.priority_of(id) }
}
