// What a scheduling policy is asked, and how one is put in charge.

part of scheduling

// The right to run one waiting task, once. A ticket is good until its task starts, blocks, exits or
// gets a new priority, or its policy is replaced. Tickets are numbered from 1, and no number is
// used twice.
pub data Ticket { number: Int, task: TaskId }

// `run` is for a task that's queued on the core that asked, and `steal` for one on any core.
pub type Choice = run(Ticket) | steal(Ticket) | idle

// A policy only gives advice. It can't change the kernel, which checks each answer before acting.
pub trait Policy {
  // Only NoPolicy sets this. Installing such a policy puts the built-in one in charge.
  const is_built_in: Bool = false

  // Begins a term in charge. The policy holds no tickets at this point.
  start(edit self, core_count: Size)

  // Says which core a runnable task should be queued on.
  place(edit self, task: Task, cores: [Core]) -> Int

  // Gives the policy the ticket for a task, which is now queued on `task.core`. A handover brings
  // old tasks after newer ones, so order them by `task.since`.
  enqueue(edit self, ticket: Ticket, task: Task)

  // Takes a ticket back, because its task has blocked, exited or been given a new priority while it
  // was queued. The task is shown as it was when it was queued.
  withdraw(edit self, ticket: Ticket, task: Task)

  // Comes between the `withdraw` and the `enqueue` of a task whose priority has been changed. It
  // gives the new ticket and the time, which `task.since` doesn't show, as the wait goes on. A
  // policy that wraps another should pass it on, before it passes on that `enqueue`.
  priority_changed(edit self, _ticket: Ticket, _now: Span) {}

  // Says what an idle core should run.
  pick(edit self, core: Size, cores: [Core]) -> Choice

  // Says whether a task that has been on its core for the time `ran` should be queued again. It
  // isn't asked until some time has passed. The task may be one that this policy has never queued,
  // if an earlier policy or the built-in one started it.
  should_preempt(edit self, task: Task, ran: Duration) -> Bool

  // Tells the policy that its last answer was invalid, and wasn't carried out.
  refused(edit self, _refusal: Refusal) {}

  // After a pick for this core, gives the slot of a task that's likely to be picked before long, so
  // that the kernel can prefetch it. The answer only affects speed.
  slot_to_prefetch(self, _core: Size) -> u32? { none }
}

// Counts a kernel's calls of `install`, from 1.
pub type PolicyId = distinct Int

// A policy that a kernel has been told about. The caller keeps it, and lends it to each call. It
// can't be copied, since two copies would hold the same tickets.
pub unique type Installed<P: Policy> { pub readonly id: PolicyId, pub policy: P }

// A claim can't ask about the calls of a trait's member, so it asks about those of these functions.
inline fn give_ticket<P: Policy>(edit installed: Installed<P>, ticket: Ticket, task: Task) {
  installed.policy.enqueue(ticket, task)
}

inline fn ask_to_pick<P: Policy>(
  edit installed: Installed<P>,
  core: Size,
  cores: [Core],
) -> Choice {
  installed.policy.pick(core, cores)
}

inline fn ask_to_preempt<P: Policy>(
  edit installed: Installed<P>,
  task: Task,
  ran: Duration,
) -> Bool {
  installed.policy.should_preempt(task, ran)
}

inline fn take_ticket_back<P: Policy>(edit installed: Installed<P>, ticket: Ticket, task: Task) {
  installed.policy.withdraw(ticket, task)
}

inline fn give_refusal<P: Policy>(edit installed: Installed<P>, refusal: Refusal) {
  installed.policy.refused(refusal)
}

// Puts a policy in charge, without visiting any task. No running task is stopped. Every earlier
// ticket goes stale, so the outgoing policy isn't needed again and can be dropped. The ticks that
// follow hand the waiting tasks over.
pub fn Kernel.install<P: Policy>(edit self, take policy: P) -> Installed<P> {
  claim if P.is_built_in {
    @in_charge is none
  } else {
    @in_charge == result.id and @handover_left() == @waiting_count()
  }

  claim @has_only_voided_tickets(old self)
  claim @terms_since(old self) == 1 and @has_counted_turns(old self)

  // No earlier policy has this id, so none can be supplied in this one's place.
  claim old @last_policy < result.id <= @last_policy

  @last_policy += 1
  @put_in_charge(if P.is_built_in { none } else { @last_policy })
  @begin_term(install_id: @last_policy, fallback: none)
  var installed = Installed { id: @last_policy, policy }
  installed.policy.start(@cores.size)
  installed
}

// Puts the built-in policy in charge, as it is in a new kernel, and returns something to pass to
// the calls that take a policy.
pub fn Kernel.install_built_in(edit self) -> Installed<NoPolicy> {
  claim @in_charge is none and @has_only_voided_tickets(old self)
  claim @terms_since(old self) == 1 and @has_counted_turns(old self)
  claim old @last_policy < result.id <= @last_policy

  @install(NoPolicy {})
}

// Stands in for the built-in policy, which is part of the kernel. The kernel never asks it
// anything, but a policy that wraps it does, and then it drops every ticket and runs nothing.
pub type NoPolicy {}

pub NoPolicy is Policy {
  is_built_in = true

  fn start(edit self, _core_count: Size) {}
  fn place(edit self, task: Task, _cores: [Core]) -> Int { task.core }
  fn enqueue(edit self, _ticket: Ticket, _task: Task) {}
  fn withdraw(edit self, _ticket: Ticket, _task: Task) {}
  fn pick(edit self, _core: Size, _cores: [Core]) -> Choice { :idle }
  fn should_preempt(edit self, _task: Task, _ran: Duration) -> Bool { false }
}

// Keeps tickets from going to a policy that has been replaced. While the built-in policy is in
// charge the supplied one isn't asked anything, so any will do.
fn Kernel.check_supplied(self, supplied: PolicyId) fails Error {
  if @in_charge is some(expected) and supplied != expected { fail :wrong_policy(supplied) }
}
