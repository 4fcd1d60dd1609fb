import scheduling { Choice, Core, Policy, Refusal, Task, Ticket }

// A policy that gives whatever answers a test has set, and records what it's told.
pub data Puppet {
  placement: Int = 0,
  preempts: Bool = false,

  // Its next picks, after which it leaves cores idle.
  choices: List<Choice> = [],
  tickets: List<Ticket> = [],
  withdrawn: List<Ticket> = [],
  refusals: List<Refusal> = [],

  // Each task that it has been shown, with the name of the question.
  shown: List<(Text, Task)> = [],
}

pub Puppet is Policy {
  fn start(edit self, _core_count: Size) {}

  fn place(edit self, task: Task, _cores: [Core]) -> Int {
    @shown.push(("place", task))
    @placement
  }

  fn enqueue(edit self, ticket: Ticket, task: Task) {
    @shown.push(("enqueue", task))
    @tickets.push(ticket)
  }

  fn withdraw(edit self, ticket: Ticket, task: Task) {
    @shown.push(("withdraw", task))
    @withdrawn.push(ticket)
  }

  fn should_preempt(edit self, task: Task, _ran: Duration) -> Bool {
    @shown.push(("should_preempt", task))
    @preempts
  }

  // No task has this slot, which mustn't matter.
  fn slot_to_prefetch(self, _core: Size) -> u32? { 0xffff_ffff }
  fn refused(edit self, refusal: Refusal) { @refusals.push(refusal) }

  fn pick(edit self, _core: Size, _cores: [Core]) -> Choice {
    if @choices.is_empty() { :idle } else { @choices.remove(0) }
  }
}
