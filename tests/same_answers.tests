// Runs each supplied policy beside its plain form, on the same calls.
import random
import scheduling { Choice, Core, Kernel, Options, Policy, Span, Task, TaskId, Ticket }
import scheduling/policies { RoundRobin, StrictPriority }
import ./plain_policies { PlainRoundRobin, PlainStrictPriority }

// Passes each call to both policies, and expects the same answer.
data Twins<A, B> { fast: A, plain: B }

Twins<A: Policy, B: Policy> is Policy {
  fn start(edit self, core_count: Size) {
    @fast.start(core_count)
    @plain.start(core_count)
  }

  fn place(edit self, task: Task, cores: [Core]) -> Int {
    same(@fast.place(task, cores), @plain.place(task, cores))
  }

  fn enqueue(edit self, ticket: Ticket, task: Task) {
    @fast.enqueue(ticket, task)
    @plain.enqueue(ticket, task)
  }

  fn withdraw(edit self, ticket: Ticket, task: Task) {
    @fast.withdraw(ticket, task)
    @plain.withdraw(ticket, task)
  }

  fn priority_changed(edit self, ticket: Ticket, now: Span) {
    @fast.priority_changed(ticket, now)
    @plain.priority_changed(ticket, now)
  }

  fn pick(edit self, core: Size, cores: [Core]) -> Choice {
    same(@fast.pick(core, cores), @plain.pick(core, cores))
  }

  fn should_preempt(edit self, task: Task, ran: Duration) -> Bool {
    same(@fast.should_preempt(task, ran), @plain.should_preempt(task, ran))
  }
}

fn same<T: Equal + Copy>(fast: T, plain: T) -> T {
  expect fast == plain
  fast
}

type Priorities = few | same_low_bits | many | extreme

fn Priorities.draw(self, edit rng: random.Rng) -> Int {
  match self {
    :few => rng.below(4)
    :same_low_bits => (rng.below(5) - 2) * 1024
    :many => rng.below(300) - 150
    :extreme => [Int.min_value(), -1, 0, Int.max_value()][rng.below(4)]
  }
}

test "round robin answers as its plain form does" (seed: Int) {
  serve(Twins { fast: RoundRobin(2ms), plain: PlainRoundRobin(2ms) }, :few, seed)
}

test "round robin answers as its plain form does when many cores steal at once" (seed: Int) {
  serve(Twins { fast: RoundRobin(2ms), plain: PlainRoundRobin(2ms) }, :few, seed, max_cores: 100)
}

test "strict priority answers as its plain form does" (seed: Int, priorities: Priorities) {
  serve(Twins { fast: StrictPriority(2ms), plain: PlainStrictPriority(2ms) }, priorities, seed)
}

fn serve<P: Policy + Copy>(take policy: P, priorities: Priorities, seed: Int, max_cores: Int = 4) {
  var rng = random.new(seed), tasks = List<TaskId>()
  options = Options {
    core_count: 1 + rng.below(max_cores),
    wait_limit: 1h,
    batch_size: 1 + rng.below(40),
  }

  var kernel = Kernel(options)
  var installed = kernel.install(policy)
  for _ in 0..rng.below(300) {
    tasks.push(kernel.spawn(edit installed, priorities.draw(edit rng)))
  }

  changes_in_3 = rng.below(3)
  for _ in 0..200 {
    if rng.below(60) == 0 { installed = kernel.install(installed.policy) }
    if rng.below(3) == 0 {
      tasks.push(kernel.spawn(edit installed, priorities.draw(edit rng)))
    }

    if rng.choice(tasks) is some(task) { kernel.block(task, edit installed) }
    if rng.choice(tasks) is some(task) { kernel.wake(task, edit installed) }
    while rng.below(3) < changes_in_3 and rng.choice(tasks) is some(task) {
      kernel.set_priority(task, edit installed, priorities.draw(edit rng))
    }

    if rng.below(3) == 0 and not tasks.is_empty() {
      kernel.exit(tasks.swap_remove(rng.below(tasks.size)), edit installed)
    }

    kernel.tick(rng.below(3) * 1ms, edit installed)
  }

  // Each task leaves once it has run, so that the policy has to put all of them in order.
  while kernel.waiting_count() > 0 {
    for task in kernel.cores.filter_map(core => core.running) { kernel.exit(task, edit installed) }
    kernel.tick(1ms, edit installed)
  }

  expect kernel.report.refusal_count == 0
}
