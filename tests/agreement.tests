// Runs the kernel beside the plain one, under a policy whose answers are often wrong.
import random
import scheduling { Choice, Installed, Kernel, Options, RefusalCounts, TaskId, Ticket, Wait, Waits }
import ./plain { PlainKernel, PlainTask }
import ./puppet { Puppet }

type Action =
  | spawn
  | wake
  | block
  | exit
  | set_priority
  | set_time_slice
  | tick
  | hand_over
  | swap
  | restore_built_in
  | aim

// An action is as likely as the number of times that it's listed.
const actions: List<Action> = [
  :spawn,
  :spawn,
  :spawn,
  :wake,
  :wake,
  :wake,
  :block,
  :block,
  :exit,
  :set_priority,
  :set_priority,
  :set_time_slice,
  :tick,
  :tick,
  :tick,
  :tick,
  :hand_over,
  :swap,
  :swap,
  :restore_built_in,
  :aim,
  :aim,
]

// Some of these are too wide for a task's slot.
const priorities: List<Int> = [-1000, -1, 0, 1, 1000]

type Pair { kernel: Kernel, puppet: Installed<Puppet>, plain: PlainKernel, rng: random.Rng }

test "the kernel agrees with the plain one, and every runnable task has one owner" (seed: Int) {
  var rng = random.new(seed)
  options = Options {
    core_count: 1 + rng.below(3),
    wait_limit: rng.below(40) * 1ms,
    time_slice: rng.below(4) * 1ms,
    batch_size: 1 + rng.below(3),
    urgent_priority: priorities[rng.below(priorities.size)],
    kept_cards: rng.below(4),
  }

  compare(options, rng, first_tasks: 0, steps: 150)
}

test "the kernel agrees with the plain one when its line has several blocks" (seed: Int) {
  var rng = random.new(seed)
  options = Options {
    core_count: 1 + rng.below(8),
    wait_limit: rng.below(40) * 1ms,
    time_slice: rng.below(2) * 1ms,
    batch_size: 1 + rng.below(40),
  }

  first_tasks = 30 + rng.below(50)
  compare(options, rng, first_tasks, steps: 60)
}

fn compare(options: Options, rng: random.Rng, first_tasks: Size, steps: Size) {
  var kernel = Kernel(options)
  puppet = kernel.install(Puppet {})
  var pair = Pair { kernel, puppet, plain: PlainKernel { options }, rng }
  pair.plain.put_in_charge(1, install_id: 1)
  for _ in 0..first_tasks { pair.act(:spawn) }
  for _ in 0..steps {
    before = pair.plain.tasks
    pair.puppet.policy.shown.clear()
    pair.act(actions[pair.rng.below(actions.size)])
    pair.expect_agreement()
    pair.expect_priorities_shown(before)
    pair.expect_same_cards()
    expect_one_owner(pair.kernel, pair.plain.tasks.map(task => task.id))
  }
}

fn Pair.act(edit self, action: Action) {
  match action {
    :spawn => {
      priority = priorities[@rng.below(priorities.size)]
      @plain.spawn(@kernel.spawn(edit @puppet, priority), priority)
    }
    :wake => if @live_task() is some(id) {
      @kernel.wake(id, edit @puppet)
      @plain.wake(id)
    }
    :block => if @live_task() is some(id) {
      @kernel.block(id, edit @puppet)
      @plain.block(id)
    }
    :exit => if @live_task() is some(id) {
      @kernel.exit(id, edit @puppet)
      @plain.exit(id)
    }
    :set_priority => if @live_task() is some(id) {
      priority = priorities[@rng.below(priorities.size)]
      @kernel.set_priority(id, edit @puppet, priority)
      @plain.set_priority(id, priority)
    }
    :set_time_slice => {
      @plain.options.time_slice = @rng.below(4) * 1ms
      @kernel.set_time_slice(@plain.options.time_slice)
    }
    :tick => @tick()
    :hand_over => {
      @kernel.hand_over(edit @puppet)
      @plain.hand_over()
    }

    // The new puppet keeps the old one's records, so that they cover the whole run.
    :swap => {
      @puppet = @kernel.install(@puppet.policy)
      @plain.put_in_charge(@puppet.id, install_id: @puppet.id)
    }
    :restore_built_in => @plain.put_in_charge(none, install_id: @kernel.install_built_in().id)
    :aim => {
      @plain.placement = @rng.below(@plain.options.core_count + 2) - 1
      @puppet.policy.placement = @plain.placement
    }
  }
}

fn Pair.live_task(edit self) -> TaskId? {
  live = @plain.tasks.filter(task => task.status != :exited)
  @rng.choice(live)?.id
}

// The plain kernel goes first, and the puppet then repeats the choices that were made for it.
fn Pair.tick(edit self) {
  length = @rng.below(4) * 1ms
  @puppet.policy.preempts = @rng.below(2) == 0
  expected = @plain.tick(length, @puppet.policy.preempts, (plain, _) => {
    choice = any_choice(plain, edit @rng)
    @puppet.policy.choices.push(choice)
    choice
  })

  expect @kernel.tick(length, edit @puppet) == expected
  expect @puppet.policy.choices == []
}

fn any_choice(plain: PlainKernel, edit rng: random.Rng) -> Choice {
  tickets = if rng.below(4) == 0 { plain.issued } else { plain.good_tickets() }
  ticket = rng.choice(tickets) else return :idle
  match rng.below(8) {
    0 => :idle
    1 => :steal(Ticket { ..ticket, number: rng.below(plain.issued.size + 2) })
    2 => :steal(Ticket { ..ticket, task: plain.tasks[rng.below(plain.tasks.size)].id })
    3 | 4 => :steal(ticket)
    else => :run(ticket)
  }
}

fn Pair.expect_agreement(self) {
  expect @kernel.now == @plain.now and @kernel.in_charge == @plain.in_charge
  expect @kernel.options == @plain.options
  for task in @plain.tasks {
    expect @kernel.status(task.id) == task.status
    if @kernel.task(task.id) is some(real) {
      expect (real.core, real.since, real.cpu_time) == (task.core, task.since, task.cpu_time)
      expect real.priority == task.priority
    }
  }

  expect @puppet.policy.tickets == @plain.issued and @puppet.policy.withdrawn == @plain.withdrawn
  expect @puppet.policy.refusals == @plain.refusals
  expect @kernel.report.refusal_count == @plain.refusals.size
  expect @kernel.report.last_refusal == @plain.refusals.last()
  expect @kernel.report.last_fallback == @plain.last_fallback
}

// A ticket is withdrawn with the priority from before the call, and all else shows the latest.
fn Pair.expect_priorities_shown(self, before: [PlainTask]) {
  for (question, shown) in @puppet.policy.shown {
    tasks = if question == "withdraw" { before } else { @plain.tasks[..] }
    expect tasks.first_where(task => task.id == shown.id)?.priority == shown.priority
  }
}

fn Pair.expect_same_cards(self) {
  cards = @kernel.cards()
  expect cards.size == min(@plain.terms.size, @plain.options.kept_cards + 1)
  for at, card in cards {
    expect card.term == @plain.terms.size - cards.size + at + 1
    term = @plain.terms[card.term - 1]
    expect (card.policy, card.install_id) == (term.policy, term.install_id)
    expect (card.began, card.ended, card.ended_by) == (term.began, term.ended, term.ended_by)
    expect card.core_time == term.core_time and card.preemptions == term.preemptions
    expect card.core_time.busy + card.core_time.wasted + card.core_time.spare
      == ((card.ended else @kernel.now) - card.began) * @kernel.cores.size
    expect card.refusals == RefusalCounts {
      no_such_core: term.faults.count(fault => fault is :no_such_core(_)),
      unknown_ticket: term.faults.count(fault => fault is :unknown_ticket(_)),
      stale_ticket: term.faults.count(fault => fault is :stale_ticket(_)),
      wrong_core: term.faults.count(fault => fault is :wrong_core(_)),
    }

    expect_summary(card.inherited, term.inherited)
    expect_summary(card.urgent, term.urgent)
    expect_summary(card.ordinary, term.ordinary)
    expect card.abandoned == term.abandoned

    left = if term.ended is none { @plain.waits() } else { term.left }
    expect card.still_waiting == left.size and card.longest_waiter == first_longest(left)
  }
}

fn expect_summary(summary: Waits, waits: [Wait]) {
  expect summary.count == waits.size and summary.total() == waits.sum(wait => wait.length)
  expect summary.longest == first_longest(waits)
}

fn first_longest(waits: [Wait]) -> Wait? {
  longest = try waits.map(wait => wait.length).max()
  waits.first_where(wait => wait.length == longest)
}

// Checks the tasks' account of who has them against the cores' and the counts, with no model.
fn expect_one_owner(kernel: Kernel, ids: [TaskId]) {
  statuses = ids.map(id => kernel.status(id))
  for index, core in kernel.cores {
    on_core = ids.filter(id => kernel.status(id) == :running(index))
    expect on_core.size <= 1 and on_core.first() == core.running
    expect core.queued
      == ids.count(id => kernel.status(id) is :with_policy(_) and kernel.task(id)?.core == index)
  }

  with_built_in = statuses.count(status => status == :with_built_in)
  with_policy = statuses.count(status => status is :with_policy(_))
  expect kernel.waiting_count() == with_built_in + with_policy
  expect kernel.handover_left() == if kernel.in_charge is none { 0 } else { with_built_in }
  expect kernel.in_charge is not none or with_policy == 0
}
