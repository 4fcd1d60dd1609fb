import scheduling {
  Choice, CoreTime, Kernel, Options, Policy, PolicyId, RefusalCounts, Scorecard, TaskId, Ticket,
  Wait, Waits,
}
import scheduling/policies { RoundRobin, StrictPriority }
import ./helpers { built_in, longest_duration }
import ./puppet { Puppet }

const options = Options { core_count: 1, wait_limit: 1s, time_slice: 1ms }

// A wait's task number and length.
fn who(wait: Wait?) -> (Int, Duration)? {
  Wait { task, length } = try wait
  (task.number, length)
}

fn tally(waits: Waits) -> (Int, Duration) { (waits.count, waits.total()) }

fn heading(card: Scorecard) -> (Int, PolicyId?, Duration, Duration?) {
  (card.term, card.policy, card.began, card.ended)
}

test "the README's first example has four cards" {
  var kernel = Kernel(Options { core_count: 1, wait_limit: 50ms })
  var fair = kernel.install(RoundRobin(2ms))
  for priority in [0, 9] { _ = kernel.spawn(edit fair, priority) }
  for _ in 0..100 { kernel.tick(1ms, edit fair) }
  var strict = kernel.install(StrictPriority(2ms))
  for _ in 0..100 { kernel.tick(1ms, edit strict) }

  cards = kernel.cards()
  [first, second, third, fourth] = cards else panic("there are four cards")
  expect first == Scorecard { term: 1, ended: 0s }

  expect heading(second) == (2, 1, 0s, 100ms) and second.ended_by is none
  expect second.core_time == CoreTime { busy: 100ms } and second.preemptions == 49
  expect tally(second.urgent) == (25, 48ms) and tally(second.ordinary) == (25, 50ms)
  expect second.still_waiting == 1 and who(second.longest_waiter) == (1, 2ms)

  expect heading(third) == (3, 2, 100ms, 151ms) and third.ended_by?.task.number == 2
  expect third.core_time == CoreTime { busy: 51ms } and third.preemptions == 26
  expect tally(third.inherited) == (1, 2ms)
  expect tally(third.urgent) == (25, 0s) and third.ordinary.count == 0
  expect third.still_waiting == 1 and who(third.longest_waiter) == (2, 51ms)
  expect kernel.card_for(strict.id) == third

  expect heading(fourth) == (4, none, 151ms, none)
  expect fourth.core_time == CoreTime { busy: 49ms } and fourth.preemptions == 12
  expect tally(fourth.inherited) == (1, 54ms) and who(fourth.inherited.longest) == (2, 54ms)
  expect tally(fourth.urgent) == (6, 24ms) and tally(fourth.ordinary) == (5, 20ms)
}

test "a wait is abandoned once, when its task blocks or exits" {
  var kernel = Kernel(Options { ..options, core_count: 4 })
  var idler = kernel.install(Puppet {})
  var tasks: List<TaskId> = [kernel.spawn(edit idler)]
  for _ in 0..2 { kernel.tick(1ms, edit idler) }
  for _ in 0..5 { tasks.push(kernel.spawn(edit idler)) }
  kernel.tick(1ms, edit idler)
  for _ in 0..2 { kernel.block(tasks[0], edit idler) }
  for task in tasks[..2] { kernel.exit(task, edit idler) }
  expect kernel.tick(-1ms, edit idler) fails :negative_time

  card = kernel.current_card()
  expect card.core_time == CoreTime { wasted: 6ms, spare: 6ms } and card.abandoned == 2
  expect card.inherited.count == 0 and card.urgent.count == 0 and card.ordinary.count == 0
  expect card.still_waiting == 4 and who(card.longest_waiter) == (3, 1ms)
}

// Two tasks are waiting when the policy is installed, and two waits begin at that same instant.
fn after_swap_to<P: Policy>(take policy: P, settings: Options) -> Kernel {
  var kernel = Kernel(Options { ..settings, core_count: 4 })
  var first_policy = kernel.install_built_in()
  tasks = List.filled_by(2, _ => kernel.spawn(edit first_policy))
  var installed = kernel.install(policy)
  _ = kernel.spawn(edit installed, priority: 1)
  kernel.block(tasks[0], edit installed)
  kernel.wake(tasks[0], edit installed)
  kernel.tick(1ms, edit installed)
  kernel
}

test "a wait from an earlier term is inherited, even at the same instant" {
  kernel = each(after_swap_to(RoundRobin(1ms), options), after_swap_to(built_in(), options))
  cards = kernel.cards()
  [_, before, card] = cards else panic("there are three cards")
  expect card.abandoned == 1 and card.core_time == CoreTime { busy: 3ms, spare: 1ms }
  expect card.inherited.count == 1 and who(card.inherited.longest) == (2, 0s)
  expect card.urgent.count == 1 and who(card.urgent.longest) == (1, 0s)
  expect card.ordinary.count == 1 and who(card.ordinary.longest) == (3, 0s)
  expect before.still_waiting == 2 and who(before.longest_waiter) == (1, 0s)
}

test "an option says which priorities are urgent" {
  card = after_swap_to(built_in(), Options { ..options, urgent_priority: 1 }).current_card()
  expect card.urgent.count == 2 and who(card.urgent.longest) == (3, 0s)
  expect card.ordinary.count == 0
}

test "a wait that the built-in policy ends during a handover goes on the new policy's card" {
  var kernel = Kernel(Options { ..options, core_count: 4, batch_size: 1 })
  var first_policy = kernel.install_built_in()
  for _ in 0..10 { _ = kernel.spawn(edit first_policy) }
  var idler = kernel.install(Puppet { preempts: true })
  for _ in 0..2 { kernel.tick(1ms, edit idler) }

  card = kernel.current_card()
  expect tally(card.inherited) == (4, 0s) and who(card.inherited.longest) == (5, 0s)
  expect card.preemptions == 4 and card.core_time == CoreTime { busy: 4ms, wasted: 4ms }
  expect card.still_waiting == 10 and who(card.longest_waiter) == (1, 2ms)
}

test "a card gives the percentiles of each group" {
  var kernel = Kernel(options)
  var policy = kernel.install_built_in()
  for _ in 0..100 { _ = kernel.spawn(edit policy) }
  for _ in 0..100 { kernel.tick(1ms, edit policy) }

  Scorecard { urgent, ordinary, .. } = kernel.current_card()
  expect tally(urgent) == (100, 4950ms) and who(urgent.longest) == (100, 99ms)
  expect urgent.percentile(10) == 0s and urgent.percentile(1000) == 99ms
  for (share, low, high) in [(11, 1ms, 1125us), (500, 49ms, 55_125us), (990, 98ms, 99ms)] {
    expect urgent.percentile(share) is some(answer) and low <= answer <= high
  }

  expect urgent.percentile(0) is none and urgent.percentile(1001) is none
  for share in 0..=1001 { expect ordinary.percentile(share) is none }
}

test "a fallback ends a term, and starvation under the built-in policy doesn't" {
  var kernel = Kernel(Options { ..options, wait_limit: 2ms })
  var policy = kernel.install(RoundRobin(1ms))
  for _ in 0..5 { _ = kernel.spawn(edit policy) }
  for tick in 1..=3 { expect (kernel.tick(1ms, edit policy) is none) == (tick < 3) }
  policy = kernel.install(RoundRobin(1ms))
  for _ in 0..4 { expect kernel.tick(1ms, edit policy) is not none }

  cards = kernel.cards()
  [_, second, third, fourth, fifth] = cards else panic("there are five cards")
  expect heading(second) == (2, 1, 0s, 3ms) and second.ended_by?.task.number == 4
  expect heading(third) == (3, none, 3ms, 3ms) and third.ended_by is none
  expect heading(fourth) == (4, 2, 3ms, 4ms) and fourth.ended_by?.task.number == 5
  expect tally(fourth.inherited) == (1, 3ms)
  expect heading(fifth) == (5, none, 4ms, none) and fifth.ended_by is none
  expect tally(fifth.inherited) == (3, 12ms) and who(fifth.inherited.longest) == (5, 4ms)
}

test "the latest finished cards are kept, from none up" {
  expect options.kept_cards == 16
  (kept_cards, oldest) = each((0, 21), (1, 20), (16, 5), (Int.max_value(), 1))
  var kernel = Kernel(Options { ..options, kept_cards })
  ids = List.filled_by(20, _ => kernel.install_built_in().id)
  expect kernel.cards().map(card => card.term) == List.filled_by(22 - oldest, at => oldest + at)
  for at, id in ids {
    expect kernel.card_for(id)?.term == if at + 2 >= oldest { at + 2 } else { none }
  }

  expect kernel.card_for(0) is none and kernel.card_for(21) is none
}

test "refusals go on their own term's card, and the report still counts them once it's dropped" {
  var kernel = Kernel(Options { ..options, core_count: 2, kept_cards: 2 })
  var puppet = kernel.install(Puppet { placement: 7 })
  task = kernel.spawn(edit puppet)
  puppet.policy.choices = List.filled(10, Choice.run(Ticket { number: 99, task }))
  for _ in 0..3 { kernel.tick(1ms, edit puppet) }
  for _ in 0..2 { _ = kernel.install(RoundRobin(1ms)) }
  expect kernel.cards().map(card => card.term) == [2, 3, 4]
  expect kernel.card_for(puppet.id) is some(found)
    and found.refusals == RefusalCounts { no_such_core: 1, unknown_ticket: 6 }
    and found.core_time == CoreTime { wasted: 3ms, spare: 3ms }
  expect kernel.cards()[1..].all(card => card.refusals == RefusalCounts {})

  restored = kernel.install_built_in()
  expect kernel.cards().map(card => card.term) == [3, 4, 5]
  expect kernel.card_for(restored.id)?.term == 5 and kernel.card_for(puppet.id) is none
  expect kernel.report.refusal_count == 7
}

test "core time that's too large for a duration stays at the longest one" {
  var kernel = Kernel(Options { ..options, core_count: 64 })
  var built_in = kernel.install_built_in()
  _ = kernel.spawn(edit built_in)
  for busy in [longest_duration / 2, longest_duration] {
    kernel.tick(longest_duration / 2, edit built_in)
    expect kernel.current_card().core_time == CoreTime { busy, spare: longest_duration }
  }
}

test "a card prints each reason for its refusals" {
  refusals = RefusalCounts { no_such_core: 1, unknown_ticket: 2, stale_ticket: 3, wrong_core: 4 }
  expect "{Scorecard { term: 1, refusals }}".lines()[2]
    == "  preemptions: 0, refusals: 1 for a core that doesn't exist, "
      + "2 for a ticket that was never issued, 3 for a stale ticket, 4 for the wrong core"
}

test "waits as long as the clock allows can be counted and printed" {
  var kernel = Kernel(Options { core_count: 16, wait_limit: longest_duration })
  var idler = kernel.install(Puppet {})
  for _ in 0..16 { _ = kernel.spawn(edit idler) }
  kernel.tick(longest_duration, edit idler)
  var restored = kernel.install_built_in()
  kernel.tick(0s, edit restored)

  card = kernel.current_card()
  expect tally(card.inherited) == (16, longest_duration)
  expect "{card}".contains("16 waits, mean {longest_duration}, median {longest_duration}")
  expect kernel.card_for(idler.id)?.core_time == CoreTime { wasted: longest_duration }
}
