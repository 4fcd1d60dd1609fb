import scheduling {
  Choice, CoreTime, Kernel, Options, PolicyId, RefusalCounts, Scorecard, Ticket, Wait,
}
import scheduling/policies { RoundRobin, StrictPriority }
import ./puppet { Puppet }

const options = Options { core_count: 1, wait_limit: 1s, time_slice: 1ms }
const longest_duration = (1 << 60) * 1us

// A wait's task number and length.
fn who(wait: Wait?) -> (Int, Duration)? {
  Wait { task, length } = try wait
  (task.number, length)
}

fn heading(card: Scorecard) -> (Int, PolicyId?, Duration, Duration?) {
  (card.term, card.policy, card.began, card.ended)
}

test "the README's first example has four cards" {
  var kernel = Kernel(Options { core_count: 1, wait_limit: 50ms })
  var fair = kernel.install(RoundRobin(2ms))
  for priority in [0, 9] { _ = kernel.spawn(edit fair, priority) }
  for _ in 0..100 { kernel.tick(1ms, edit fair) }
  var strict = kernel.install(StrictPriority(2ms))
  for _ in 0..100 { kernel.tick(1ms, edit strict) }

  cards = kernel.cards()
  [first, second, third, fourth] = cards else panic("there are four cards")
  expect first == Scorecard { term: 1, ended: 0s }

  expect heading(second) == (2, 1, 0s, 100ms) and second.ended_by is none
  expect second.core_time == CoreTime { busy: 100ms } and second.preemptions == 49
  expect second.still_waiting == 1 and who(second.longest_waiter) == (1, 2ms)

  expect heading(third) == (3, 2, 100ms, 151ms) and third.ended_by?.task.number == 2
  expect third.core_time == CoreTime { busy: 51ms } and third.preemptions == 26
  expect third.still_waiting == 1 and who(third.longest_waiter) == (2, 51ms)
  expect kernel.card_for(strict.id) == third

  expect heading(fourth) == (4, none, 151ms, none)
  expect fourth.core_time == CoreTime { busy: 49ms } and fourth.preemptions == 12
}

test "a fallback ends a term, and starvation under the built-in policy doesn't" {
  var kernel = Kernel(Options { ..options, wait_limit: 2ms })
  var policy = kernel.install(RoundRobin(1ms))
  for _ in 0..5 { _ = kernel.spawn(edit policy) }
  for tick in 1..=3 { expect (kernel.tick(1ms, edit policy) is none) == (tick < 3) }
  policy = kernel.install(RoundRobin(1ms))
  for _ in 0..4 { expect kernel.tick(1ms, edit policy) is not none }

  cards = kernel.cards()
  [_, second, third, fourth, fifth] = cards else panic("there are five cards")
  expect heading(second) == (2, 1, 0s, 3ms) and second.ended_by?.task.number == 4
  expect heading(third) == (3, none, 3ms, 3ms) and third.ended_by is none
  expect heading(fourth) == (4, 2, 3ms, 4ms) and fourth.ended_by?.task.number == 5
  expect heading(fifth) == (5, none, 4ms, none) and fifth.ended_by is none
}

test "the latest finished cards are kept, from none up" {
  expect options.kept_cards == 16
  (kept_cards, oldest) = each((0, 21), (1, 20), (16, 5), (Int.max_value(), 1))
  var kernel = Kernel(Options { ..options, kept_cards })
  ids = List.filled_by(20, _ => kernel.install_built_in().id)
  expect kernel.cards().map(card => card.term) == List.filled_by(22 - oldest, at => oldest + at)
  for at, id in ids {
    expect kernel.card_for(id)?.term == if at + 2 >= oldest { at + 2 } else { none }
  }

  expect kernel.card_for(0) is none and kernel.card_for(21) is none
}

test "refusals go on their own term's card, and the report still counts them once it's dropped" {
  var kernel = Kernel(Options { ..options, core_count: 2, kept_cards: 2 })
  var puppet = kernel.install(Puppet { placement: 7 })
  task = kernel.spawn(edit puppet)
  puppet.policy.choices = List.filled(10, Choice.run(Ticket { number: 99, task }))
  for _ in 0..3 { kernel.tick(1ms, edit puppet) }
  for _ in 0..2 { _ = kernel.install(RoundRobin(1ms)) }
  expect kernel.cards().map(card => card.term) == [2, 3, 4]
  expect kernel.card_for(puppet.id) is some(found)
    and found.refusals == RefusalCounts { no_such_core: 1, unknown_ticket: 6 }
    and found.core_time == CoreTime { wasted: 3ms, spare: 3ms }
  expect kernel.cards()[1..].all(card => card.refusals == RefusalCounts {})

  built_in = kernel.install_built_in()
  expect kernel.cards().map(card => card.term) == [3, 4, 5]
  expect kernel.card_for(built_in.id)?.term == 5 and kernel.card_for(puppet.id) is none
  expect kernel.report.refusal_count == 7
}

test "core time that's too large for a duration stays at the longest one" {
  var kernel = Kernel(Options { ..options, core_count: 64 })
  var built_in = kernel.install_built_in()
  _ = kernel.spawn(edit built_in)
  for busy in [longest_duration / 2, longest_duration] {
    kernel.tick(longest_duration / 2, edit built_in)
    expect kernel.current_card().core_time == CoreTime { busy, spare: longest_duration }
  }
}
