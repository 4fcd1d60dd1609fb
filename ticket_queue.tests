import random
import ./durations { longest_duration }

// How a run of the test draws its tickets.
type Mix = handover | odd | thinning

type Pair {
  queue: TicketQueue = TicketQueue(),
  model: SortedMap<(Duration, Int), Ticket> = SortedMap(),
  added: List<(Duration, Int)> = [],
}

fn Pair.add(edit self, since: Duration, number: Int) {
  ticket = Ticket { number, task: TaskId { slot: u32(@added.size), number: -@added.size } }
  @queue.add(Turn(ticket, since), ticket.task)
  _ = @model.put((since, number), ticket)
  @added.push((since, number))
}

fn Pair.remove(edit self, since: Duration, number: Int) {
  @queue.remove(Turn { since: since.micros(), number })
  _ = @model.remove((since, number))
}

fn Pair.pop(edit self) { expect @queue.pop() == @model.pop_first()?.value }

fn Pair.drain(edit self) {
  // Counting finishes the removals, so it's done on a copy, and the pops still meet them.
  var counted = copy @queue
  expect counted.count() == @model.size
  for _ in 0..=@model.size { @pop() }
}

test "the queue agrees with a sorted map" (seed: Int, mix: Mix) {
  var rng = random.new(seed), pair = Pair {}, number = 0, old_since = 0s, now = 1ms
  pops_in_100 = rng.below(50)
  for _ in 0..rng.below(600) {
    if rng.below(100) < pops_in_100 { pair.pop() }
    if rng.below(3) == 0 and rng.choice(pair.added) is some((since, earlier)) {
      match rng.below(if mix == :odd { 4 } else { 1 }) {
        0 => pair.remove(since, earlier)
        1 => pair.remove(since + 1us, earlier)
        2 => pair.add(since, earlier)
        else => pair.add(now, earlier)
      }
    }

    // Some steps are too long for a chunk's offsets.
    leaps = mix == :odd and rng.below(20) == 0
    number += if leaps and rng.chance(0.5) { (1 << 32) - rng.below(4) } else { 1 + rng.below(3) }
    step = if leaps and rng.chance(0.5) { (1 << 32) - rng.below(4) } else { rng.below(2) }
    now += step * 1us
    old_since = min(now, old_since + rng.below(8) * 1us)
    since = match rng.below(if mix == :odd { 9 } else { 8 }) {
      0..=3 => now
      4..=7 => old_since
      else => rng.below(now.micros()) * 1us
    }

    pair.add(since, number)
  }

  if mix == :thinning {
    for (since, earlier) in copy pair.added {
      if rng.below(10) != 0 { pair.remove(since, earlier) }
      if rng.below(100) == 0 { pair.pop() }
    }
  }

  pair.drain()
}

test "the queue takes the extremes of numbers and times" {
  var pair = Pair {}
  times = [0s, 1us, longest_duration]
  numbers = [Int.min_value(), -1, 0, 1, Int.max_value()]
  for since in times {
    for number in numbers { pair.add(since, number) }
  }

  pair.remove(each(times), each(numbers))
  pair.drain()
}

test "a queue that's thinned out gives up its chunks" {
  var pair = Pair {}
  for number in 1..=3200 { pair.add(0s, number) }
  for number in 1..=3200 {
    if number % chunk_size != 0 { pair.remove(0s, number) }
  }

  pair.pop()
  expect pair.queue.runs.all(run => run.middle.is_empty())
  pair.drain()
}
