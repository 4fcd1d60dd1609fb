import random

// Numbers the tasks from 1.
fn waits_of(lengths: [Duration]) -> Waits {
  var waits = Waits {}
  for at, length in lengths {
    waits.add(Wait { task: TaskId { slot: 0, number: at + 1 }, length })
  }

  waits
}

test "an empty group has no mean, longest or percentiles" {
  waits = Waits {}
  expect waits.count == 0 and waits.total() == 0s
  expect waits.mean() is none and waits.longest is none
  expect waits.percentile(each(1, 500, 1000)) is none
}

test "a share that isn't from 1 to 1,000 gives nothing" {
  expect waits_of([1ms]).percentile(each(Int.min_value(), -1, 0, 1001, Int.max_value())) is none
}

test "the longest of equal waits is the first" {
  expect waits_of([0s, 0s]).longest?.task.number == 1
  expect waits_of([1ms, 2ms, 2ms, 0s]).longest?.task.number == 2
}

test "a total stays at the longest duration, and the mean is still right" {
  waits = waits_of(List.filled(20, longest_duration) + List.filled(20, 0s))
  expect waits.total() == longest_duration and waits.mean() == longest_duration / 2
  expect waits.percentile(500) == 0s and waits.percentile(501) == longest_duration
  expect waits.buckets.size == 465
}

test "a percentile is close on both sides of every bucket's edge" {
  for shift in 0..57 {
    for leading in 1..=16 {
      for length in [(leading << shift) * 1us - 1us, (leading << shift) * 1us] {
        expect waits_of([longest_duration, length]).percentile(500) is some(median)
          and length <= median <= length + length / 8
      }
    }
  }
}

test "a summary agrees with the list of its waits" (seed: Int) {
  var rng = random.new(seed)
  bits = 1 + rng.below(54)
  lengths = List.filled_by(1 + rng.below(40), _ => rng.below(1 << rng.below(bits)) * 1us)
  waits = waits_of(lengths)
  expect waits.count == lengths.size and waits.longest?.length == lengths.max()
  expect waits.total() == lengths.sum() and waits.mean() == lengths.sum() / lengths.size
  for share in [1, 500, 990, 1000, 1 + rng.below(1000)] {
    enough = lengths.filter(a => lengths.count(b => b <= a) * 1000 >= lengths.size * share)
    expect enough.min() is some(exact)
      and waits.percentile(share) is some(answer)
      and exact <= answer <= exact + exact / 8
      and lengths.any(length => answer <= length)
  }
}
