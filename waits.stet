// A summary of any number of waits, in a bounded space.
//
// Waits are counted in buckets, by the four leading bits of their length in microseconds. So each
// length under 16 has its own bucket, and after that there are eight for each doubling.
// waits_proved.stet proves that this gives close enough percentiles.

part of scheduling

// The last of these has the longest Duration.
const max_buckets = 465

pub data Wait { task: TaskId, length: Span }

Wait is Shown {
  fn text(self) -> Text { "{@length} ({@task})" }
}

pub type Waits {
  pub readonly count: Int = 0,

  // Of equal waits, this is the one whose task started first.
  pub readonly longest: Wait? = none,

  // This is exact, so that the mean is right even if the total is too large for a Duration.
  total_micros: i128 = 0,

  // How many waits each bucket has, as far as the longest wait's.
  buckets: List<Int> = [],
}
  claim @buckets.size <= max_buckets
  claim @count >= 0 and (@longest is none) == (@count == 0)

pub Waits is Equal

Waits is Shown {
  fn text(self) -> Text {
    figures = (@mean(), @percentile(500), @percentile(990), @longest)
    (some(mean), some(median), some(high), some(longest)) = figures else return "no waits"
    "{@count.with_noun("wait", "waits")}, mean {mean}, median {median}, 99th percentile {high}, "
      + "longest {longest}"
  }
}

// A total that's too large for a Duration stays at the longest one.
pub fn Waits.total(self) -> Duration { Int(min(@total_micros, max_micros)) * 1us }

// Rounds down to a microsecond, and returns none if there are no waits.
pub fn Waits.mean(self) -> Duration? {
  if @count == 0 { none } else { Int(@total_micros / @count) * 1us }
}

// Estimates the shortest wait that at least this share of the waits don't exceed. The answer is
// never below that, more than an eighth above it, or above the longest. It's none if there are no
// waits, or the share isn't from 1 to 1,000.
pub fn Waits.percentile(self, thousandths: Int) -> Duration? {
  claim (result is not none) == (@longest is not none and 1 <= thousandths <= 1000)
  claim if result is some(answer) and @longest is some(wait) {
    any bucket in 0..@buckets.size {
      @reaches_share_at(bucket, thousandths)
        and answer.micros() == min(top_of(bucket), wait.length.micros())
    }
  }

  if not 1 <= thousandths <= 1000 { return none }
  longest = try @longest
  var seen = 0
  for bucket, count in @buckets {
    invariant seen * 1000 < @count * thousandths

    seen += count
    if i128(seen) * 1000 >= i128(@count) * thousandths {
      return min(top_of(bucket), longest.length.micros()) * 1us
    }
  }

  panic("every wait is in a bucket")
}

inline fn Waits.add(edit self, wait: Wait) {
  micros = wait.length.micros()
  bucket = bucket_of(micros)
  if not (@longest is some(longest) and wait.length <= longest.length) {
    @longest = wait
    @buckets.grow_to(bucket + 1, 0)
  }

  @count += 1
  @total_micros += micros
  @buckets[bucket] += 1
}

inline fn bucket_of(micros: Micros) -> Int {
  claim 0 <= result < max_buckets

  dropped_bits = 60 - (micros | 8).leading_zeros()
  dropped_bits * 8 + (micros >> dropped_bits)
}

// The longest wait that a bucket can have, in microseconds.
fn top_of(bucket: Int) -> Int {
  dropped_bits = max(bucket / 8 - 1, 0)
  ((bucket - dropped_bits * 8 + 1) << dropped_bits) - 1
}
