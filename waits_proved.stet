// Proves what a summary says about the waits that were added to it. None of this is built.

part of scheduling

internal fn summary_of(waits: [Wait]) -> Waits {
  claim result.summarizes(waits)

  var summary = Waits {}
  for wait in waits { summary.add(wait) }

  summary
}

internal proof fn percentile_is_close(summary: Waits, waits: [Wait], thousandths: Int) {
  require summary.summarizes(waits)
  claim if summary.percentile(thousandths) is some(answer) {
    is_close(waits, thousandths, answer.micros()) and any wait in waits { answer <= wait.length }
  }

  prove every bucket in 0..summary.buckets.size {
    if summary.reaches_share_at(bucket, thousandths) {
      is_close(waits, thousandths, top_of(bucket))
    }
  } by {
    top_is_close(summary, waits, thousandths, bucket)
  }
}

spec fn Waits.summarizes(self, waits: [Wait]) -> Bool {
  @count == waits.size
    and @total_micros == waits.sum(wait => wait.length.micros())
    and (if @longest is some(longest) {
      waits.has(longest) and (every wait in waits { wait.length <= longest.length })
    })
    and (every wait in waits { bucket_of(wait.length.micros()) < @buckets.size })
    and every bucket, count in @buckets {
      count == waits.count(wait => bucket_of(wait.length.micros()) == bucket)
    }
}

// Whether at least this share of the waits are no longer than `limit` microseconds.
spec fn covers(waits: [Wait], thousandths: Int, limit: Int) -> Bool {
  waits.count(wait => wait.length.micros() <= limit) * 1000 >= waits.size * thousandths
}

// The true percentile is the least limit that covers the share. This says that an answer isn't
// below that, or more than an eighth above it.
spec fn is_close(waits: [Wait], thousandths: Int, answer: Int) -> Bool {
  covers(waits, thousandths, answer) and every limit: Micros {
    if covers(waits, thousandths, limit) { answer * 8 <= limit * 9 }
  }
}

// Whether the buckets up to this one have the share of the waits, and those before it don't.
spec fn Waits.reaches_share_at(self, bucket: Int, thousandths: Int) -> Bool {
  0 <= bucket < @buckets.size
    and @buckets[..bucket].sum() * 1000 < @count * thousandths
    and @buckets[..bucket + 1].sum() * 1000 >= @count * thousandths
}

proof fn top_is_close(summary: Waits, waits: [Wait], thousandths: Int, bucket: Int) {
  require summary.summarizes(waits), 0 <= bucket < summary.buckets.size
  claim if summary.reaches_share_at(bucket, thousandths) {
    is_close(waits, thousandths, top_of(bucket))
  }

  buckets_add_up(summary, waits, bucket)
  buckets_add_up(summary, waits, bucket + 1)
  prove every wait in waits { fits_buckets(wait.length.micros(), bucket) } by {
    buckets_are_narrow(wait.length.micros(), bucket)
  }
}

proof fn buckets_add_up(summary: Waits, waits: [Wait], end: Int) {
  require summary.summarizes(waits), 0 <= end <= summary.buckets.size
  claim summary.buckets[..end].sum() == waits.count(wait => bucket_of(wait.length.micros()) < end)

  if end > 0 { buckets_add_up(summary, waits, end - 1) }
}

// Whether a wait is in a later bucket just if it's past this one's top, and is in an earlier one if
// that top is more than an eighth above it.
spec fn fits_buckets(micros: Micros, bucket: Int) -> Bool {
  (bucket_of(micros) > bucket) == (micros > top_of(bucket))
    and (bucket_of(micros) < bucket or top_of(bucket) * 8 <= micros * 9)
}

proof fn buckets_are_narrow(micros: Micros, bucket: Int) {
  require 0 <= bucket < max_buckets
  claim fits_buckets(micros, bucket)

  own = bucket_of(micros)
  own_bucket_is_narrow(micros)
  if own > bucket { tops_rise(bucket, own - 1) } else { tops_rise(own, bucket) }
}

proof fn own_bucket_is_narrow(micros: Micros) {
  claim micros <= top_of(bucket_of(micros)) by { cases (micros | 8).leading_zeros() }
  claim top_of(bucket_of(micros)) * 8 <= micros * 9
  claim bucket_of(micros) == 0 or top_of(bucket_of(micros) - 1) < micros
}

proof fn tops_rise(low: Int, high: Int) {
  require 0 <= low <= high < max_buckets
  claim top_of(low) <= top_of(high)

  if low < high { tops_rise(low, high - 1) }
}
