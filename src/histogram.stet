// What the old buckets say about a set of requests.
//
// Hosts and releases have different boundaries. Forcing them into common buckets would lose detail,
// so a Histogram keeps each bucket with its own range, and the ranges may overlap.
import ./latency { Latency }

pub type Count = Int where it >= 0

// The lower end of a first bucket, which holds even a request that took no time.
pub const below_zero = -1

// `count` requests each took more than `above`, and at most `up_to`.
pub data Bucket { above: Int, up_to: Latency, count: Count } where below_zero <= above < up_to

pub data Histogram { buckets: List<Bucket> = [] }

// The fewest of the bucket's requests that can have taken at most `limit`.
pub fn Bucket.fewest_within(self, limit: Latency) -> Count {
  if @up_to <= limit { @count } else { 0 }
}

// The most of the bucket's requests that can have taken at most `limit`.
pub fn Bucket.most_within(self, limit: Latency) -> Count {
  if @above < limit { @count } else { 0 }
}

pub fn Histogram.total(self) -> Count { @buckets.sum(bucket => bucket.count) }

pub fn Histogram.fewest_within(self, limit: Latency) -> Count {
  @buckets.sum(bucket => bucket.fewest_within(limit))
}

pub fn Histogram.most_within(self, limit: Latency) -> Count {
  @buckets.sum(bucket => bucket.most_within(limit))
}

// Each of the things that a histogram can say. Two that agree on all of these hold the same
// requests.
pub type Measure = total | fewest_within(Latency) | most_within(Latency) | in_range(Int, Latency)

spec fn Bucket.measured(self, measure: Measure) -> Int {
  match measure {
    :total => @count
    :fewest_within(limit) => @fewest_within(limit)
    :most_within(limit) => @most_within(limit)
    :in_range(above, up_to) => if @above == above and @up_to == up_to { @count } else { 0 }
  }
}

pub spec fn measured(buckets: [Bucket], measure: Measure) -> Int {
  claim result >= 0

  buckets.sum(bucket => bucket.measured(measure))
}

// Combining has lost no request, and nothing that's known about how long they took.
pub spec fn is_sum_of(both: [Bucket], first: [Bucket], second: [Bucket]) -> Bool {
  every measure: Measure {
    measured(both, measure) == measured(first, measure) + measured(second, measure)
  }
}

fn Bucket.is_before(self, other: Bucket) -> Bool {
  @above < other.above or (@above == other.above and @up_to < other.up_to)
}

// Buckets are kept in order of their ranges, so that one with the same range is quick to find.
pub spec fn is_ordered(buckets: [Bucket]) -> Bool {
  every first in 0..buckets.size {
    every second in first + 1..buckets.size { buckets[first].is_before(buckets[second]) }
  }
}

fn Histogram.place_of(self, bucket: Bucket) -> Int {
  claim if is_ordered(@buckets) {
    every at, kept in @buckets { kept.is_before(bucket) == (at < result) }
  }

  @buckets.partition_point(kept => kept.is_before(bucket))
}

fn Histogram.add_bucket(edit self, bucket: Bucket) {
  claim is_sum_of(@buckets, old @buckets, [bucket])
  claim if is_ordered(old @buckets) { is_ordered(@buckets) }

  at = @place_of(bucket)
  if @buckets.get(at) is some(kept) and kept.above == bucket.above and kept.up_to == bucket.up_to {
    @buckets[at].count += bucket.count
  } else {
    @buckets.insert(at, bucket)
  }
}

pub fn Histogram.add(edit self, other: Histogram) {
  claim is_sum_of(@buckets, old @buckets, other.buckets)
  claim if is_ordered(old @buckets) { is_ordered(@buckets) }

  for bucket in other.buckets {
    if bucket.count > 0 { @add_bucket(bucket) }
  }
}

fn Histogram.remove_bucket(edit self, bucket: Bucket) {
  proved require is_ordered(@buckets)
  proved require 0 < bucket.count <= measured(@buckets, :in_range(bucket.above, bucket.up_to))
  claim is_sum_of(old @buckets, @buckets, [bucket]) and is_ordered(@buckets)
  claim never panics

  at = @place_of(bucket)
  @buckets[at].count -= bucket.count
  if @buckets[at].count == 0 { @buckets.remove(at) }
}

// Takes away requests that `add` put in.
pub fn Histogram.remove(edit self, other: Histogram) {
  proved require is_ordered(@buckets)
  proved require every measure: Measure {
    measured(other.buckets, measure) <= measured(@buckets, measure)
  }

  claim is_sum_of(old @buckets, @buckets, other.buckets) and is_ordered(@buckets)
  claim never panics

  for at, bucket in other.buckets {
    invariant is_sum_of(old @buckets, @buckets, other.buckets[..at]) and is_ordered(@buckets)

    if bucket.count > 0 { @remove_bucket(bucket) }
  }
}
