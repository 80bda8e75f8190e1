// The terms in which the claims speak of what really happened. A placement has a list for each
// bucket, of how long each of that bucket's requests took. Nothing here runs.
import ./histogram { Bucket }
import ./latency { Latency }

pub spec fn request_count(placement: [List<Int>]) -> Int { placement.sum(times => times.size) }

pub spec fn count_within(placement: [List<Int>], limit: Int) -> Int {
  placement.sum(times => times.count(time => time <= limit))
}

// Some or all of each bucket's requests are placed inside it.
pub spec fn places_some(placement: [List<Int>], buckets: [Bucket]) -> Bool {
  placement.size == buckets.size and every at in 0..buckets.size {
    placement[at].size <= buckets[at].count
      and every time in placement[at] { buckets[at].above < time <= buckets[at].up_to }
  }
}

// Every request is placed inside its bucket.
pub spec fn places_all(placement: [List<Int>], buckets: [Bucket]) -> Bool {
  places_some(placement, buckets)
    and every at in 0..buckets.size { placement[at].size == buckets[at].count }
}

// No more requests are fast, and no more are slow, than the buckets allow.
pub proof fn some_are_bounded(placement: [List<Int>], buckets: [Bucket], limit: Latency) {
  require places_some(placement, buckets)
  claim 0 <= count_within(placement, limit) <= buckets.sum(bucket => bucket.most_within(limit))
  claim 0
    <= request_count(placement) - count_within(placement, limit)
    <= buckets.sum(bucket => bucket.count) - buckets.sum(bucket => bucket.fewest_within(limit))

  if buckets.size > 0 {
    last = buckets.size - 1
    some_are_bounded(placement[..last], buckets[..last], limit)
  }
}

pub proof fn all_are_bounded(placement: [List<Int>], buckets: [Bucket], limit: Latency) {
  require places_all(placement, buckets)
  claim request_count(placement) == buckets.sum(bucket => bucket.count)
  claim buckets.sum(bucket => bucket.fewest_within(limit))
    <= count_within(placement, limit)
    <= buckets.sum(bucket => bucket.most_within(limit))

  some_are_bounded(placement, buckets, limit)
  if buckets.size > 0 {
    last = buckets.size - 1
    all_are_bounded(placement[..last], buckets[..last], limit)
  }
}

pub proof fn count_never_falls(placement: [List<Int>], lower: Int, higher: Int) {
  require lower <= higher
  claim count_within(placement, lower) <= count_within(placement, higher)
}

// Every request is as fast as its bucket allows.
pub spec fn fastest(buckets: [Bucket]) -> [List<Int>] {
  buckets.map(bucket => repeated(bucket.above + 1, bucket.count))
}

// The same, with just the requests that are then within `limit`.
pub spec fn only_fast(buckets: [Bucket], limit: Latency) -> [List<Int>] {
  buckets.map(bucket => repeated(bucket.above + 1, bucket.most_within(limit)))
}

// Every request is as slow as its bucket allows.
pub spec fn slowest(buckets: [Bucket]) -> [List<Int>] {
  buckets.map(bucket => repeated(bucket.up_to, bucket.count))
}

// The same, with just the requests that are then above `limit`.
pub spec fn only_slow(buckets: [Bucket], limit: Latency) -> [List<Int>] {
  buckets.map(bucket => repeated(bucket.up_to, bucket.count - bucket.fewest_within(limit)))
}

spec fn repeated(time: Int, count: Int) -> List<Int> {
  claim result.size == max(count, 0) and every each in result { each == time }

  if count <= 0 { [] } else { repeated(time, count - 1) + [time] }
}

pub proof fn fastest_reaches_bound(buckets: [Bucket], limit: Latency) {
  spec most = buckets.sum(bucket => bucket.most_within(limit))
  claim places_all(fastest(buckets), buckets) and count_within(fastest(buckets), limit) == most
  claim places_some(only_fast(buckets, limit), buckets)
  claim request_count(only_fast(buckets, limit)) == most
  claim count_within(only_fast(buckets, limit), limit) == most
}

pub proof fn slowest_reaches_bound(buckets: [Bucket], limit: Latency) {
  spec fewest = buckets.sum(bucket => bucket.fewest_within(limit))
  claim places_all(slowest(buckets), buckets) and count_within(slowest(buckets), limit) == fewest
  claim places_some(only_slow(buckets, limit), buckets)
  claim request_count(only_slow(buckets, limit)) == buckets.sum(bucket => bucket.count) - fewest
  claim count_within(only_slow(buckets, limit), limit) == 0
}

pub proof fn none_is_negative(placement: [List<Int>], buckets: [Bucket]) {
  require places_some(placement, buckets)
  claim count_within(placement, -1) == 0

  if buckets.size > 0 {
    last = buckets.size - 1
    none_is_negative(placement[..last], buckets[..last])
  }
}

// Has every request that took from `low` to `high` take `to` instead.
pub spec fn moved(placement: [List<Int>], low: Int, high: Int, to: Int) -> [List<Int>] {
  placement.map(times => times.map(time => if low <= time <= high { to } else { time }))
}

// Only a limit inside that range can tell the difference.
pub proof fn count_after_move(placement: [List<Int>], low: Int, high: Int, to: Int, limit: Int) {
  require low <= to <= high

  spec same_as = if limit < low or limit >= high {
    limit
  } else if limit < to {
    low - 1
  } else {
    high
  }

  claim request_count(moved(placement, low, high, to)) == request_count(placement)
  claim count_within(moved(placement, low, high, to), limit) == count_within(placement, same_as)

  if placement.size > 0 {
    count_after_move(placement[..placement.size - 1], low, high, to, limit)
  }
}
