// The terms in which the claims speak of what really happened. A placement has a list for each
// bucket, of how long each of that bucket's requests took. Nothing here runs.
import ./histogram { Bucket }
import ./latency { Latency }

pub spec fn request_count(placement: [List<Int>]) -> Int { placement.sum(times => times.size) }

pub spec fn count_within(placement: [List<Int>], limit: Int) -> Int {
  placement.sum(times => times.count(time => time <= limit))
}

// Some or all of each bucket's requests are placed inside it.
pub spec fn places_some(placement: [List<Int>], buckets: [Bucket]) -> Bool {
  placement.size == buckets.size and every at in 0..buckets.size {
    placement[at].size <= buckets[at].count
      and every time in placement[at] { buckets[at].above < time <= buckets[at].up_to }
  }
}

// Every request is placed inside its bucket.
pub spec fn places_all(placement: [List<Int>], buckets: [Bucket]) -> Bool {
  places_some(placement, buckets)
    and every at in 0..buckets.size { placement[at].size == buckets[at].count }
}

// No more requests are fast, and no more are slow, than the buckets allow.
pub proof fn some_are_bounded(placement: [List<Int>], buckets: [Bucket], limit: Latency) {
  require places_some(placement, buckets)
  claim 0 <= count_within(placement, limit) <= buckets.sum(bucket => bucket.most_within(limit))
  claim 0
    <= request_count(placement) - count_within(placement, limit)
    <= buckets.sum(bucket => bucket.count) - buckets.sum(bucket => bucket.fewest_within(limit))

  if buckets.size > 0 {
    last = buckets.size - 1
    some_are_bounded(placement[..last], buckets[..last], limit)
  }
}

pub proof fn all_are_bounded(placement: [List<Int>], buckets: [Bucket], limit: Latency) {
  require places_all(placement, buckets)
  claim request_count(placement) == buckets.sum(bucket => bucket.count)
  claim buckets.sum(bucket => bucket.fewest_within(limit))
    <= count_within(placement, limit)
    <= buckets.sum(bucket => bucket.most_within(limit))

  some_are_bounded(placement, buckets, limit)
  if buckets.size > 0 {
    last = buckets.size - 1
    all_are_bounded(placement[..last], buckets[..last], limit)
  }
}

pub proof fn count_never_falls(placement: [List<Int>], lower: Int, higher: Int) {
  require lower <= higher
  claim count_within(placement, lower) <= count_within(placement, higher)
}
