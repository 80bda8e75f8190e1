// Redistributes a period's requests into the new system's buckets.
import ./histogram { Bucket, Count, Histogram }
import ./latency { Latency, unbounded }
import ./placement { all_are_bounded, count_within, fastest, places_all, slowest }

// The new system's boundaries, which rise to +Inf.
pub data Layout { boundaries: List<Latency> }
  where boundaries.last() == unbounded,
    every at in 1..boundaries.size { boundaries[at - 1] < boundaries[at] }

// `in_bucket` is the bucket's own count, and `count` includes the buckets below it. The true count
// is from `at_least` to `at_most`.
pub data NewBucket { up_to: Latency, in_bucket: Int, count: Int, at_least: Int, at_most: Int }

// Spreads a bucket's requests evenly over its range. The last bucket has no range to spread over,
// so its requests stay in +Inf, where they don't look faster than they were.
fn estimate_within(bucket: Bucket, limit: Latency) -> Count {
  claim bucket.fewest_within(limit) <= result <= bucket.most_within(limit)

  if bucket.up_to <= limit { return bucket.count }
  start = max(bucket.above, 0)
  if limit <= start or bucket.up_to == unbounded { return 0 }
  bucket.count.mul_div(limit - start, bucket.up_to - start, :half_up) else never
}

// No request is in an old bucket that reaches across this boundary.
spec fn is_shared(boundary: Int, requests: Histogram) -> Bool {
  every bucket in requests.buckets {
    bucket.count == 0 or not (bucket.above < boundary < bucket.up_to)
  }
}

// Wherever the requests really were in the old buckets, the bounds hold both the true count and the
// estimate, and each is reached. At a shared boundary they meet, so the estimate is the true count.
spec fn is_faithful(new: NewBucket, requests: Histogram) -> Bool {
  new.at_least <= new.count <= new.at_most
    and new.at_least == count_within(slowest(requests.buckets), new.up_to)
    and new.at_most == count_within(fastest(requests.buckets), new.up_to)
    and (new.at_least == new.at_most or not is_shared(new.up_to, requests))
    and every real: List<List<Int>> {
      if places_all(real, requests.buckets) {
        new.at_least <= count_within(real, new.up_to) <= new.at_most
      }
    }
}

// `below` is the count up to the previous boundary.
fn new_bucket(requests: Histogram, up_to: Latency, below: Int) -> NewBucket {
  claim is_faithful(result, requests)

  // No placement gets outside the bounds, by induction on the buckets.
  prove every real: List<List<Int>> {
    if places_all(real, requests.buckets) {
      requests.buckets.sum(bucket => bucket.fewest_within(up_to))
        <= count_within(real, up_to)
        <= requests.buckets.sum(bucket => bucket.most_within(up_to))
    }
  } by {
    // The induction is in this lemma.
    if places_all(real, requests.buckets) { all_are_bounded(real, requests.buckets, up_to) }
  }

  proof placement.slowest_reaches_bound(requests.buckets, up_to)
  proof placement.fastest_reaches_bound(requests.buckets, up_to)
  count = requests.buckets.sum(bucket => estimate_within(bucket, up_to))
  NewBucket {
    up_to,
    in_bucket: count - below,
    count,
    at_least: requests.fewest_within(up_to),
    at_most: requests.most_within(up_to),
  }
}

pub fn redistribute(requests: Histogram, layout: Layout) -> List<NewBucket> {
  claim result.map(new => new.up_to) == layout.boundaries
  claim every at, new in result { new.count == result[..at + 1].sum(lower => lower.in_bucket) }

  // The period keeps exactly its number of requests, and no bucket goes negative.
  claim result.sum(new => new.in_bucket) == requests.total()
  claim every new in result { new.in_bucket >= 0 }

  claim every new in result { is_faithful(new, requests) }

  var buckets = List<NewBucket>(), below = 0
  for at, up_to in layout.boundaries {
    invariant buckets.size == at and buckets.map(new => new.up_to) == layout.boundaries[..at]
    invariant below == buckets.sum(new => new.in_bucket)
    invariant below
      == if at == 0 {
        0
      } else {
        requests.buckets.sum(bucket => estimate_within(bucket, layout.boundaries[at - 1]))
      }

    invariant every index, new in buckets {
      new.count == buckets[..index + 1].sum(lower => lower.in_bucket)
    }

    invariant every new in buckets { new.in_bucket >= 0 and is_faithful(new, requests) }

    // Rounding each old bucket's running share, and not each piece, keeps the counts from falling.
    prove if at > 0 {
      every bucket in requests.buckets {
        estimate_within(bucket, layout.boundaries[at - 1]) <= estimate_within(bucket, up_to)
      }
    }

    next = new_bucket(requests, up_to, below)
    below = next.count
    buckets.push(next)
  }

  buckets
}
