// Bounds a percentile of a period's response times. The 99th is the time of the slowest request
// among the fastest 99%, rounding that number of requests up.
import ./histogram { Bucket, below_zero }
import ./latency { Latency, unbounded }
import ./verdict { Account, Evidence, Percent }

// The percentile is more than `above`, and at most `up_to`. None means that there's no such bound.
pub data Bounds { above: Latency?, up_to: Latency? }

spec fn has_edges_of(times: [Latency], buckets: [Bucket]) -> Bool {
  every bucket in buckets {
    (bucket.above == below_zero or times.any(time => time == bucket.above))
      and (bucket.up_to == unbounded or times.has(bucket.up_to))
  }
}

// The times at which what's known can change, in order.
fn edges(evidence: Evidence) -> List<Latency> {
  claim every first in 0..result.size {
    every second in first + 1..result.size { result[first] < result[second] }
  }

  claim every time in result { time < unbounded }
  claim has_edges_of(result, evidence.dated.buckets)
    and has_edges_of(result, evidence.undated.buckets)

  var times = List<Latency>()
  buckets = evidence.dated.buckets + evidence.undated.buckets
  for at, bucket in buckets {
    invariant has_edges_of(times, buckets[..at])

    if bucket.above != below_zero { times.push(bucket.above) }
    if bucket.up_to != unbounded { times.push(bucket.up_to) }
  }

  times.sort()
  times.dedup()
  times
}

pub fn bounds(evidence: Evidence, percent: Percent) -> Bounds {
  claim every real: Account {
    if real.fits(evidence) and result.above is some(time) { real.misses(percent, time) }
  }

  claim every real: Account {
    if real.fits(evidence) and result.up_to is some(time) { not real.misses(percent, time) }
  }

  // Each bound is reached: the percentile may be a nanosecond above the first, or be the second.
  claim evidence.may_meet(percent, (result.above else below_zero) + 1)
  claim evidence.is_empty() or evidence.may_miss(percent, (result.up_to else unbounded) - 1)

  proof verdict.ends_are_certain(evidence, percent)
  var above: Latency? = none
  times = edges(evidence)
  for at, time in times {
    spec previous = if at == 0 { below_zero } else { times[at - 1] }

    invariant (above else below_zero) == previous
      or evidence.may_meet(percent, (above else below_zero) + 1)
    invariant evidence.is_empty() or evidence.may_miss(percent, previous)

    proof verdict.only_edges_matter(evidence, percent, previous, time)
    if evidence.must_meet(percent, time) { return Bounds { above, up_to: time } }
    if evidence.must_miss(percent, time) { above = time }
  }

  proof verdict.only_edges_matter(evidence, percent, times.last() else below_zero, unbounded)
  Bounds { above, up_to: none }
}
