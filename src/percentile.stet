// Bounds a percentile of a period's response times. The 99th is the time of the slowest request
// among the fastest 99%, rounding that number of requests up.
import ./histogram { below_zero }
import ./latency { Latency, unbounded }
import ./verdict { Account, Evidence, Percent }

// The percentile is more than `above`, and at most `up_to`. None means that there's no such bound.
pub data Bounds { above: Latency?, up_to: Latency? }

// The times at which what's known can change, in order.
fn edges(evidence: Evidence) -> List<Latency> {
  var times = List<Latency>()
  for bucket in evidence.dated.buckets + evidence.undated.buckets {
    if bucket.above != below_zero { times.push(bucket.above) }
    if bucket.up_to != unbounded { times.push(bucket.up_to) }
  }

  times.sort()
  times.dedup()
  times
}

pub fn bounds(evidence: Evidence, percent: Percent) -> Bounds {
  claim every real: Account {
    if real.fits(evidence) and result.above is some(time) { real.misses(percent, time) }
  }

  claim every real: Account {
    if real.fits(evidence) and result.up_to is some(time) { not real.misses(percent, time) }
  }

  var above: Latency? = none
  for time in edges(evidence) {
    if evidence.must_meet(percent, time) { return Bounds { above, up_to: time } }
    if evidence.must_miss(percent, time) { above = time }
  }

  Bounds { above, up_to: none }
}
