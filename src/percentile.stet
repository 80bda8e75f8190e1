// Bounds a percentile of a period's response times. The 99th is the time of the slowest request
// among the fastest 99%, rounding that number of requests up.
import ./histogram { Bucket, Count, Histogram, below_zero }
import ./latency { Latency, unbounded }
import ./verdict { Account, Evidence, Percent }

// The percentile is more than `above`, and at most `up_to`. None means that there's no such bound.
pub data Bounds { above: Latency?, up_to: Latency? }

type Pace = fastest | slowest

fn time_at(bucket: Bucket, pace: Pace) -> Latency {
  if pace is :fastest { bucket.above + 1 } else { bucket.up_to }
}

// The same requests, each as fast or as slow as its bucket allows.
spec fn is_at_pace(moved: [Bucket], buckets: [Bucket], pace: Pace) -> Bool {
  moved.sum(bucket => bucket.count) == buckets.sum(bucket => bucket.count)
    and (every bucket in buckets {
      moved.any(own => own.up_to == time_at(bucket, pace) and own.above == own.up_to - 1)
    })
    and every limit: Latency {
      if pace is :fastest {
        moved.sum(own => own.most_within(limit)) == buckets.sum(bucket => bucket.most_within(limit))
      } else {
        moved.sum(own => own.fewest_within(limit))
          == buckets.sum(bucket => bucket.fewest_within(limit))
      }
    }
}

// Sparse histograms can have a bucket for each pair of boundaries. This has at most one for each
// boundary.
fn at_pace(requests: Histogram, pace: Pace) -> Histogram {
  claim is_at_pace(result.buckets, requests.buckets, pace)

  var counts = Map<Latency, Count>()
  for at, bucket in requests.buckets {
    invariant every done in requests.buckets[..at] { counts.has(time_at(done, pace)) }
    invariant counts.entry_list().sum(entry => entry.value)
      == requests.buckets[..at].sum(done => done.count)
    invariant every limit: Latency {
      counts.entry_list().sum(entry => if entry.key <= limit { entry.value } else { 0 })
        == requests.buckets[..at].sum(done => if time_at(done, pace) <= limit {
          done.count
        } else {
          0
        })
    }

    counts.get_or_insert(time_at(bucket, pace), 0) += bucket.count
  }

  Histogram { buckets: counts.map((time, count) => Bucket { above: time - 1, up_to: time, count }) }
}

spec fn covers(times: [Latency], buckets: [Bucket]) -> Bool {
  every bucket in buckets {
    (bucket.above == below_zero or times.any(time => time == bucket.above))
      and (bucket.up_to == unbounded or times.has(bucket.up_to))
  }
}

spec fn are_in_order(times: [Latency]) -> Bool {
  (every time in times { time < unbounded }) and every first in 0..times.size {
    every second in first + 1..times.size { times[first] < times[second] }
  }
}

// The lower ends of the first buckets and the upper ends of the others, in order.
fn boundaries_of(lower: [Bucket], upper: [Bucket]) -> List<Latency> {
  claim are_in_order(result)
  claim every bucket in lower {
    bucket.above == below_zero or result.any(time => time == bucket.above)
  }

  claim every bucket in upper { bucket.up_to == unbounded or result.has(bucket.up_to) }

  var times = List<Latency>()
  for bucket in lower {
    if bucket.above != below_zero { times.push(bucket.above) }
  }

  for bucket in upper {
    if bucket.up_to != unbounded { times.push(bucket.up_to) }
  }

  times.sort()
  times.dedup()
  times
}

// All that a period's percentiles depend on. The boundaries are the times at which what's known can
// change.
pub type Outline {
  fastest: Evidence,
  slowest: Evidence,
  boundaries: List<Latency>,
  pub readonly evidence: ProofOnly<Evidence>,
}
  claim is_at_pace(@fastest.dated.buckets, @evidence.dated.buckets, :fastest)
    and is_at_pace(@fastest.undated.buckets, @evidence.undated.buckets, :fastest)
  claim is_at_pace(@slowest.dated.buckets, @evidence.dated.buckets, :slowest)
    and is_at_pace(@slowest.undated.buckets, @evidence.undated.buckets, :slowest)
  claim covers(@boundaries, @evidence.dated.buckets)
    and covers(@boundaries, @evidence.undated.buckets)
  claim are_in_order(@boundaries)

pub fn Outline.new(evidence: Evidence) -> Outline {
  claim result.evidence == evidence

  (dated, undated) = (evidence.dated, evidence.undated)
  fastest = Evidence { dated: at_pace(dated, :fastest), undated: at_pace(undated, :fastest) }
  slowest = Evidence { dated: at_pace(dated, :slowest), undated: at_pace(undated, :slowest) }
  times = boundaries_of(
    fastest.dated.buckets + fastest.undated.buckets,
    slowest.dated.buckets + slowest.undated.buckets,
  )
  Outline { fastest, slowest, boundaries: times, evidence: proof_only(evidence) }
}

spec fn is_met(evidence: Evidence, percent: Percent, limit: Latency, pace: Pace) -> Bool {
  if pace is :fastest {
    evidence.may_meet(percent, limit)
  } else {
    not evidence.may_miss(percent, limit)
  }
}

fn Outline.meets(self, percent: Percent, limit: Latency, pace: Pace) -> Bool {
  claim result == is_met(@evidence, percent, limit, pace)

  proof verdict.sums_decide(@evidence, percent, limit)
  match pace {
    :fastest => not @fastest.must_miss(percent, limit)
    :slowest => @slowest.must_meet(percent, limit)
  }
}

// Returns the place of the first boundary that's met as a limit. A target only gets easier as its
// limit rises, so that's found by halving.
fn Outline.first_met(self, percent: Percent, pace: Pace) -> Int {
  claim 0 <= result <= @boundaries.size
  claim result == 0 or not is_met(@evidence, percent, @boundaries[result - 1], pace)
  claim result == @boundaries.size or is_met(@evidence, percent, @boundaries[result], pace)

  var low = 0, high = @boundaries.size
  while low < high {
    // The boundary before `low` is missed.
    invariant low == 0 or not is_met(@evidence, percent, @boundaries[low - 1], pace)

    // The one at `high` is met.
    invariant high == @boundaries.size or is_met(@evidence, percent, @boundaries[high], pace)

    middle = (low + high) / 2
    if @meets(percent, @boundaries[middle], pace) { high = middle } else { low = middle + 1 }
  }

  low
}

pub fn Outline.bounds(self, percent: Percent) -> Bounds {
  claim every real: Account {
    if real.fits(@evidence) and result.above is some(time) { real.misses(percent, time) }
  }

  claim every real: Account {
    if real.fits(@evidence) and result.up_to is some(time) { not real.misses(percent, time) }
  }

  // Each bound is reached: the percentile may be a nanosecond above the first, or be the second.
  claim @evidence.may_meet(percent, (result.above else below_zero) + 1)
  claim @evidence.is_empty() or @evidence.may_miss(percent, (result.up_to else unbounded) - 1)

  (at_best, at_worst) = (@first_met(percent, :fastest), @first_met(percent, :slowest))
  (above, up_to) = (@boundaries.get(at_best - 1), @boundaries.get(at_worst))

  spec next = @boundaries.get(at_best) else unbounded
  spec previous = @boundaries.get(at_worst - 1) else below_zero
  proof verdict.ends_are_certain(@evidence, percent)
  proof verdict.only_boundaries_matter(@evidence, percent, above else below_zero, next)
  proof verdict.only_boundaries_matter(@evidence, percent, previous, up_to else unbounded)
  Bounds { above, up_to }
}
