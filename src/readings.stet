// Turns running counts into buckets of requests, and subtracts one scrape's counts from another's.
part of counters

// The boundaries rise, and the counts never fall.
pub fn is_cumulative(readings: [Reading]) -> Bool {
  every at in 1..readings.size {
    readings[at - 1].up_to < readings[at].up_to and readings[at - 1].count <= readings[at].count
  }
}

fn is_complete(readings: [Reading]) -> Bool {
  readings.last()?.up_to == unbounded and is_cumulative(readings)
}

spec fn has_exactly(buckets: [Bucket], count: Int, up_to: Latency) -> Bool {
  buckets.sum(bucket => bucket.fewest_within(up_to)) == count
    and buckets.sum(bucket => bucket.most_within(up_to)) == count
}

spec fn has_boundary(readings: [Reading], up_to: Int) -> Bool {
  readings.any(reading => reading.up_to == up_to)
}

// No bucket is narrower than these readings show it to be.
spec fn has_boundaries_in(buckets: [Bucket], readings: [Reading]) -> Bool {
  every bucket in buckets {
    has_boundary(readings, bucket.up_to)
      and (bucket.above == below_zero or has_boundary(readings, bucket.above))
  }
}

// The buckets hold all that the counters have counted.
spec fn is_all_of(buckets: [Bucket], readings: [Reading]) -> Bool {
  has_boundaries_in(buckets, readings)
    and every reading in readings { has_exactly(buckets, reading.count, reading.up_to) }
}

// The buckets hold what the counters have gained, at each boundary that both scrapes have.
spec fn is_gain(buckets: [Bucket], before: [Reading], after: [Reading]) -> Bool {
  has_boundaries_in(buckets, before)
    and has_boundaries_in(buckets, after)
    and every earlier in before {
      every now in after {
        if now.up_to == earlier.up_to { has_exactly(buckets, now.count - earlier.count, now.up_to) }
      }
    }
}

// There are fewer requests than before up to some boundary, or between two of them.
spec fn has_shrunk(before: [Reading], after: [Reading]) -> Bool {
  any high in after {
    growth(before, high) is some(grown)
      and (grown < 0 or any low in after {
        low.up_to < high.up_to and growth(before, low) is some(part) and grown < part
      })
  }
}

fn to_histogram(readings: [Reading]) -> Histogram {
  require is_cumulative(readings)
  claim is_all_of(result.buckets, readings)

  var buckets = List<Bucket>(), above = below_zero, below = 0
  for at, reading in readings {
    invariant every limit: Latency {
      if limit >= above { has_exactly(buckets, below, limit) }
    }

    invariant every done in readings[..at] {
      done.up_to <= above and has_exactly(buckets, done.count, done.up_to)
    }

    invariant has_boundaries_in(buckets, readings)
      and (above == below_zero or has_boundary(readings, above))

    buckets.push(Bucket { above, up_to: reading.up_to, count: reading.count - below })
    (above, below) = (reading.up_to, reading.count)
  }

  Histogram { buckets }
}

// Subtracts the counts at the boundaries that both scrapes have. Returns none if a bucket has fewer
// requests than before, which only a restart explains.
fn increase(before: Readings, after: Readings) -> Histogram? {
  claim if result is some(requests) { is_gain(requests.buckets, before, after) }
  claim (result is none) == has_shrunk(before, after)

  proof all_rise(before)
  proof all_rise(after)
  var differences = List<Reading>()
  for at, now in after {
    invariant every done in after[..at] {
      if growth(before, done) is some(grown) {
        any found in differences { found.up_to == done.up_to and found.count == grown }
      }
    }

    invariant every found in differences {
      any done in after[..at] {
        done.up_to == found.up_to and growth(before, done) == found.count
      }
    }

    invariant every index in 1..differences.size {
      differences[index - 1].up_to < differences[index].up_to
    }

    grown = growth(before, now) else continue
    differences.push(Reading { up_to: now.up_to, count: try Count.of(grown) })
  }

  if not is_cumulative(differences) { return none }
  proof all_rise(differences)
  to_histogram(differences)
}

// Returns none if the earlier scrape has no such boundary.
pub fn growth(before: [Reading], now: Reading) -> Int? {
  claim (result is none) != has_boundary(before, now.up_to)
  claim if result is some(grown) {
    before.any(earlier => earlier.up_to == now.up_to and earlier.count + grown == now.count)
  }

  earlier = try before.first_where(reading => reading.up_to == now.up_to)
  now.count - earlier.count
}

fn has_boundaries_of(readings: [Reading], other: [Reading]) -> Bool {
  other.all(wanted => readings.any(reading => reading.up_to == wanted.up_to))
}

spec fn has_same_boundaries(readings: [Reading], other: [Reading]) -> Bool {
  readings.size == other.size and every at, reading in readings { reading.up_to == other[at].up_to }
}

fn is_laid_out_like(readings: [Reading], other: [Reading]) -> Bool {
  claim result == has_same_boundaries(readings, other)

  readings.map(reading => reading.up_to) == other.map(reading => reading.up_to)
}
