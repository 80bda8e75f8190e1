// Recovers the requests between one host's scrapes from its running counts.
import time
import ./histogram { Bucket, Count, Histogram, below_zero }
import ./latency { Latency, unbounded }

// `count` requests have taken at most `up_to`.
pub data Reading { up_to: Latency, count: Count }

pub type Readings = List<Reading> where is_complete(it)

// One host's counters at one time. `started` is when its process began, if the export says.
pub data Scrape { time: Moment, started: Moment? = none, readings: Readings }

// :missing_rows means that the counters went on, but one of the two scrapes lacked some boundaries.
pub type Continuity = unbroken | missing_rows | restart | new_host

// From 1970 to 9999, which leaves room to add or subtract any period's length.
pub type Time = Moment where 0 <= it.ms() <= time.max_millis

// The requests that a host served after `from`, and up to `to`.
pub data Span { from: Time, to: Time, requests: Histogram, continuity: Continuity }

// The boundaries rise, and the counts never fall.
pub fn is_cumulative(readings: [Reading]) -> Bool {
  every at in 1..readings.size {
    readings[at - 1].up_to < readings[at].up_to and readings[at - 1].count <= readings[at].count
  }
}

fn is_complete(readings: [Reading]) -> Bool {
  readings.last()?.up_to == unbounded and is_cumulative(readings)
}

spec fn has_exactly(buckets: [Bucket], count: Int, up_to: Latency) -> Bool {
  buckets.sum(bucket => bucket.fewest_within(up_to)) == count
    and buckets.sum(bucket => bucket.most_within(up_to)) == count
}

fn to_histogram(readings: [Reading]) -> Histogram {
  require is_cumulative(readings)
  claim every reading in readings { has_exactly(result.buckets, reading.count, reading.up_to) }

  var buckets = List<Bucket>(), above = below_zero, below = 0
  for at, reading in readings {
    invariant every limit: Latency {
      if limit >= above { has_exactly(buckets, below, limit) }
    }

    invariant every done in readings[..at] {
      done.up_to <= above and has_exactly(buckets, done.count, done.up_to)
    }

    buckets.push(Bucket { above, up_to: reading.up_to, count: reading.count - below })
    (above, below) = (reading.up_to, reading.count)
  }

  Histogram { buckets }
}

// Subtracts the counts at the boundaries that both scrapes have. Returns none if a bucket has fewer
// requests than before, which only a restart explains.
fn increase(before: [Reading], after: [Reading]) -> Histogram? {
  claim if result is some(requests) {
    every now in after {
      if growth(before, now) is some(grown) { has_exactly(requests.buckets, grown, now.up_to) }
    }
  }

  var differences = List<Reading>()
  for at, now in after {
    invariant every done in after[..at] {
      if growth(before, done) is some(grown) {
        any found in differences { found.up_to == done.up_to and found.count == grown }
      }
    }

    grown = growth(before, now) else continue
    differences.push(Reading { up_to: now.up_to, count: try Count.of(grown) })
  }

  if is_cumulative(differences) { to_histogram(differences) } else { none }
}

// Returns none if the earlier scrape has no such boundary.
pub fn growth(before: [Reading], now: Reading) -> Int? {
  earlier = try before.first_where(reading => reading.up_to == now.up_to)
  now.count - earlier.count
}

fn has_boundaries_of(readings: [Reading], other: [Reading]) -> Bool {
  other.all(wanted => readings.any(reading => reading.up_to == wanted.up_to))
}

// A row that the export dropped also changes the boundaries, and to take that for a restart would
// count the host's whole running total again. So only a boundary that has moved shows a release.
pub fn is_new_release(known: [Reading], readings: [Reading]) -> Bool {
  not has_boundaries_of(known, readings) and not has_boundaries_of(readings, known)
}

// Returns when the process began, if that was since the scrape before.
pub fn Scrape.start_since(self, before: Scrape) -> Moment? {
  started = try @started
  if started >= before.time and @started != before.started { started } else { none }
}

// `known` is the fullest scrape since the last restart.
fn span_between(before: Scrape, after: Scrape, known: [Reading]) -> Span {
  started = after.start_since(before)
  if started is none
      and not is_new_release(known, after.readings)
      and increase(before.readings, after.readings) is some(requests) {
    is_whole = before.readings.size == requests.buckets.size == after.readings.size
    continuity: Continuity = if is_whole { :unbroken } else { :missing_rows }
    return Span { from: before.time, to: after.time, requests, continuity }
  }

  requests = to_histogram(after.readings)
  Span { from: started else before.time, to: after.time, requests, continuity: :restart }
}

// Takes one host's scrapes, oldest first. The first is only a baseline, unless its process is known
// to have begun during the history.
pub fn each_span<E>(scrapes: [Scrape], history_start: Moment, handle: fn(Span) fails E) {
  first = scrapes.first() else return
  if first.started is some(started) and started >= history_start and first.time > history_start {
    requests = to_histogram(first.readings)
    handle(Span { from: started, to: first.time, requests, continuity: :new_host })
  }

  var fullest = 0
  for at in 1..scrapes.size {
    span = span_between(scrapes[at - 1], scrapes[at], scrapes[fullest].readings)
    is_fuller = scrapes[at].readings.size > scrapes[fullest].readings.size
    if is_fuller or span.continuity is :restart { fullest = at }
    handle(span)
  }
}
