import ./accounts { Requests, WholePercent, evidence_of, possible_percentiles }
import ./latency { unbounded }
import ./samples { histogram_of }

fn dated(counts: [(Int, Int)]) -> Evidence { Evidence { dated: histogram_of(counts) } }

const p99_within_300 = Target { percent: 99, limit: 300 }

test "exactly the target's share meets it, and one request fewer doesn't" {
  expect by_old_buckets(dated([(300, 99), (500, 1)]), p99_within_300) == :met
  expect by_old_buckets(dated([(300, 98), (500, 1)]), p99_within_300) == :breach
  huge = 90_000_000_000_000_000
  expect by_old_buckets(dated([(300, 99 * huge), (500, huge)]), p99_within_300) == :met
  expect by_old_buckets(dated([(300, 99 * huge - 1), (500, huge)]), p99_within_300) == :breach
}

test "a period with no requests misses nothing" {
  expect by_old_buckets(Evidence {}, p99_within_300) == :met
  expect by_new_buckets(Evidence {}, p99_within_300, Layout { boundaries: [unbounded] }) == :met
}

test "a breach is lost if the new boundaries are too far from the limit" {
  evidence = dated([(300, 90), (400, 10)])
  expect by_old_buckets(evidence, p99_within_300) == :breach
  expect by_new_buckets(evidence, p99_within_300, Layout { boundaries: [250, 500, unbounded] })
    == :uncertain
  expect by_new_buckets(evidence, p99_within_300, Layout { boundaries: [300, unbounded] })
    == :breach
}

type Limit = Int where 0 <= it <= 5

fn model(requests: Requests, percentiles: [Int], limit: Int) -> Verdict {
  if percentiles.all(time => time <= limit) { return :met }
  may_be_empty = requests.all(request => request.is_undated)
  if not may_be_empty and percentiles.all(time => time > limit) { :breach } else { :uncertain }
}

test "both verdicts match a trial of every placement" (
  requests: Requests,
  percent: WholePercent,
  limit: Limit,
  cuts: List<Limit>,
) {
  target = Target { percent: Percent.units(percent * 1_000_000), limit }
  possible = possible_percentiles(requests, percent)
  expect by_old_buckets(evidence_of(requests), target) == model(requests, possible, limit)

  // The new system can't tell two times apart unless it has a boundary between them.
  blurred = [0, 1, 2, 3, 4, 5, 6].filter(
    time => possible.any(real => cuts.all(cut => (time <= cut) == (real <= cut)))
  )
  var boundaries = List<Latency>()
  for cut in 0..=5 {
    if cuts.has(cut) { boundaries.push(cut) }
  }

  boundaries.push(unbounded)
  expect by_new_buckets(evidence_of(requests), target, Layout { boundaries })
    == model(requests, blurred, limit)
}

test "the bounds on slow requests are as tight as they can be" (requests: Requests, limit: Limit) {
  expect evidence_of(requests).count_slow(limit) == SlowCount {
    at_least: requests.count(request => not request.is_undated and request.least > limit),
    at_most: requests.count(request => request.least + request.spread > limit),
  }
}
