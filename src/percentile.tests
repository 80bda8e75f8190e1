import ./accounts { Requests, WholePercent, evidence_of, possible_percentiles }
import ./samples { histogram_of }

test "a percentile is bounded by the bucket that holds it" {
  evidence = Evidence { dated: histogram_of([(100, 950), (500, 49), (unbounded, 1)]) }
  expect Outline.new(evidence).bounds(95) == Bounds { above: none, up_to: 100 }
  expect Outline.new(evidence).bounds(99.9) == Bounds { above: 100, up_to: 500 }
  expect Outline.new(evidence).bounds(99.91) == Bounds { above: 500, up_to: none }
}

test "the bounds are the least and the greatest that any placement gives" (
  requests: Requests,
  percent: WholePercent,
) {
  possible = possible_percentiles(requests, percent)
  found = Outline.new(evidence_of(requests)).bounds(Percent.units(percent * 1_000_000))
  expect found.up_to == possible.max()

  // A period that may have had no requests isn't known to have been slow at all.
  may_be_empty = requests.all(request => request.is_undated)
  if not may_be_empty and possible.min() is some(least) and least > 0 {
    expect found.above == least - 1
  } else {
    expect found.above is none
  }
}
