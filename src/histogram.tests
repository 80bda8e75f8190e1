import ./samples { histogram_of }

test "a limit inside a bucket leaves its requests in doubt" {
  requests = histogram_of([(10, 5), (20, 3), (30, 1)])
  expect requests.total() == 9
  expect (requests.fewest_within(0), requests.most_within(0)) == (0, 5)
  expect (requests.fewest_within(10), requests.most_within(10)) == (5, 5)
  expect (requests.fewest_within(11), requests.most_within(11)) == (5, 8)
}

test "combining joins equal ranges, and keeps the others apart" {
  var requests = histogram_of([(10, 5), (30, 3)])
  requests.add(histogram_of([(10, 1), (20, 2), (30, 0)]))
  expect requests.buckets == [
    Bucket { above: below_zero, up_to: 10, count: 6 },
    Bucket { above: 10, up_to: 20, count: 2 },
    Bucket { above: 10, up_to: 30, count: 3 },
  ]
}

test "removing undoes adding" {
  kept = histogram_of([(10, 5), (30, 3)])
  passing = histogram_of([(10, 1), (20, 2), (30, 0)])
  var requests = copy kept
  requests.add(passing)
  requests.remove(passing)
  expect requests == kept
}
