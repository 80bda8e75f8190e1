import ./samples { histogram_of }

fn counts(old_counts: [(Int, Int)], take boundaries: List<Latency>) -> List<Int> {
  boundaries.push(unbounded)
  redistribute(histogram_of(old_counts), Layout { boundaries }).map(new => new.in_bucket)
}

test "an old bucket is spread evenly, and shared boundaries stay exact" {
  layout = Layout { boundaries: [100, 200, unbounded] }
  expect redistribute(histogram_of([(100, 50), (500, 40), (unbounded, 2)]), layout) == [
    NewBucket { up_to: 100, in_bucket: 50, count: 50, at_least: 50, at_most: 50 },
    NewBucket { up_to: 200, in_bucket: 10, count: 60, at_least: 50, at_most: 90 },
    NewBucket { up_to: unbounded, in_bucket: 32, count: 92, at_least: 92, at_most: 92 },
  ]
}

test "rounding neither loses a request nor makes one up" {
  expect counts([(90, 1)], [30, 60]) == [0, 1, 0]
  expect counts([(90, 10)], [0, 30, 60]) == [0, 3, 4, 3]
}

test "requests beyond the old boundaries stay in the last bucket" {
  expect counts([(10, 1), (unbounded, 7)], [10, 20, 1000]) == [1, 0, 0, 7]
}

test "a boundary may be zero, and a period may be empty" {
  expect counts([(0, 4), (10, 2)], [0, 5]) == [4, 1, 1]
  expect counts([], [5]) == [0, 0]
}

test "the largest count is split exactly" {
  expect counts([(4_000_000_000, Int.max_value())], [2_000_000_000]) == [1 << 62, (1 << 62) - 1]
}
