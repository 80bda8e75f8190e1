// Helpers that build values for the tests.
import ./histogram { Bucket, Histogram, below_zero }

// Takes each bucket's upper boundary and its own count, in order.
pub fn histogram_of(counts: [(Int, Int)]) -> Histogram {
  var buckets = List<Bucket>(), above = below_zero
  for (up_to, count) in counts {
    buckets.push(Bucket { above, up_to, count })
    above = up_to
  }

  Histogram { buckets }
}
