// Checks what was saved against the times that the requests really took. The runs that it checks
// have a target of p75, and bound that percentile.
import ./fleets { Seconds }
import ./saved { Row }

fn true_p75(served: [Seconds]) -> Int? {
  if served.is_empty() { return none }
  served.sorted()[(served.size * 3).ceil_div(4) - 1]
}

pub fn true_verdict(served: [Seconds], limit: Int) -> Str {
  if true_p75(served) is some(p75) and p75 > limit { "breach" } else { "met" }
}

// The row's bounds on p75 and both its verdicts are true. It may be a period's, an incident's or a
// host's.
pub fn expect_true_of(row: Row, served: [Seconds], limit: Int) {
  if true_p75(served) is some(p75) {
    expect p75 <= row.number("p75_high")
    expect row.cell("p75_low") == "0" or row.number("p75_low") < p75
  }

  for said in [row.cell("old_verdict"), row.cell("new_verdict")] {
    expect said == true_verdict(served, limit) or said == "uncertain"
  }
}

pub fn expect_slow_counts(row: Row, served: [Seconds], limit: Int) {
  slow = served.count(took => took > limit)
  expect row.number("slow_at_least") <= slow <= row.number("slow_at_most")
}

// By the row's own verdicts, it may have missed the target, and the new buckets can't prove it.
pub fn is_unprovable(row: Row) -> Bool {
  row.cell("old_verdict") != "met" and row.cell("new_verdict") != "breach"
}

// Takes one period's rows of series.csv. The counts at the `shared` boundaries have to be exact.
pub fn expect_series(rows: [Row], served: [Seconds], shared: [Int]) {
  var sum = 0
  for row in rows {
    (le, in_bucket, count) = (row.number("le"), row.number("in_bucket"), row.number("count"))
    (at_least, at_most) = (row.number("count_at_least"), row.number("count_at_most"))
    real = served.count(seconds => seconds <= le)
    sum += in_bucket
    expect in_bucket >= 0 and count == sum and at_least <= real <= at_most
    if shared.has(le) { expect at_least == count == real == at_most }
  }
}
