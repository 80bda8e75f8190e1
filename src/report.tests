import ./histogram { Bucket, Histogram }
import ./samples { histogram_of }
import ./sheets { Sheet }
import ./verdict { Evidence }

const ms = 1_000_000

const report = Report {
  layout: Layout { boundaries: [200 * ms, 500 * ms, unbounded] },
  target: Target { percent: 99, limit: 300 * ms },
  percents: [50, 99.9],
}

fn Report.all_rows(self, period: Period) -> List<Text> {
  [@series_rows(period), @period_row(period), @unprovable_row(period)]
}

fn rows_for(counts: [(Int, Int)]) -> List<Text> {
  requests = histogram_of(counts)
  period = Period { start: Moment.epoch(), requests, evidence: Evidence { dated: requests } }
  report.all_rows(period).map(rows => rows.replace("1970-01-01T00:00:00Z", "T"))
}

test "a lost breach has rows in all three sheets" {
  expect rows_for([(300 * ms, 900), (600 * ms, 99), (unbounded, 1)]) == [
    "T,0.2,600,600,0,900\nT,0.5,366,966,900,999\nT,+Inf,34,1000,1000,1000\n",
    "T,1000,0,0,0,0.3,0.3,0.6,breach,uncertain\n",
    "T,1000,100,100,lost_in_new_buckets\n",
  ]
}

test "an idle period has no percentiles" {
  expect rows_for([])
    == ["T,0.2,0,0,0,0\nT,0.5,0,0,0,0\nT,+Inf,0,0,0,0\n", "T,0,0,0,,,,,met,met\n", ""]
}

// A test's steps are limited. Code that went through all of these buckets for each boundary and
// percentile would be far over that limit.
test "a period's rows take little work, however many buckets, boundaries and percentiles it has" {
  (starts, widths, parts) = each((100_000, 1, 10), (1000, 100, 1000), (100, 1000, 1000))
  var requests = Histogram {}
  for above in 0..starts {
    for width in 1..=widths {
      requests.buckets.push(Bucket { above, up_to: above + width, count: 1 })
    }
  }

  is_dated = each(true, false)
  evidence = if is_dated { Evidence { dated: requests } } else { Evidence { undated: requests } }
  period = Period { start: Moment.epoch(), requests, evidence }
  wanted = Report {
    ..report,
    percents: List.filled_by(parts, at => Percent.units(verdict.whole / parts * (at + 1))),
  }

  cells = wanted.all_rows(period)[1].split(',').list()[4..]

  lows = requests.buckets.map(bucket => bucket.above).sorted()
  highs = requests.buckets.map(bucket => Int(bucket.up_to)).sorted()
  for at in 0..parts {
    rank = lows.size / parts * (at + 1) - 1
    (low, high) = if is_dated { (lows[rank], highs[rank]) } else { (0, highs[highs.size - 1]) }
    expect (cells[2 * at], cells[2 * at + 1]) == (latency.format(low), latency.format(high))
  }
}

expect Sheet.periods.header(report)
  == "period,requests,undated,restarts,p50_low,p50_high,p99.9_low,p99.9_high,old_verdict,new_verdict\n"
