import ./samples { histogram_of }
import ./verdict { Evidence }

const ms = 1_000_000

const report = Report {
  layout: Layout { boundaries: [200 * ms, 500 * ms, unbounded] },
  target: Target { percent: 99, limit: 300 * ms },
  percents: [50, 99.9],
}

fn rows_for(counts: [(Int, Int)]) -> List<Text> {
  requests = histogram_of(counts)
  period = Period { start: Moment.epoch(), requests, evidence: Evidence { dated: requests } }
  Sheet.all.map(sheet => report.rows(sheet, period).replace("1970-01-01T00:00:00Z", "T"))
}

test "a lost breach has rows in all three sheets" {
  expect rows_for([(300 * ms, 900), (600 * ms, 99), (unbounded, 1)]) == [
    "T,0.2,600,600,0,900\nT,0.5,366,966,900,999\nT,+Inf,34,1000,1000,1000\n",
    "T,1000,0,0,0,0.3,0.3,0.6,breach,uncertain\n",
    "T,1000,100,100,lost_in_new_buckets\n",
  ]
}

test "an idle period has no percentiles" {
  expect rows_for([])
    == ["T,0.2,0,0,0,0\nT,0.5,0,0,0,0\nT,+Inf,0,0,0,0\n", "T,0,0,0,,,,,met,met\n", ""]
}

expect report.header(:periods)
  == "period,requests,undated,restarts,p50_low,p50_high,p99.9_low,p99.9_high,old_verdict,new_verdict\n"
