import ./counters { Reading, Scrape }
import ./latency { unbounded }
import ./samples { histogram_of }

fn doubt_of(dated: [(Int, Int)], undated: [(Int, Int)] = []) -> Doubt? {
  evidence = Evidence { dated: histogram_of(dated), undated: histogram_of(undated) }
  period = Period { start: Moment.epoch(), requests: evidence.dated, evidence }
  judge(
    period,
    Target { percent: 99, limit: 300 },
    Layout { boundaries: [200, 500, unbounded] },
  ).doubt
}

test "each doubt has its reason" {
  expect doubt_of([(300, 90), (400, 10)]) == :lost_in_new_buckets
  expect doubt_of([(250, 90), (400, 10)]) == :old_buckets_too_wide
  expect doubt_of([(100, 90)], undated: [(900, 0), (unbounded, 10)]) == :scrape_gap
}

test "a breach that's still proved isn't in doubt, and nor is a period that met the target" {
  expect doubt_of([(500, 90), (900, 10)]) is none
  expect doubt_of([(300, 100)]) is none
}

fn host(name: Str, started: Moment?, counts: [Int]) -> Host {
  scrapes = List.filled_by(counts.size, at => Scrape {
    time: (started else Moment.epoch()) + 1m * (at + 1),
    started,
    readings: [Reading { up_to: unbounded, count: counts[at] }],
  })

  Host { name, scrapes }
}

test "every counted request is in a period, or is reported as a baseline" {
  hosts = [host("old", none, [100, 110, 4]), host("new", Moment.from_seconds(60), [7, 9])]
  history = recover(hosts, 1h) else panic("there are scrapes")
  expect history.request_count == 23 and history.baseline_count == 100
  expect history.periods.map(period => (period.requests.total(), period.restarts)) == [(23, 1)]
  expect recover([], 1h) is none
}
