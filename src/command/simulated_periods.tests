// Checks the periods against two simulated fleets, whose every request is known.
import random
import time
import server/scenarios { run_command }
import /src/main { with_tool }
import ./helpers/fleets {
  DriftingFleet, Played, Release, Seconds, Served, infinite, view_header, whole_view,
}
import ./helpers/saved { Row, saved_period, saved_rows }
import ./helpers/summaries { aged_line }
import ./helpers/truth {
  expect_series, expect_slow_counts, expect_true_of, is_unprovable, true_verdict,
}

// A made-up fleet, whose requests are known one by one. In each hour, two hosts serve some requests
// and are scraped once. A host may first restart, with any of three sets of boundaries.
data HostHour { restart: Release?, served: Served }
type HourlyFleet = List<[HostHour; 2]> where 1 <= it.size <= 6

fn host_rows(fleet: HourlyFleet, host: Int, per_bucket: Bool) -> Text {
  var release = 0, started = 0, seen = List<Seconds>()
  var rows = whole_view(release, seen).rows("0,h{host},{started}", per_bucket)
  for hour, hosts in fleet {
    if hosts[host].restart is some(next) {
      (release, started) = (next, hour * 3600 + 1)
      seen.clear()
    }

    seen.extend(hosts[host].served)
    rows.add(whole_view(release, seen).rows("{(hour + 1) * 3600},h{host},{started}", per_bucket))
  }

  rows
}

// Every release has the boundary 4, and so do the new buckets, so that limit leaves no doubt.
fn expect_hour(row: Row, served: [Seconds], limit: Int) {
  expect row.number("requests") == served.size
  expect_true_of(row, served, limit)
  if limit == 4 { expect not row.onward("old_verdict").contains("uncertain") }
  is_listed = saved_period("unprovable", row.cell("period")) is not none
  expect is_listed == is_unprovable(row)
}

test "the files agree with what a fleet really served" (
  fleet: HourlyFleet,
  limit: Seconds,
  per_bucket: Bool,
  seed: u64,
) with scenarios {
  // The second host's rows are all there twice.
  text = host_rows(fleet, 0, per_bucket) + host_rows(fleet, 1, per_bucket).repeat(2)
  var rows = text.lines()
  var rng = random.new(seed)
  rng.shuffle(edit rows)
  with_tool(() => {
    flag = if per_bucket { " --per-bucket" } else { "" }
    command = "- --buckets 1,4,5 --target p75={limit} --percentiles 75 --out new{flag}"
    expect run_command(command, input: view_header + rows.join("\n")).exit_code == 0
    (buckets, periods) = (saved_rows("series"), saved_rows("periods"))
    expect periods.size == fleet.size and buckets.size == 4 * fleet.size
    for hour, hosts in fleet {
      served = hosts[0].served + hosts[1].served
      expect_series(buckets[4 * hour..4 * hour + 4], served, shared: [4, infinite])
      expect_hour(periods[hour], served, limit)
    }
  })
}

fn start_of(row: Row) -> Int {
  (time.parse(row.cell("period")) else panic("not a time")).seconds()
}

fn expect_baselines_reported(summary: Str, rows: [Row], played: Played) {
  left_out = played.left_out
  expect summary.contains("first scrape: {left_out.size}\n") == (left_out.size > 0)
  expect summary.contains(aged_line) == (played.baseline_age is not none and left_out.size > 0)
  if played.baseline_age is not none { return }
  exposed = rows.count(row => left_out.any(call => start_of(row) < call.scraped))
  expect summary.contains("allow for those") == (exposed > 0)
  expect summary.contains("as undated, in {exposed} period") == (exposed > 0)
}

fn expect_counts(row: Row, played: Played) {
  (start, end) = (start_of(row), start_of(row) + 4)
  counted = played.served.filter(call => start < call.scraped <= end)
  overlapping = played.served.filter(call => call.from < end and start < call.scraped)
  baselines = played.left_out.count(call => call.from < end and start < call.scraped)
  expect row.number("requests") == counted.size
  expect row.number("undated")
    == baselines + overlapping.count(call => call.from < start or end < call.scraped)
  expect row.number("restarts") == played.restarts.count(scraped => start < scraped <= end)

  buckets = saved_rows("series").filter(bucket => bucket.cell("period") == row.cell("period"))
  expect buckets.size == 4 or counted.is_empty()
  shared = [1, 4, infinite].filter(le => counted.all(call => call.shown_at.has(le)))
  expect_series(buckets, counted.map(call => call.took), shared)
}

fn expect_miss_is_reported(row: Row, served: [Seconds], limit: Int) {
  if saved_period("unprovable", row.cell("period")) is some(listed) {
    expect_slow_counts(listed, served, limit)
  } else {
    expect true_verdict(served, limit) == "met" or row.cell("new_verdict") == "breach"
  }
}

test "whenever the hosts were scraped, what's said of a period is true" (
  fleet: DriftingFleet,
  limit: Seconds,
) with scenarios {
  played = fleets.play(fleet)
  served = (played.served + played.left_out).filter(call => call.second > fleets.first_edge)
  with_tool(() => {
    ran = run_command("{fleet.arguments(limit)} --out new", input: played.input)
    expect ran.exit_code == 0
    expect saved_rows("series").sum(row => row.number("in_bucket")) == played.served.size
    rows = saved_rows("periods")
    expect rows.sum(row => row.number("restarts")) == played.restarts.size
    expect_baselines_reported(ran.stdout, rows, played)
    for call in served {
      expect rows.any(row => start_of(row) < call.second <= start_of(row) + 4)
    }

    for row in rows {
      start = start_of(row)
      expect_counts(row, played)
      times = served.filter(call => start < call.second <= start + 4).map(call => call.took)
      expect_true_of(row, times, limit)
      expect_miss_is_reported(row, times, limit)
    }
  })
}
