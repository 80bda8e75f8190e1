// These tests run the real main on a simulated machine.
import random
import time
import server/scenarios { CommandResult, read_file, run_command, write_file }
import ./command/helpers/exports { on_the_day }
import ./command/helpers/fleets {
  DriftingFleet, Played, Release, Seconds, Served, infinite, view_header, whole_view,
}
import ./command/helpers/saved { Row, rows_of, saved_period, saved_rows }
import ./command/helpers/summaries { aged_line }
import ./command/helpers/truth {
  expect_series, expect_slow_counts, expect_true_of, is_unprovable, true_verdict,
}

pub const sample = """
  time,host,le,count
  0,a,0.3,50
  0,a,+Inf,50
  3600,a,0.3,140
  3600,a,+Inf,150
  """

pub const usual = "--buckets 0.1,0.5 --target p99=0.3"

pub fn with_tool(scene: fn()) {
  scenarios.run(main, autostart: false, files: [("in", sample)], scene)
}

pub fn refusal(exit_code: u8, message: Str) -> CommandResult {
  CommandResult { exit_code, stderr: "rebucket: {message}\n" }
}

// Returns the summary.
pub fn carry(input: Str, options: Str = "") -> Text {
  command = "- --buckets 0.3,1 --target p99=0.3 --percentiles 99 --out new {options}"
  ran = run_command(command.trim_end(), input: input)
  expect ran.exit_code == 0
  ran.stdout
}

// Returns the summary's lines about incidents. Both files are written as for `on_the_day`.
pub fn judge_incidents(input: Str, listed: Str, options: Str = "") -> List<Text> {
  write_file("list", on_the_day(listed))
  summary = carry(on_the_day(input), "--incidents list {options}")
  (_, some(lines)) = summary.cut_text("\nIncidents:\n") else panic("it has the heading")
  lines.lines().map(line => Text(line))
}

test "a run saves three files, and prints a summary" with scenarios {
  with_tool(() => {
    ran = run_command("{each("in", "-", "in -")} {usual} --percentiles 99 --out new", input: sample)
    expect ran == CommandResult {
      stdout: """
        Carried 100 requests from 1 host into 1 period, across 0 restarts.
        Periods by the target, p99 <= 0.3:
                0 met
                0 breach, which the new buckets still prove
                1 breach, which only the old buckets prove
                0 uncertain, as the old buckets were too wide
                0 uncertain, as some requests can't be dated to one period
        Requests left out, from before each host's first scrape: 50

        """,
    }

    expect read_file("new/series.csv") == """
      period,le,in_bucket,count,count_at_least,count_at_most
      1970-01-01T00:00:00Z,0.1,30,30,0,90
      1970-01-01T00:00:00Z,0.5,60,90,90,100
      1970-01-01T00:00:00Z,+Inf,10,100,100,100

      """
    expect read_file("new/periods.csv") == """
      period,requests,undated,restarts,p99_low,p99_high,old_verdict,new_verdict
      1970-01-01T00:00:00Z,100,0,0,0.3,+Inf,breach,uncertain

      """
    expect read_file("new/unprovable.csv") == """
      period,requests,slow_at_least,slow_at_most,reason
      1970-01-01T00:00:00Z,100,10,10,lost_in_new_buckets

      """
  })
}

test "each failure has its exit code, and saves nothing" with scenarios {
  with_tool(() => {
    piped = "- {usual} --out new"
    expect run_command(piped, input: "time,host,le,count\n") == refusal(1, "the export has no rows")
    expect run_command("in {piped}", input: "")
      == refusal(1, "-: the header has no column \"time\"")
    expect run_command(piped, input: "{sample}\n7,,1,1") == refusal(1, "-: line 6: host is empty")
    expect run_command(piped, input: "{sample}\n7,\"a")
      == refusal(1, "-: line 6: a quote isn't closed")
    expect run_command(piped, input: "{sample}\n0,b,inf,0\n1,b,inf,{Int.max_value()}")
      == refusal(1, "the export has more than 2^63 - 1 requests in all")
    expect run_command("x {usual} --out new") == refusal(2, "\"x\": no such file or folder")
    expect run_command("in --buckets 2,1 --target p99=1 --out new")
      == refusal(2, "--buckets takes rising numbers of seconds, such as 0.1,0.5,2")
    expect run_command("in --buckets 1 --target 99 --out new")
      == refusal(2, "--target takes a percentile and seconds, such as p99=0.3")
    expect run_command("in {usual} --percentiles 0 --out new")
      == refusal(2, "--percentiles takes numbers above 0 and up to 100, such as 95,99")
    expect run_command("in {usual} --out new --period 0s").exit_code == 2
    expect read_file("new/series.csv") is none
  })
}

// A made-up fleet, whose requests are known one by one. In each hour, two hosts serve some requests
// and are scraped once. A host may first restart, with any of three sets of boundaries.
data HostHour { restart: Release?, served: Served }
type Fleet = List<[HostHour; 2]> where 1 <= it.size <= 6

fn host_rows(fleet: Fleet, host: Int, per_bucket: Bool) -> Text {
  var release = 0, started = 0, seen = List<Seconds>()
  var rows = whole_view(release, seen).rows("0,h{host},{started}", per_bucket)
  for hour, hosts in fleet {
    if hosts[host].restart is some(next) {
      (release, started) = (next, hour * 3600 + 1)
      seen.clear()
    }

    seen.extend(hosts[host].served)
    rows.add(whole_view(release, seen).rows("{(hour + 1) * 3600},h{host},{started}", per_bucket))
  }

  rows
}

test "the files agree with what a fleet really served" (
  fleet: Fleet,
  limit: Seconds,
  per_bucket: Bool,
  seed: u64,
) with scenarios {
  // The second host's rows are all there twice.
  text = host_rows(fleet, 0, per_bucket) + host_rows(fleet, 1, per_bucket).repeat(2)
  var rows = text.lines()
  var rng = random.new(seed)
  rng.shuffle(edit rows)
  with_tool(() => {
    flag = if per_bucket { " --per-bucket" } else { "" }
    command = "- --buckets 1,4,5 --target p75={limit} --percentiles 75 --out new{flag}"
    expect run_command(command, input: view_header + rows.join("\n")).exit_code == 0
    (buckets, periods) = (saved_rows("series"), saved_rows("periods"))
    expect periods.size == fleet.size and buckets.size == 4 * fleet.size
    for hour, hosts in fleet {
      served = hosts[0].served + hosts[1].served
      expect_series(buckets[4 * hour..4 * hour + 4], served, shared: [4, infinite])
      expect_hour(periods[hour], served, limit)
    }
  })
}

// Every release has the boundary 4, and so do the new buckets, so that limit leaves no doubt.
fn expect_hour(row: Row, served: [Seconds], limit: Int) {
  expect row.number("requests") == served.size
  expect_true_of(row, served, limit)
  if limit == 4 { expect not row.onward("old_verdict").contains("uncertain") }
  is_listed = saved_period("unprovable", row.cell("period")) is not none
  expect is_listed == is_unprovable(row)
}

test "a damaged export is read or refused, and never crashes the program" (
  position: u16,
  new_byte: u8?,
) with scenarios {
  var input = copy sample.bytes
  index = Int(position) % input.size
  if new_byte is some(byte) { input[index] = byte } else { input.truncate(index) }
  with_tool(() => {
    exit_code = run_command("- {usual} --out new", input: input).exit_code
    expect exit_code == if read_file("new/series.csv") is none { 1 } else { 0 }
  })
}

fn start_of(row: Row) -> Int {
  (time.parse(row.cell("period")) else panic("not a time")).seconds()
}

test "whenever the hosts were scraped, what's said of a period is true" (
  fleet: DriftingFleet,
  limit: Seconds,
) with scenarios {
  played = fleets.play(fleet)
  served = (played.served + played.left_out).filter(call => call.second > fleets.first_edge)
  with_tool(() => {
    command = "- --buckets 1,4,5 --target p75={limit} --percentiles 75 --period 4s --out new"
    flag = if fleet.per_bucket { " --per-bucket" } else { "" }
    age = if played.baseline_age is some(seconds) { " --baseline-age {seconds}s" } else { "" }
    ran = run_command(command + flag + age, input: played.input)
    expect ran.exit_code == 0
    expect saved_rows("series").sum(row => row.number("in_bucket")) == played.served.size
    rows = saved_rows("periods")
    expect rows.sum(row => row.number("restarts")) == played.restarts.size
    expect_baselines_reported(ran.stdout, rows, played)
    for call in served {
      expect rows.any(row => start_of(row) < call.second <= start_of(row) + 4)
    }

    for row in rows {
      start = start_of(row)
      expect_counts(row, played)
      times = served.filter(call => start < call.second <= start + 4).map(call => call.took)
      expect_true_of(row, times, limit)
      expect_miss_is_reported(row, times, limit)
    }
  })
}

fn expect_baselines_reported(summary: Str, rows: [Row], played: Played) {
  left_out = played.left_out
  expect summary.contains("first scrape: {left_out.size}\n") == (left_out.size > 0)
  expect summary.contains(aged_line) == (played.baseline_age is not none and left_out.size > 0)
  if played.baseline_age is not none { return }
  exposed = rows.count(row => left_out.any(call => start_of(row) < call.scraped))
  expect summary.contains("allow for those") == (exposed > 0)
  expect summary.contains("as undated, in {exposed} period") == (exposed > 0)
}

fn expect_counts(row: Row, played: Played) {
  (start, end) = (start_of(row), start_of(row) + 4)
  counted = played.served.filter(call => start < call.scraped <= end)
  overlapping = played.served.filter(call => call.from < end and start < call.scraped)
  baselines = played.left_out.count(call => call.from < end and start < call.scraped)
  expect row.number("requests") == counted.size
  expect row.number("undated")
    == baselines + overlapping.count(call => call.from < start or end < call.scraped)
  expect row.number("restarts") == played.restarts.count(scraped => start < scraped <= end)

  buckets = saved_rows("series").filter(bucket => bucket.cell("period") == row.cell("period"))
  expect buckets.size == 4 or counted.is_empty()
  shared = [1, 4, infinite].filter(le => counted.all(call => call.shown_at.has(le)))
  expect_series(buckets, counted.map(call => call.took), shared)
}

fn expect_miss_is_reported(row: Row, served: [Seconds], limit: Int) {
  if saved_period("unprovable", row.cell("period")) is some(listed) {
    expect_slow_counts(listed, served, limit)
  } else {
    expect true_verdict(served, limit) == "met" or row.cell("new_verdict") == "breach"
  }
}

// In seconds from a drifting fleet's first edge.
type Early = Int where -1 <= it <= 30
type Brief = Int where 1 <= it <= 20
data Trouble { start: Early, length: Brief, limit: Seconds }
type Troubles = List<Trouble> where 1 <= it.size <= 6

// Runs the command on a drifting fleet. Each incident is named by its place in `troubles`.
fn run_drifting(fleet: DriftingFleet, out: Str, troubles: [Trouble]?, from: Int = 0) {
  var command = "- --buckets 1,4,5 --target p75=3 --percentiles 75 --period 4s --out {out}"
  if fleet.per_bucket { command.add(" --per-bucket") }
  if fleet.baseline_age is some(seconds) { command.add(" --baseline-age {seconds}s") }
  if troubles is some(all) {
    var listed = "name,start,end,target\n"
    for at in from..all.size {
      start = fleets.first_edge + all[at].start
      listed.add("{at},{start},{start + all[at].length},p75={all[at].limit}\n")
    }

    write_file("list", listed)
    command.add(" --incidents list")
  }

  expect run_command(command, input: fleets.play(fleet).input).exit_code == 0
}

// The row is about one host, or else about all of them.
fn expect_judged(row: Row, trouble: Trouble, played: Played, host: Str?) {
  start = fleets.first_edge + trouble.start
  end = start + trouble.length
  counted = played.served.filter(call => (host else call.host) == call.host)
  baselines = played.left_out.filter(call => (host else call.host) == call.host)
  expect row.number("dated") == counted.count(call => start <= call.from and call.scraped <= end)
  expect row.number("dated") + row.number("undated")
    == (counted + baselines).count(call => call.from < end and start < call.scraped)

  served = (counted + baselines).filter(call => start < call.second <= end)
  times = served.map(call => call.took)
  expect_slow_counts(row, times, trouble.limit)
  expect_true_of(row, times, trouble.limit)
  expect row.cell("reason").is_empty() != is_unprovable(row)
}

test "whenever the hosts were scraped, what's said of an incident and its hosts is true" (
  fleet: DriftingFleet,
  troubles: Troubles,
) with scenarios {
  played = fleets.play(fleet)
  scraped = rows_of(played.input).map(row => row.number("time"))
  with_tool(() => {
    run_drifting(fleet, "new", troubles)
    rows = saved_rows("incidents")
    for at, trouble in troubles {
      start = fleets.first_edge + trouble.start
      end = start + trouble.length
      row = rows[at]
      hosts = saved_rows("incident_hosts").filter(own => own.cell("name") == "{at}")
      calls =
        (played.served + played.left_out).filter(call => call.from < end and start < call.scraped)
      is_outside = scraped.all(second => start < second) or scraped.all(second => second < end)
      if is_outside or calls.is_empty() {
        reason = if is_outside { "outside_export" } else { "no_requests" }
        expect row.onward("dated") == ",,,,,,,no_data,no_data,{reason}" and hosts.is_empty()
        continue
      }

      expect_judged(row, trouble, played, none)
      expect row.number("restarts") == played.restarts.count(second => start < second <= end)
      expect Set.of(hosts.map(own => own.cell("host"))) == Set.of(calls.map(call => call.host))
      expect hosts.map(own => (-own.number("slow_at_least"), own.cell("host"))).is_sorted()
      for own in hosts { expect_judged(own, trouble, played, own.cell("host")) }
      for column in ["dated", "undated", "slow_at_least", "slow_at_most"] {
        expect hosts.sum(own => own.number(column)) == row.number(column)
      }
    }
  })
}

test "an incident with a period's edges and target has its verdicts, bounds and reason" (
  fleet: DriftingFleet,
) with scenarios {
  with_tool(() => {
    run_drifting(fleet, "new", List.filled_by(8, at => Trouble {
      start: 4 * at,
      length: 4,
      limit: 3,
    }))

    judged = ["undated", "restarts", "p75_low", "p75_high", "old_verdict", "new_verdict"]
    slow = ["slow_at_least", "slow_at_most"]
    for row in saved_rows("incidents").filter(row => row.cell("old_verdict") != "no_data") {
      period = saved_period("periods", row.cell("start")) else panic("it has requests")
      expect row.pick(judged) == period.onward("undated")
      doubt = saved_period("unprovable", row.cell("start"))
      expect row.cell("reason") == (doubt.map(own => own.cell("reason")) else "")
      if doubt is some(own) { expect row.pick(slow) == own.pick(slow) }
    }
  })
}

test "incidents never change the three old files, or each other's rows" (
  fleet: DriftingFleet,
  troubles: Troubles,
) with scenarios {
  with_tool(() => {
    last = troubles.size - 1
    run_drifting(fleet, "new", troubles)
    run_drifting(fleet, "alone", troubles, from: last)
    run_drifting(fleet, "plain", none)
    for name in ["series", "periods", "unprovable"] {
      expect read_file("new/{name}.csv") == read_file("plain/{name}.csv")
    }

    for name in ["incidents", "incident_hosts"] {
      expect read_file("plain/{name}.csv") is none
      expect saved_rows(name).filter(row => row.cell("name") == "{last}")
        == saved_rows(name, "alone")
    }
  })
}
