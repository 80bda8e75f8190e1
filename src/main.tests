// These tests run the real main on a simulated machine.
import random
import time
import server/scenarios { CommandResult, read_file, run_command, write_file }
import ./command/helpers/exports { export_of, on_the_day }
import ./command/helpers/fleets {
  DriftingFleet, Played, Release, Seconds, Served, infinite, view_header, whole_view,
}
import ./command/helpers/saved {
  Row, host_counts, result_in, rows_of, saved_column, saved_lines, saved_period, saved_rows,
}
import ./command/helpers/summaries { aged_line, left_out_line, summary_of }
import ./command/helpers/truth {
  expect_series, expect_slow_counts, expect_true_of, is_unprovable, true_verdict,
}

pub const sample = """
  time,host,le,count
  0,a,0.3,50
  0,a,+Inf,50
  3600,a,0.3,140
  3600,a,+Inf,150
  """

pub const usual = "--buckets 0.1,0.5 --target p99=0.3"

pub fn with_tool(scene: fn()) {
  scenarios.run(main, autostart: false, files: [("in", sample)], scene)
}

pub fn refusal(exit_code: u8, message: Str) -> CommandResult {
  CommandResult { exit_code, stderr: "rebucket: {message}\n" }
}

// Returns the summary.
pub fn carry(input: Str, options: Str = "") -> Text {
  command = "- --buckets 0.3,1 --target p99=0.3 --percentiles 99 --out new {options}"
  ran = run_command(command.trim_end(), input: input)
  expect ran.exit_code == 0
  ran.stdout
}

// Returns the summary's lines about incidents. Both files are written as for `on_the_day`.
pub fn judge_incidents(input: Str, listed: Str, options: Str = "") -> List<Text> {
  write_file("list", on_the_day(listed))
  summary = carry(on_the_day(input), "--incidents list {options}")
  (_, some(lines)) = summary.cut_text("\nIncidents:\n") else panic("it has the heading")
  lines.lines().map(line => Text(line))
}

test "a run saves three files, and prints a summary" with scenarios {
  with_tool(() => {
    ran = run_command("{each("in", "-", "in -")} {usual} --percentiles 99 --out new", input: sample)
    expect ran == CommandResult {
      stdout: """
        Carried 100 requests from 1 host into 1 period, across 0 restarts.
        Periods by the target, p99 <= 0.3:
                0 met
                0 breach, which the new buckets still prove
                1 breach, which only the old buckets prove
                0 uncertain, as the old buckets were too wide
                0 uncertain, as some requests can't be dated to one period
        Requests left out, from before each host's first scrape: 50

        """,
    }

    expect read_file("new/series.csv") == """
      period,le,in_bucket,count,count_at_least,count_at_most
      1970-01-01T00:00:00Z,0.1,30,30,0,90
      1970-01-01T00:00:00Z,0.5,60,90,90,100
      1970-01-01T00:00:00Z,+Inf,10,100,100,100

      """
    expect read_file("new/periods.csv") == """
      period,requests,undated,restarts,p99_low,p99_high,old_verdict,new_verdict
      1970-01-01T00:00:00Z,100,0,0,0.3,+Inf,breach,uncertain

      """
    expect read_file("new/unprovable.csv") == """
      period,requests,slow_at_least,slow_at_most,reason
      1970-01-01T00:00:00Z,100,10,10,lost_in_new_buckets

      """
  })
}

test "each failure has its exit code, and saves nothing" with scenarios {
  with_tool(() => {
    piped = "- {usual} --out new"
    expect run_command(piped, input: "time,host,le,count\n") == refusal(1, "the export has no rows")
    expect run_command("in {piped}", input: "")
      == refusal(1, "-: the header has no column \"time\"")
    expect run_command(piped, input: "{sample}\n7,,1,1") == refusal(1, "-: line 6: host is empty")
    expect run_command(piped, input: "{sample}\n7,\"a")
      == refusal(1, "-: line 6: a quote isn't closed")
    expect run_command(piped, input: "{sample}\n0,b,inf,0\n1,b,inf,{Int.max_value()}")
      == refusal(1, "the export has more than 2^63 - 1 requests in all")
    expect run_command("x {usual} --out new") == refusal(2, "\"x\": no such file or folder")
    expect run_command("in --buckets 2,1 --target p99=1 --out new")
      == refusal(2, "--buckets takes rising numbers of seconds, such as 0.1,0.5,2")
    expect run_command("in --buckets 1 --target 99 --out new")
      == refusal(2, "--target takes a percentile and seconds, such as p99=0.3")
    expect run_command("in {usual} --percentiles 0 --out new")
      == refusal(2, "--percentiles takes numbers above 0 and up to 100, such as 95,99")
    expect run_command("in {usual} --out new --period 0s").exit_code == 2
    expect read_file("new/series.csv") is none
  })
}

// A made-up fleet, whose requests are known one by one. In each hour, two hosts serve some requests
// and are scraped once. A host may first restart, with any of three sets of boundaries.
data HostHour { restart: Release?, served: Served }
type Fleet = List<[HostHour; 2]> where 1 <= it.size <= 6

fn host_rows(fleet: Fleet, host: Int, per_bucket: Bool) -> Text {
  var release = 0, started = 0, seen = List<Seconds>()
  var rows = whole_view(release, seen).rows("0,h{host},{started}", per_bucket)
  for hour, hosts in fleet {
    if hosts[host].restart is some(next) {
      (release, started) = (next, hour * 3600 + 1)
      seen.clear()
    }

    seen.extend(hosts[host].served)
    rows.add(whole_view(release, seen).rows("{(hour + 1) * 3600},h{host},{started}", per_bucket))
  }

  rows
}

test "the files agree with what a fleet really served" (
  fleet: Fleet,
  limit: Seconds,
  per_bucket: Bool,
  seed: u64,
) with scenarios {
  // The second host's rows are all there twice.
  text = host_rows(fleet, 0, per_bucket) + host_rows(fleet, 1, per_bucket).repeat(2)
  var rows = text.lines()
  var rng = random.new(seed)
  rng.shuffle(edit rows)
  with_tool(() => {
    flag = if per_bucket { " --per-bucket" } else { "" }
    command = "- --buckets 1,4,5 --target p75={limit} --percentiles 75 --out new{flag}"
    expect run_command(command, input: view_header + rows.join("\n")).exit_code == 0
    (buckets, periods) = (saved_rows("series"), saved_rows("periods"))
    expect periods.size == fleet.size and buckets.size == 4 * fleet.size
    for hour, hosts in fleet {
      served = hosts[0].served + hosts[1].served
      expect_series(buckets[4 * hour..4 * hour + 4], served, shared: [4, infinite])
      expect_hour(periods[hour], served, limit)
    }
  })
}

// Every release has the boundary 4, and so do the new buckets, so that limit leaves no doubt.
fn expect_hour(row: Row, served: [Seconds], limit: Int) {
  expect row.number("requests") == served.size
  expect_true_of(row, served, limit)
  if limit == 4 { expect not row.onward("old_verdict").contains("uncertain") }
  is_listed = saved_period("unprovable", row.cell("period")) is not none
  expect is_listed == is_unprovable(row)
}

test "a damaged export is read or refused, and never crashes the program" (
  position: u16,
  new_byte: u8?,
) with scenarios {
  var input = copy sample.bytes
  index = Int(position) % input.size
  if new_byte is some(byte) { input[index] = byte } else { input.truncate(index) }
  with_tool(() => {
    exit_code = run_command("- {usual} --out new", input: input).exit_code
    expect exit_code == if read_file("new/series.csv") is none { 1 } else { 0 }
  })
}

fn start_of(row: Row) -> Int {
  (time.parse(row.cell("period")) else panic("not a time")).seconds()
}

test "whenever the hosts were scraped, what's said of a period is true" (
  fleet: DriftingFleet,
  limit: Seconds,
) with scenarios {
  played = fleets.play(fleet)
  served = (played.served + played.left_out).filter(call => call.second > fleets.first_edge)
  with_tool(() => {
    command = "- --buckets 1,4,5 --target p75={limit} --percentiles 75 --period 4s --out new"
    flag = if fleet.per_bucket { " --per-bucket" } else { "" }
    age = if played.baseline_age is some(seconds) { " --baseline-age {seconds}s" } else { "" }
    ran = run_command(command + flag + age, input: played.input)
    expect ran.exit_code == 0
    expect saved_rows("series").sum(row => row.number("in_bucket")) == played.served.size
    rows = saved_rows("periods")
    expect rows.sum(row => row.number("restarts")) == played.restarts.size
    expect_baselines_reported(ran.stdout, rows, played)
    for call in served {
      expect rows.any(row => start_of(row) < call.second <= start_of(row) + 4)
    }

    for row in rows {
      start = start_of(row)
      expect_counts(row, played)
      times = served.filter(call => start < call.second <= start + 4).map(call => call.took)
      expect_true_of(row, times, limit)
      expect_miss_is_reported(row, times, limit)
    }
  })
}

fn expect_baselines_reported(summary: Str, rows: [Row], played: Played) {
  left_out = played.left_out
  expect summary.contains("first scrape: {left_out.size}\n") == (left_out.size > 0)
  expect summary.contains(aged_line) == (played.baseline_age is not none and left_out.size > 0)
  if played.baseline_age is not none { return }
  exposed = rows.count(row => left_out.any(call => start_of(row) < call.scraped))
  expect summary.contains("allow for those") == (exposed > 0)
  expect summary.contains("as undated, in {exposed} period") == (exposed > 0)
}

fn expect_counts(row: Row, played: Played) {
  (start, end) = (start_of(row), start_of(row) + 4)
  counted = played.served.filter(call => start < call.scraped <= end)
  overlapping = played.served.filter(call => call.from < end and start < call.scraped)
  baselines = played.left_out.count(call => call.from < end and start < call.scraped)
  expect row.number("requests") == counted.size
  expect row.number("undated")
    == baselines + overlapping.count(call => call.from < start or end < call.scraped)
  expect row.number("restarts") == played.restarts.count(scraped => start < scraped <= end)

  buckets = saved_rows("series").filter(bucket => bucket.cell("period") == row.cell("period"))
  expect buckets.size == 4 or counted.is_empty()
  shared = [1, 4, infinite].filter(le => counted.all(call => call.shown_at.has(le)))
  expect_series(buckets, counted.map(call => call.took), shared)
}

fn expect_miss_is_reported(row: Row, served: [Seconds], limit: Int) {
  if saved_period("unprovable", row.cell("period")) is some(listed) {
    expect_slow_counts(listed, served, limit)
  } else {
    expect true_verdict(served, limit) == "met" or row.cell("new_verdict") == "breach"
  }
}

const incident_columns = "dated,undated,restarts,slow_at_least,slow_at_most,p99_low,p99_high,old_verdict,new_verdict,reason"

test "an incident is a breach in an hour that met the target, and its slow host comes first"
    with scenarios {
  with_tool(() => {
    steady = export_of([
      ("09:00:00", 0, 0),
      ("09:20:00", 2000, 2000),
      ("09:30:00", 3000, 3000),
      ("10:00:00", 6000, 6000),
    ])
    var input = steady.replace(",a,", ",web-1,")
    for (clock, fast, all) in [
      ("09:00", 0, 0),
      ("09:20", 2000, 2000),
      ("09:30", 2940, 3000),
      ("10:00", 5940, 6000),
    ] {
      input.add("@{clock},web-1,1,{all}\n")
      for (le, count) in [("0.3", fast), ("1", all), ("+Inf", all)] {
        input.add("@{clock},\"web,2\",{le},{count}\n")
      }
    }

    listed = "name,start,end\ndb failover,@09:20,@09:30\nwhole hour,@09:00,@10:00\n"
    expect judge_incidents(input, listed) == [
      "  db failover: breach, new buckets breach, slow 60 to 60, hosts in breach 1 of 2",
      "  whole hour: met, new buckets met, slow 60 to 60, hosts in breach 0 of 2",
    ]
    expect saved_lines("periods") == ["09h,12000,0,0,0,0.3,met,met"]
    expect read_file("new/incidents.csv") == on_the_day("""
      name,start,end,target,{incident_columns}
      db failover,@09:20,@09:30,p99=0.3,2000,0,0,60,60,0.3,1,breach,breach,
      whole hour,@09:00,@10:00,p99=0.3,12000,0,0,60,60,0,0.3,met,met,

      """)
    expect read_file("new/incident_hosts.csv") == """
      name,host,{incident_columns}
      db failover,"web,2",1000,0,0,60,60,0.3,1,breach,breach,
      db failover,web-1,1000,0,0,0,0,0,0.3,met,met,
      whole hour,"web,2",6000,0,0,60,60,0,0.3,met,met,
      whole hour,web-1,6000,0,0,0,0,0,0.3,met,met,

      """
  })
}

test "requests that cross an incident's edge are undated" with scenarios {
  with_tool(() => {
    input = export_of([
      ("09:00:00", 0, 0),
      ("09:10:00", 1000, 1000),
      ("09:20:00", 1950, 2000),
      ("09:30:00", 2945, 3000),
      ("09:40:00", 3945, 4000),
    ])
    listed = "name,start,end\nwide,@09:05,@09:25\nlate,@09:15,@09:30\nblip,@09:22,@09:28\n"
    expect judge_incidents(input, listed) == [
      "  wide: breach, new buckets breach, slow 50 to 55, hosts in breach 1 of 1",
      "  late: uncertain, new buckets uncertain, slow 5 to 55, hosts in breach 0 of 1",
      "  blip: uncertain, new buckets uncertain, slow 0 to 5, hosts in breach 0 of 1",
    ]
    expect saved_column("incidents", "reason") == ["", "scrape_gap", "scrape_gap"]
  })
}

test "each incident may have its own target" with scenarios {
  with_tool(() => {
    var input = "time,host,le,count\n"
    for (le, count) in [("0.2", 900), ("0.5", 980), ("1", 995), ("+Inf", 1000)] {
      input.add("@09:00,a,{le},0\n@09:30,a,{le},{count}\n")
    }

    listed = """
      Ticket, End ,START,Name,Target
      7,1741080600,2025-03-04T10:00:00+01:00,default,
      8,1741080600,1741078800,checkout,p99=0.5
      9,1741080600,1741078800,"loose, old",p90=0.2
      10,1741080600,1741078800,cut,p95=0.3
      """
    expect judge_incidents(input, listed) == [
      "  default: breach, new buckets breach, slow 20 to 100, hosts in breach 1 of 1",
      "  checkout: breach, new buckets uncertain, slow 20 to 20, hosts in breach 1 of 1",
      "  loose, old: met, new buckets uncertain, slow 100 to 100, hosts in breach 0 of 1",
      "  cut: uncertain, new buckets uncertain, slow 20 to 100, hosts in breach 0 of 1",
    ]
    expect saved_column("incidents", "target") == ["p99=0.3", "p99=0.5", "p90=0.2", "p95=0.3"]
    expect saved_column("incidents", "reason")
      == ["", "lost_in_new_buckets", "", "old_buckets_too_wide"]
    expect carry(on_the_day(input), "--incidents list --replace").starts_with(
      summary_of("1,000", periods: 1, breach: 1)
        + "Columns ignored in the list of incidents: Ticket\nIncidents:\n"
    )
  })
}

const tenth_slow = export_of([("09:00:00", 0, 0), ("10:00:00", 900, 1000)])

test "a target that's written as a fraction is refused" with scenarios {
  with_tool(() => {
    target = each("0.99=0.3", "1=0.3")
    expect run_command("- --buckets 0.3,1 --target {target} --out new", input: tenth_slow)
      == refusal(2, "--target takes a percentile and seconds, such as p99=0.3")
    write_file("list", on_the_day("name,start,end,target\ndeploy,@09:00,@10:00,{target}\n"))
    expect run_command("- {usual} --out new --incidents list", input: tenth_slow)
      == refusal(2, "list: line 2: target has to be a percentile and seconds, such as p99=0.3")
    expect read_file("new/series.csv") is none
  })
}

test "only a target of 1 or less needs its p" with scenarios {
  with_tool(() => {
    write_file("list", on_the_day("name,start,end,target\nfastest,@09:00,@10:00,p0.99=0.3\n"))
    options = "--buckets 0.3,1 --target 99=0.3 --out new --incidents list --percentiles 0.5,99"
    expect run_command("- {options}", input: tenth_slow) == CommandResult {
      stdout: summary_of("1,000", periods: 1, breach: 1)
        + "Incidents:\n  fastest: met, new buckets met, slow 100 to 100, hosts in breach 0 of 1\n",
    }
  })
}

test "an incident passes over the damaged scrapes that it surrounds, and no others" with scenarios {
  with_tool(() => {
    whole = export_of([("09:00:00", 0, 0), ("09:40:00", 600, 600), ("10:20:00", 1100, 1200)])
    listed = "name,start,end\nacross the hour,@09:40,@10:20\nhalf a repair,@09:00,@09:20\n"
    expect judge_incidents("{whole}@09:20,a,+Inf,300\n@10:00,a,+Inf,900\n", listed) == [
      "  across the hour: breach, new buckets breach, slow 100 to 100, hosts in breach 1 of 1",
      "  half a repair: uncertain, new buckets uncertain, slow 0 to 300, hosts in breach 0 of 1",
    ]
  })
}

test "an incident has its restarts, and a baseline as far back as its age" with scenarios {
  with_tool(() => {
    input = """
      time,host,le,count,started
      @09:00,a,0.3,0,@08:00
      @09:00,a,+Inf,0,@08:00
      @09:10,a,0.3,1000,@08:00
      @09:10,a,+Inf,1000,@08:00
      @09:30,a,0.3,450,@09:22
      @09:30,a,+Inf,500,@09:22
      @10:00,a,0.3,1450,@09:22
      @10:00,a,+Inf,1500,@09:22
      @09:25,b,0.3,190,
      @09:25,b,+Inf,200,
      @10:00,b,0.3,190,
      @10:00,b,+Inf,200,
      """
    listed = "name,start,end\ndeploy,@09:20,@09:30\nbefore,@09:00,@09:10\n"
    expect judge_incidents(input, listed, "--baseline-age 5m") == [
      "  deploy: breach, new buckets breach, slow 50 to 60, hosts in breach 1 of 2",
      "  before: met, new buckets met, slow 0 to 0, hosts in breach 0 of 1",
    ]
    expect saved_rows("incidents")[0].pick(["dated", "undated", "restarts"]) == "500,200,1"
    expect host_counts() == ["deploy,a,500,0,1", "deploy,b,0,200,0", "before,a,1000,0,0"]
  })
}

test "silence doesn't read as met" with scenarios {
  with_tool(() => {
    input = export_of([("09:00:00", 0, 0), ("09:30:00", 100, 100), ("10:00:00", 100, 100)])
    listed = """
      name,start,end
      early,@08:59,@09:30
      overran,@09:00,@10:01
      silent,@09:30,@10:00
      all of it,@09:00,@10:00
      """
    expect judge_incidents(input, listed) == [
      "  early: no_data",
      "  overran: no_data",
      "  silent: no_data",
      "  all of it: met, new buckets met, slow 0 to 0, hosts in breach 0 of 1",
    ]
    expect saved_column("incidents", "reason")
      == ["outside_export", "outside_export", "no_requests", ""]
    expect saved_rows("incidents")[2].onward("dated") == ",,,,,,,no_data,no_data,no_requests"
    expect saved_column("incident_hosts", "name") == ["all of it"]
  })
}

test "hosts that tie go in byte order, and any name reads back as it was" with scenarios {
  with_tool(() => {
    var input = "time,host,le,count\n"
    for host in ["é", "b", "\"two\nlines\"", "=B", "\"a \"\"b\"\"\""] {
      input.add("0,{host},inf,0\n60,{host},inf,5000\n")
    }

    expect judge_incidents(input, "name,start,end,target\n\"\"\"x\"\", y\",0.25,60,99.50 = 3e-1")
      == ["  \"x\", y: uncertain, new buckets uncertain, slow 0 to 25000, hosts in breach 0 of 5"]
    row = saved_rows("incidents")[0]
    expect ["name", "start", "end", "target"].map(column => row.cell(column))
      == ["\"x\", y", "1970-01-01T00:00:00.25Z", "1970-01-01T00:01:00Z", "p99.5=0.3"]
    expect saved_column("incident_hosts", "host") == ["=B", "a \"b\"", "b", "two\nlines", "é"]
  })
}

test "a list with no incidents still adds the files and the heading" with scenarios {
  with_tool(() => {
    expect judge_incidents(sample, "name,start,end\n").is_empty()
    expect saved_rows("incidents").is_empty() and saved_rows("incident_hosts").is_empty()
  })
}

test "a list that's bad or can't be read exits with 2, and saves nothing" with scenarios {
  with_tool(() => {
    command = "in {usual} --out new --incidents list"
    expect run_command(command) == refusal(2, "\"list\": no such file or folder")
    (listed, message) = each(
      ("name,start\n", "the header has no column \"end\""),
      ("name,start,end\nfine,0,600\ninstant,1200,1200\n", "line 3: end has to be after start"),
      (
        "name,start,end\noutage,0,1\nother,1,2\noutage,2,3\n",
        "line 4: an earlier row has the same name",
      ),
    )
    write_file("list", listed)
    expect run_command(command) == refusal(2, "list: {message}")
    expect read_file("new/series.csv") is none
  })
}

test "the summary names the columns that were ignored, which may share a name" with scenarios {
  with_tool(() => {
    write_file("one.csv", on_the_day("""
      time,host,le,count, start_time ,note,note
      @09:00,a,0.3,50,@08:00,x,y
      @09:00,a,+Inf,100,@08:00,x,y
      """))
    write_file("two.csv", on_the_day("""
      ,Zone,time,host,le,count,start_time
      1,eu,@10:00,a,0.3,1950,@09:10
      2,eu,@10:00,a,+Inf,2000,@09:10
      """))
    write_file(
      "list.csv",
      on_the_day("name,start,end,slo,link,link\ndeploy,@09:00,@10:00,p99.9=0.3,x,y"),
    )
    command = "one.csv two.csv --buckets 0.3,1 --target p99=0.3"
    summary = summary_of("1,900", periods: 1, met: 1)
      + left_out_line(100)
      + "Columns ignored in the export: Zone, note, start_time\n"
    expect run_command("{command} --out plain") == CommandResult { stdout: summary }
    expect run_command("{command} --out new --incidents list.csv") == CommandResult {
      stdout: """
        {summary}Columns ignored in the list of incidents: link, slo
        Incidents:
          deploy: met, new buckets met, slow 0 to 0, hosts in breach 0 of 1

        """,
    }
  })
}

// In byte order. Neither kind of file uses any of them.
const spare_names: List<Text> = ["Note", "Zone", "note", "start time", "start_time", "é"]

// A column that isn't used, and may have no name. It goes in at `place`, counted round the header.
type SpareName = Int where 0 <= it <= 5
data Spare { name: SpareName?, is_padded: Bool, place: u8 }
type Spares = List<Spare> where it.size <= 4

// Adds the columns to a header and any rows.
fn with_spares(lines: [Str], spares: [Spare]) -> Text {
  var rows = lines.map(line => line.split(',').map(cell => Text(cell)))
  for spare in spares {
    name = spare.name.map(at => spare_names[at]) else ""
    heading = if spare.is_padded { " {name}\u{a0}" } else { name }
    for at, edit row in rows {
      row.insert(Int(spare.place) % (row.size + 1), if at == 0 { heading } else { "x" })
    }
  }

  rows.map(row => row.join(",")).join("\n")
}

fn ignored_line(place: Str, spares: [Spare]) -> Text {
  names = spare_names.filter(name => spares.any(spare => spare.name == spare_names.find(name)))
  if names.is_empty() { "" } else { "Columns ignored in {place}: {names.join(", ")}\n" }
}

// Returns the summary from the end of its tallies.
fn run_with_spares(spares: [List<Spare>], out: Str) -> Text {
  write_file("1", with_spares(["time,host,le,count", "0,a,inf,5"], spares[0]))
  write_file("2", with_spares(["time,host,le,count, Started", "60,a,inf,7,30"], spares[1]))
  write_file("3", with_spares(["time,host,le,count"], spares[2]))
  write_file("list", with_spares(["name,start,end,Target", "all,0,60,p50=1"], spares[3]))
  ran = run_command("1 2 3 {usual} --incidents list --out {out}")
  expect ran.exit_code == 0
  ran.stdout.lines()[7..].join("\n")
}

test "every named column is used or is in the summary, and the others change nothing else" (
  spares: [Spares; 4],
) with scenarios {
  with_tool(() => {
    _ = run_with_spares(List.filled(4, List<Spare>()), "plain")
    lines = run_with_spares(spares.map(own => copy own[..]), "new")
    expect lines
      == left_out_line(5)
        + ignored_line("the export", spares[0] + spares[1] + spares[2])
        + ignored_line("the list of incidents", spares[3])
        + "Incidents:\n  all: uncertain, new buckets uncertain, slow 0 to 7, hosts in breach 0 of 1"
    expect result_in("new") == result_in("plain")
  })
}

test "a column's name can't add a line to the summary" with scenarios {
  with_tool(() => {
    summary = carry("time,host,le,count,\"a\nIncidents:\"\n0,a,inf,0,x")
    expect summary.lines().last() == "Columns ignored in the export: a\u{fffd}Incidents:"
  })
}

// In seconds from a drifting fleet's first edge.
type Early = Int where -1 <= it <= 30
type Brief = Int where 1 <= it <= 20
data Trouble { start: Early, length: Brief, limit: Seconds }
type Troubles = List<Trouble> where 1 <= it.size <= 6

// Runs the command on a drifting fleet. Each incident is named by its place in `troubles`.
fn run_drifting(fleet: DriftingFleet, out: Str, troubles: [Trouble]?, from: Int = 0) {
  var command = "- --buckets 1,4,5 --target p75=3 --percentiles 75 --period 4s --out {out}"
  if fleet.per_bucket { command.add(" --per-bucket") }
  if fleet.baseline_age is some(seconds) { command.add(" --baseline-age {seconds}s") }
  if troubles is some(all) {
    var listed = "name,start,end,target\n"
    for at in from..all.size {
      start = fleets.first_edge + all[at].start
      listed.add("{at},{start},{start + all[at].length},p75={all[at].limit}\n")
    }

    write_file("list", listed)
    command.add(" --incidents list")
  }

  expect run_command(command, input: fleets.play(fleet).input).exit_code == 0
}

// The row is about one host, or else about all of them.
fn expect_judged(row: Row, trouble: Trouble, played: Played, host: Str?) {
  start = fleets.first_edge + trouble.start
  end = start + trouble.length
  counted = played.served.filter(call => (host else call.host) == call.host)
  baselines = played.left_out.filter(call => (host else call.host) == call.host)
  expect row.number("dated") == counted.count(call => start <= call.from and call.scraped <= end)
  expect row.number("dated") + row.number("undated")
    == (counted + baselines).count(call => call.from < end and start < call.scraped)

  served = (counted + baselines).filter(call => start < call.second <= end)
  times = served.map(call => call.took)
  expect_slow_counts(row, times, trouble.limit)
  expect_true_of(row, times, trouble.limit)
  expect row.cell("reason").is_empty() != is_unprovable(row)
}

test "whenever the hosts were scraped, what's said of an incident and its hosts is true" (
  fleet: DriftingFleet,
  troubles: Troubles,
) with scenarios {
  played = fleets.play(fleet)
  scraped = rows_of(played.input).map(row => row.number("time"))
  with_tool(() => {
    run_drifting(fleet, "new", troubles)
    rows = saved_rows("incidents")
    for at, trouble in troubles {
      start = fleets.first_edge + trouble.start
      end = start + trouble.length
      row = rows[at]
      hosts = saved_rows("incident_hosts").filter(own => own.cell("name") == "{at}")
      calls =
        (played.served + played.left_out).filter(call => call.from < end and start < call.scraped)
      is_outside = scraped.all(second => start < second) or scraped.all(second => second < end)
      if is_outside or calls.is_empty() {
        reason = if is_outside { "outside_export" } else { "no_requests" }
        expect row.onward("dated") == ",,,,,,,no_data,no_data,{reason}" and hosts.is_empty()
        continue
      }

      expect_judged(row, trouble, played, none)
      expect row.number("restarts") == played.restarts.count(second => start < second <= end)
      expect Set.of(hosts.map(own => own.cell("host"))) == Set.of(calls.map(call => call.host))
      expect hosts.map(own => (-own.number("slow_at_least"), own.cell("host"))).is_sorted()
      for own in hosts { expect_judged(own, trouble, played, own.cell("host")) }
      for column in ["dated", "undated", "slow_at_least", "slow_at_most"] {
        expect hosts.sum(own => own.number(column)) == row.number(column)
      }
    }
  })
}

test "an incident with a period's edges and target has its verdicts, bounds and reason" (
  fleet: DriftingFleet,
) with scenarios {
  with_tool(() => {
    run_drifting(fleet, "new", List.filled_by(8, at => Trouble {
      start: 4 * at,
      length: 4,
      limit: 3,
    }))

    judged = ["undated", "restarts", "p75_low", "p75_high", "old_verdict", "new_verdict"]
    slow = ["slow_at_least", "slow_at_most"]
    for row in saved_rows("incidents").filter(row => row.cell("old_verdict") != "no_data") {
      period = saved_period("periods", row.cell("start")) else panic("it has requests")
      expect row.pick(judged) == period.onward("undated")
      doubt = saved_period("unprovable", row.cell("start"))
      expect row.cell("reason") == (doubt.map(own => own.cell("reason")) else "")
      if doubt is some(own) { expect row.pick(slow) == own.pick(slow) }
    }
  })
}

test "incidents never change the three old files, or each other's rows" (
  fleet: DriftingFleet,
  troubles: Troubles,
) with scenarios {
  with_tool(() => {
    last = troubles.size - 1
    run_drifting(fleet, "new", troubles)
    run_drifting(fleet, "alone", troubles, from: last)
    run_drifting(fleet, "plain", none)
    for name in ["series", "periods", "unprovable"] {
      expect read_file("new/{name}.csv") == read_file("plain/{name}.csv")
    }

    for name in ["incidents", "incident_hosts"] {
      expect read_file("plain/{name}.csv") is none
      expect saved_rows(name).filter(row => row.cell("name") == "{last}")
        == saved_rows(name, "alone")
    }
  })
}
