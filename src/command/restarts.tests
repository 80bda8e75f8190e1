// Which scrapes show a restart, and which exports are refused because they contradict themselves.
import time
import server/scenarios { read_file, run_command }
import /src/main { carry, refusal, usual, with_tool }
import ./helpers/exports { export_of, on_the_day }
import ./helpers/fleets { Release, Served, view_header, whole_view }
import ./helpers/saved { saved_lines, saved_rows }
import ./helpers/summaries { left_out_line, summary_of }

test "a column headed Started shows a restart" with scenarios {
  with_tool(() => {
    summary = carry("""
      {each("time,host,le,count,Started", "Time,HOST,le, count, Started")}
      2025-03-04T09:00:00Z,a,0.3,0,2025-03-04T08:00:00Z
      2025-03-04T09:00:00Z,a,+Inf,50,2025-03-04T08:00:00Z
      2025-03-04T10:00:00Z,a,0.3,950,2025-03-04T09:10:00Z
      2025-03-04T10:00:00Z,a,+Inf,1000,2025-03-04T09:10:00Z
      """)
    expect summary
      == summary_of("1,000", periods: 1, restarts: "1 restart", breach: 1) + left_out_line(50)
  })
}

test "a per-bucket row that falls shows a restart, though every cumulative count grew"
    with scenarios {
  with_tool(() => {
    input = "time,host,le,count\n0,a,inf,7\n60,a,1,500\n60,a,inf,6\n"
    ran = run_command("- {usual} --per-bucket --out new", input: input)
    expect ran.stdout.lines()[0]
      == "Carried 506 requests from 1 host into 1 period, across 1 restart."
  })
}

test "after a per-bucket restart, all of the scrape's rows are new" with scenarios {
  with_tool(() => {
    input = on_the_day("""
      time,host,le,count
      @09:00,a,0.3,0
      @09:00,a,1,0
      @09:00,a,+Inf,0
      @10:00,a,0.3,990
      @10:00,a,1,10
      @10:00,a,+Inf,0
      @11:00,a,0.3,2000
      @11:00,a,1,5
      @11:00,a,+Inf,100
      """)
    expect carry(input, "--per-bucket")
      == summary_of("3,105", periods: 2, restarts: "1 restart", met: 1, breach: 1)
    expect saved_rows("periods").map(row => row.pick(["requests", "restarts", "old_verdict"]))
      == ["1000,0,met", "2105,1,breach"]
  })
}

test "a release shows a restart, and its buckets are combined with another host's" with scenarios {
  with_tool(() => {
    input = on_the_day("""
      time,host,le,count
      @09:00,a,0.2,100
      @09:00,a,+Inf,100
      @10:00,a,0.1,200
      @10:00,a,0.5,1000
      @10:00,a,+Inf,1000
      @09:00,b,0.3,0
      @09:00,b,+Inf,0
      @10:00,b,0.3,500
      @10:00,b,+Inf,500
      """)
    summary = summary_of("1,500", periods: 1, restarts: "1 restart", too_wide: 1)
    expect carry(input) == summary.replace("1 host", "2 hosts") + left_out_line(100)
    expect saved_lines("series")[0] == "09h,0.3,1100,1100,700,1500"
  })
}

// In these three, the new process began while the old one was still being scraped.
test "a start time that jumps to just before the last scrape shows a restart" with scenarios {
  with_tool(() => {
    summary = carry("""
      time,host,le,count,started
      3600,a,+Inf,0,5
      5400,a,+Inf,150,5
      7200,a,+Inf,250,5390
      """)
    expect summary.lines()[0] == "Carried 400 requests from 1 host into 1 period, across 1 restart."
  })
}

test "a new process's requests may be from before the old one's last scrape" with scenarios {
  with_tool(() => {
    _ = carry("""
      time,host,le,count,started
      2025-03-04T09:00:00Z,a,0.3,0,2025-03-01T00:00:00Z
      2025-03-04T09:00:00Z,a,+Inf,0,2025-03-01T00:00:00Z
      2025-03-04T10:00:00Z,a,0.3,5000,2025-03-01T00:00:00Z
      2025-03-04T10:00:00Z,a,+Inf,5000,2025-03-01T00:00:00Z
      2025-03-04T11:00:00Z,a,0.3,1000,2025-03-04T09:50:00Z
      2025-03-04T11:00:00Z,a,+Inf,1100,2025-03-04T09:50:00Z
      """)
    expect saved_lines("periods") == [
      "09h,5000,1100,0,0,+Inf,uncertain,uncertain",
      "10h,1100,1100,1,0,+Inf,uncertain,uncertain",
    ]
  })
}

test "a new process that's older than the history adds no period before it" with scenarios {
  with_tool(() => {
    _ = carry("""
      time,host,le,count,started
      2025-03-04T10:00:00Z,a,0.3,5000,2025-03-01T00:00:00Z
      2025-03-04T10:00:00Z,a,+Inf,5000,2025-03-01T00:00:00Z
      2025-03-04T11:00:00Z,a,0.3,1000,2025-03-04T09:50:00Z
      2025-03-04T11:00:00Z,a,+Inf,1100,2025-03-04T09:50:00Z
      """)
    expect saved_lines("periods") == ["10h,1100,1100,1,0,+Inf,uncertain,uncertain"]
  })
}

// README.md warns of this. The new process served 200 fast requests and 50 slow ones.
test "a restart that the counts hide makes a verdict false, unless a start time shows it"
    with scenarios {
  with_tool(() => {
    (started, period) = each(("", "100,0,0,0,0.3,met,met"), ("1", "250,0,1,0.3,+Inf,breach,breach"))
    _ = carry("""
      time,host,le,count,started
      0,a,0.3,100,
      0,a,+Inf,150,
      3600,a,0.3,200,{started}
      3600,a,+Inf,250,{started}
      """)
    expect saved_rows("periods").map(row => row.onward("requests")) == [period]
  })
}

// README.md warns of this too. The host really served three requests.
test "lost rows pass for a release, unless a start time shows one process" with scenarios {
  with_tool(() => {
    (started, carried) = each(("", "903"), ("1", "3"))
    summary = carry("""
      time,host,le,count,started
      3600,a,0.3,500,{started}
      3600,a,+Inf,900,{started}
      7200,a,1,802,{started}
      7200,a,+Inf,903,{started}
      """)
    expect summary.starts_with("Carried {carried} requests")
  })
}

// README.md warns of this as well. The host really served 1,000 requests.
test "without a start time, a scrape that's off by one request passes for a restart"
    with scenarios {
  with_tool(() => {
    summary = carry(export_of([("09:00:00", 900_000, 1_000_000), ("10:00:00", 901_001, 1_001_000)]))
    expect summary.starts_with("Carried 1,001,000 requests")
  })
}

// The second scrape was taken while a request had been added to one row, and not yet to the other.
test "a bucket that shrinks is refused if the start time shows one process" with scenarios {
  with_tool(() => {
    input = """
      time,host,le,count,started
      3600,a,0.3,900000,5
      3600,a,+Inf,1000000,5
      7200,a,0.3,901001,5
      7200,a,+Inf,1001000,5
      """
    expect run_command("- {usual} --out new", input: input) == refusal(
      1,
      "host a at 1970-01-01T02:00:00Z: a bucket has fewer requests than at the scrape before, "
        + "but started is the same. Remove the scrape that's wrong, "
        + "or leave started blank here if the counters were reset",
    )
    expect read_file("new/series.csv") is none
  })
}

test "an old process that takes over again is refused" with scenarios {
  with_tool(() => {
    input = """
      time,host,le,count,started
      2025-03-04T09:00:00Z,a,0.3,900000,2025-03-01T00:00:00Z
      2025-03-04T09:00:00Z,a,+Inf,1000000,2025-03-01T00:00:00Z
      2025-03-04T09:30:00Z,a,0.3,100,2025-03-04T09:20:00Z
      2025-03-04T09:30:00Z,a,+Inf,100,2025-03-04T09:20:00Z
      2025-03-04T10:00:00Z,a,0.3,900100,2025-03-01T00:00:00Z
      2025-03-04T10:00:00Z,a,+Inf,1000100,2025-03-01T00:00:00Z
      """
    expect run_command("- {usual} --out new", input: input) == refusal(
      1,
      "host a at 2025-03-04T10:00:00Z: started has gone back to an earlier value, "
        + "so an old process has taken over again. Give each process its own host",
    )
    expect read_file("new/series.csv") is none
  })
}

// A process has the release of its own number, and begins just before its first scrape.
data Turn { process: Release, served: Served }
type Turns = List<Turn> where 1 <= it.size <= 6

test "processes that take turns as one host are counted once, until one comes back" (
  turns: Turns,
  per_bucket: Bool,
) with scenarios {
  var input = copy view_header, comeback: Moment? = none
  for at, turn in turns {
    first = turns.find_where(other => other.process == turn.process) else at
    scraped = 100 * (at + 1)
    if comeback is none and first < at and turns[at - 1].process != turn.process {
      comeback = Moment.from_seconds(scraped)
    }

    seen =
      turns[..at + 1].filter(done => done.process == turn.process).flat_map(done => done.served)
    input.add(whole_view(turn.process, seen).rows("{scraped},a,{100 * first + 90}", per_bucket))
  }

  with_tool(() => {
    flag = if per_bucket { " --per-bucket" } else { "" }
    ran = run_command("- {usual} --out new{flag}", input: input)
    if comeback is some(scraped) {
      expect ran.exit_code == 1 and read_file("new/series.csv") is none
      expect ran.stderr.contains("host a at {time.Timestamp.of(scraped)}")
      expect ran.stderr.contains("its own host")
    } else {
      expect ran.stdout.starts_with("Carried {turns.sum(turn => turn.served.size)} request")
    }
  })
}
