// What's made of a host's first scrape, with and without started and --baseline-age.
import server/scenarios { read_file, run_command }
import /src/main { carry, usual, with_tool }
import ./helpers/exports { export_of }
import ./helpers/saved { saved_column, saved_lines, saved_rows }
import ./helpers/summaries { aged_line }

test "a late host's baseline is undated in every earlier period, and isn't in the series"
    with scenarios {
  with_tool(() => {
    steady = export_of([("09:00:00", 0, 0), ("10:00:00", 100, 100), ("11:00:00", 200, 200)])
    late = "2025-03-04T11:00:00Z,late"
    summary = carry("{steady}{late},0.3,500\n{late},+Inf,1000\n")
    expect saved_lines("periods")
      == ["09h,100,1000,0,0,+Inf,uncertain,uncertain", "10h,100,1000,0,0,+Inf,uncertain,uncertain"]
    expect saved_lines("unprovable") == ["09h,100,0,500,scrape_gap", "10h,100,0,500,scrape_gap"]
    expect summary.lines().last_items(2) == [
      "Requests left out, from before each host's first scrape: 1000",
      "The verdicts allow for those, as undated, in 2 periods that began before 2025-03-04T11:00:00Z.",
    ]
  })
}

test "a breach isn't definite if a baseline's requests could undo it" with scenarios {
  with_tool(() => {
    late = "2025-03-04T10:00:00Z,late"
    slow = export_of([("09:00:00", 0, 0), ("10:00:00", 90, 100)])
    _ = carry("{slow}{late},0.3,100000\n{late},+Inf,100000\n")
    expect saved_lines("periods") == ["09h,100,100000,0,0,+Inf,uncertain,uncertain"]
  })
}

test "a start time brings a late host's first counts into the verdicts" with scenarios {
  with_tool(() => {
    summary = carry("""
      time,host,le,count,started
      0,a,+Inf,0,
      7200,late,0.3,500,1800
      7200,late,+Inf,1000,1800
      """)
    expect saved_rows("unprovable").map(row => row.onward("requests"))
      == ["0,0,500,scrape_gap", "1000,0,500,scrape_gap"]
    expect not summary.contains("left out")
  })
}

test "a host that began in the first period keeps its first counts, though it's scraped first"
    with scenarios {
  with_tool(() => {
    _ = carry("""
      time,host,le,count,started
      1800,a,0.3,100000,600
      1800,a,+Inf,100000,600
      3600,a,0.3,100090,600
      3600,a,+Inf,100100,600
      """)
    expect saved_lines("periods") == ["1970-01-01T00h,100100,0,0,0,0.3,met,met"]
  })
}

// Host a breaches the target in the second of three hours, and b joins halfway through the third.
const late_joiner = """
  time,host,le,count,started
  2025-03-04T09:00:00Z,a,0.3,0,
  2025-03-04T09:00:00Z,a,+Inf,0,
  2025-03-04T10:00:00Z,a,0.3,100,
  2025-03-04T10:00:00Z,a,+Inf,100,
  2025-03-04T11:00:00Z,a,0.3,190,
  2025-03-04T11:00:00Z,a,+Inf,200,
  2025-03-04T12:00:00Z,a,0.3,290,
  2025-03-04T12:00:00Z,a,+Inf,300,
  2025-03-04T11:30:00Z,b,0.3,1000,START
  2025-03-04T11:30:00Z,b,+Inf,1500,START

  """

test "a baseline is undated only as far back as its age, and never changes the series"
    with scenarios {
  with_tool(() => {
    (option, undated) = each(
      ("--baseline-age 1s", "0 0 1500"),
      ("--baseline-age 30m", "0 0 1500"),
      ("--baseline-age 31m", "0 1500 1500"),
      ("--baseline-age 8760000h", "1500 1500 1500"),
      ("", "1500 1500 1500"),
    )
    summary = carry(late_joiner.replace("START", each("", "2025-03-01T00:00:00Z")), option)
    expect saved_column("periods", "undated").join(" ") == undated
    expect saved_lines("series").filter(line => line.contains(",0.3,"))
      == ["09h,0.3,100,100,100,100", "10h,0.3,90,90,90,90", "11h,0.3,100,100,100,100"]
    expect summary.starts_with("Carried 300 requests from 2 hosts into 3 periods")
    expect summary.lines().last()
      == if option.is_empty() {
        "The verdicts allow for those, as undated, in 3 periods that began before 2025-03-04T11:30:00Z."
      } else {
        aged_line
      }
  })
}

test "an age for baselines keeps the earlier verdicts certain" with scenarios {
  with_tool(() => {
    expect carry(late_joiner.replace("START", ""), "--baseline-age 30m") == """
      Carried 300 requests from 2 hosts into 3 periods, across 0 restarts.
      Periods by the target, p99 <= 0.3:
              1 met
              1 breach, which the new buckets still prove
              0 breach, which only the old buckets prove
              0 uncertain, as the old buckets were too wide
              1 uncertain, as some requests can't be dated to one period
      Requests left out, from before each host's first scrape: 1500
      {aged_line}

      """
  })
}

test "each baseline's age is counted from its own scrape" with scenarios {
  with_tool(() => {
    last = "2025-03-04T12:00:00Z,c"
    input = late_joiner.replace("START", "2025-03-01T00:00:00Z")
    summary = carry("{input}{last},0.3,1500,\n{last},+Inf,1500,\n", "--baseline-age 31m")
    expect saved_rows("periods").map(row => row.pick(["undated", "old_verdict"]))
      == ["0,met", "1500,uncertain", "3000,uncertain"]
    expect summary.lines().last_items(2)
      == ["Requests left out, from before each host's first scrape: 3000", aged_line]
  })
}

test "the summary names the age whenever requests were left out, even if no period has them"
    with scenarios {
  with_tool(() => {
    first = each(0, 50)
    summary = carry(export_of([("09:00:00", 0, first), ("10:00:00", 90, 150)]), "--baseline-age 5m")
    expect saved_column("periods", "undated") == ["0"]
    expect summary.contains(aged_line) == (first > 0)
  })
}

test "a baseline's age has the form and limits of a period" with scenarios {
  with_tool(() => {
    age = each("0s", "999ms", "8760001h", "5", "soon")
    ran = run_command("in {usual} --out new --baseline-age {age}")
    expect ran.exit_code == 2 and ran.stdout.is_empty() and ran.stderr.contains("--baseline-age")
    expect read_file("new/series.csv") is none
  })
}
