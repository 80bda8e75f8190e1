// Which periods get a stretch's requests, and whether they're dated there.
import server/scenarios { read_file, run_command }
import /src/main { carry, refusal, usual, with_tool }
import ./helpers/exports { export_of }
import ./helpers/saved { saved_column, saved_lines, saved_rows }
import ./helpers/summaries { summary_of }

test "an incident that straddles an edge leaves both hours uncertain" with scenarios {
  with_tool(() => {
    summary = carry(export_of([
      ("09:00:05", 0, 0),
      ("10:00:05", 1000, 1000),
      ("11:00:05", 1500, 2000),
      ("12:00:05", 2500, 3000),
    ]))
    expect summary == summary_of("3,000", periods: 4, met: 2, scrape_gap: 2)
    expect saved_lines("periods") == [
      "09h,0,1000,0,0,0.3,met,met",
      "10h,1000,2000,0,0,+Inf,uncertain,uncertain",
      "11h,1000,2000,0,0,+Inf,uncertain,uncertain",
      "12h,1000,1000,0,0,0.3,met,met",
    ]
  })
}

test "scrapes on the edges leave nothing undated" with scenarios {
  with_tool(() => {
    summary = carry(export_of([
      ("09:00:00", 0, 0),
      ("10:00:00", 1000, 1000),
      ("11:00:00", 1500, 2000),
      ("12:00:00", 2500, 3000),
    ]))
    expect summary == summary_of("3,000", periods: 3, met: 2, breach: 1)
    expect saved_rows("periods").all(row => row.cell("undated") == "0")
  })
}

test "a restart's requests are dated from when it started" with scenarios {
  with_tool(() => {
    summary = carry("""
      time,host,le,count,started
      2025-03-04T09:00:00Z,a,0.3,0,2025-03-04T08:00:00Z
      2025-03-04T09:00:00Z,a,+Inf,0,2025-03-04T08:00:00Z
      2025-03-04T09:50:00Z,a,0.3,1000,2025-03-04T08:00:00Z
      2025-03-04T09:50:00Z,a,+Inf,1000,2025-03-04T08:00:00Z
      2025-03-04T10:20:00Z,a,0.3,50,2025-03-04T10:00:00Z
      2025-03-04T10:20:00Z,a,+Inf,100,2025-03-04T10:00:00Z
      """)
    expect summary == summary_of("1,100", periods: 2, restarts: "1 restart", met: 1, breach: 1)
  })
}

test "only dated requests are certain to have been slow in their period" with scenarios {
  with_tool(() => {
    summary = carry(export_of([
      ("09:00:00", 0, 0),
      ("09:59:30", 1000, 1000),
      ("10:00:30", 1015, 1020),
      ("10:59:30", 1515, 2020),
      ("11:00:30", 1520, 2040),
      ("12:00:00", 2520, 3040),
    ]))
    expect summary == summary_of("3,040", periods: 3, met: 1, breach: 1, scrape_gap: 1)
    expect saved_lines("unprovable") == ["11h,1020,0,15,scrape_gap"]
  })
}

test "hours without a scrape are listed, though not in the series" with scenarios {
  with_tool(() => {
    summary = carry(export_of([("09:00:00", 0, 0), ("10:00:00", 10, 10), ("13:00:00", 1500, 2000)]))
    expect saved_lines("unprovable")
      == ["10h,0,0,500,scrape_gap", "11h,0,0,500,scrape_gap", "12h,1990,0,500,scrape_gap"]
    expect summary == summary_of("2,000", periods: 4, met: 1, scrape_gap: 3)
    expect saved_lines("series").map(line => line.first_bytes(3)).join(" ")
      == "09h 09h 09h 12h 12h 12h"
  })
}

test "idle hours without a scrape aren't listed" with scenarios {
  with_tool(() => {
    summary = carry(export_of([("09:00:00", 0, 0), ("10:00:00", 100, 100), ("13:00:00", 100, 100)]))
    expect summary == summary_of("100", periods: 2, met: 2)
    expect saved_rows("series").size == 6
  })
}

test "weeks begin on Thursday" with scenarios {
  with_tool(() => {
    input = """
      time,host,le,count
      2025-03-05T00:00:00Z,a,0.3,0
      2025-03-05T00:00:00Z,a,+Inf,0
      2025-03-06T00:00:00Z,a,0.3,100
      2025-03-06T00:00:00Z,a,+Inf,100
      2025-03-07T00:00:00Z,a,0.3,190
      2025-03-07T00:00:00Z,a,+Inf,200
      """
    expect carry(input, "--period 168h") == summary_of("200", periods: 2, met: 1, breach: 1)
    expect saved_column("periods", "period") == ["2025-02-27T00:00:00Z", "2025-03-06T00:00:00Z"]
  })
}

test "a stray time that would add too many periods is refused" with scenarios {
  with_tool(() => {
    input = "time,host,le,count\n0,a,+Inf,0\n2025-03-04T09:00:00Z,a,+Inf,10\n"
    expect run_command("- {usual} --period 1s --out new", input: input) == refusal(
      1,
      "more than 1,000,000 periods have undated requests but no scrape, "
        + "so check the export's times or choose a longer --period",
    )
    expect read_file("new/periods.csv") is none
  })
}
