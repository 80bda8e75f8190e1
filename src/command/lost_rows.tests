// Scrapes that have lost rows are passed over, widen the bounds, or get the export refused.
import server/scenarios { read_file, run_command, write_file }
import /src/main { carry, refusal, usual, with_tool }
import ./helpers/exports { export_of, on_the_day }
import ./helpers/saved { saved_lines }
import ./helpers/summaries { left_out_line, boundary_line, summary_of }

test "a row that's lost within a period leaves the count at its boundary exact" with scenarios {
  with_tool(() => {
    edges = export_of([("09:00:00", 0, 0), ("10:00:00", 1000, 1000)])
    summary = carry("{edges}2025-03-04T09:30:00Z,a,+Inf,500\n")
    expect saved_lines("series")[0] == "09h,0.3,1000,1000,1000,1000"
    expect summary == summary_of("1,000", periods: 1, met: 1) + boundary_line(2)
  })
}

test "a row that's lost on a period's edge leaves only bounds" with scenarios {
  with_tool(() => {
    whole = export_of([("09:00:00", 0, 0), ("10:00:00", 900, 1000), ("12:00:00", 2900, 3000)])
    summary = carry("""
      {whole}2025-03-04T09:20:00Z,a,+Inf,300
      2025-03-04T09:40:00Z,a,+Inf,600
      2025-03-04T11:00:00Z,a,+Inf,2000
      """)
    expect saved_lines("series").filter(line => line.contains(",0.3,"))
      == ["09h,0.3,900,900,900,900", "10h,0.3,0,0,0,1000", "11h,0.3,0,0,0,1000"]
    expect summary == """
      Carried 3,000 requests from 1 host into 3 periods, across 0 restarts.
      Periods by the target, p99 <= 0.3:
              0 met
              1 breach, which the new buckets still prove
              0 breach, which only the old buckets prove
              2 uncertain, as the old buckets were too wide
              0 uncertain, as some requests can't be dated to one period
      {boundary_line(4)}
      """
  })
}

// The bucket up to 0.1 shrinks, and the scrape that lacks its row shows nothing.
const lost_row = """
  time,host,le,count,started
  @09:00,web-1,0.1,50,OLD
  @09:00,web-1,0.3,50,OLD
  @09:00,web-1,+Inf,100,OLD
  @09:30,web-1,0.3,950,
  @09:30,web-1,+Inf,1000,
  @10:00,web-1,0.1,10,NEW
  @10:00,web-1,0.3,1950,NEW
  @10:00,web-1,+Inf,2000,NEW
  """

fn lost_row_with(old_start: Str, new_start: Str) -> Text {
  on_the_day(lost_row.replace("OLD", old_start).replace("NEW", new_start))
}

fn without_damaged(input: Str) -> Text {
  input.lines().filter(line => not line.contains("T09:30")).join("\n")
}

test "a restart that a lost row hides is refused, whatever the edges" with scenarios {
  with_tool(() => {
    input = lost_row_with("", "")
    write_file("list", on_the_day("name,start,end\nearly,@09:00,@09:10\n"))
    options = each("--period 1h", "--period 10m", "--incidents list")
    expect run_command("- {usual} --out new {options}", input: input) == refusal(
      1,
      on_the_day("host web-1 at @10:00: a bucket has fewer requests than at @09:00, ")
        + "and the scrapes between them have lost rows, so nothing shows when it restarted. "
        + "Removing the scrapes between them settles it",
    )
    expect read_file("new/series.csv") is none

    expect carry(without_damaged(input))
      == summary_of("2,000", periods: 1, restarts: "1 restart", breach: 1) + left_out_line(100)
  })
}

test "with the same start on both sides, removing the damaged scrapes leads to another refusal"
    with scenarios {
  with_tool(() => {
    input = lost_row_with("@08:00", "@08:00")
    first = run_command("- {usual} --out new", input: input)
    expect first.exit_code == 1 and first.stderr.contains("Removing the scrapes between them")
    second = run_command("- {usual} --out new", input: without_damaged(input))
    expect second.exit_code == 1 and second.stderr.contains("started is the same")
  })
}

test "the starts around a blank can place a restart that a lost row hides" with scenarios {
  with_tool(() => {
    expect carry(lost_row_with("@08:00", "@09:10"))
      == summary_of("2,000", periods: 1, restarts: "1 restart", breach: 1)
        + left_out_line(100)
        + boundary_line(1)
  })
}
