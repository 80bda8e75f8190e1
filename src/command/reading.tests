// Exports that overlap, disagree or are damaged.
import server/scenarios { CommandResult, read_file, run_command, write_file }
import /src/main { refusal, sample, usual, with_tool }
import ./helpers/exports { on_the_day, tenth_slow }
import ./helpers/summaries { summary_of }

test "two exports may overlap, and spell the same rows differently" with scenarios {
  with_tool(() => {
    write_file("early.csv", tenth_slow)
    write_file(
      "late.csv",
      """
        count,le,host,time
        2e3,inf,a,2025-03-04T12:00:00+01:00
        1000.0,+Inf,a,1741082400
        1900,3e-1,a,2025-03-04T12:00:00+01:00
        9e2,0.30000000000000004,a,1741082400
        """,
    )
    expect run_command("late.csv early.csv --buckets 0.3,1 --target p99=0.3 --out new")
      == CommandResult { stdout: summary_of("2,000", periods: 2, met: 1, breach: 1) }
  })
}

test "a row that disagrees with an earlier one is refused, with its line" with scenarios {
  with_tool(() => {
    write_file("export.csv", tenth_slow + on_the_day("@10:00,a,0.30,901\n"))
    expect run_command("export.csv {usual} --out new") == refusal(
      1,
      "export.csv: line 6: an earlier row has a different count for this time, host and le",
    )
    expect read_file("new/series.csv") is none
  })
}

test "a damaged export is read or refused, and never crashes the program" (
  position: u16,
  new_byte: u8?,
) with scenarios {
  var input = copy sample.bytes
  index = Int(position) % input.size
  if new_byte is some(byte) { input[index] = byte } else { input.truncate(index) }
  with_tool(() => {
    exit_code = run_command("- {usual} --out new", input: input).exit_code
    expect exit_code == if read_file("new/series.csv") is none { 1 } else { 0 }
  })
}
