// Runs the real main on a simulated machine. Each subject's tests have a file in command/, and run
// it by the helpers here. command/helpers/ writes their exports and reads their results.
import server/scenarios { CommandResult, read_file, run_command, write_file }
import ./command/helpers/exports { on_the_day }

pub const sample = """
  time,host,le,count
  0,a,0.3,50
  0,a,+Inf,50
  3600,a,0.3,140
  3600,a,+Inf,150
  """

pub const usual = "--buckets 0.1,0.5 --target p99=0.3"

pub fn with_tool(scene: fn()) {
  scenarios.run(main, autostart: false, files: [("in", sample)], scene)
}

pub fn refusal(exit_code: u8, message: Str) -> CommandResult {
  CommandResult { exit_code, stderr: "rebucket: {message}\n" }
}

// Returns the summary.
pub fn carry(input: Str, options: Str = "") -> Text {
  command = "- --buckets 0.3,1 --target p99=0.3 --percentiles 99 --out new {options}"
  ran = run_command(command.trim_end(), input: input)
  expect ran.exit_code == 0
  ran.stdout
}

// Returns the summary's lines about incidents. Both files are written as for `on_the_day`.
pub fn judge_incidents(input: Str, listed: Str, options: Str = "") -> List<Text> {
  write_file("list", on_the_day(listed))
  summary = carry(on_the_day(input), "--incidents list {options}")
  (_, some(lines)) = summary.cut_text("\nIncidents:\n") else panic("it has the heading")
  lines.lines().map(line => Text(line))
}

test "a run saves three files, and prints a summary" with scenarios {
  with_tool(() => {
    ran = run_command("{each("in", "-", "in -")} {usual} --percentiles 99 --out new", input: sample)
    expect ran == CommandResult {
      stdout: """
        Carried 100 requests from 1 host into 1 period, across 0 restarts.
        Periods by the target, p99 <= 0.3:
                0 met
                0 breach, which the new buckets still prove
                1 breach, which only the old buckets prove
                0 uncertain, as the old buckets were too wide
                0 uncertain, as some requests can't be dated to one period
        Requests left out, from before each host's first scrape: 50

        """,
    }

    expect read_file("new/series.csv") == """
      period,le,in_bucket,count,count_at_least,count_at_most
      1970-01-01T00:00:00Z,0.1,30,30,0,90
      1970-01-01T00:00:00Z,0.5,60,90,90,100
      1970-01-01T00:00:00Z,+Inf,10,100,100,100

      """
    expect read_file("new/periods.csv") == """
      period,requests,undated,restarts,p99_low,p99_high,old_verdict,new_verdict
      1970-01-01T00:00:00Z,100,0,0,0.3,+Inf,breach,uncertain

      """
    expect read_file("new/unprovable.csv") == """
      period,requests,slow_at_least,slow_at_most,reason
      1970-01-01T00:00:00Z,100,10,10,lost_in_new_buckets

      """
  })
}

test "each failure has its exit code, and saves nothing" with scenarios {
  with_tool(() => {
    piped = "- {usual} --out new"
    expect run_command(piped, input: "time,host,le,count\n") == refusal(1, "the export has no rows")
    expect run_command("in {piped}", input: "")
      == refusal(1, "-: the header has no column \"time\"")
    expect run_command(piped, input: "{sample}\n7,,1,1") == refusal(1, "-: line 6: host is empty")
    expect run_command(piped, input: "{sample}\n7,\"a")
      == refusal(1, "-: line 6: a quote isn't closed")
    expect run_command(piped, input: "{sample}\n0,b,inf,0\n1,b,inf,{Int.max_value()}")
      == refusal(1, "the export has more than 2^63 - 1 requests in all")
    expect run_command("x {usual} --out new") == refusal(2, "\"x\": no such file or folder")
    expect run_command("in --buckets 2,1 --target p99=1 --out new")
      == refusal(2, "--buckets takes rising numbers of seconds, such as 0.1,0.5,2")
    expect run_command("in --buckets 1 --target 99 --out new")
      == refusal(2, "--target takes a percentile and seconds, such as p99=0.3")
    expect run_command("in {usual} --percentiles 0 --out new")
      == refusal(2, "--percentiles takes numbers above 0 and up to 100, such as 95,99")
    expect run_command("in {usual} --out new --period 0s").exit_code == 2
    expect read_file("new/series.csv") is none
  })
}
