// A target that could be a fraction needs its p, in --target and in the list of incidents.
import server/scenarios { CommandResult, read_file, run_command, write_file }
import /src/main { refusal, usual, with_tool }
import ./helpers/exports { on_the_day, tenth_slow }
import ./helpers/summaries { summary_of }

test "a target that's written as a fraction is refused" with scenarios {
  with_tool(() => {
    target = each("0.99=0.3", "1=0.3")
    expect run_command("- --buckets 0.3,1 --target {target} --out new", input: tenth_slow)
      == refusal(2, "--target takes a percentile and seconds, such as p99=0.3")
    write_file("list", on_the_day("name,start,end,target\ndeploy,@09:00,@10:00,{target}\n"))
    expect run_command("- {usual} --out new --incidents list", input: tenth_slow)
      == refusal(2, "list: line 2: target has to be a percentile and seconds, such as p99=0.3")
    expect read_file("new/series.csv") is none
  })
}

test "only a target of 1 or less needs its p" with scenarios {
  with_tool(() => {
    write_file("list", on_the_day("name,start,end,target\nfastest,@09:00,@10:00,p0.99=0.3\n"))
    options = "--buckets 0.3,1 --target 99=0.3 --out new --incidents list --percentiles 0.5,99"
    expect run_command("- {options}", input: tenth_slow) == CommandResult {
      stdout: summary_of("1,000", periods: 1, breach: 1)
        + "Incidents:\n  fastest: met, new buckets met, slow 100 to 100, hosts in breach 0 of 1\n",
    }
  })
}
