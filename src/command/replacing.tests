// --replace puts a new result in the place of an earlier one, and of nothing else.
import file_details
import sim
import server/scenarios {
  CommandResult, check_all_or_nothing, check_concurrent, main_host, read_file, remove_file,
  run_command, set_disk_fault, write_file,
}
import /src/main { refusal, sample, usual, with_tool }
import ./helpers/exports { on_the_day, tenth_slow }
import ./helpers/saved { result_in, saved_column, saved_rows }

fn file_count(folder: Str) -> Int { result_in(folder).count(file => file is not none) }

fn boundaries() -> List<Text> { copy saved_column("series", "le")[..3] }

// Saves a result with incidents in the folder `new`, and returns its files.
fn earlier_result() -> List<Text?> {
  write_file("list", "name,start,end\na,0,60\n")
  expect run_command("in --buckets 7 --target p90=2 --incidents list --out new").exit_code == 0
  result_in("new")
}

test "one folder takes try after try" with scenarios {
  with_tool(() => {
    var input = "time,host,le,count\n"
    for (clock, fast, all) in [("09:00", 0, 0), ("10:00", 980, 1000), ("11:00", 1980, 2000)] {
      input.add("@{clock},a,0.3,{fast}\n@{clock},a,1,{all}\n@{clock},a,+Inf,{all}\n")
    }

    write_file("export.csv", on_the_day(input))
    write_file("bad.csv", on_the_day("time,host,le,count\n@09:00,a,+Inf,many\n"))
    write_file("list.csv", on_the_day("name,start,end\ndb failover,@09:00,@10:00\n"))
    rest = "--target p99=0.3 --out new --incidents list.csv"
    first = run_command("export.csv --buckets 0.5,1 {rest} --replace")
    expect first == CommandResult {
      stdout: """
        Carried 2,000 requests from 1 host into 2 periods, across 0 restarts.
        Periods by the target, p99 <= 0.3:
                1 met
                0 breach, which the new buckets still prove
                1 breach, which only the old buckets prove
                0 uncertain, as the old buckets were too wide
                0 uncertain, as some requests can't be dated to one period
        Incidents:
          db failover: breach, new buckets uncertain, slow 20 to 20, hosts in breach 1 of 1

        """,
    }

    expect run_command("export.csv --buckets 0.3,1 {rest}") == refusal(
      3,
      "can't make the new folder \"new\": it already exists. "
        + "If it's an earlier result, give --replace",
    )
    expect file_count("new") == 5 and boundaries() == ["0.5", "1", "+Inf"]

    second = run_command("export.csv --buckets 0.3,1 {rest} --replace")
    expect second == CommandResult {
      stdout: """
        Carried 2,000 requests from 1 host into 2 periods, across 0 restarts.
        Periods by the target, p99 <= 0.3:
                1 met
                1 breach, which the new buckets still prove
                0 breach, which only the old buckets prove
                0 uncertain, as the old buckets were too wide
                0 uncertain, as some requests can't be dated to one period
        Incidents:
          db failover: breach, new buckets breach, slow 20 to 20, hosts in breach 1 of 1

        """,
    }

    bad = run_command("bad.csv --buckets 0.5,1 --target p99=0.3 --out new --replace")
    expect bad.exit_code == 1 and bad.stdout == "" and bad.stderr.contains("count")
    expect file_count("new") == 5 and boundaries() == ["0.3", "1", "+Inf"]

    shared = "export.csv --buckets 0.3,1 --target p99=0.3"
    expect run_command("{shared} --out new --period 24h --replace") == CommandResult {
      stdout: """
        Carried 2,000 requests from 1 host into 1 period, across 0 restarts.
        Periods by the target, p99 <= 0.3:
                1 met
                0 breach, which the new buckets still prove
                0 breach, which only the old buckets prove
                0 uncertain, as the old buckets were too wide
                0 uncertain, as some requests can't be dated to one period

        """,
    }

    expect run_command("{shared} --out other --incidents new/incidents.csv")
      == refusal(2, "\"new/incidents.csv\": no such file or folder")
    expect file_count("new") == 3 and saved_rows("periods").size == 1

    expect run_command("{shared} --out new --percentiles 50 --incidents list.csv --replace")
      == second
    expect file_count("new") == 5
  })
}

test "a result that replaces another is what a new folder would get" with scenarios {
  with_tool(() => {
    write_file("list", "name,start,end\na,0,60\n")
    choices = ["", "--incidents list", "--percentiles 100,0.000001,10 --period 2h --incidents list"]
    expect run_command("in --buckets 7 --target p90=2 --out new {each(choices)}").exit_code == 0
    command = "in {usual} {each(choices)}"
    fresh = run_command("{command} --out fresh")
    expect fresh.exit_code == 0 and run_command("{command} --out new --replace") == fresh
    expect result_in("new") == result_in("fresh")
  })
}

test "an empty folder is used as it is without --replace, even if it's another group's"
    with scenarios {
  with_tool(() => {
    file_details.make_folder("new", 0o750)
    file_details.chown("new", none, 12)
    fresh = run_command("in {usual} --out fresh")
    expect run_command("in {usual} --out new --replace") == fresh
    expect result_in("new") == result_in("fresh")
  })
}

test "a run that's refused leaves the earlier result as it was" with scenarios {
  with_tool(() => {
    before = earlier_result()
    (arguments, exit_code) = each(
      ("list {usual}", 1),
      ("new/series.csv {usual}", 1),
      ("missing {usual}", 2),
      ("in {usual} --percentiles 0", 2),
      ("in {usual} --incidents in", 2),
      ("in {usual} --incidents new/incidents.csv", 3),
    )
    expect run_command("{arguments} --out new --replace").exit_code == exit_code
    expect result_in("new") == before
  })
}

test "--replace never removes a file that was put beside a result" with scenarios {
  with_tool(() => {
    before = earlier_result()
    write_file("new/export.csv", sample)
    expect run_command("{each("in", "new/export.csv")} {usual} --out new --replace")
      == refusal(3, "can't replace \"new\": \"export.csv\" isn't part of a result")
    expect result_in("new") == before and read_file("new/export.csv") == sample
  })
}

test "--replace refuses a folder that has only the user's file" with scenarios {
  with_tool(() => {
    write_file("new/notes.txt", "mine\n")
    expect run_command("- {usual} --out new --replace", input: tenth_slow)
      == refusal(3, "can't replace \"new\": \"notes.txt\" isn't part of a result")
    expect read_file("new/notes.txt") == "mine\n" and file_count("new") == 0
  })
}

// Whether a run has begun the last of its three files, in its private folder.
fn has_begun_last_file() -> Bool {
  main_host().edit_disk(disk => {
    disk.files.any((path, _) => path.contains(".partial-") and path.ends_with("/unprovable.csv"))
  })
}

// README.md warns that a file which comes after the folder has been checked can be lost.
test "a file that's put in the folder while the new result is written is kept" with scenarios {
  with_tool(() => {
    before = earlier_result()
    var operation = 1
    loop {
      (ran, was_added) = sim.pause_at_file_operation(
        operation,
        1m,
        () => run_command("in {usual} --out new --replace"),
        _ => {
          if has_begun_last_file() { return false }
          write_file("new/notes", "mine")
          true
        },
      )

      if was_added == false { break }
      expect ran == refusal(3, "can't replace \"new\": \"notes\" isn't part of a result")
      expect read_file("new/notes") == "mine" and result_in("new") == before
      remove_file("new/notes")
      operation += 1
    }

    expect operation > 1
  })
}

test "whatever fails, the folder has the earlier result or the new one" with scenarios {
  with_tool(() => {
    _ = earlier_result()
    check_all_or_nothing("in {usual} --out new --replace")
  })
}

test "two runs that replace at once don't mix their files" with scenarios {
  with_tool(() => {
    if each(true, false) { _ = earlier_result() }
    command = "in {usual} --out new --replace"
    check_concurrent(command, "{command} --period 2h", busy: ["busy"])
  })
}

test "whatever fails, the exit code says which result the folder has" with scenarios {
  with_tool(() => {
    before = earlier_result()
    fresh = run_command("in {usual} --out fresh")
    can_swap = each(true, false)
    main_host().edit_disk(disk => { disk.supports_swaps = can_swap })
    ran = simulate(() => run_command("in {usual} --out new --replace"))
    if ran.exit_code is 1..=3 { expect result_in("new") == before }
    if ran.exit_code == 0 {
      expect result_in("new") == result_in("fresh") and ran.stdout == fresh.stdout
    }
  })
}

fn interrupted() -> CommandResult {
  refusal(4, "the disk failed while \"new\" was being replaced, so run this again")
}

test "a sync that fails after the swap gives 4, and any before it gives 3" with scenarios {
  with_tool(() => {
    before = earlier_result()
    expect run_command("in {usual} --out fresh").exit_code == 0
    var good_syncs = 0
    loop {
      set_disk_fault(:error_after(good_syncs))
      ran = run_command("in {usual} --out new --replace")
      set_disk_fault(:ok)
      if result_in("new") != before {
        expect good_syncs > 0 and ran == interrupted()
        break
      }

      expect ran.exit_code == 3
      good_syncs += 1
    }

    expect result_in("new") == result_in("fresh")
  })
}

test "an earlier result that can't be put back gives 4, and the next run puts it back"
    with scenarios {
  with_tool(() => {
    before = earlier_result()
    main_host().edit_disk(disk => { disk.supports_swaps = false })
    faults = "error(FileControl.rename_new_in, 1, failed(other)), "
      + "error(FileControl.rename_new_in, 2, failed(other))"
    expect simulate(replay: faults, () => run_command("in {usual} --out new --replace"))
      == interrupted()
    expect run_command("in {usual} --out new").exit_code == 3 and result_in("new") == before
  })
}
