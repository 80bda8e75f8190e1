// A new folder is saved whole or not at all, and never over the user's files.
import server/scenarios {
  check_all_or_nothing, check_concurrent, read_file, run_command, write_file,
}
import /src/main { sample, usual, with_tool }

test "nothing that's there is overwritten" with scenarios {
  with_tool(() => {
    write_file("kept/series.csv", "mine")
    expect run_command("in {usual} --out {each("kept", "in")}{each("", " --replace")}").exit_code
      == 3
    expect read_file("kept/series.csv") == "mine" and read_file("in") == sample
  })
}

test "whatever fails, the folder is whole or isn't there" with scenarios {
  with_tool(() => check_all_or_nothing("in {usual} --out new"))
}

test "whatever fails, a folder with incidents is whole or isn't there" with scenarios {
  with_tool(() => {
    write_file("list", "name,start,end\na,0,60\n")
    check_all_or_nothing("in {usual} --out new --incidents list")
  })
}

test "two runs at once don't mix their files" with scenarios {
  with_tool(
    () => check_concurrent("in {usual} --out new", "in {usual} --period 2h --out new", busy: [
      "busy",
    ])
  )
}
