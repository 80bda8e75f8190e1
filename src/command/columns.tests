// Columns that aren't used are named in the summary, and change nothing else.
import server/scenarios { CommandResult, run_command, write_file }
import /src/main { carry, usual, with_tool }
import ./helpers/exports { on_the_day }
import ./helpers/saved { result_in }
import ./helpers/summaries { left_out_line, summary_of }

test "the summary names the columns that were ignored, which may share a name" with scenarios {
  with_tool(() => {
    write_file("one.csv", on_the_day("""
      time,host,le,count, start_time ,note,note
      @09:00,a,0.3,50,@08:00,x,y
      @09:00,a,+Inf,100,@08:00,x,y
      """))
    write_file("two.csv", on_the_day("""
      ,Zone,time,host,le,count,start_time
      1,eu,@10:00,a,0.3,1950,@09:10
      2,eu,@10:00,a,+Inf,2000,@09:10
      """))
    write_file(
      "list.csv",
      on_the_day("name,start,end,slo,link,link\ndeploy,@09:00,@10:00,p99.9=0.3,x,y"),
    )
    command = "one.csv two.csv --buckets 0.3,1 --target p99=0.3"
    summary = summary_of("1,900", periods: 1, met: 1)
      + left_out_line(100)
      + "Columns ignored in the export: Zone, note, start_time\n"
    expect run_command("{command} --out plain") == CommandResult { stdout: summary }
    expect run_command("{command} --out new --incidents list.csv") == CommandResult {
      stdout: """
        {summary}Columns ignored in the list of incidents: link, slo
        Incidents:
          deploy: met, new buckets met, slow 0 to 0, hosts in breach 0 of 1

        """,
    }
  })
}

test "a column's name can't add a line to the summary" with scenarios {
  with_tool(() => {
    summary = carry("time,host,le,count,\"a\nIncidents:\"\n0,a,inf,0,x")
    expect summary.lines().last() == "Columns ignored in the export: a\u{fffd}Incidents:"
  })
}

// In byte order. Neither kind of file uses any of them.
const spare_names: List<Text> = ["Note", "Zone", "note", "start time", "start_time", "é"]

// A column that isn't used, and may have no name. It goes in at `place`, counted round the header.
type SpareName = Int where 0 <= it <= 5
data Spare { name: SpareName?, is_padded: Bool, place: u8 }
type Spares = List<Spare> where it.size <= 4

// Adds the columns to a header and any rows.
fn with_spares(lines: [Str], spares: [Spare]) -> Text {
  var rows = lines.map(line => line.split(',').map(cell => Text(cell)))
  for spare in spares {
    name = spare.name.map(at => spare_names[at]) else ""
    heading = if spare.is_padded { " {name}\u{a0}" } else { name }
    for at, edit row in rows {
      row.insert(Int(spare.place) % (row.size + 1), if at == 0 { heading } else { "x" })
    }
  }

  rows.map(row => row.join(",")).join("\n")
}

fn ignored_line(place: Str, spares: [Spare]) -> Text {
  names = spare_names.filter(name => spares.any(spare => spare.name == spare_names.find(name)))
  if names.is_empty() { "" } else { "Columns ignored in {place}: {names.join(", ")}\n" }
}

// Returns the summary from the end of its tallies.
fn run_with_spares(spares: [List<Spare>], out: Str) -> Text {
  write_file("1", with_spares(["time,host,le,count", "0,a,inf,5"], spares[0]))
  write_file("2", with_spares(["time,host,le,count, Started", "60,a,inf,7,30"], spares[1]))
  write_file("3", with_spares(["time,host,le,count"], spares[2]))
  write_file("list", with_spares(["name,start,end,Target", "all,0,60,p50=1"], spares[3]))
  ran = run_command("1 2 3 {usual} --incidents list --out {out}")
  expect ran.exit_code == 0
  ran.stdout.lines()[7..].join("\n")
}

test "every named column is used or is in the summary, and the others change nothing else" (
  spares: [Spares; 4],
) with scenarios {
  with_tool(() => {
    _ = run_with_spares(List.filled(4, List<Spare>()), "plain")
    lines = run_with_spares(spares.map(own => copy own[..]), "new")
    expect lines
      == left_out_line(5)
        + ignored_line("the export", spares[0] + spares[1] + spares[2])
        + ignored_line("the list of incidents", spares[3])
        + "Incidents:\n  all: uncertain, new buckets uncertain, slow 0 to 7, hosts in breach 0 of 1"
    expect result_in("new") == result_in("plain")
  })
}
