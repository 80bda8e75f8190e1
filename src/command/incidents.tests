// What --incidents says of each incident and its hosts, and which lists it refuses.
import server/scenarios { read_file, run_command, write_file }
import /src/main { carry, judge_incidents, refusal, sample, usual, with_tool }
import ./helpers/exports { export_of, on_the_day }
import ./helpers/saved { host_counts, saved_column, saved_lines, saved_rows }
import ./helpers/summaries { summary_of }

const incident_columns = "dated,undated,restarts,slow_at_least,slow_at_most,p99_low,p99_high,old_verdict,new_verdict,reason"

test "an incident is a breach in an hour that met the target, and its slow host comes first"
    with scenarios {
  with_tool(() => {
    steady = export_of([
      ("09:00:00", 0, 0),
      ("09:20:00", 2000, 2000),
      ("09:30:00", 3000, 3000),
      ("10:00:00", 6000, 6000),
    ])
    var input = steady.replace(",a,", ",web-1,")
    for (clock, fast, all) in [
      ("09:00", 0, 0),
      ("09:20", 2000, 2000),
      ("09:30", 2940, 3000),
      ("10:00", 5940, 6000),
    ] {
      input.add("@{clock},web-1,1,{all}\n")
      for (le, count) in [("0.3", fast), ("1", all), ("+Inf", all)] {
        input.add("@{clock},\"web,2\",{le},{count}\n")
      }
    }

    listed = "name,start,end\ndb failover,@09:20,@09:30\nwhole hour,@09:00,@10:00\n"
    expect judge_incidents(input, listed) == [
      "  db failover: breach, new buckets breach, slow 60 to 60, hosts in breach 1 of 2",
      "  whole hour: met, new buckets met, slow 60 to 60, hosts in breach 0 of 2",
    ]
    expect saved_lines("periods") == ["09h,12000,0,0,0,0.3,met,met"]
    expect read_file("new/incidents.csv") == on_the_day("""
      name,start,end,target,{incident_columns}
      db failover,@09:20,@09:30,p99=0.3,2000,0,0,60,60,0.3,1,breach,breach,
      whole hour,@09:00,@10:00,p99=0.3,12000,0,0,60,60,0,0.3,met,met,

      """)
    expect read_file("new/incident_hosts.csv") == """
      name,host,{incident_columns}
      db failover,"web,2",1000,0,0,60,60,0.3,1,breach,breach,
      db failover,web-1,1000,0,0,0,0,0,0.3,met,met,
      whole hour,"web,2",6000,0,0,60,60,0,0.3,met,met,
      whole hour,web-1,6000,0,0,0,0,0,0.3,met,met,

      """
  })
}

test "requests that cross an incident's edge are undated" with scenarios {
  with_tool(() => {
    input = export_of([
      ("09:00:00", 0, 0),
      ("09:10:00", 1000, 1000),
      ("09:20:00", 1950, 2000),
      ("09:30:00", 2945, 3000),
      ("09:40:00", 3945, 4000),
    ])
    listed = "name,start,end\nwide,@09:05,@09:25\nlate,@09:15,@09:30\nblip,@09:22,@09:28\n"
    expect judge_incidents(input, listed) == [
      "  wide: breach, new buckets breach, slow 50 to 55, hosts in breach 1 of 1",
      "  late: uncertain, new buckets uncertain, slow 5 to 55, hosts in breach 0 of 1",
      "  blip: uncertain, new buckets uncertain, slow 0 to 5, hosts in breach 0 of 1",
    ]
    expect saved_column("incidents", "reason") == ["", "scrape_gap", "scrape_gap"]
  })
}

test "each incident may have its own target" with scenarios {
  with_tool(() => {
    var input = "time,host,le,count\n"
    for (le, count) in [("0.2", 900), ("0.5", 980), ("1", 995), ("+Inf", 1000)] {
      input.add("@09:00,a,{le},0\n@09:30,a,{le},{count}\n")
    }

    listed = """
      Ticket, End ,START,Name,Target
      7,1741080600,2025-03-04T10:00:00+01:00,default,
      8,1741080600,1741078800,checkout,p99=0.5
      9,1741080600,1741078800,"loose, old",p90=0.2
      10,1741080600,1741078800,cut,p95=0.3
      """
    expect judge_incidents(input, listed) == [
      "  default: breach, new buckets breach, slow 20 to 100, hosts in breach 1 of 1",
      "  checkout: breach, new buckets uncertain, slow 20 to 20, hosts in breach 1 of 1",
      "  loose, old: met, new buckets uncertain, slow 100 to 100, hosts in breach 0 of 1",
      "  cut: uncertain, new buckets uncertain, slow 20 to 100, hosts in breach 0 of 1",
    ]
    expect saved_column("incidents", "target") == ["p99=0.3", "p99=0.5", "p90=0.2", "p95=0.3"]
    expect saved_column("incidents", "reason")
      == ["", "lost_in_new_buckets", "", "old_buckets_too_wide"]
    expect carry(on_the_day(input), "--incidents list --replace").starts_with(
      summary_of("1,000", periods: 1, breach: 1)
        + "Columns ignored in the list of incidents: Ticket\nIncidents:\n"
    )
  })
}

test "an incident passes over the damaged scrapes that it surrounds, and no others" with scenarios {
  with_tool(() => {
    whole = export_of([("09:00:00", 0, 0), ("09:40:00", 600, 600), ("10:20:00", 1100, 1200)])
    listed = "name,start,end\nacross the hour,@09:40,@10:20\nhalf a repair,@09:00,@09:20\n"
    expect judge_incidents("{whole}@09:20,a,+Inf,300\n@10:00,a,+Inf,900\n", listed) == [
      "  across the hour: breach, new buckets breach, slow 100 to 100, hosts in breach 1 of 1",
      "  half a repair: uncertain, new buckets uncertain, slow 0 to 300, hosts in breach 0 of 1",
    ]
  })
}

test "an incident has its restarts, and a baseline as far back as its age" with scenarios {
  with_tool(() => {
    input = """
      time,host,le,count,started
      @09:00,a,0.3,0,@08:00
      @09:00,a,+Inf,0,@08:00
      @09:10,a,0.3,1000,@08:00
      @09:10,a,+Inf,1000,@08:00
      @09:30,a,0.3,450,@09:22
      @09:30,a,+Inf,500,@09:22
      @10:00,a,0.3,1450,@09:22
      @10:00,a,+Inf,1500,@09:22
      @09:25,b,0.3,190,
      @09:25,b,+Inf,200,
      @10:00,b,0.3,190,
      @10:00,b,+Inf,200,
      """
    listed = "name,start,end\ndeploy,@09:20,@09:30\nbefore,@09:00,@09:10\n"
    expect judge_incidents(input, listed, "--baseline-age 5m") == [
      "  deploy: breach, new buckets breach, slow 50 to 60, hosts in breach 1 of 2",
      "  before: met, new buckets met, slow 0 to 0, hosts in breach 0 of 1",
    ]
    expect saved_rows("incidents")[0].pick(["dated", "undated", "restarts"]) == "500,200,1"
    expect host_counts() == ["deploy,a,500,0,1", "deploy,b,0,200,0", "before,a,1000,0,0"]
  })
}

test "silence doesn't read as met" with scenarios {
  with_tool(() => {
    input = export_of([("09:00:00", 0, 0), ("09:30:00", 100, 100), ("10:00:00", 100, 100)])
    listed = """
      name,start,end
      early,@08:59,@09:30
      overran,@09:00,@10:01
      silent,@09:30,@10:00
      all of it,@09:00,@10:00
      """
    expect judge_incidents(input, listed) == [
      "  early: no_data",
      "  overran: no_data",
      "  silent: no_data",
      "  all of it: met, new buckets met, slow 0 to 0, hosts in breach 0 of 1",
    ]
    expect saved_column("incidents", "reason")
      == ["outside_export", "outside_export", "no_requests", ""]
    expect saved_rows("incidents")[2].onward("dated") == ",,,,,,,no_data,no_data,no_requests"
    expect saved_column("incident_hosts", "name") == ["all of it"]
  })
}

test "hosts that tie go in byte order, and any name reads back as it was" with scenarios {
  with_tool(() => {
    var input = "time,host,le,count\n"
    for host in ["é", "b", "\"two\nlines\"", "=B", "\"a \"\"b\"\"\""] {
      input.add("0,{host},inf,0\n60,{host},inf,5000\n")
    }

    expect judge_incidents(input, "name,start,end,target\n\"\"\"x\"\", y\",0.25,60,99.50 = 3e-1")
      == ["  \"x\", y: uncertain, new buckets uncertain, slow 0 to 25000, hosts in breach 0 of 5"]
    row = saved_rows("incidents")[0]
    expect ["name", "start", "end", "target"].map(column => row.cell(column))
      == ["\"x\", y", "1970-01-01T00:00:00.25Z", "1970-01-01T00:01:00Z", "p99.5=0.3"]
    expect saved_column("incident_hosts", "host") == ["=B", "a \"b\"", "b", "two\nlines", "é"]
  })
}

test "a list with no incidents still adds the files and the heading" with scenarios {
  with_tool(() => {
    expect judge_incidents(sample, "name,start,end\n").is_empty()
    expect saved_rows("incidents").is_empty() and saved_rows("incident_hosts").is_empty()
  })
}

test "a list that's bad or can't be read exits with 2, and saves nothing" with scenarios {
  with_tool(() => {
    command = "in {usual} --out new --incidents list"
    expect run_command(command) == refusal(2, "\"list\": no such file or folder")
    (listed, message) = each(
      ("name,start\n", "the header has no column \"end\""),
      ("name,start,end\nfine,0,600\ninstant,1200,1200\n", "line 3: end has to be after start"),
      (
        "name,start,end\noutage,0,1\nother,1,2\noutage,2,3\n",
        "line 4: an earlier row has the same name",
      ),
    )
    write_file("list", listed)
    expect run_command(command) == refusal(2, "list: {message}")
    expect read_file("new/series.csv") is none
  })
}
