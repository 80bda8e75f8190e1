// A blank started doesn't hide a restart that the starts on either side of it show.
import server/scenarios
import /src/main { carry, judge_incidents, with_tool }
import ./helpers/exports { on_the_day }
import ./helpers/fleets { Release, Seconds, Served, view_header, whole_view }
import ./helpers/saved { host_counts, saved_lines, saved_rows }
import ./helpers/summaries { left_out_line, summary_of }

test "a blank start time doesn't hide a restart" with scenarios {
  with_tool(() => {
    summary = carry(on_the_day("""
      time,host,le,count,started
      @09:00,a,0.3,50,@08:00
      @09:00,a,+Inf,100,@08:00
      @09:30,a,0.3,950,
      @09:30,a,+Inf,1000,
      @10:00,a,0.3,1950,@09:10
      @10:00,a,+Inf,2000,@09:10
      """))
    expect summary
      == summary_of("2,000", periods: 1, restarts: "1 restart", breach: 1) + left_out_line(100)
    expect saved_lines("periods") == ["09h,2000,0,1,0.3,+Inf,breach,breach"]
  })
}

// Host a restarts between its two blanks, b's start only wobbles, and c's counts show its restart.
test "a blank gets a new start only if it's later, and no step shows the restart" with scenarios {
  with_tool(() => {
    input = on_the_day("""
      time,host,le,count,started
      @09:00,a,0.3,50,@08:00
      @09:00,a,+Inf,100,@08:00
      @09:05,a,0.3,150,
      @09:05,a,+Inf,200,
      @09:30,a,0.3,950,
      @09:30,a,+Inf,1000,
      @10:00,a,0.3,1950,@09:10
      @10:00,a,+Inf,2000,@09:10
      @09:00,b,0.3,100,@08:00
      @09:00,b,+Inf,100,@08:00
      @09:30,b,0.3,200,
      @09:30,b,+Inf,200,
      @10:00,b,0.3,300,2025-03-04T08:00:01Z
      @10:00,b,+Inf,300,2025-03-04T08:00:01Z
      @09:00,c,0.3,5000,@08:00
      @09:00,c,+Inf,5000,@08:00
      @09:30,c,0.3,6000,
      @09:30,c,+Inf,6000,
      @10:00,c,0.3,100,@09:25
      @10:00,c,+Inf,100,@09:25
      """)
    summary = summary_of("3,400", periods: 1, restarts: "2 restarts", breach: 1)
    expect carry(input) == summary.replace("1 host", "3 hosts") + left_out_line(5200)

    listed = "name,start,end\nhour,@09:00,@10:00\nmiddle,@09:05,@09:30\n"
    _ = judge_incidents(input, listed, "--replace")
    expect host_counts() == [
      "hour,a,2100,0,1",
      "hour,b,200,0,0",
      "hour,c,1100,0,1",
      "middle,a,1000,0,1",
      "middle,b,0,100,0",
      "middle,c,0,1100,0",
    ]
  })
}

// README.md warns of this. The start of 09:20 shows that the host restarted again after 09:10.
test "a second restart among blanks is missed if a step shows the first" with scenarios {
  with_tool(() => {
    summary = carry(on_the_day("""
      time,host,le,count,started
      @09:00,a,0.3,5000,@08:00
      @09:00,a,+Inf,5000,@08:00
      @09:10,a,0.3,50,
      @09:10,a,+Inf,100,
      @09:30,a,0.3,950,
      @09:30,a,+Inf,1000,
      @10:00,a,0.3,1950,@09:20
      @10:00,a,+Inf,2000,@09:20
      """))
    expect summary
      == summary_of("2,000", periods: 1, restarts: "1 restart", breach: 1) + left_out_line(5000)
  })
}

test "a per-bucket row may come or go at a restart that a blank start time hid" with scenarios {
  with_tool(() => {
    (old_row, new_row) =
      each(("", "@09:30,a,1,0,\n@10:00,a,1,0,@09:10"), ("@09:00,a,1,900,@08:00", ""))
    input = on_the_day("""
      time,host,le,count,started
      @09:00,a,0.3,50,@08:00
      @09:00,a,+Inf,50,@08:00
      {old_row}
      @09:30,a,0.3,950,
      @09:30,a,+Inf,50,
      @10:00,a,0.3,1950,@09:10
      @10:00,a,+Inf,50,@09:10
      {new_row}
      """)
    expect carry(input, "--per-bucket")
      .starts_with(summary_of("2,000", periods: 1, restarts: "1 restart", breach: 1))
  })
}

// A host is scraped every 100 seconds, and may have restarted `after` the scrape before.
type Delay = Int where 0 <= it <= 99
data Relaunch { after: Delay, release: Release }
data Visit { relaunch: Relaunch?, is_blank: Bool, served: Served }
type Visits = List<Visit> where 1 <= it.size <= 8

test "every request and restart is counted if each process gives its start time even once" (
  visits: Visits,
  per_bucket: Bool,
) with scenarios {
  var release = 0, started = 0, has_given = true, seen = List<Seconds>()
  var input = view_header + whole_view(release, seen).rows("3600,a,{started}", per_bucket)
  for at, visit in visits {
    previous = 3600 + 100 * at
    if visit.relaunch is some(relaunch) {
      (release, started, has_given) = (relaunch.release, previous + relaunch.after, false)
      seen.clear()
    }

    is_last_chance =
      not has_given and (at + 1 == visits.size or visits[at + 1].relaunch is not none)
    cell = if visit.is_blank and not is_last_chance { "" } else { "{started}" }
    if not cell.is_empty() { has_given = true }
    seen.extend(visit.served)
    input.add(whole_view(release, seen).rows("{previous + 100},a,{cell}", per_bucket))
  }

  with_tool(() => {
    _ = carry(input, if per_bucket { "--per-bucket" } else { "" })
    [period] = saved_rows("periods") else panic("the scrapes are all in one hour")
    expect period.number("requests") == visits.sum(visit => visit.served.size)
    expect period.number("restarts") == visits.count(visit => visit.relaunch is not none)
  })
}
