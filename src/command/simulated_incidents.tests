// Checks drawn incidents against a simulated fleet, whose every request is known.
import server/scenarios { read_file, run_command, write_file }
import /src/main { with_tool }
import ./helpers/fleets { DriftingFleet, Played, Seconds }
import ./helpers/saved { Row, rows_of, saved_period, saved_rows }
import ./helpers/truth { expect_slow_counts, expect_true_of, is_unprovable }

// In seconds from a drifting fleet's first edge.
type Early = Int where -1 <= it <= 30
type Brief = Int where 1 <= it <= 20
data Trouble { start: Early, length: Brief, limit: Seconds }
type Troubles = List<Trouble> where 1 <= it.size <= 6

// Runs the command on a drifting fleet. Each incident is named by its place in `troubles`.
fn run_drifting(fleet: DriftingFleet, out: Str, troubles: [Trouble]?, from: Int = 0) {
  var command = "{fleet.arguments(limit: 3)} --out {out}"
  if troubles is some(all) {
    var listed = "name,start,end,target\n"
    for at in from..all.size {
      start = fleets.first_edge + all[at].start
      listed.add("{at},{start},{start + all[at].length},p75={all[at].limit}\n")
    }

    write_file("list", listed)
    command.add(" --incidents list")
  }

  expect run_command(command, input: fleets.play(fleet).input).exit_code == 0
}

// The row is about one host, or else about all of them.
fn expect_judged(row: Row, trouble: Trouble, played: Played, host: Str?) {
  start = fleets.first_edge + trouble.start
  end = start + trouble.length
  counted = played.served.filter(call => (host else call.host) == call.host)
  baselines = played.left_out.filter(call => (host else call.host) == call.host)
  expect row.number("dated") == counted.count(call => start <= call.from and call.scraped <= end)
  expect row.number("dated") + row.number("undated")
    == (counted + baselines).count(call => call.from < end and start < call.scraped)

  served = (counted + baselines).filter(call => start < call.second <= end)
  times = served.map(call => call.took)
  expect_slow_counts(row, times, trouble.limit)
  expect_true_of(row, times, trouble.limit)
  expect row.cell("reason").is_empty() != is_unprovable(row)
}

test "whenever the hosts were scraped, what's said of an incident and its hosts is true" (
  fleet: DriftingFleet,
  troubles: Troubles,
) with scenarios {
  played = fleets.play(fleet)
  scraped = rows_of(played.input).map(row => row.number("time"))
  with_tool(() => {
    run_drifting(fleet, "new", troubles)
    rows = saved_rows("incidents")
    for at, trouble in troubles {
      start = fleets.first_edge + trouble.start
      end = start + trouble.length
      row = rows[at]
      hosts = saved_rows("incident_hosts").filter(own => own.cell("name") == "{at}")
      calls =
        (played.served + played.left_out).filter(call => call.from < end and start < call.scraped)
      is_outside = scraped.all(second => start < second) or scraped.all(second => second < end)
      if is_outside or calls.is_empty() {
        reason = if is_outside { "outside_export" } else { "no_requests" }
        expect row.onward("dated") == ",,,,,,,no_data,no_data,{reason}" and hosts.is_empty()
        continue
      }

      expect_judged(row, trouble, played, none)
      expect row.number("restarts") == played.restarts.count(second => start < second <= end)
      expect Set.of(hosts.map(own => own.cell("host"))) == Set.of(calls.map(call => call.host))
      expect hosts.map(own => (-own.number("slow_at_least"), own.cell("host"))).is_sorted()
      for own in hosts { expect_judged(own, trouble, played, own.cell("host")) }
      for column in ["dated", "undated", "slow_at_least", "slow_at_most"] {
        expect hosts.sum(own => own.number(column)) == row.number(column)
      }
    }
  })
}

test "an incident with a period's edges and target has its verdicts, bounds and reason" (
  fleet: DriftingFleet,
) with scenarios {
  with_tool(() => {
    run_drifting(fleet, "new", List.filled_by(8, at => Trouble {
      start: 4 * at,
      length: 4,
      limit: 3,
    }))

    judged = ["undated", "restarts", "p75_low", "p75_high", "old_verdict", "new_verdict"]
    slow = ["slow_at_least", "slow_at_most"]
    for row in saved_rows("incidents").filter(row => row.cell("old_verdict") != "no_data") {
      period = saved_period("periods", row.cell("start")) else panic("it has requests")
      expect row.pick(judged) == period.onward("undated")
      doubt = saved_period("unprovable", row.cell("start"))
      expect row.cell("reason") == (doubt.map(own => own.cell("reason")) else "")
      if doubt is some(own) { expect row.pick(slow) == own.pick(slow) }
    }
  })
}

test "incidents never change the three old files, or each other's rows" (
  fleet: DriftingFleet,
  troubles: Troubles,
) with scenarios {
  with_tool(() => {
    last = troubles.size - 1
    run_drifting(fleet, "new", troubles)
    run_drifting(fleet, "alone", troubles, from: last)
    run_drifting(fleet, "plain", none)
    for name in ["series", "periods", "unprovable"] {
      expect read_file("new/{name}.csv") == read_file("plain/{name}.csv")
    }

    for name in ["incidents", "incident_hosts"] {
      expect read_file("plain/{name}.csv") is none
      expect saved_rows(name).filter(row => row.cell("name") == "{last}")
        == saved_rows(name, "alone")
    }
  })
}
