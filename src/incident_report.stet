// The two CSV files about incidents, and their part of the summary.
import csv
import time
import ./findings { Finding, Fleet }
import ./history { Judgment }
import ./incidents { Incident }
import ./latency
import ./report { Report }
import ./timeline { Period }
import ./verdict { SlowCount, Target }

// What's said of an incident or of one of its hosts. `cells` are the columns from `dated` on.
data Judged { judgment: Judgment, slow: SlowCount, cells: Text }

fn judged_columns(wanted: Report) -> Text {
  "dated,undated,restarts,slow_at_least,slow_at_most,{wanted.percentile_columns()}"
    + "old_verdict,new_verdict,reason"
}

pub type Sheet = incidents | incident_hosts

pub fn header(wanted: Report, sheet: Sheet) -> Text {
  match sheet {
    :incidents => "name,start,end,target,{judged_columns(wanted)}\n"
    :incident_hosts => "name,host,{judged_columns(wanted)}\n"
  }
}

fn judge(period: Period, target: Target, wanted: Report) -> Judged {
  judgment = history.judge(period, target, wanted.layout)
  slow = period.evidence.count_slow(target.limit)
  counts = "{period.evidence.dated.total()},{period.evidence.undated.total()},{period.restarts}"
  verdicts = "{judgment.by_old.name},{judgment.by_new.name},{judgment.doubt?.name else ""}"
  cells = "{counts},{slow.at_least},{slow.at_most},{wanted.percentile_cells(period)}{verdicts}"
  Judged { judgment, slow, cells }
}

// Quotes the name if CSV needs that, and puts a comma after it.
fn name_cell(name: Str) -> Text {
  var row = ""
  csv.add_exact_row(edit row, [name, ""], ',', :lf)
  row.trim_suffix("\n")
}

// One incident's part of each file, and of the summary.
data Entry { cells: Text, host_rows: Text = "", outcome: Text }

fn entry_for(incident: Incident, finding: Finding, wanted: Report) -> Entry {
  match finding {
    :no_data(silence) => {
      blanks = ",".repeat(5 + 2 * wanted.percents.size)
      Entry { cells: "{blanks}no_data,no_data,{silence.name}", outcome: "no_data" }
    }
    :found(whole, parts) => {
      var hosts = parts.map(part => (part.host, judge(part.period, incident.target, wanted)))
      hosts.sort_by(((host, own)) => (-own.slow.at_least, host[..]))
      name = name_cell(incident.name)
      host_rows = hosts.map(((host, own)) => "{name}{name_cell(host)}{own.cells}\n").join("")
      in_breach = hosts.count(((_, own)) => own.judgment.by_old is :breach)
      Judged { judgment, slow, cells } = judge(whole, incident.target, wanted)
      outcome = "{judgment.by_old.name}, new buckets {judgment.by_new.name}, "
        + "slow {slow.at_least} to {slow.at_most}, hosts in breach {in_breach} of {hosts.size}"
      Entry { cells, host_rows, outcome }
    }
  }
}

// The columns before `dated`.
fn listed_cells(incident: Incident) -> Text {
  (start, end) = (time.Timestamp.of(incident.window.start), time.Timestamp.of(incident.window.end))
  target = "{report.name_of(incident.target.percent)}={latency.format(incident.target.limit)}"
  "{name_cell(incident.name)}{start},{end},{target}"
}

// The text of incidents.csv, and the lines that end the summary.
pub data Overview { sheet: Text, summary: Text }

// incident_hosts.csv can be very long, so it's passed to `add_host_rows` an incident at a time.
pub fn write<E>(
  listed: [Incident],
  fleet: Fleet,
  wanted: Report,
  add_host_rows: fn(Str) fails E,
) -> Overview {
  var sheet = header(wanted, :incidents), summary = "Incidents:\n"
  add_host_rows(header(wanted, :incident_hosts))
  for incident in listed {
    entry = entry_for(incident, fleet.examine(incident.window), wanted)
    sheet.add("{listed_cells(incident)},{entry.cells}\n")
    add_host_rows(entry.host_rows)
    summary.add("  {incident.name}: {entry.outcome}\n")
  }

  Overview { sheet, summary }
}
