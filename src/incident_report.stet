// An incident's rows in the two files about incidents, and its outcome.
import csv
import time
import ./findings { Finding }
import ./history { Judgment }
import ./incidents { Incident }
import ./latency
import ./report { Report }
import ./timeline { Period }
import ./verdict { SlowCount, Target }

// What's said of an incident or of one of its hosts. `cells` are the columns from `dated` on.
data Judged { judgment: Judgment, slow: SlowCount, cells: Text }

fn judge(period: Period, target: Target, wanted: Report) -> Judged {
  judgment = history.judge(period, target, wanted.layout)
  slow = period.evidence.count_slow(target.limit)
  counts = "{period.evidence.dated.total()},{period.evidence.undated.total()},{period.restarts}"
  verdicts = "{judgment.by_old.name},{judgment.by_new.name},{judgment.doubt?.name else ""}"
  cells = "{counts},{slow.at_least},{slow.at_most},{wanted.percentile_cells(period)}{verdicts}"
  Judged { judgment, slow, cells }
}

// Quotes the name if CSV needs that, and puts a comma after it.
fn name_cell(name: Str) -> Text {
  var row = ""
  csv.add_exact_row(edit row, [name, ""], ',', :lf)
  row.trim_suffix("\n")
}

// The columns before `dated`.
fn listed_cells(incident: Incident) -> Text {
  (start, end) = (time.Timestamp.of(incident.window.start), time.Timestamp.of(incident.window.end))
  target = "{report.name_of(incident.target.percent)}={latency.format(incident.target.limit)}"
  "{name_cell(incident.name)}{start},{end},{target}"
}

// What the summary says of an incident. It has no `ruling` if it's `no_data`.
pub data Outcome { name: Text, ruling: Ruling? = none }
pub data Ruling { judgment: Judgment, slow: SlowCount, hosts_in_breach: Int, host_count: Int }

// One incident's part of each file, and of the summary.
pub data Entry { row: Text, host_rows: Text = "", outcome: Outcome }

pub fn entry_for(incident: Incident, finding: Finding, wanted: Report) -> Entry {
  listed = listed_cells(incident)
  match finding {
    :no_data(silence) => {
      blanks = ",".repeat(5 + 2 * wanted.percents.size)
      outcome = Outcome { name: incident.name }
      Entry { row: "{listed},{blanks}no_data,no_data,{silence.name}\n", outcome }
    }
    :found(whole, parts) => {
      var hosts = parts.map(part => (part.host, judge(part.period, incident.target, wanted)))
      hosts.sort_by(((host, own)) => (-own.slow.at_least, host[..]))
      name = name_cell(incident.name)
      host_rows = hosts.map(((host, own)) => "{name}{name_cell(host)}{own.cells}\n").join("")
      hosts_in_breach = hosts.count(((_, own)) => own.judgment.by_old is :breach)
      Judged { judgment, slow, cells } = judge(whole, incident.target, wanted)
      ruling = Ruling { judgment, slow, hosts_in_breach, host_count: hosts.size }
      outcome = Outcome { name: incident.name, ruling }
      Entry { row: "{listed},{cells}\n", host_rows, outcome }
    }
  }
}
