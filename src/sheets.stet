// The CSV files that make up a result: their names, their headers and the writing of them.
import file_trees { TreeWriter }
import ./findings { IndexedExport }
import ./incident_report { Outcome }
import ./incidents { Incident }
import ./report { Report }
import ./timeline { Period }

pub table Sheet  | is_about_incidents: Bool {
  series         | false
  periods        | false
  unprovable     | false
  incidents      | true
  incident_hosts | true
}

pub fn Sheet.file_name(self) -> Text { "{@name}.csv" }

pub fn Sheet.header(self, wanted: Report) -> Text {
  verdicts = "{wanted.percentile_columns()}old_verdict,new_verdict"
  judged = "dated,undated,restarts,slow_at_least,slow_at_most,{verdicts},reason"
  match self {
    :series => "period,le,in_bucket,count,count_at_least,count_at_most\n"
    :periods => "period,requests,undated,restarts,{verdicts}\n"
    :unprovable => "period,requests,slow_at_least,slow_at_most,reason\n"
    :incidents => "name,start,end,target,{judged}\n"
    :incident_hosts => "name,host,{judged}\n"
  }
}

// Adds a file that has the sheet's header, and then the rows for each item.
fn add_sheet<T>(
  edit tree: TreeWriter,
  sheet: Sheet,
  wanted: Report,
  items: [T],
  rows: fn(T) -> Text,
) {
  tree.add_file(sheet.file_name(), add => {
    add(sheet.header(wanted))
    for item in items { add(rows(item)) }
  })
}

pub fn add_periods(edit tree: TreeWriter, wanted: Report, periods: [Period]) {
  add_sheet(edit tree, :series, wanted, periods, period => wanted.series_rows(period))
  add_sheet(edit tree, :periods, wanted, periods, period => wanted.period_row(period))
  add_sheet(edit tree, :unprovable, wanted, periods, period => wanted.unprovable_row(period))
}

// The incidents that the user listed, and what's needed to judge them.
pub data Inquiry { listed: List<Incident>, indexed: IndexedExport }

// Returns each incident's outcome. incident_hosts.csv can be too long to hold in memory, so the
// incidents are judged as it's written.
pub fn add_incidents(edit tree: TreeWriter, wanted: Report, inquiry: Inquiry) -> List<Outcome> {
  var rows = List<Text>(), outcomes = List<Outcome>()
  add_sheet(edit tree, :incident_hosts, wanted, inquiry.listed, incident => {
    entry = incident_report.entry_for(incident, inquiry.indexed.examine(incident.window), wanted)
    rows.push(entry.row)
    outcomes.push(entry.outcome)
    entry.host_rows
  })

  add_sheet(edit tree, :incidents, wanted, rows, row => row)
  outcomes
}
