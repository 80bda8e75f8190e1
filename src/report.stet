// A period's rows in the three files about periods. No cell holds text from the export, so none
// needs quotes.
import time
import ./history
import ./latency { unbounded }
import ./percentile
import ./series { Layout }
import ./timeline { Period }
import ./verdict { Percent, Target }

// What the user asked for.
pub data Report { layout: Layout, target: Target, percents: List<Percent> }

pub fn name_of(percent: Percent) -> Text { "p{percent.text().without_trailing_zeros()}" }

fn start_cell(period: Period) -> Text { "{time.Timestamp.of(period.start)}" }

pub fn Report.series_rows(self, period: Period) -> Text {
  if not period.is_scraped { return "" }
  start = start_cell(period)
  var rows = ""
  for new in series.redistribute(period.requests, @layout) {
    boundary = latency.format(new.up_to)
    rows.add("{start},{boundary},{new.in_bucket},{new.count},{new.at_least},{new.at_most}\n")
  }

  rows
}

pub fn Report.period_row(self, period: Period) -> Text {
  start = start_cell(period)
  counts = "{period.requests.total()},{period.evidence.undated.total()},{period.restarts}"
  judgment = history.judge(period, @target, @layout)
  "{start},{counts},{@percentile_cells(period)}{judgment.by_old.name},{judgment.by_new.name}\n"
}

pub fn Report.percentile_columns(self) -> Text {
  @percents.map(percent => "{name_of(percent)}_low,{name_of(percent)}_high,").join("")
}

pub fn Report.percentile_cells(self, period: Period) -> Text {
  if period.evidence.is_empty() { return ",,".repeat(@percents.size) }
  outline = percentile.Outline.new(period.evidence)
  @percents.map(percent => bound_cells(outline.bounds(percent))).join("")
}

fn bound_cells(bounds: percentile.Bounds) -> Text {
  "{latency.format(bounds.above else 0)},{latency.format(bounds.up_to else unbounded)},"
}

pub fn Report.unprovable_row(self, period: Period) -> Text {
  doubt = history.judge(period, @target, @layout).doubt else return ""
  slow = period.evidence.count_slow(@target.limit)
  "{start_cell(period)},{period.requests.total()},{slow.at_least},{slow.at_most},{doubt.name}\n"
}
