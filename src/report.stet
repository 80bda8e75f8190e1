// A period's rows in the three files about periods, and the summary. No cell holds text from the
// export, so none needs quotes.
import printf
import time
import ./history { History }
import ./latency { unbounded }
import ./percentile
import ./series { Layout }
import ./timeline { Period }
import ./verdict { Percent, Target }

// What the user asked for.
pub data Report { layout: Layout, target: Target, percents: List<Percent> }

pub fn name_of(percent: Percent) -> Text { "p{percent.text().without_trailing_zeros()}" }

fn start_cell(period: Period) -> Text { "{time.Timestamp.of(period.start)}" }

pub fn Report.series_rows(self, period: Period) -> Text {
  if not period.is_scraped { return "" }
  start = start_cell(period)
  var rows = ""
  for new in series.redistribute(period.requests, @layout) {
    boundary = latency.format(new.up_to)
    rows.add("{start},{boundary},{new.in_bucket},{new.count},{new.at_least},{new.at_most}\n")
  }

  rows
}

pub fn Report.period_row(self, period: Period) -> Text {
  start = start_cell(period)
  counts = "{period.requests.total()},{period.evidence.undated.total()},{period.restarts}"
  judgment = history.judge(period, @target, @layout)
  "{start},{counts},{@percentile_cells(period)}{judgment.by_old.name},{judgment.by_new.name}\n"
}

pub fn Report.percentile_columns(self) -> Text {
  @percents.map(percent => "{name_of(percent)}_low,{name_of(percent)}_high,").join("")
}

pub fn Report.percentile_cells(self, period: Period) -> Text {
  if period.evidence.is_empty() { return ",,".repeat(@percents.size) }
  outline = percentile.Outline.new(period.evidence)
  @percents.map(percent => bound_cells(outline.bounds(percent))).join("")
}

fn bound_cells(bounds: percentile.Bounds) -> Text {
  "{latency.format(bounds.above else 0)},{latency.format(bounds.up_to else unbounded)},"
}

pub fn Report.unprovable_row(self, period: Period) -> Text {
  doubt = history.judge(period, @target, @layout).doubt else return ""
  slow = period.evidence.count_slow(@target.limit)
  "{start_cell(period)},{period.requests.total()},{slow.at_least},{slow.at_most},{doubt.name}\n"
}

fn tally(count: Int, label: Str) -> Text { "{count.with_commas().pad_start(9)} {label}\n" }

// Says where the verdicts allow for the requests that were left out.
fn baseline_allowance(past: History) -> Text {
  if past.dating.baseline_age is not none {
    return "The verdicts allow for those only as far back as --baseline-age.\n"
  }

  exposed = past.periods.count(period => period.start < past.baseline_end)
  if exposed == 0 { return "" }
  early = exposed.with_noun("period", "periods")
  end = time.Timestamp.of(past.baseline_end)
  "The verdicts allow for those, as undated, in {early} that began before {end}.\n"
}

// The summary's line about a kind of file's unused columns, if it has any. A name can't break the
// line, or send a command to the terminal.
pub fn ignored_line(place: Str, names: [Text]) -> Text {
  if names.is_empty() { return "" }
  listed = Set.of(names).keys().sorted().join(", ")
  "Columns ignored in {place}: {printf.replace_control_chars(listed)}\n"
}

pub fn Report.summary(self, past: History) -> Text {
  judgments = past.periods.map(period => history.judge(period, @target, @layout))
  requests = past.request_count.with_noun("request", "requests")
  hosts = past.host_count.with_noun("host", "hosts")
  periods = past.periods.size.with_noun("period", "periods")
  restarts = past.periods.sum(period => period.restarts).with_noun("restart", "restarts")
  var text = "Carried {requests} from {hosts} into {periods}, across {restarts}.\n"
  text.add(
    "Periods by the target, {name_of(@target.percent)} <= {latency.format(@target.limit)}:\n"
  )
  text.add(tally(judgments.count(judgment => judgment.by_old is :met), "met"))
  still_proved = judgments.count(judgment => judgment.by_new is :breach)
  text.add(tally(still_proved, "breach, which the new buckets still prove"))
  for doubt in history.Doubt.all {
    text.add(tally(judgments.count(judgment => judgment.doubt == doubt), doubt.label))
  }

  if past.baseline_count > 0 {
    text.add("Requests left out, from before each host's first scrape: {past.baseline_count}\n")
    text.add(baseline_allowance(past))
  }

  if past.partial_spans > 0 {
    text.add(
      "Scrapes that gained or lost a boundary with no sign of a restart: {past.partial_spans}\n"
    )
  }

  text
}
