// The summary that a run prints once its result has been saved.
import printf
import time
import ./history { History }
import ./incident_report { Outcome, Ruling }
import ./latency
import ./report { Report }

// The names of the unused columns in each kind of file.
pub data Ignored { in_export: List<Text>, in_list: List<Text> }

// `outcomes` is none if there's no list of incidents.
pub fn text(wanted: Report, past: History, ignored: Ignored, outcomes: List<Outcome>?) -> Text {
  totals_line(past)
    + verdict_lines(wanted, past)
    + baseline_lines(past)
    + boundary_line(past)
    + ignored_line("the export", ignored.in_export)
    + ignored_line("the list of incidents", ignored.in_list)
    + incident_lines(outcomes)
}

fn totals_line(past: History) -> Text {
  requests = past.request_count.with_noun("request", "requests")
  hosts = past.host_count.with_noun("host", "hosts")
  periods = past.periods.size.with_noun("period", "periods")
  restarts = past.periods.sum(period => period.restarts).with_noun("restart", "restarts")
  "Carried {requests} from {hosts} into {periods}, across {restarts}.\n"
}

fn tally(count: Int, label: Str) -> Text { "{count.with_commas().pad_start(9)} {label}\n" }

fn verdict_lines(wanted: Report, past: History) -> Text {
  target = wanted.target
  judgments = past.periods.map(period => history.judge(period, target, wanted.layout))
  var lines =
    "Periods by the target, {report.name_of(target.percent)} <= {latency.format(target.limit)}:\n"
  lines.add(tally(judgments.count(judgment => judgment.by_old is :met), "met"))
  still_proved = judgments.count(judgment => judgment.by_new is :breach)
  lines.add(tally(still_proved, "breach, which the new buckets still prove"))
  for doubt in history.Doubt.all {
    lines.add(tally(judgments.count(judgment => judgment.doubt == doubt), doubt.label))
  }

  lines
}

fn baseline_lines(past: History) -> Text {
  if past.baseline_count == 0 { return "" }
  "Requests left out, from before each host's first scrape: {past.baseline_count}\n"
    + baseline_allowance(past)
}

// Says where the verdicts allow for the requests that were left out.
fn baseline_allowance(past: History) -> Text {
  if past.dating.baseline_age is not none {
    return "The verdicts allow for those only as far back as --baseline-age.\n"
  }

  exposed = past.periods.count(period => period.start < past.baseline_end)
  if exposed == 0 { return "" }
  early = exposed.with_noun("period", "periods")
  end = time.Timestamp.of(past.baseline_end)
  "The verdicts allow for those, as undated, in {early} that began before {end}.\n"
}

fn boundary_line(past: History) -> Text {
  if past.boundary_changes == 0 { return "" }
  "Scrapes that gained or lost a boundary with no sign of a restart: {past.boundary_changes}\n"
}

// The line about a kind of file's unused columns, if it has any. A name can't break the line, or
// send a command to the terminal.
fn ignored_line(place: Str, names: [Text]) -> Text {
  if names.is_empty() { return "" }
  listed = Set.of(names).keys().sorted().join(", ")
  "Columns ignored in {place}: {printf.replace_control_chars(listed)}\n"
}

fn incident_lines(outcomes: List<Outcome>?) -> Text {
  listed = outcomes else return ""
  "Incidents:\n" + listed.map(outcome => "  {outcome.name}: {describe(outcome.ruling)}\n").join("")
}

fn describe(ruling: Ruling?) -> Text {
  Ruling { judgment, slow, hosts_in_breach, host_count } = ruling else return "no_data"
  "{judgment.by_old.name}, new buckets {judgment.by_new.name}, "
    + "slow {slow.at_least} to {slow.at_most}, hosts in breach {hosts_in_breach} of {host_count}"
}
