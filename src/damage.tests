// A host whose scrapes lose any of their rows, and a slow model of what should be made of them.
import time
import ./counters { Reading, Scrape }
import ./csv_file
import ./export { Export, Host }
import ./findings { IndexedExport }
import ./history { History }
import ./latency { unbounded }
import ./timeline { Period, Window }

const period_seconds = 8

type Wait = Int where 1 <= it <= 3
type Few = Int where 0 <= it <= 2
type Luck = Int where 0 <= it <= 15

// `served` has a count for each of the three buckets. With some luck, the counters are first reset,
// or `started` is left blank or moves to a few seconds ago.
data Step { wait: Wait, has_low: Bool, has_high: Bool, served: [Few; 3], luck: Luck }
type Steps = List<Step> where 3 <= it.size <= 10

fn scrapes_of(steps: [Step], has_started: Bool) -> List<Scrape> {
  var scrapes = List<Scrape>(), now = 6, started = 0, counts = [0, 0, 0]
  for step in steps {
    now += step.wait
    if step.luck is 5 | 6 { counts = [0, 0, 0] }
    if step.luck is 6 | 7 { started = now - 3 }
    for at in 0..3 { counts[at] += step.served[at] }
    var readings = List<Reading>()
    if step.has_low { readings.push(Reading { up_to: 10, count: counts[0] }) }
    if step.has_high {
      readings.push(Reading { up_to: 20, count: counts[0] + counts[1] })
    }

    readings.push(Reading { up_to: unbounded, count: counts.sum() })
    is_given = has_started and step.luck is not 3 | 4
    scrapes.push(Scrape {
      time: Moment.from_seconds(now),
      started: if is_given { Moment.from_seconds(started) } else { none },
      readings,
    })
  }

  scrapes
}

fn boundaries(scrape: Scrape) -> List<Int> { scrape.readings.map(reading => Int(reading.up_to)) }

fn lacks_some(scrape: Scrape, other: Scrape) -> Bool {
  boundaries(other).any(up_to => not boundaries(scrape).has(up_to))
}

// What the count gained at each boundary that both scrapes have.
fn gains(before: Scrape, after: Scrape) -> List<(Int, Int)> {
  after.readings.filter_map(
    now => before.readings
      .first_where(earlier => earlier.up_to == now.up_to)
      .map(earlier => (Int(now.up_to), now.count - earlier.count))
  )
}

fn has_fewer(before: Scrape, after: Scrape) -> Bool {
  not ([0] + gains(before, after).map(gain => gain.1)).is_sorted()
}

fn shows_restart(before: Scrape, after: Scrape, fullest: Scrape) -> Bool {
  if has_fewer(before, after) { return true }
  started = after.started else return lacks_some(after, fullest) and lacks_some(fullest, after)
  is_new_start(before, started)
}

fn is_new_start(before: Scrape, started: Moment) -> Bool {
  before.started != started
    and (started >= before.time
      or (before.started is some(earlier) and before.time - started < started - earlier))
}

// `fullest` is the scrape that a later one's boundaries are compared with.
data Seen { scrape: Scrape, is_restart: Bool, fullest: Scrape }

fn look_at(scrapes: [Scrape]) -> List<Seen> {
  var seen: List<Seen> = [Seen { scrape: scrapes[0], is_restart: false, fullest: scrapes[0] }]
  for scrape in scrapes[1..] {
    last = seen[seen.size - 1]
    is_restart = shows_restart(last.scrape, scrape, last.fullest)
    is_fullest = is_restart or scrape.readings.size > last.fullest.readings.size
    seen.push(Seen { scrape, is_restart, fullest: if is_fullest { scrape } else { last.fullest } })
  }

  seen
}

// Gives the new start to the blanks after it, wherever only the starts around them show a restart.
fn with_starts_filled(take scrapes: List<Scrape>) -> List<Scrape> {
  for last in 0..scrapes.size {
    started = scrapes[last].started else continue
    first = scrapes[..last].find_last_where(scrape => scrape.started is not none) else continue
    if not is_new_start(scrapes[first], started) { continue }
    if look_at(scrapes)[first + 1..last + 1].any(step => step.is_restart) { continue }
    for at in first + 1..last {
      if scrapes[at].time > started { scrapes[at].started = started }
    }
  }

  scrapes
}

fn period_of(second: Int) -> Int { (second - 1).floor_div(period_seconds) * period_seconds }

// Whether the time between two scrapes lies within the incident, or if there's none, within a
// period.
fn is_inside(before: Scrape, after: Scrape, incident: Window?) -> Bool {
  window =
    incident else return period_of(before.time.seconds() + 1) == period_of(after.time.seconds())
  before.time >= window.start and after.time <= window.end
}

// The scrapes between these two have only lost rows, and no step shows a restart.
fn is_quiet_damage(seen: [Seen], first: Int, last: Int) -> Bool {
  (before, after) = (seen[first].scrape, seen[last].scrape)
  boundaries(before) == boundaries(after)
    and seen[first + 1..last].all(
      between => lacks_some(between.scrape, before) and not lacks_some(before, between.scrape)
    )
    and not seen[first + 1..last + 1].any(step => step.is_restart)
}

// Returns the earlier scrape, if a bucket has shrunk from there to `last` behind lost rows.
fn shrunk_since(seen: [Seen], last: Int) -> Scrape? {
  for first in 0..last - 1 {
    before = seen[first].scrape
    if is_quiet_damage(seen, first, last) and has_fewer(before, seen[last].scrape) { return before }
  }

  none
}

// The scrapes between these two are damaged, and should make no difference.
fn passes_over(seen: [Seen], first: Int, last: Int, incident: Window?) -> Bool {
  (before, after) = (seen[first].scrape, seen[last].scrape)
  is_quiet_damage(seen, first, last)
    and is_inside(before, after, incident)
    and not shows_restart(before, after, seen[first].fullest)
}

fn without_damaged(seen: [Seen], incident: Window? = none) -> List<Seen> {
  var is_kept = List.filled(seen.size, true)
  for first in 0..seen.size {
    for last in first + 2..seen.size {
      if not passes_over(seen, first, last, incident) { continue }
      for at in first + 1..last { is_kept[at] = false }
    }
  }

  List.filled_by(seen.size, at => at).filter(at => is_kept[at]).map(at => seen[at])
}

// Of the requests that were first scraped after `start` and by `end`, the fewest and the most that
// can have taken at most `limit`.
fn bounds(kept: [Seen], start: Moment, end: Moment, limit: Int) -> (Int, Int) {
  var fewest = 0, most = 0
  for at in 1..kept.size {
    scrape = kept[at].scrape
    if not (start < scrape.time <= end) { continue }
    shown = if kept[at].is_restart {
      scrape.readings.map(reading => (Int(reading.up_to), Int(reading.count)))
    } else {
      gains(kept[at - 1].scrape, scrape)
    }

    fewest += shown.last_where(gain => gain.0 <= limit)?.1 else 0
    most += shown.first_where(gain => gain.0 >= limit)?.1 else panic("both have +Inf")
  }

  (fewest, most)
}

// It's at the history's start, so it's a baseline.
const opening = Scrape { time: Moment.epoch(), readings: [Reading { up_to: unbounded, count: 0 }] }

fn carry(seen: [Seen]) -> History {
  host = Host { name: "a", scrapes: seen.map(one => one.scrape) }
  history.recover([host], 1s * period_seconds) else panic("there are scrapes")
}

fn refusal(seen: [Seen]) -> Text {
  _ = carry(seen) catch csv_file.Invalid(invalid) { return invalid.message }
  "accepted"
}

test "lost rows widen the bounds only where no two scrapes of a period make up for them" (
  steps: Steps,
  has_started: Bool,
) {
  seen = look_at([opening] + scrapes_of(steps, has_started))
  var changes = 0
  for at in 1..seen.size {
    (before, after) = (seen[at - 1].scrape, seen[at].scrape)
    if has_fewer(before, after) and after.started is not none and after.started == before.started {
      expect carry(seen) fails csv_file.Invalid { .. }
      return
    }

    if shrunk_since(seen, at) is some(earlier) {
      said = refusal(seen)
      expect said.starts_with("host a at {time.Timestamp.of(after.time)}: ")
      expect said.contains("than at {time.Timestamp.of(earlier.time)}, ")
      return
    }

    if not seen[at].is_restart and boundaries(before) != boundaries(after) { changes += 1 }
  }

  (past, kept) = (carry(seen), without_damaged(seen))
  for period in past.periods {
    for limit in [10, 20, unbounded] {
      expect (period.requests.fewest_within(limit), period.requests.most_within(limit))
        == bounds(kept, period.start, period.start + 1s * period_seconds, limit)
    }
  }

  expect past.periods == carry(kept).periods
  expect past.periods.sum(period => period.restarts) == seen.count(one => one.is_restart)
  expect past.boundary_changes == changes
}

test "an incident's own edges decide which scrapes are passed over, and which restarts it has" (
  steps: Steps,
  has_started: Bool,
) {
  seen = look_at([opening] + scrapes_of(steps, has_started))
  past = carry(seen) catch _ { return }  // The test above says when an export is refused.
  indexed =
    IndexedExport.new([Host { name: "a", scrapes: seen.map(one => one.scrape) }], past.dating)
  for end in 6..=indexed.last_scrape.seconds() {
    for start in 5..end {
      window = Window { start: Moment.from_seconds(start), end: Moment.from_seconds(end) }
      kept = without_damaged(seen, window)
      :found(whole, _) = indexed.examine(window) else {
        expect bounds(kept, window.start, window.end, unbounded) == (0, 0)
        continue
      }

      expect whole.restarts
        == seen.count(one => one.is_restart and start < one.scrape.time.seconds() <= end)
      for limit in [10, 20, unbounded] {
        expect (whole.requests.fewest_within(limit), whole.requests.most_within(limit))
          == bounds(kept, window.start, window.end, limit)
      }
    }
  }

  for period in past.periods {
    window = Window { start: period.start, end: period.start + 1s * period_seconds }
    match indexed.examine(window) {
      :found(whole, _) => expect Period { ..whole, is_scraped: period.is_scraped } == period
      :no_data(:no_requests) => expect period.evidence.is_empty()
      :no_data(:outside_export) => expect window.end > indexed.last_scrape
    }
  }
}

test "whatever rows are lost between two whole scrapes, their restart is found or refused" (
  steps: Steps,
  has_started: Bool,
) {
  var whole_ends = copy steps[..]
  for at, edit step in whole_ends {
    is_end = at == 0 or at == steps.size - 1
    step.has_high = is_end or (step.has_high and not step.has_low)
    step.has_low = is_end or step.has_low
  }

  scrapes = scrapes_of(whole_ends, has_started)
  past = carry(look_at(scrapes)) catch csv_file.Invalid(_) { return }
  if has_fewer(scrapes[0], scrapes[scrapes.size - 1]) {
    expect past.periods.any(period => period.restarts > 0)
  }
}

// Writes the scrapes as an export, and reads them back.
fn read_back(scrapes: [Scrape]) -> List<Scrape> {
  var gathered = Export.new(), file = export.new_file()
  gathered.add_line(edit file, "time,host,le,count,started")
  for scrape in scrapes {
    started = scrape.started.map(start => "{start}") else ""
    for reading in scrape.readings {
      le = latency.format(reading.up_to)
      gathered.add_line(edit file, "{scrape.time},a,{le},{reading.count},{started}")
    }
  }

  gathered.end_file(edit file)
  gathered.finish(:cumulative)[0].scrapes
}

test "just the blanks that would hide a restart are given its start time" (
  steps: Steps,
  blanks: [Bool; 10],
) {
  var scrapes = scrapes_of(steps, has_started: true)
  for at, edit scrape in scrapes {
    if blanks[at] { scrape.started = none }
  }

  expect read_back(scrapes) == with_starts_filled(scrapes)
}
