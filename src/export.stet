// Reads the old system's export, and gathers its rows into each host's scrapes.
import time
import ./counters { Reading, Scrape, Scrapes }
import ./csv_file { File, Invalid }
import ./histogram { Count }
import ./latency { unbounded }
import ./starts { Starts, was_replaced }

// Whether a row's count includes the buckets below it.
pub type Counts = cumulative | per_bucket

pub data Host { name: Text, scrapes: Scrapes }

type Column = time | host | le | count | started

pub fn new_file() -> File { File.new(Column.all.map(column => column.name)) }

data Row { time: Moment, host: Str, reading: Reading, started: Moment? }

// The rows of one scrape that have been read so far, in order of their boundaries.
data Draft { started: Moment?, readings: List<Reading> = [] }

// Rows may come in any order, so no scrape is known to be whole until all have been read.
pub type Export {
  drafts: Map<Text, Map<Moment, Draft>> = Map(),
  // The names of the unused columns, in the files that have ended.
  pub readonly ignored: List<Text> = [],
}

pub fn Export.new() -> Export { Export {} }

type WholeNumber = Decimal(0)

fn parse_row(file: File) -> Row {
  scraped = file.time(Int(Column.time))
  host = file.cell(Int(Column.host))
  if host.is_empty() { fail Invalid { message: "host is empty" } }
  up_to = latency.parse(file.cell(Int(Column.le)))
    else fail Invalid { message: "le has to be from 0 to 9e9 seconds, or +Inf" }
  count = parse_count(file.cell(Int(Column.count)))
    else fail Invalid { message: "count has to be a whole number from 0 to 2^63 - 1" }

  var started: Moment? = none
  if file.has(Int(Column.started)) and not file.cell(Int(Column.started)).is_blank() {
    start = file.time(Int(Column.started))
    if start > scraped { fail Invalid { message: "started is later than time" } }
    started = start
  }

  Row { time: scraped, host, reading: Reading { up_to, count }, started }
}

// Exporters print counts as floats, such as 12.0 and 1.5e+06.
fn parse_count(text: Str) -> Count? { Count.of((try WholeNumber.read(text)).units) }

// A row that's repeated exactly, as where two exports overlap, counts once.
fn Export.add(edit self, row: Row) {
  edit drafts = @drafts.get_or_insert(row.host, Map())
  edit draft = drafts.get_or_insert(row.time, Draft { started: row.started })
  if draft.started != row.started {
    fail Invalid { message: "an earlier row has a different started for this time and host" }
  }

  at = draft.readings.partition_point(reading => reading.up_to < row.reading.up_to)
  if at == draft.readings.size or draft.readings[at].up_to != row.reading.up_to {
    draft.readings.insert(at, row.reading)
  } else if draft.readings[at].count != row.reading.count {
    fail Invalid { message: "an earlier row has a different count for this time, host and le" }
  }
}

pub fn Export.add_line(edit self, edit file: File, line: [u8]) {
  file.add_line(line, row => @add(parse_row(row)))
}

// A file with no rows still needs a header, so that a failed download isn't taken for a quiet
// month.
pub fn Export.end_file(edit self, edit file: File) {
  file.end(row => @add(parse_row(row)))
  for column in [Column.time, :host, :le, :count] { file.check_has(Int(column)) }
  @ignored.extend(file.ignored)
}

fn accumulate(edit readings: List<Reading>) {
  var total: Count = 0
  for edit reading in readings {
    total = total.checked_add(reading.count)
      else fail Invalid { message: "the counts add up to more than 2^63 - 1" }
    reading.count = total
  }
}

// With per-bucket counts, a lost row takes its requests with it. That would pass for a restart, and
// the host's whole running total would be counted again.
fn has_lost_row(before: Scrape, after: Scrape, counts: Counts) -> Bool {
  if counts is :cumulative { return false }
  is_changed = before.readings.size != after.readings.size
    or after.readings.any(now => counters.growth(before.readings, now) is none)
  is_changed and not after.has_sign_of_restart(before, before.readings)
}

fn to_scrape(scraped: Moment, take draft: Draft, counts: Counts, is_reset: Bool) -> Scrape {
  if counts is :per_bucket { accumulate(edit draft.readings) }
  if draft.readings.last()?.up_to != unbounded {
    fail Invalid { message: "there's no +Inf row, so the number of requests isn't known" }
  }

  if not counters.is_cumulative(draft.readings) {
    fail Invalid {
      message: "the counts fall as le rises. If each is one bucket's own, pass --per-bucket",
    }
  }

  Scrape { time: scraped, started: draft.started, is_reset, readings: draft.readings }
}

pub fn invalid_scrape(host: Str, scraped: Moment, message: Str) -> Invalid {
  Invalid { message: "host {host} at {time.Timestamp.of(scraped)}: {message}" }
}

// No scrape has the start time of a process that had been replaced.
spec fn has_no_return(scrapes: [Scrape]) -> Bool {
  every at, scrape in scrapes {
    if scrape.started is some(start) {
      not was_replaced(scrapes[..at].map(earlier => earlier.started), start)
    }
  }
}

fn to_scrapes(name: Str, take drafts: Map<Moment, Draft>, counts: Counts) -> List<Scrape> {
  var scrapes = List<Scrape>(), previous_rows = List<Reading>()
  for scraped in drafts.keys().sorted() {
    draft = drafts.swap_remove(scraped) else panic("it's one of the keys")
    is_reset = counts is :per_bucket and counters.has_fallen(previous_rows, draft.readings)
    previous_rows = draft.readings
    scrape = to_scrape(scraped, draft, counts, is_reset) catch e {
      fail invalid_scrape(name, scraped, e.message)
    }

    scrapes.push(scrape)
  }

  scrapes
}

fn to_host(name: Str, take drafts: Map<Moment, Draft>, counts: Counts) -> Host {
  claim if succeeds { has_no_return(result.scrapes) }
  claim if succeeds { counters.blanks_hide_nothing(result.scrapes) }

  var scrapes = to_scrapes(name, drafts, counts), start_times = Starts.new()
  counters.fill_blanks(edit scrapes, (before, after) => has_lost_row(before, after, counts))
  for at, scrape in scrapes {
    invariant start_times.given == scrapes[..at].map(done => done.started)
      and has_no_return(scrapes[..at])

    // This comes before the test for a lost row, since an old process may have other boundaries.
    start_times.add(scrape.started) catch _ {
      fail invalid_scrape(
        name,
        scrape.time,
        "started has gone back to an earlier value, so an old process has taken over again. "
          + "Give each process its own host",
      )
    }

    if at > 0 and has_lost_row(scrapes[at - 1], scrape, counts) {
      fail invalid_scrape(
        name,
        scrape.time,
        "this scrape or the one before lacks a row. Add it, or give started if the host restarted",
      )
    }
  }

  Host { name, scrapes }
}

// Returns each host's scrapes, oldest first.
pub fn Export.finish(take self, counts: Counts) -> List<Host> {
  claim if succeeds { result.all(host => has_no_return(host.scrapes)) }
  claim if succeeds {
    result.all(host => counters.blanks_hide_nothing(host.scrapes))
  }

  var hosts = List<Host>()
  for name in @drafts.keys() {
    drafts = @drafts.swap_remove(name) else panic("it's one of the keys")
    hosts.push(to_host(name, drafts, counts))
  }

  hosts
}
