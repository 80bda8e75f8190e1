// The rule for when a host has restarted. The spec functions state it for the claims, and the code
// below them applies it.
part of counters

// One boundary has gone, and another has come.
spec fn has_moved(before: [Reading], after: [Reading]) -> Bool {
  before.any(reading => not has_boundary(after, reading.up_to))
    and after.any(reading => not has_boundary(before, reading.up_to))
}

spec fn has_begun_anew(before: Scrape, after: Scrape) -> Bool {
  after.started is some(started)
    and before.started != started
    and (started >= before.time
      or (before.started is some(earlier)
        and 2 * started.micros() > earlier.micros() + before.time.micros()))
}

spec fn shows_restart(before: Scrape, after: Scrape, fullest: [Reading]) -> Bool {
  has_begun_anew(before, after)
    or after.is_reset
    or has_shrunk(before.readings, after.readings)
    or (after.started is none and has_moved(fullest, after.readings))
}

// The first of the fullest scrapes from the last restart up to `at`.
spec fn fullest_up_to(scrapes: [Scrape], at: Int) -> Int {
  claim 0 <= result <= max(at, 0)
  claim if 0 <= at < scrapes.size { scrapes[at].readings.size <= scrapes[result].readings.size }

  if at <= 0 or at >= scrapes.size { return 0 }
  place = fullest_up_to(scrapes, at - 1)
  fullest = scrapes[place].readings
  if scrapes[at].readings.size > fullest.size
      or shows_restart(scrapes[at - 1], scrapes[at], fullest) {
    at
  } else {
    place
  }
}

spec fn has_restarted(scrapes: [Scrape], at: Int) -> Bool {
  0 < at < scrapes.size
    and shows_restart(
      scrapes[at - 1],
      scrapes[at],
      scrapes[fullest_up_to(scrapes, at - 1)].readings,
    )
}

spec fn has_restart_between(scrapes: [Scrape], first: Int, last: Int) -> Bool {
  any at in first + 1..last + 1 { has_restarted(scrapes, at) }
}

// A row that the export dropped also changes the boundaries, and to take that for a restart would
// count the host's whole running total again. So only a boundary that has moved shows a release.
// Two scrapes that lack different rows look like that too, so `started` decides where it's given.
fn Scrape.is_new_release(self, fullest: [Reading]) -> Bool {
  @started is none
    and not has_boundaries_of(fullest, @readings)
    and not has_boundaries_of(@readings, fullest)
}

// A new process may have begun while the old one was still being scraped, but one process's start
// time may also wobble. So a start counts as new if it's nearer to the last scrape than to the old
// start.
fn Scrape.is_new_process(self, before: Scrape) -> Bool {
  started = @started else return false
  if before.started == started { return false }
  started >= before.time
    or (before.started is some(earlier) and started - earlier > before.time - started)
}

// Takes two scrapes' per-bucket rows, before they're added up. This is what `is_reset` records.
pub fn has_fallen(before: [Reading], after: [Reading]) -> Bool {
  after.any(now => growth(before, now) is some(grown) and grown < 0)
}

// The signs of a restart that don't need the cumulative counts. `fullest` has the readings whose
// boundaries this scrape's are compared with.
pub fn Scrape.has_sign_of_restart(self, before: Scrape, fullest: [Reading]) -> Bool {
  @is_new_process(before) or @is_reset or @is_new_release(fullest)
}

// A place in one host's scrapes, and all that the rule needs to know of the earlier ones: which is
// the fullest since the last restart. Any code that looks for restarts does so by moving a Scan.
data Scan { at: Int = 0, fullest: Int = 0 }

spec fn Scan.is_in(self, scrapes: [Scrape]) -> Bool {
  0 <= @at < scrapes.size and @fullest == fullest_up_to(scrapes, @at)
}

// Compares the scrape here with a later one. Returns the requests between them, or none if the two
// show a restart.
fn Scan.gain_to(self, scrapes: [Scrape], last: Int) -> Histogram? {
  proved require @is_in(scrapes) and @at < last < scrapes.size
  claim (result is none) == shows_restart(scrapes[@at], scrapes[last], scrapes[@fullest].readings)
  claim if result is some(requests) {
    is_gain(requests.buckets, scrapes[@at].readings, scrapes[last].readings)
  }

  (before, after) = (scrapes[@at], scrapes[last])
  if after.has_sign_of_restart(before, scrapes[@fullest].readings) { return none }
  increase(before.readings, after.readings)
}

// Moves to the next scrape. Returns the requests that it gained, or none if it shows a restart.
fn Scan.advance(edit self, scrapes: [Scrape]) -> Histogram? {
  proved require @is_in(scrapes) and @at + 1 < scrapes.size
  claim @is_in(scrapes) and @at == old @at + 1
  claim (result is none) == has_restarted(scrapes, @at)
  claim if result is some(requests) {
    is_gain(requests.buckets, scrapes[@at - 1].readings, scrapes[@at].readings)
  }

  gain = @gain_to(scrapes, @at + 1)
  @at += 1
  if gain is none or scrapes[@at].readings.size > scrapes[@fullest].readings.size { @fullest = @at }
  gain
}
