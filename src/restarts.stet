// The rule for when a host has restarted. The spec functions state it for the claims, and the code
// below them applies it.
part of counters

// One boundary has gone, and another has come.
spec fn has_moved(before: [Reading], after: [Reading]) -> Bool {
  before.any(reading => not has_boundary(after, reading.up_to))
    and after.any(reading => not has_boundary(before, reading.up_to))
}

spec fn has_begun_anew(before: Scrape, after: Scrape) -> Bool {
  after.started is some(started)
    and before.started != started
    and (started >= before.time
      or (before.started is some(earlier)
        and 2 * started.micros() > earlier.micros() + before.time.micros()))
}

spec fn shows_restart(before: Scrape, after: Scrape, known: [Reading]) -> Bool {
  has_begun_anew(before, after)
    or after.is_reset
    or has_shrunk(before.readings, after.readings)
    or (after.started is none and has_moved(known, after.readings))
}

// The first of the fullest scrapes from the last restart up to `at`.
spec fn fullest_up_to(scrapes: [Scrape], at: Int) -> Int {
  claim 0 <= result <= max(at, 0)
  claim if 0 <= at < scrapes.size { scrapes[at].readings.size <= scrapes[result].readings.size }

  if at <= 0 or at >= scrapes.size { return 0 }
  fullest = fullest_up_to(scrapes, at - 1)
  known = scrapes[fullest].readings
  if scrapes[at].readings.size > known.size or shows_restart(scrapes[at - 1], scrapes[at], known) {
    at
  } else {
    fullest
  }
}

spec fn has_restarted(scrapes: [Scrape], at: Int) -> Bool {
  0 < at < scrapes.size
    and shows_restart(
      scrapes[at - 1],
      scrapes[at],
      scrapes[fullest_up_to(scrapes, at - 1)].readings,
    )
}

spec fn has_restart_between(scrapes: [Scrape], first: Int, last: Int) -> Bool {
  any at in first + 1..last + 1 { has_restarted(scrapes, at) }
}

// A row that the export dropped also changes the boundaries, and to take that for a restart would
// count the host's whole running total again. So only a boundary that has moved shows a release.
// Two scrapes that lack different rows look like that too, so `started` decides where it's given.
pub fn Scrape.is_new_release(self, known: [Reading]) -> Bool {
  @started is none
    and not has_boundaries_of(known, @readings)
    and not has_boundaries_of(@readings, known)
}

// A new process may have begun while the old one was still being scraped, but one process's start
// time may also wobble. So a start counts as new if it's nearer to the last scrape than to the old
// start.
pub fn Scrape.is_new_process(self, before: Scrape) -> Bool {
  started = @started else return false
  if before.started == started { return false }
  started >= before.time
    or (before.started is some(earlier) and started - earlier > before.time - started)
}

// Returns none if the two scrapes show a restart. `known` is the fullest one since the last
// restart.
fn gain_between(before: Scrape, after: Scrape, known: [Reading]) -> Histogram? {
  claim (result is none) == shows_restart(before, after, known)
  claim if result is some(requests) { is_gain(requests.buckets, before.readings, after.readings) }

  if after.is_new_process(before) or after.is_reset or after.is_new_release(known) { return none }
  increase(before.readings, after.readings)
}

// A place in one host's scrapes, and the fullest one since the last restart.
data Scan { at: Int = 0, fullest: Int = 0 }

spec fn Scan.is_in(self, scrapes: [Scrape]) -> Bool {
  0 <= @at < scrapes.size and @fullest == fullest_up_to(scrapes, @at)
}

// Moves to the next scrape, and returns whether that shows a restart.
fn Scan.advance(edit self, scrapes: [Scrape]) -> Bool {
  proved require @is_in(scrapes) and @at + 1 < scrapes.size
  claim @is_in(scrapes) and @at == old @at + 1 and result == has_restarted(scrapes, @at)

  known = scrapes[@fullest].readings
  @at += 1
  is_restart = gain_between(scrapes[@at - 1], scrapes[@at], known) is none
  if is_restart or scrapes[@at].readings.size > known.size { @fullest = @at }
  is_restart
}
