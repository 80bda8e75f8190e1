// Finds the scrapes that lost rows, but that two others in the same period or incident make up for.
// Those two are the ends of a bridge, and the requests between them are found by comparing just
// those two. Also refuses damage that hides a restart.
part of counters

spec fn has_only_some_of(readings: [Reading], whole: [Reading]) -> Bool {
  readings.size < whole.size and every reading in readings { has_boundary(whole, reading.up_to) }
}

spec fn is_within(from: Moment, to: Moment, edges: Edges) -> Bool {
  match edges {
    :periods(length) => any start: Moment {
      timeline.is_start(start, length)
        and start <= from
        and to.micros() - start.micros() <= length.micros()
    }
    :incident(window) => window.start <= from and to <= window.end
  }
}

// These two have the same boundaries, and each scrape between them has only some of those.
spec fn surround_damage(scrapes: [Scrape], first: Int, last: Int) -> Bool {
  0 <= first
    and first + 1 < last < scrapes.size
    and has_same_boundaries(scrapes[first].readings, scrapes[last].readings)
    and (every at in first + 1..last {
      has_only_some_of(scrapes[at].readings, scrapes[first].readings)
    })
}

// A bucket has shrunk across damaged scrapes, though no restart is found there.
spec fn hides_restart(scrapes: [Scrape], first: Int, last: Int) -> Bool {
  surround_damage(scrapes, first, last)
    and has_shrunk(scrapes[first].readings, scrapes[last].readings)
    and not has_restart_between(scrapes, first, last)
}

// Among the first `count` scrapes, no damage hides a restart that the two around it show.
pub spec fn damage_hides_nothing(scrapes: [Scrape], count: Int) -> Bool {
  every last in 0..count {
    every first in 0..last { not hides_restart(scrapes, first, last) }
  }
}

spec fn is_bridge(scrapes: [Scrape], first: Int, last: Int, edges: Edges) -> Bool {
  surround_damage(scrapes, first, last)
    and is_within(scrapes[first].time, scrapes[last].time, edges)
    and (every at in first + 1..last + 1 { not has_restarted(scrapes, at) })
    and not shows_restart(
      scrapes[first],
      scrapes[last],
      scrapes[fullest_up_to(scrapes, first)].readings,
    )
}

spec fn is_passed_over(scrapes: [Scrape], at: Int, edges: Edges) -> Bool {
  any first in 0..at {
    any last in at + 1..scrapes.size { is_bridge(scrapes, first, last, edges) }
  }
}

// The last scrape up to `at` that isn't passed over.
spec fn kept_up_to(scrapes: [Scrape], at: Int, edges: Edges) -> Int {
  claim 0 <= result <= max(at, 0)

  if at <= 0 { return 0 }
  if is_passed_over(scrapes, at, edges) { kept_up_to(scrapes, at - 1, edges) } else { at }
}

fn fits_within(from: Time, to: Time, edges: Edges) -> Bool {
  claim result == is_within(from, to, edges)

  match edges {
    :periods(length) => {
      start = from.round_down(length)
      prove timeline.is_start(start, length)
      to <= start + length
    }
    :incident(window) => window.start <= from and to <= window.end
  }
}

// Returns the end of the bridge that begins where the scan is, if one does.
fn bridge_end(scrapes: [Scrape], scan: Scan, edges: Edges) -> Int? {
  proved require scan.is_in(scrapes)
  claim if result is some(last) { is_bridge(scrapes, scan.at, last, edges) }
  claim if result is none {
    every last in 0..scrapes.size { not is_bridge(scrapes, scan.at, last, edges) }
  }

  (first, whole) = (scan.at, scrapes[scan.at])
  damaged = try scrapes[first + 1..].find_where(later => later.readings.size >= whole.readings.size)
  last = first + 1 + damaged
  if damaged == 0
      or not fits_within(whole.time, scrapes[last].time, edges)
      or not is_laid_out_like(whole.readings, scrapes[last].readings)
      or scan.gain_to(scrapes, last) is none {
    return none
  }

  var ahead = scan
  for at in first + 1..last + 1 {
    invariant ahead.is_in(scrapes) and ahead.at == at - 1
    invariant every done in first + 1..at {
      not has_restarted(scrapes, done)
        and (done == last or has_only_some_of(scrapes[done].readings, whole.readings))
    }

    if not has_boundaries_of(whole.readings, scrapes[at].readings) { return none }
    if ahead.advance(scrapes) is none { return none }
  }

  last
}

// Fails if a bucket has shrunk across damaged scrapes that end where the scan is, with no restart
// since. Such damage can't begin before the fullest scrape since the last restart.
fn check_damage(scrapes: [Scrape], scan: Scan) {
  proved require scan.is_in(scrapes)
  claim fails == any first in 0..scan.at { hides_restart(scrapes, first, scan.at) }

  (last, whole) = (scan.at, scrapes[scan.at].readings)
  proof fullest_bounds_damage(scrapes, last)
  offset =
    scrapes[scan.fullest..last].find_last_where(earlier => earlier.readings.size >= whole.size)
  first = scan.fullest + (offset else return)
  if first + 1 < last
      and is_laid_out_like(scrapes[first].readings, whole)
      and increase(scrapes[first].readings, whole) is none
      and scrapes[first + 1..last].all(damaged => has_boundaries_of(whole, damaged.readings)) {
    prove hides_restart(scrapes, first, last)
    fail Shrunk.across_damage(scrapes[first].time, scrapes[last].time)
  }
}
