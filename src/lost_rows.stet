// Finds the scrapes that have lost rows, but that two others in the same period or incident make up
// for. Those scrapes are passed over, and the requests are found by comparing just the two on
// either side. Also refuses damage that hides a restart.
part of counters

spec fn has_only_some_of(readings: [Reading], whole: [Reading]) -> Bool {
  readings.size < whole.size and every reading in readings { has_boundary(whole, reading.up_to) }
}

spec fn is_within(from: Moment, to: Moment, edges: Edges) -> Bool {
  match edges {
    :periods(length) => any start: Moment {
      timeline.is_start(start, length)
        and start <= from
        and to.micros() - start.micros() <= length.micros()
    }
    :incident(window) => window.start <= from and to <= window.end
  }
}

// These two have the same boundaries, and each scrape between them has only some of those.
spec fn surround_damage(scrapes: [Scrape], first: Int, last: Int) -> Bool {
  0 <= first
    and first + 1 < last < scrapes.size
    and has_same_boundaries(scrapes[first].readings, scrapes[last].readings)
    and (every at in first + 1..last {
      has_only_some_of(scrapes[at].readings, scrapes[first].readings)
    })
}

// A bucket has shrunk across damaged scrapes, though no restart is found there.
spec fn hides_restart(scrapes: [Scrape], first: Int, last: Int) -> Bool {
  surround_damage(scrapes, first, last)
    and has_shrunk(scrapes[first].readings, scrapes[last].readings)
    and not has_restart_between(scrapes, first, last)
}

// Among the first `count` scrapes, no damage hides a restart that the two around it show.
pub spec fn damage_hides_nothing(scrapes: [Scrape], count: Int) -> Bool {
  every last in 0..count {
    every first in 0..last { not hides_restart(scrapes, first, last) }
  }
}

// The stretch from `first` to `last` passes over the scrapes between them.
spec fn passes_over(scrapes: [Scrape], first: Int, last: Int, edges: Edges) -> Bool {
  surround_damage(scrapes, first, last)
    and is_within(scrapes[first].time, scrapes[last].time, edges)
    and (every at in first + 1..last + 1 { not has_restarted(scrapes, at) })
    and not shows_restart(
      scrapes[first],
      scrapes[last],
      scrapes[fullest_up_to(scrapes, first)].readings,
    )
}

spec fn is_passed_over(scrapes: [Scrape], at: Int, edges: Edges) -> Bool {
  any first in 0..at {
    any last in at + 1..scrapes.size { passes_over(scrapes, first, last, edges) }
  }
}

// The last scrape up to `at` that isn't passed over.
spec fn kept_up_to(scrapes: [Scrape], at: Int, edges: Edges) -> Int {
  claim 0 <= result <= max(at, 0)

  if at <= 0 { return 0 }
  if is_passed_over(scrapes, at, edges) { kept_up_to(scrapes, at - 1, edges) } else { at }
}

fn fits_within(from: Time, to: Time, edges: Edges) -> Bool {
  claim result == is_within(from, to, edges)

  match edges {
    :periods(length) => {
      start = from.round_down(length)
      prove timeline.is_start(start, length)
      to <= start + length
    }
    :incident(window) => window.start <= from and to <= window.end
  }
}

// The places of two scrapes that have the same boundaries, and only smaller scrapes between them.
data Damage { first: Int, last: Int }

spec fn Damage.is_in(self, scrapes: [Scrape]) -> Bool {
  0 <= @first
    and @first + 1 < @last < scrapes.size
    and has_same_boundaries(scrapes[@first].readings, scrapes[@last].readings)
    and every at in @first + 1..@last { scrapes[at].readings.size < scrapes[@first].readings.size }
}

// Finds the damage that has one end at `end`, and the other no further away than `limit`, which may
// be earlier or later. That other end can only be the nearest scrape that's as full.
fn find_damage(scrapes: [Scrape], end: Int, limit: Int) -> Damage? {
  proved require 0 <= end < scrapes.size and 0 <= limit < scrapes.size
  claim if result is some(damage) {
    damage.is_in(scrapes)
      and if limit < end {
        limit <= damage.first and damage.last == end
      } else {
        damage.first == end
      }
  }

  claim every first in limit..end {
    if surround_damage(scrapes, first, end) { result == Damage { first, last: end } }
  }

  claim every last in end + 1..limit + 1 {
    if surround_damage(scrapes, end, last) { result == Damage { first: end, last } }
  }

  size = scrapes[end].readings.size
  other = if limit < end {
    limit + (try scrapes[limit..end].find_last_where(scrape => scrape.readings.size >= size))
  } else {
    end + 1 + (try scrapes[end + 1..limit + 1].find_where(scrape => scrape.readings.size >= size))
  }

  (first, last) = (min(end, other), max(end, other))
  if first + 1 == last or not is_laid_out_like(scrapes[first].readings, scrapes[last].readings) {
    return none
  }

  Damage { first, last }
}

// Whether a scrape in the damage has only lost rows, and has no boundary of its own. This is slow
// for many scrapes, so `find_damage` leaves it until its caller has ruled out all that it can.
fn Damage.has_only_lost_rows(self, scrapes: [Scrape], damaged: Scrape) -> Bool {
  has_boundaries_of(scrapes[@first].readings, damaged.readings)
}

// If the scrapes just after the scan are passed over, returns the place of the one that follows
// them.
fn pass_over(scrapes: [Scrape], scan: Scan, edges: Edges) -> Int? {
  proved require scan.is_in(scrapes)
  claim if result is some(last) { passes_over(scrapes, scan.at, last, edges) }
  claim if result is none {
    every last in 0..scrapes.size { not passes_over(scrapes, scan.at, last, edges) }
  }

  damage = try find_damage(scrapes, scan.at, limit: scrapes.size - 1)
  (first, last) = (damage.first, damage.last)
  if not fits_within(scrapes[first].time, scrapes[last].time, edges) { return none }
  if scan.gain_to(scrapes, last) is none { return none }
  var ahead = scan
  for at in first + 1..last + 1 {
    invariant ahead.is_in(scrapes) and ahead.at == at - 1
    invariant every done in first + 1..at {
      not has_restarted(scrapes, done)
        and (done == last or has_only_some_of(scrapes[done].readings, scrapes[first].readings))
    }

    if not damage.has_only_lost_rows(scrapes, scrapes[at]) { return none }
    if ahead.advance(scrapes) is none { return none }
  }

  last
}

// Fails if a bucket has shrunk across damaged scrapes that end where the scan is, with no restart
// since. Such damage can't begin before the fullest scrape since the last restart.
fn check_damage(scrapes: [Scrape], scan: Scan) {
  proved require scan.is_in(scrapes)
  claim fails == any first in 0..scan.at { hides_restart(scrapes, first, scan.at) }

  proof fullest_bounds_damage(scrapes, scan.at)
  damage = find_damage(scrapes, scan.at, limit: scan.fullest) else return
  (first, last) = (damage.first, damage.last)
  if increase(scrapes[first].readings, scrapes[last].readings) is none
      and scrapes[first + 1..last].all(damaged => damage.has_only_lost_rows(scrapes, damaged)) {
    prove hides_restart(scrapes, first, last)
    fail Shrunk.across_damage(scrapes[first].time, scrapes[last].time)
  }
}
