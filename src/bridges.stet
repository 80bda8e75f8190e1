// Finds the scrapes that lost rows, but that two others in the same period make up for. Those two
// are the ends of a bridge, and the requests between them are found by comparing just those two.
part of counters

spec fn has_same_boundaries(readings: [Reading], other: [Reading]) -> Bool {
  readings.size == other.size and every at, reading in readings { reading.up_to == other[at].up_to }
}

spec fn has_only_some_of(readings: [Reading], whole: [Reading]) -> Bool {
  readings.size < whole.size and every reading in readings { has_boundary(whole, reading.up_to) }
}

spec fn is_within_a_period(from: Moment, to: Moment, period: PeriodLength) -> Bool {
  any start: Moment {
    timeline.is_start(start, period)
      and start <= from
      and to.micros() - start.micros() <= period.micros()
  }
}

spec fn is_bridge(scrapes: [Scrape], first: Int, last: Int, period: PeriodLength) -> Bool {
  0 <= first
    and first + 1 < last < scrapes.size
    and has_same_boundaries(scrapes[first].readings, scrapes[last].readings)
    and (every at in first + 1..last {
      has_only_some_of(scrapes[at].readings, scrapes[first].readings)
    })
    and is_within_a_period(scrapes[first].time, scrapes[last].time, period)
    and (every at in first + 1..last + 1 { not has_restarted(scrapes, at) })
    and not shows_restart(
      scrapes[first],
      scrapes[last],
      scrapes[fullest_up_to(scrapes, first)].readings,
    )
}

spec fn is_passed_over(scrapes: [Scrape], at: Int, period: PeriodLength) -> Bool {
  any first in 0..at {
    any last in at + 1..scrapes.size { is_bridge(scrapes, first, last, period) }
  }
}

// The last scrape up to `at` that isn't passed over.
spec fn kept_up_to(scrapes: [Scrape], at: Int, period: PeriodLength) -> Int {
  claim 0 <= result <= max(at, 0)

  if at <= 0 { return 0 }
  if is_passed_over(scrapes, at, period) { kept_up_to(scrapes, at - 1, period) } else { at }
}

fn is_laid_out_like(readings: [Reading], other: [Reading]) -> Bool {
  claim result == has_same_boundaries(readings, other)

  readings.map(reading => reading.up_to) == other.map(reading => reading.up_to)
}

fn fits_in_a_period(from: Time, to: Time, period: PeriodLength) -> Bool {
  claim result == is_within_a_period(from, to, period)

  start = from.round_down(period)
  prove timeline.is_start(start, period)
  to <= start + period
}

// Returns the end of the bridge that begins at `first`, if one does.
fn bridge_end(scrapes: [Scrape], first: Int, known: [Reading], period: PeriodLength) -> Int? {
  proved require 0 <= first < scrapes.size
    and known == scrapes[fullest_up_to(scrapes, first)].readings
  claim if result is some(last) { is_bridge(scrapes, first, last, period) }
  claim if result is none {
    every last in 0..scrapes.size { not is_bridge(scrapes, first, last, period) }
  }

  whole = scrapes[first]
  damaged = try scrapes[first + 1..].find_where(later => later.readings.size >= whole.readings.size)
  last = first + 1 + damaged
  if damaged == 0
      or not fits_in_a_period(whole.time, scrapes[last].time, period)
      or not is_laid_out_like(whole.readings, scrapes[last].readings)
      or gain_between(whole, scrapes[last], known) is none {
    return none
  }

  for at in first + 1..last + 1 {
    invariant at > last or fullest_up_to(scrapes, at - 1) == fullest_up_to(scrapes, first)
    invariant every done in first + 1..at {
      not has_restarted(scrapes, done)
        and (done == last or has_only_some_of(scrapes[done].readings, whole.readings))
    }

    if not has_boundaries_of(whole.readings, scrapes[at].readings) { return none }
    if gain_between(scrapes[at - 1], scrapes[at], known) is none { return none }
  }

  last
}
