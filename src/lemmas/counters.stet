// The lemmas behind the claims in counters.stet and its parts, and the terms that only their
// helpers use.
part of counters

proof fn all_rise(readings: [Reading]) {
  require is_cumulative(readings)
  claim every low in 0..readings.size {
    every high in low + 1..readings.size {
      readings[low].up_to < readings[high].up_to and readings[low].count <= readings[high].count
    }
  }
}

// Like `counted_by`, but a scrape that's passed over has added nothing yet.
spec fn carried_by(scrapes: [Scrape], at: Int, edges: Edges, up_to: Latency) -> Int {
  if not (0 <= at < scrapes.size) { return 0 }
  counted_by(scrapes, at, up_to)
    - count_at(scrapes[at], up_to)
    + count_at(scrapes[kept_up_to(scrapes, at, edges)], up_to)
}

// There's no restart after the fullest scrape, and any scrape before it is smaller or is cut off by
// a restart.
proof fn fullest_bounds_damage(scrapes: [Scrape], at: Int) {
  require 0 <= at < scrapes.size

  spec fullest = fullest_up_to(scrapes, at)
  claim not has_restart_between(scrapes, fullest, at)
  claim every earlier in 0..fullest {
    scrapes[earlier].readings.size < scrapes[fullest].readings.size
      or has_restart_between(scrapes, earlier, at)
  } by {
    fullest_is_first(scrapes, earlier, at)
  }

  decreases at

  if at > 0 { fullest_bounds_damage(scrapes, at - 1) }
}

proof fn fullest_is_first(scrapes: [Scrape], earlier: Int, at: Int) {
  require 0 <= earlier <= at < scrapes.size

  spec fullest = fullest_up_to(scrapes, at)
  claim if not has_restart_between(scrapes, earlier, at) {
    scrapes[earlier].readings.size <= scrapes[fullest].readings.size
      and (fullest <= earlier or scrapes[earlier].readings.size < scrapes[fullest].readings.size)
  }

  decreases at

  if earlier < at { fullest_is_first(scrapes, earlier, at - 1) }
}

// Runs of scrapes that are passed over may lie within each other, but never cross.
proof fn next_is_kept(scrapes: [Scrape], from: Int, to: Int, edges: Edges) {
  require 0 <= from < to < scrapes.size and not is_passed_over(scrapes, from, edges)
  require passes_over(scrapes, from, to, edges)
    or (to == from + 1
      and every last in 0..scrapes.size { not passes_over(scrapes, from, last, edges) })
  claim not is_passed_over(scrapes, to, edges)
}

proof fn kept_is_before_damage(scrapes: [Scrape], first: Int, last: Int, at: Int, edges: Edges) {
  require passes_over(scrapes, first, last, edges) and first <= at < last
  claim kept_up_to(scrapes, at, edges) == kept_up_to(scrapes, first, edges)
  decreases at - first

  if at > first { kept_is_before_damage(scrapes, first, last, at - 1, edges) }
}

proof fn passing_over_is_exact(
  stretch: Stretch,
  scrapes: [Scrape],
  dating: Dating,
  first: Int,
  last: Int,
  at: Int,
  reading: Reading,
) {
  require passes_over(scrapes, first, last, dating.edges) and first < at <= last
  require stretch.ends_at(scrapes, at, dating) and scrapes[first].readings.has(reading)
  claim measured(stretch.requests.buckets, :fewest_within(reading.up_to))
    == measured(stretch.requests.buckets, :most_within(reading.up_to))

  kept_is_before_damage(scrapes, first, last, last - 1, dating.edges)
  if not is_passed_over(scrapes, at, dating.edges) {
    prove at == last
    prove not is_passed_over(scrapes, first, dating.edges)
    prove is_gain(stretch.requests.buckets, scrapes[first].readings, scrapes[last].readings)
    prove has_exactly(
      stretch.requests.buckets,
      count_at(scrapes[last], reading.up_to) - reading.count,
      reading.up_to,
    )
  }
}

proof fn stretch_is_counted(
  stretch: Stretch,
  scrapes: [Scrape],
  at: Int,
  dating: Dating,
  up_to: Latency,
) {
  require stretch.ends_at(scrapes, at, dating)
  require up_to == unbounded or scrapes.all(scrape => has_boundary(scrape.readings, up_to))

  spec gained =
    carried_by(scrapes, at, dating.edges, up_to) - carried_by(scrapes, at - 1, dating.edges, up_to)
  claim measured(stretch.requests.buckets, :fewest_within(up_to)) == gained
  claim measured(stretch.requests.buckets, :most_within(up_to)) == gained

  prove has_exactly(stretch.requests.buckets, gained, up_to)
}

proof fn first_stretches_add_up(
  stretches: [Stretch],
  scrapes: [Scrape],
  dating: Dating,
  up_to: Latency,
  last: Int,
) {
  require 0 <= last < scrapes.size and are_stretches_of(stretches, scrapes, dating)
  require up_to == unbounded or scrapes.all(scrape => has_boundary(scrape.readings, up_to))

  spec shown = carried_by(scrapes, last, dating.edges, up_to)
  spec done = stretches[..last + 1]
  claim done.sum(stretch => measured(stretch.requests.buckets, :fewest_within(up_to))) == shown
  claim done.sum(stretch => measured(stretch.requests.buckets, :most_within(up_to))) == shown

  decreases last

  if last > 0 {
    first_stretches_add_up(stretches, scrapes, dating, up_to, last - 1)
  }

  stretch_is_counted(stretches[last], scrapes, last, dating, up_to)
}

proof fn times_rise(scrapes: Scrapes) {
  claim every first in 0..scrapes.size {
    every second in first + 1..scrapes.size { scrapes[first].time < scrapes[second].time }
  }
}

// A stretch that ends by the incident's start has no share in it. Nor has one that follows a scrape
// from its end on, unless it reaches back.
proof fn far_is_apart(index: Index, at: Int, window: Window) {
  require 0 <= at < index.scrapes.size

  spec scrapes = index.scrapes
  spec dating = Dating { ..index.dating, edges: :incident(window) }
  spec is_later = at > 0
    and window.end <= scrapes[at - 1].time
    and not index.overlaps.any(overlap => overlap.at == at and overlap.started < window.end)
  claim if scrapes[at].time <= window.start or window.end < index.earliest or is_later {
    is_apart(scrapes, at, dating, window)
  }

  times_rise(scrapes)
}

// A restart doesn't depend on any later scrape.
proof fn past_is_kept(scrapes: [Scrape], other: [Scrape], at: Int) {
  require 0 <= at < scrapes.size == other.size
  require every done in 0..at + 1 { scrapes[done] == other[done] }
  claim fullest_up_to(scrapes, at) == fullest_up_to(other, at)
  claim has_restarted(scrapes, at) == has_restarted(other, at)
  decreases at

  if at > 0 { past_is_kept(scrapes, other, at - 1) }
}

spec fn is_filled_between(
  filled: [Scrape],
  scrapes: [Scrape],
  first: Int,
  last: Int,
  started: Moment,
) -> Bool {
  filled.size == scrapes.size and every at, scrape in scrapes {
    if first < at < last and started < scrape.time {
      filled[at] == Scrape { ..scrape, started }
    } else {
      filled[at] == scrape
    }
  }
}

// The restart now shows at the first scrape that has the new start.
proof fn filling_shows_restart(
  filled: [Scrape],
  scrapes: [Scrape],
  first: Int,
  last: Int,
  started: Moment,
) {
  require starts_show_restart(scrapes, first, last) and scrapes[last].started == started
  require is_filled_between(filled, scrapes, first, last, started) and hide_nothing(scrapes, last)
  claim hide_nothing(filled, last + 1)
  claim fullest_up_to(filled, first) == fullest_up_to(scrapes, first)

  prove every at in 0..first + 1 { has_restarted(filled, at) == has_restarted(scrapes, at) } by {
    past_is_kept(filled, scrapes, at)
  }

  prove every later in 0..last + 1 {
    every earlier in 0..later {
      if starts_show_restart(filled, earlier, later) { has_restart_between(filled, earlier, later) }
    }
  } by {
    if starts_show_restart(filled, earlier, later) {
      if later <= first {
        prove starts_show_restart(scrapes, earlier, later)
      } else {
        prove has_restarted(filled, later)
      }
    }
  }
}

proof fn filling_keeps_the_rest(
  filled: [Scrape],
  scrapes: [Scrape],
  original: [Scrape],
  first: Int,
  last: Int,
  started: Moment,
) {
  require starts_show_restart(scrapes, first, last) and scrapes[last].started == started
  require is_filled_between(filled, scrapes, first, last, started)
  require only_fills(scrapes, original, last)
  claim only_fills(filled, original, last + 1)
}
