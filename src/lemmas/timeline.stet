// The lemmas behind the claims in timeline.stet, and the terms that only its helpers use.
part of timeline

proof fn next_start(start: Moment, length: PeriodLength) {
  require is_start(start, length)
  claim (start.micros() + length.micros()) % length.micros() == 0
  claim every other: Moment {
    if is_start(other, length) and start < other {
      start.micros() + length.micros() <= other.micros()
    }
  }
}

proof fn rounding_finds_shares(
  stretch: Stretch,
  last: Moment,
  first: Moment,
  length: PeriodLength,
) {
  require is_start(last, length) and 0 < stretch.to.micros() - last.micros() <= length.micros()
  require is_start(first, length) and 0 <= stretch.from.micros() - first.micros() < length.micros()

  spec is_scraped = stretch.continuity is not :baseline
  spec is_dated = is_scraped and stretch.from >= last and not stretch.is_cut_short
  claim every start: Moment {
    if is_start(start, length) {
      has_share(start, length, stretch, :scraped) == (start == last and is_scraped)
        and has_share(start, length, stretch, :dated) == (start == last and is_dated)
        and has_share(start, length, stretch, :undated) == (not is_dated and first <= start <= last)
    }
  }
}

// It runs from one period's start to the same or a later one's.
spec fn Reach.is_whole(self, length: PeriodLength) -> Bool {
  is_start(@first, length)
    and is_start(@last, length)
    and @first <= @last
    and @last.ms() <= time.max_millis
}

// No period is missing from `from` until `before`.
spec fn has_all(
  periods: Map<Moment, Period>,
  from: Moment,
  before: Moment,
  length: PeriodLength,
) -> Bool {
  every start: Moment {
    if is_start(start, length) and from <= start < before { periods.has(start) }
  }
}

// The only new periods are empty ones that a crossing overlaps.
spec fn only_adds(
  periods: Map<Moment, Period>,
  before: Map<Moment, Period>,
  reaches: [Reach],
  length: PeriodLength,
) -> Bool {
  every start: Moment {
    identical(periods.get(start), before.get(start))
      or (not before.has(start)
        and is_start(start, length)
        and identical(periods.get(start), some(Period { start, is_scraped: false }))
        and reaches.any(reach => reach.has(start)))
  }
}

// Only the undated requests have changed, and they're those of the crossings that overlap it.
spec fn is_handed(period: Period, before: Period, crossings: Map<Reach, Histogram>) -> Bool {
  identical(period, Period {
    ..before,
    evidence: Evidence { ..before.evidence, undated: period.evidence.undated },
  })
    and every measure: Measure {
      measured(period.evidence.undated.buckets, measure)
        == crossing(crossings, before.start, measure)
    }
}

spec fn weight(crossings: Map<Reach, Histogram>, reach: Reach, measure: Measure) -> Int {
  claim result >= 0

  requests = crossings.get(reach) else return 0
  measured(requests.buckets, measure)
}

// The crossings that overlap this period.
spec fn crossing(crossings: Map<Reach, Histogram>, start: Moment, measure: Measure) -> Int {
  crossings.entry_list()
    .sum(entry => if entry.key.has(start) { measured(entry.value.buckets, measure) } else { 0 })
}

// The crossings that began before this period, and reach it.
spec fn carried(crossings: Map<Reach, Histogram>, start: Moment, measure: Measure) -> Int {
  crossings.keys().sum(reach => if reach.first < start <= reach.last {
    weight(crossings, reach, measure)
  } else {
    0
  })
}

// The crossings that overlap this period, and go on to the next.
spec fn leaving(crossings: Map<Reach, Histogram>, start: Moment, measure: Measure) -> Int {
  claim result >= 0

  crossings.keys().sum(reach => if reach.first <= start < reach.last {
    weight(crossings, reach, measure)
  } else {
    0
  })
}

proof fn crossing_by_keys(crossings: Map<Reach, Histogram>, start: Moment, measure: Measure) {
  claim crossing(crossings, start, measure) == crossings.keys()
    .sum(reach => if reach.has(start) { weight(crossings, reach, measure) } else { 0 })
}

// What the running total gains and loses at one period.
proof fn crossings_at(crossings: Map<Reach, Histogram>, start: Moment) {
  require every reach, _ in crossings { reach.first <= reach.last }
  claim every measure: Measure {
    crossing(crossings, start, measure)
      == carried(crossings, start, measure)
        + crossings.keys()
          .filter(reach => reach.first == start)
          .sum(reach => weight(crossings, reach, measure))
  } by {
    crossing_by_keys(crossings, start, measure)
    filter_sum(
      crossings.keys(),
      reach => reach.first == start,
      reach => weight(crossings, reach, measure),
    )
  }

  claim every measure: Measure {
    crossing(crossings, start, measure)
      == leaving(crossings, start, measure)
        + crossings.keys()
          .filter(reach => reach.last == start)
          .sum(reach => weight(crossings, reach, measure))
  } by {
    crossing_by_keys(crossings, start, measure)
    filter_sum(
      crossings.keys(),
      reach => reach.last == start,
      reach => weight(crossings, reach, measure),
    )
  }
}

// No crossing begins or ends between two rows.
proof fn none_between(crossings: Map<Reach, Histogram>, periods: [Period], at: Int) {
  require is_rising(periods) and 0 <= at < periods.size
  require every reach, _ in crossings {
    has_row(periods, reach.first) and has_row(periods, reach.last)
  }

  claim at + 1 == periods.size or every measure: Measure {
    leaving(crossings, periods[at].start, measure)
      == carried(crossings, periods[at + 1].start, measure)
  }
}

spec fn series_total(periods: Map<Moment, Period>) -> Int {
  periods.values().sum(period => measured(period.requests.buckets, :total))
}

proof fn rows_are_kept(periods: [Period], before: [Period], crossings: Map<Reach, Histogram>) {
  require periods.size == before.size and is_rising(before)
  require every at, period in periods { is_handed(period, before[at], crossings) }
  claim is_rising(periods)
  claim every start: Moment { has_row(periods, start) == has_row(before, start) }
  claim periods.sum(period => measured(period.requests.buckets, :total))
    == before.sum(period => measured(period.requests.buckets, :total))
}

proof fn row_has_due(timeline: Timeline, before: Period, period: Period) {
  require is_start(before.start, timeline.length) and is_handed(period, before, timeline.crossings)
  require identical(before, timeline.periods.get(before.start)
    else Period { start: before.start, is_scraped: false })
  claim period.has_due(timeline.stretches, timeline.length)
}

proof fn undated_means_crossing(timeline: Timeline, start: Moment) {
  require is_start(start, timeline.length)
  claim (due(timeline.stretches, start, timeline.length, :undated, :total) > 0)
    == timeline.crossings.keys().any(reach => reach.has(start))

  prove held(timeline.periods, timeline.crossings, start, :undated, :total)
    == crossing(timeline.crossings, start, :total)

  crossing_by_keys(timeline.crossings, start, :total)
}
