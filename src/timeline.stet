// Combines every host's requests into periods of one length.
import time
import ./counters { Stretch, Time }
import ./histogram { Count, Histogram, Measure, is_ordered, measured }
import ./verdict { Evidence }

part lemmas/timeline

// The upper limit keeps a period's start among the years that can be written.
pub type PeriodLength = Duration
  where 1s <= it <= 8_760_000h, "has to be from a second to 1000 years"

// A period includes its end but not its start. `requests` are those that were first scraped in it,
// which are the ones that the new series gets. One that isn't scraped only has undated requests.
pub data Period {
  start: Moment,
  requests: Histogram = Histogram {},
  evidence: Evidence = Evidence {},
  restarts: Int = 0,
  is_scraped: Bool = true,
}

// The time that an incident took. Like a period, it includes its end but not its start.
pub data Window { start: Time, end: Time } where start < end

pub spec fn Window.length(self) -> Duration { @end - @start }

pub const max_unscraped_periods = 1_000_000

pub data TooManyRequests {}
pub data TooManyPeriods {}

// The starts of the first and last periods that a stretch overlaps.
data Reach { first: Moment, last: Moment }

spec fn Reach.has(self, start: Moment) -> Bool { @first <= start <= @last }

// Periods are counted from the start of 1970.
pub spec fn is_start(start: Moment, length: PeriodLength) -> Bool {
  start.micros() % length.micros() == 0
}

// The ways in which a period can have a stretch's requests.
pub type Share = scraped | dated | undated

// Says which periods have a stretch's requests, without the rounding that the code uses to find
// them. A baseline's are never dated, whatever their age, and aren't in the series.
pub spec fn has_share(start: Moment, length: Duration, stretch: Stretch, share: Share) -> Bool {
  (from, to) = (stretch.from.micros() - start.micros(), stretch.to.micros() - start.micros())
  is_scraped = 0 < to <= length.micros() and stretch.continuity is not :baseline
  is_inside = 0 <= from and is_scraped and not stretch.is_cut_short
  match share {
    :scraped => is_scraped
    :dated => is_inside
    :undated => 0 < to and from < length.micros() and not is_inside
  }
}

// Whenever a request was served, that period has it, dated or undated. No other has it as dated.
pub proof fn is_where_it_was_served(
  stretch: Stretch,
  served: Moment,
  start: Moment,
  length: Duration,
) {
  require stretch.from < served <= stretch.to
  claim if 0 < served.micros() - start.micros() <= length.micros() {
    has_share(start, length, stretch, :dated) != has_share(start, length, stretch, :undated)
  } else {
    not has_share(start, length, stretch, :dated)
  }
}

// What a period should get from these stretches.
pub spec fn due(
  stretches: [Stretch],
  start: Moment,
  length: Duration,
  share: Share,
  measure: Measure,
) -> Int {
  stretches.sum(stretch => if has_share(start, length, stretch, share) {
    measured(stretch.requests.buckets, measure)
  } else {
    0
  })
}

// All the requests but the baselines'.
spec fn carried_total(stretches: [Stretch]) -> Int {
  stretches.sum(stretch => if stretch.continuity is :baseline {
    0
  } else {
    measured(stretch.requests.buckets, :total)
  })
}

spec fn has_scrape(stretches: [Stretch], start: Moment, length: PeriodLength) -> Bool {
  stretches.any(stretch => has_share(start, length, stretch, :scraped))
}

// The period has all that it's due, and nothing else.
spec fn Period.has_due(self, stretches: [Stretch], length: PeriodLength) -> Bool {
  is_start(@start, length)
    and @is_scraped == has_scrape(stretches, @start, length)
    and every measure: Measure {
      measured(@requests.buckets, measure) == due(stretches, @start, length, :scraped, measure)
        and measured(@evidence.dated.buckets, measure)
          == due(stretches, @start, length, :dated, measure)
        and measured(@evidence.undated.buckets, measure)
          == due(stretches, @start, length, :undated, measure)
    }
}

// There's one row for each period that has a scrape or undated requests, and no others. Each has
// what it's due, and the series counts every request once.
pub spec fn are_periods_of(periods: [Period], stretches: [Stretch], length: PeriodLength) -> Bool {
  is_rising(periods)
    and periods.all(period => period.has_due(stretches, length))
    and periods.sum(period => measured(period.requests.buckets, :total)) == carried_total(stretches)
    and every start: Moment {
      if is_start(start, length) {
        has_row(periods, start)
          == (has_scrape(stretches, start, length)
            or due(stretches, start, length, :undated, :total) > 0)
      }
    }
}

pub type Timeline {
  pub readonly length: PeriodLength,
  periods: Map<Moment, Period> = Map(),
  // The requests of the baselines, and of the stretches that cross a period's edge.
  crossings: Map<Reach, Histogram> = Map(),
  total: Count = 0,
  // The total, less the baselines.
  pub readonly series_count: Count = 0,
  pub readonly stretches: ProofOnly<List<Stretch>> = proof_only([]),
}
  claim @total == @stretches.sum(stretch => measured(stretch.requests.buckets, :total))
  claim @series_count == carried_total(@stretches) and @series_count == series_total(@periods)

  // Each period holds just what it's due from the stretches that have been added.
  claim every start: Moment {
    every share: Share {
      every measure: Measure {
        if is_start(start, @length) {
          held(@periods, @crossings, start, share, measure)
            == due(@stretches, start, @length, share, measure)
        }
      }
    }
  }

  claim every start: Moment {
    if is_start(start, @length) {
      @periods.has(start) == has_scrape(@stretches, start, @length)
    }
  }

  claim every start, period in @periods {
    period.start == start and is_start(start, @length) and period.is_scraped
  }

  claim every reach, requests in @crossings {
    reach.is_whole(@length) and measured(requests.buckets, :total) > 0
  }

pub fn Timeline.new(length: PeriodLength) -> Timeline {
  claim result.length == length and result.stretches == []

  Timeline { length }
}

fn period_of(time: Time, length: PeriodLength) -> Moment {
  claim is_start(result, length) and 0 < time.micros() - result.micros() <= length.micros()

  (time - 1us).round_down(length)
}

spec fn held(
  periods: Map<Moment, Period>,
  crossings: Map<Reach, Histogram>,
  start: Moment,
  share: Share,
  measure: Measure,
) -> Int {
  if share is :undated { return crossing(crossings, start, measure) }
  period = periods.get(start) else return 0
  if share is :scraped {
    measured(period.requests.buckets, measure)
  } else {
    measured(period.evidence.dated.buckets, measure)
  }
}

pub fn Timeline.add(edit self, stretch: Stretch) {
  claim @length == old @length
  claim if succeeds { @stretches == old @stretches + [stretch] }
  claim fails == (old @total + stretch.requests.total() > Int.max_value())

  // Every later sum is a part of this one, so none of them can overflow.
  @total = @total.checked_add(stretch.requests.total()) else fail TooManyRequests {}

  @stretches = proof_only(@stretches + [stretch])

  reach = Reach { first: stretch.from.round_down(@length), last: period_of(stretch.to, @length) }
  proof rounding_finds_shares(stretch, reach.last, reach.first, @length)
  if stretch.continuity is not :baseline {
    edit period = @periods.get_or_insert(reach.last, Period { start: reach.last })
    period.requests.add(stretch.requests)
    @series_count += stretch.requests.total()
    if stretch.continuity is :restart { period.restarts += 1 }
    if stretch.from >= reach.last and not stretch.is_cut_short {
      period.evidence.dated.add(stretch.requests)
      return
    }
  }

  // A baseline at the history's very start overlaps no period.
  if reach.first <= reach.last and stretch.requests.total() > 0 {
    @crossings.get_or_insert(reach, Histogram {}).add(stretch.requests)
  }
}

// Adds the periods that a crossing overlaps, but in which no host was scraped.
fn add_unscraped(
  edit periods: Map<Moment, Period>,
  take reaches: List<Reach>,
  length: PeriodLength,
  max_added: Int,
) {
  proved require every reach in reaches { reach.is_whole(length) }
  claim only_adds(periods, old periods, old reaches, length)
  claim series_total(periods) == series_total(old periods)
  claim if succeeds {
    every reach in old reaches {
      every start: Moment {
        if is_start(start, length) and reach.has(start) { periods.has(start) }
      }
    }
  }

  reaches.sort_by(reach => reach.first)
  var start = (reaches.first() else return).first
  scraped_count = periods.size
  for at, reach in reaches {
    invariant is_start(start, length) and only_adds(periods, old periods, reaches, length)
    invariant every done in reaches[..at] {
      done.last < start
        and periods.has(done.last)
        and has_all(periods, done.first, done.last, length)
    }

    invariant series_total(periods) == series_total(old periods)
    invariant at == reaches.size or has_all(periods, reaches[at].first, start, length)

    start = max(start, reach.first)
    while start <= reach.last {
      invariant is_start(start, length)
        and reach.first <= start
        and only_adds(periods, old periods, reaches, length)
      invariant every done in reaches[..at] {
        done.last < start
          and periods.has(done.last)
          and has_all(periods, done.first, done.last, length)
      }

      invariant has_all(periods, reach.first, start, length)
      invariant series_total(periods) == series_total(old periods)

      if not periods.has(start) { periods[start] = Period { start, is_scraped: false } }
      if periods.size - scraped_count > max_added { fail TooManyPeriods {} }
      proof next_start(start, length)
      start += length
    }
  }
}

// Gives each period the requests of the crossings that overlap it.
fn hand_out(edit periods: List<Period>, crossings: Map<Reach, Histogram>) {
  proved require is_rising(periods)
  proved require every reach, _ in crossings {
    reach.first <= reach.last and has_row(periods, reach.first) and has_row(periods, reach.last)
  }

  claim periods.size == (old periods).size
  claim every at, period in periods { is_handed(period, (old periods)[at], crossings) }

  opening = crossings.keys().group_by(reach => reach.first)
  closing = crossings.keys().group_by(reach => reach.last)
  var undated = Histogram {}
  for at, edit period in periods {
    invariant every index in 0..at { is_handed(periods[index], (old periods)[index], crossings) }
    invariant is_ordered(undated.buckets)
    invariant at == periods.size or every measure: Measure {
      measured(undated.buckets, measure) == carried(crossings, (old periods)[at].start, measure)
    }

    spec start = period.start
    proof crossings_at(crossings, start)
    if opening.get(period.start) is some(reaches) { add_all(edit undated, reaches, crossings) }
    prove every measure: Measure {
      measured(undated.buckets, measure) == crossing(crossings, start, measure)
    }

    period.evidence.undated = undated
    if closing.get(period.start) is some(reaches) { remove_all(edit undated, reaches, crossings) }
    prove every measure: Measure {
      measured(undated.buckets, measure) == leaving(crossings, start, measure)
    }

    proof none_between(crossings, old periods, at)
  }
}

spec fn is_rising(periods: [Period]) -> Bool {
  every first in 0..periods.size {
    every second in first + 1..periods.size { periods[first].start < periods[second].start }
  }
}

spec fn has_row(periods: [Period], start: Moment) -> Bool {
  periods.any(period => period.start == start)
}

fn add_all(edit undated: Histogram, reaches: [Reach], crossings: Map<Reach, Histogram>) {
  proved require is_ordered(undated.buckets)
  claim is_ordered(undated.buckets)
  claim every measure: Measure {
    measured(undated.buckets, measure)
      == measured(old undated.buckets, measure)
        + reaches.sum(reach => weight(crossings, reach, measure))
  }

  for reach in reaches { undated.add(crossings[reach]) }
}

fn remove_all(edit undated: Histogram, reaches: [Reach], crossings: Map<Reach, Histogram>) {
  proved require is_ordered(undated.buckets)
  proved require every measure: Measure {
    reaches.sum(reach => weight(crossings, reach, measure)) <= measured(undated.buckets, measure)
  }

  claim is_ordered(undated.buckets)
  claim every measure: Measure {
    measured(undated.buckets, measure)
      == measured(old undated.buckets, measure)
        - reaches.sum(reach => weight(crossings, reach, measure))
  }

  for at, reach in reaches {
    invariant every measure: Measure {
      measured(undated.buckets, measure)
        == measured(old undated.buckets, measure)
          - reaches[..at].sum(done => weight(crossings, done, measure))
    }

    undated.remove(crossings[reach])
  }
}

// Returns the periods in order, each with the requests of the crossings that overlap it.
pub fn Timeline.finish(take self, max_added: Int = max_unscraped_periods) -> List<Period> {
  claim if succeeds {
    are_periods_of(result, (old self).stretches, (old self).length)
  }

  spec timeline = self
  Timeline { length, periods: scraped, crossings, .. } = take self
  var by_start = scraped
  add_unscraped(edit by_start, crossings.keys(), length, max_added)
  var periods = by_start.values()
  periods.sort_by(period => period.start)
  spec sorted = periods
  prove every start: Moment { has_row(sorted, start) == by_start.has(start) }
  prove every period in sorted { identical(by_start.get(period.start), some(period)) }
  prove sorted.sum(period => measured(period.requests.buckets, :total)) == timeline.series_count
  hand_out(edit periods, crossings)
  proof rows_are_kept(periods, sorted, crossings)
  prove every at, period in periods { period.has_due(timeline.stretches, length) } by {
    row_has_due(timeline, sorted[at], period)
  }

  prove every start: Moment {
    if is_start(start, length) {
      by_start.has(start)
        == (has_scrape(timeline.stretches, start, length)
          or due(timeline.stretches, start, length, :undated, :total) > 0)
    }
  } by {
    undated_means_crossing(timeline, start)
  }

  periods
}
