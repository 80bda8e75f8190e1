// Combines every host's requests into periods of one length.
import ./counters { Span }
import ./histogram { Count, Histogram }
import ./verdict { Evidence }

// The upper limit keeps a period's start among the years that can be written.
pub type PeriodLength = Duration
  where 1s <= it <= 8_760_000h, "has to be from a second to 1000 years"

// A period includes its end but not its start. `requests` are those that were first scraped in it,
// which are the ones that the new series gets. One that isn't scraped only has undated requests.
pub data Period {
  start: Moment,
  requests: Histogram = Histogram {},
  evidence: Evidence = Evidence {},
  restarts: Int = 0,
  is_scraped: Bool = true,
}

pub const max_unscraped_periods = 1_000_000

pub data TooManyRequests {}
pub data TooManyPeriods {}

// The starts of the first and last periods that a span overlaps.
data Reach { first: Moment, last: Moment }

pub type Timeline {
  length: PeriodLength,
  periods: Map<Moment, Period> = Map(),
  // The requests of the spans that cross a period's edge.
  crossings: Map<Reach, Histogram> = Map(),
  pub readonly total: Count = 0,
}

pub fn Timeline.new(length: PeriodLength) -> Timeline { Timeline { length } }

fn period_of(time: Moment, length: PeriodLength) -> Moment { (time - 1us).round_down(length) }

spec fn Timeline.requests_in(self, start: Moment) -> Int {
  period = @periods.get(start) else return 0
  period.requests.buckets.sum(bucket => bucket.count)
}

spec fn Timeline.dated_in(self, start: Moment) -> Int {
  period = @periods.get(start) else return 0
  period.evidence.dated.buckets.sum(bucket => bucket.count)
}

pub fn Timeline.add(edit self, span: Span) {
  // One period gains exactly the span's requests, and no other's number changes.
  claim if succeeds {
    every start: Moment {
      @requests_in(start) - (old self).requests_in(start)
        == if start == period_of(span.to, @length) { span.requests.total() } else { 0 }
    }
  }

  // No request is dated to a period if it may have been served outside it.
  claim every start: Moment {
    if @dated_in(start) != (old self).dated_in(start) {
      start <= span.from and span.to <= start + @length
    }
  }

  claim fails == (old @total + span.requests.total() > Int.max_value())

  // Every later sum is a part of this one, so none of them can overflow.
  @total = @total.checked_add(span.requests.total()) else fail TooManyRequests {}

  start = period_of(span.to, @length)
  edit period = @periods.get_or_insert(start, Period { start })
  period.requests.add(span.requests)
  if span.continuity is :restart { period.restarts += 1 }
  if span.from >= start {
    period.evidence.dated.add(span.requests)
  } else if span.requests.total() > 0 {
    reach = Reach { first: span.from.round_down(@length), last: start }
    @crossings.get_or_insert(reach, Histogram {}).add(span.requests)
  }
}

// Adds the periods that a crossing overlaps, but in which no host was scraped.
fn Timeline.add_unscraped(edit self, max_added: Int) {
  reaches = @crossings.keys().sorted_by(reach => reach.first)
  var start = (reaches.first() else return).first
  scraped_count = @periods.size
  for reach in reaches {
    start = max(start, reach.first)
    while start < reach.last {
      if not @periods.has(start) { @periods[start] = Period { start, is_scraped: false } }
      if @periods.size - scraped_count > max_added { fail TooManyPeriods {} }
      start += @length
    }
  }
}

// Returns the periods in order, each with the requests of the crossings that overlap it.
pub fn Timeline.finish(take self, max_added: Int = max_unscraped_periods) -> List<Period> {
  @add_unscraped(max_added)
  var periods = @periods.values()
  periods.sort_by(period => period.start)
  opening = @crossings.keys().group_by(reach => reach.first)
  closing = @crossings.keys().group_by(reach => reach.last)
  var undated = Histogram {}
  for edit period in periods {
    if opening.get(period.start) is some(reaches) {
      for reach in reaches { undated.add(@crossings[reach]) }
    }

    period.evidence.undated = undated
    if closing.get(period.start) is some(reaches) {
      for reach in reaches { undated.remove(@crossings[reach]) }
    }
  }

  periods
}
