// Combines every host's requests into periods of one length.
import ./counters { Span }
import ./histogram { Count, Histogram }
import ./verdict { Evidence }

// The upper limit keeps a period's start among the years that can be written.
pub type PeriodLength = Duration
  where 1s <= it <= 8_760_000h, "has to be from a second to 1000 years"

// A period includes its end but not its start. `requests` are those that were first scraped in it,
// which are the ones that the new series gets. One that isn't scraped only has undated requests.
pub data Period {
  start: Moment,
  requests: Histogram = Histogram {},
  evidence: Evidence = Evidence {},
  restarts: Int = 0,
  is_scraped: Bool = true,
}

pub const max_unscraped_periods = 1_000_000

pub data TooManyRequests {}
pub data TooManyPeriods {}

pub type Timeline {
  length: PeriodLength,
  periods: Map<Moment, Period> = Map(),
  // The spans that have requests, and cross a period's edge.
  crossings: List<Span> = [],
  pub readonly total: Count = 0,
}

pub fn Timeline.new(length: PeriodLength) -> Timeline { Timeline { length } }

fn period_of(time: Moment, length: PeriodLength) -> Moment { (time - 1us).round_down(length) }

spec fn Timeline.requests_in(self, start: Moment) -> Int {
  period = @periods.get(start) else return 0
  period.requests.buckets.sum(bucket => bucket.count)
}

spec fn Timeline.dated_in(self, start: Moment) -> Int {
  period = @periods.get(start) else return 0
  period.evidence.dated.buckets.sum(bucket => bucket.count)
}

pub fn Timeline.add(edit self, span: Span) {
  // One period gains exactly the span's requests, and no other's number changes.
  claim if succeeds {
    every start: Moment {
      @requests_in(start) - (old self).requests_in(start)
        == if start == period_of(span.to, @length) { span.requests.total() } else { 0 }
    }
  }

  // No request is dated to a period if it may have been served outside it.
  claim every start: Moment {
    if @dated_in(start) != (old self).dated_in(start) {
      start <= span.from and span.to <= start + @length
    }
  }

  claim fails == (old @total + span.requests.total() > Int.max_value())

  // Every later sum is a part of this one, so none of them can overflow.
  @total = @total.checked_add(span.requests.total()) else fail TooManyRequests {}

  start = period_of(span.to, @length)
  edit period = @periods.get_or_insert(start, Period { start })
  period.requests.add(span.requests)
  if span.continuity is :restart { period.restarts += 1 }
  if span.from >= start {
    period.evidence.dated.add(span.requests)
  } else if span.requests.total() > 0 {
    @crossings.push(span)
  }
}

// Adds the periods that a crossing overlaps, but in which no host was scraped.
fn Timeline.add_unscraped(edit self, max_added: Int) {
  @crossings.sort_by(span => span.from)
  var start = (@crossings.first() else return).from.round_down(@length)
  scraped_count = @periods.size
  for span in @crossings {
    start = max(start, span.from.round_down(@length))
    while start < span.to {
      if not @periods.has(start) { @periods[start] = Period { start, is_scraped: false } }
      if @periods.size - scraped_count > max_added { fail TooManyPeriods {} }
      start += @length
    }
  }
}

// Returns the periods in order, each with the requests of the crossings that overlap it.
pub fn Timeline.finish(take self, max_added: Int = max_unscraped_periods) -> List<Period> {
  @add_unscraped(max_added)
  var periods = @periods.values()
  periods.sort_by(period => period.start)
  for span in @crossings {
    first = periods.partition_point(period => period.start + @length <= span.from)
    end = periods.partition_point(period => period.start < span.to)
    for at in first..end { periods[at].evidence.undated.add(span.requests) }
  }

  periods
}
