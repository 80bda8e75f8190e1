// Recovers the requests between one host's scrapes from its running counts.
import time
import ./histogram { Bucket, Count, Histogram, below_zero, measured }
import ./latency { Latency, unbounded }
import ./timeline { PeriodLength, Window }

part blanks, bridges, index, lemmas/counters

// `count` requests have taken at most `up_to`.
pub data Reading { up_to: Latency, count: Count }

pub type Readings = List<Reading> where is_complete(it)

// One host's counters at one time. `started` is when its process began, if the export says.
// `is_reset` means that a per-bucket row has fallen, which the cumulative counts needn't show.
pub data Scrape { time: Time, started: Moment? = none, is_reset: Bool = false, readings: Readings }
  where (started else time) <= time

// One host's scrapes, oldest first.
pub type Scrapes = List<Scrape> where every at in 1..it.size { it[at - 1].time < it[at].time }

pub fn Scrape.total(self) -> Count { @readings[@readings.size - 1].count }

// :missing_rows means that the counters went on, but one of the two scrapes lacked some boundaries.
// A :baseline is what a host had counted at its first scrape, perhaps since before the history.
pub type Continuity = unbroken | missing_rows | restart | new_host | baseline

// From 1970 to 9999, which leaves room to add or subtract any period's length.
pub type Time = Moment where 0 <= it.ms() <= time.max_millis

// What's being judged. Damaged scrapes are never passed over across one of its edges.
pub type Edges = periods(PeriodLength) | incident(Window)

// What's needed to date a host's requests, besides its scrapes. `baseline_age` is how old a
// baseline's requests can be, if the user has said.
pub data Dating { history_start: Moment, edges: Edges, baseline_age: PeriodLength? = none }

// The requests that a host served after `from`, and up to `to`. A baseline runs from the history's
// start, though its requests may be older, unless a limit on its age rules that out.
pub data Span {
  from: Time,
  to: Time,
  requests: Histogram,
  continuity: Continuity,
  // Its process began before the history, so it too runs from the history's start.
  is_cut_short: Bool = false,
}

// A bucket had fewer requests than before, and no restart was found to explain it.
pub type Shrunk =
  // This scrape and the one before it gave the same start.
  | in_one_process(Moment)
  // The scrapes between these two had lost the rows that would show when.
  | across_damage(from: Moment, to: Moment)

// The boundaries rise, and the counts never fall.
pub fn is_cumulative(readings: [Reading]) -> Bool {
  every at in 1..readings.size {
    readings[at - 1].up_to < readings[at].up_to and readings[at - 1].count <= readings[at].count
  }
}

fn is_complete(readings: [Reading]) -> Bool {
  readings.last()?.up_to == unbounded and is_cumulative(readings)
}

spec fn has_exactly(buckets: [Bucket], count: Int, up_to: Latency) -> Bool {
  buckets.sum(bucket => bucket.fewest_within(up_to)) == count
    and buckets.sum(bucket => bucket.most_within(up_to)) == count
}

spec fn has_boundary(readings: [Reading], up_to: Int) -> Bool {
  readings.any(reading => reading.up_to == up_to)
}

// No bucket is narrower than these readings show it to be.
spec fn has_edges_in(buckets: [Bucket], readings: [Reading]) -> Bool {
  every bucket in buckets {
    has_boundary(readings, bucket.up_to)
      and (bucket.above == below_zero or has_boundary(readings, bucket.above))
  }
}

// The buckets hold all that the counters have counted.
spec fn is_all_of(buckets: [Bucket], readings: [Reading]) -> Bool {
  has_edges_in(buckets, readings)
    and every reading in readings { has_exactly(buckets, reading.count, reading.up_to) }
}

// The buckets hold what the counters have gained, at each boundary that both scrapes have.
spec fn is_gain(buckets: [Bucket], before: [Reading], after: [Reading]) -> Bool {
  has_edges_in(buckets, before) and has_edges_in(buckets, after) and every earlier in before {
    every now in after {
      if now.up_to == earlier.up_to { has_exactly(buckets, now.count - earlier.count, now.up_to) }
    }
  }
}

// There are fewer requests than before up to some boundary, or between two of them.
spec fn has_shrunk(before: [Reading], after: [Reading]) -> Bool {
  any high in after {
    growth(before, high) is some(grown)
      and (grown < 0 or any low in after {
        low.up_to < high.up_to and growth(before, low) is some(part) and grown < part
      })
  }
}

// One boundary has gone, and another has come.
spec fn has_moved(before: [Reading], after: [Reading]) -> Bool {
  before.any(reading => not has_boundary(after, reading.up_to))
    and after.any(reading => not has_boundary(before, reading.up_to))
}

spec fn has_begun_anew(before: Scrape, after: Scrape) -> Bool {
  after.started is some(started)
    and before.started != started
    and (started >= before.time
      or (before.started is some(earlier)
        and 2 * started.micros() > earlier.micros() + before.time.micros()))
}

spec fn shows_restart(before: Scrape, after: Scrape, known: [Reading]) -> Bool {
  has_begun_anew(before, after)
    or after.is_reset
    or has_shrunk(before.readings, after.readings)
    or (after.started is none and has_moved(known, after.readings))
}

// A new process's requests go back to its start, if that's known, and any others to the last
// scrape.
spec fn Span.lies_between(self, before: Scrape, after: Scrape, history_start: Moment) -> Bool {
  @to == after.time
    and (if @continuity is :restart and after.started is some(started) {
      @from == max(started, history_start) and @is_cut_short == (started < history_start)
    } else {
      @from == before.time and not @is_cut_short
    })
    and match @continuity {
      :restart => is_all_of(@requests.buckets, after.readings)
      :unbroken | :missing_rows => is_gain(@requests.buckets, before.readings, after.readings)
      :new_host | :baseline => false
    }
}

fn to_histogram(readings: [Reading]) -> Histogram {
  require is_cumulative(readings)
  claim is_all_of(result.buckets, readings)

  var buckets = List<Bucket>(), above = below_zero, below = 0
  for at, reading in readings {
    invariant every limit: Latency {
      if limit >= above { has_exactly(buckets, below, limit) }
    }

    invariant every done in readings[..at] {
      done.up_to <= above and has_exactly(buckets, done.count, done.up_to)
    }

    invariant has_edges_in(buckets, readings)
      and (above == below_zero or has_boundary(readings, above))

    buckets.push(Bucket { above, up_to: reading.up_to, count: reading.count - below })
    (above, below) = (reading.up_to, reading.count)
  }

  Histogram { buckets }
}

// Subtracts the counts at the boundaries that both scrapes have. Returns none if a bucket has fewer
// requests than before, which only a restart explains.
fn increase(before: Readings, after: Readings) -> Histogram? {
  claim if result is some(requests) { is_gain(requests.buckets, before, after) }
  claim (result is none) == has_shrunk(before, after)

  proof all_rise(before)
  proof all_rise(after)
  var differences = List<Reading>()
  for at, now in after {
    invariant every done in after[..at] {
      if growth(before, done) is some(grown) {
        any found in differences { found.up_to == done.up_to and found.count == grown }
      }
    }

    invariant every found in differences {
      any done in after[..at] {
        done.up_to == found.up_to and growth(before, done) == found.count
      }
    }

    invariant every index in 1..differences.size {
      differences[index - 1].up_to < differences[index].up_to
    }

    grown = growth(before, now) else continue
    differences.push(Reading { up_to: now.up_to, count: try Count.of(grown) })
  }

  if not is_cumulative(differences) { return none }
  proof all_rise(differences)
  to_histogram(differences)
}

// Returns none if the earlier scrape has no such boundary.
pub fn growth(before: [Reading], now: Reading) -> Int? {
  claim (result is none) != has_boundary(before, now.up_to)
  claim if result is some(grown) {
    before.any(earlier => earlier.up_to == now.up_to and earlier.count + grown == now.count)
  }

  earlier = try before.first_where(reading => reading.up_to == now.up_to)
  now.count - earlier.count
}

fn has_boundaries_of(readings: [Reading], other: [Reading]) -> Bool {
  other.all(wanted => readings.any(reading => reading.up_to == wanted.up_to))
}

// A row that the export dropped also changes the boundaries, and to take that for a restart would
// count the host's whole running total again. So only a boundary that has moved shows a release.
// Two scrapes that lack different rows look like that too, so `started` decides where it's given.
pub fn Scrape.is_new_release(self, known: [Reading]) -> Bool {
  @started is none
    and not has_boundaries_of(known, @readings)
    and not has_boundaries_of(@readings, known)
}

// A new process may have begun while the old one was still being scraped, but one process's start
// time may also wobble. So a start counts as new if it's nearer to the last scrape than to the old
// start.
pub fn Scrape.is_new_process(self, before: Scrape) -> Bool {
  started = @started else return false
  if before.started == started { return false }
  started >= before.time
    or (before.started is some(earlier) and started - earlier > before.time - started)
}

// Returns when the process began, if that was during the history. A scrape at the history's very
// start belongs to the period before it.
pub fn Scrape.start_during(self, history_start: Moment) -> Moment? {
  started = try @started
  if started >= history_start and @time > history_start { started } else { none }
}

// Returns none if the two scrapes show a restart. `known` is the fullest one since the last
// restart.
fn gain_between(before: Scrape, after: Scrape, known: [Reading]) -> Histogram? {
  claim (result is none) == shows_restart(before, after, known)
  claim if result is some(requests) { is_gain(requests.buckets, before.readings, after.readings) }

  if after.is_new_process(before) or after.is_reset or after.is_new_release(known) { return none }
  increase(before.readings, after.readings)
}

fn span_between(before: Scrape, after: Scrape, known: [Reading], history_start: Moment) -> Span {
  claim if succeeds { result.lies_between(before, after, history_start) }
  claim if succeeds {
    (result.continuity is :restart) == shows_restart(before, after, known)
  }

  claim if fails {
    after.is_reset or has_shrunk(before.readings, after.readings)
  }

  claim if fails {
    after.started is not none and after.started == before.started
  }

  // No request is counted twice while `started` shows one process, whatever else the scrapes show.
  claim if succeeds and after.started is not none and after.started == before.started {
    result.requests.total() == after.total() - before.total()
  }

  if gain_between(before, after, known) is some(requests) {
    is_whole = before.readings.size == requests.buckets.size == after.readings.size
    continuity: Continuity = if is_whole { :unbroken } else { :missing_rows }
    return Span { from: before.time, to: after.time, requests, continuity }
  }

  if after.started is not none and after.started == before.started {
    fail Shrunk.in_one_process(after.time)
  }

  Span {
    from: after.started.map(started => max(started, history_start)) else before.time,
    to: after.time,
    requests: to_histogram(after.readings),
    continuity: :restart,
    is_cut_short: after.started is some(started) and started < history_start,
  }
}

// The first scrape is more than a baseline.
pub spec fn is_new_host(scrapes: [Scrape], history_start: Moment) -> Bool {
  scrapes.first() is some(first)
    and first.time > history_start
    and first.started is some(started)
    and started >= history_start
}

// The first of the fullest scrapes from the last restart up to `at`.
spec fn fullest_up_to(scrapes: [Scrape], at: Int) -> Int {
  claim 0 <= result <= max(at, 0)
  claim if 0 <= at < scrapes.size { scrapes[at].readings.size <= scrapes[result].readings.size }

  if at <= 0 or at >= scrapes.size { return 0 }
  fullest = fullest_up_to(scrapes, at - 1)
  known = scrapes[fullest].readings
  if scrapes[at].readings.size > known.size or shows_restart(scrapes[at - 1], scrapes[at], known) {
    at
  } else {
    fullest
  }
}

// It goes back to the history's start or by the whole age, whichever is less far.
spec fn Span.is_as_old_as_allowed(self, dating: Dating) -> Bool {
  age = dating.baseline_age else return @from == dating.history_start
  @from.micros() == max(dating.history_start.micros(), @to.micros() - age.micros())
}

// This is the span that ends at that scrape. It's empty if the scrape is passed over.
pub spec fn Span.ends_at(self, scrapes: [Scrape], at: Int, dating: Dating) -> Bool {
  0 <= at < scrapes.size
    and if at == 0 {
      first = scrapes[0]
      @to == first.time
        and not @is_cut_short
        and is_all_of(@requests.buckets, first.readings)
        and if is_new_host(scrapes, dating.history_start) {
          @continuity is :new_host and first.started == @from
        } else {
          @continuity is :baseline and @is_as_old_as_allowed(dating)
        }
    } else if is_passed_over(scrapes, at, dating.edges) {
      @from == @to == scrapes[at].time
        and @requests.buckets.is_empty()
        and not @is_cut_short
        and @continuity is :unbroken | :missing_rows
    } else {
      before = scrapes[kept_up_to(scrapes, at - 1, dating.edges)]
      @lies_between(before, scrapes[at], dating.history_start)
        and (@continuity is :restart) == has_restarted(scrapes, at)
    }
}

pub spec fn are_first_spans_of(spans: [Span], scrapes: [Scrape], dating: Dating) -> Bool {
  every at, span in spans { span.ends_at(scrapes, at, dating) }
}

// Each scrape ends one span.
pub spec fn are_spans_of(spans: [Span], scrapes: [Scrape], dating: Dating) -> Bool {
  spans.size == scrapes.size and are_first_spans_of(spans, scrapes, dating)
}

// Apart from those of the scrapes that are passed over, each span begins where the last one ended,
// unless `started` shows when a new process began.
pub proof fn spans_follow_each_other(spans: [Span], scrapes: Scrapes, dating: Dating) {
  require are_spans_of(spans, scrapes, dating)
  require every scrape in scrapes { dating.history_start <= scrape.time }
  claim every span in spans { span.from <= span.to }
  claim every at in 1..spans.size {
    is_passed_over(scrapes, at, dating.edges)
      or spans[kept_up_to(scrapes, at - 1, dating.edges)].to == spans[at].from
      or (spans[at].continuity is :restart
        and scrapes[at].started is some(started)
        and spans[at].from == max(started, dating.history_start))
  }

  claim spans.last() is none or spans.last()?.to == scrapes.last()?.time
}

spec fn count_at(scrape: Scrape, up_to: Latency) -> Int {
  scrape.readings.first_where(reading => reading.up_to == up_to)?.count else 0
}

spec fn has_restarted(scrapes: [Scrape], at: Int) -> Bool {
  0 < at < scrapes.size
    and shows_restart(
      scrapes[at - 1],
      scrapes[at],
      scrapes[fullest_up_to(scrapes, at - 1)].readings,
    )
}

// The count at this scrape, and the last one before each earlier restart.
spec fn counted_by(scrapes: [Scrape], last: Int, up_to: Latency) -> Int {
  if not (0 <= last < scrapes.size) { return 0 }
  count_at(scrapes[last], up_to) + range_list(0, last)
    .sum(at => if has_restarted(scrapes, at + 1) { count_at(scrapes[at], up_to) } else { 0 })
}

// At +Inf, and at any other boundary that every scrape has, the spans add up to the last count of
// each process.
pub proof fn spans_add_up(spans: [Span], scrapes: [Scrape], dating: Dating, up_to: Latency) {
  require scrapes.size > 0 and are_spans_of(spans, scrapes, dating)
  require up_to == unbounded or scrapes.all(scrape => has_boundary(scrape.readings, up_to))

  spec shown = counted_by(scrapes, scrapes.size - 1, up_to)
  claim spans.sum(span => measured(span.requests.buckets, :fewest_within(up_to))) == shown
  claim spans.sum(span => measured(span.requests.buckets, :most_within(up_to))) == shown

  first_spans_add_up(spans, scrapes, dating, up_to, scrapes.size - 1)
}

// Rows that are lost between the ends of a bridge leave no doubt at any boundary that those have.
pub proof fn bridges_keep_counts_exact(
  spans: [Span],
  scrapes: [Scrape],
  dating: Dating,
  first: Int,
  last: Int,
) {
  require are_spans_of(spans, scrapes, dating) and is_bridge(scrapes, first, last, dating.edges)
  claim every at in first + 1..last + 1 {
    every reading in scrapes[first].readings {
      measured(spans[at].requests.buckets, :fewest_within(reading.up_to))
        == measured(spans[at].requests.buckets, :most_within(reading.up_to))
    }
  } by {
    bridge_is_exact(spans[at], scrapes, dating, first, last, at, reading)
  }
}

fn Dating.baseline_start(self, scraped: Time) -> Moment {
  age = @baseline_age else return @history_start
  max(scraped - age, @history_start)
}

// A host's first scrape is only a baseline, unless its process is known to have begun during the
// history.
fn first_span(scrapes: [Scrape], dating: Dating) -> Span {
  require scrapes.size > 0
  claim result.ends_at(scrapes, 0, dating)

  first = scrapes[0]
  started = first.start_during(dating.history_start)
  Span {
    from: started else dating.baseline_start(first.time),
    to: first.time,
    requests: to_histogram(first.readings),
    continuity: if started is none { :baseline } else { :new_host },
  }
}

// Places in one host's scrapes. `fullest` is the fullest since the last restart. The next requests
// are those from the scrape at `from` to the one at `to`, and any between them are passed over.
data Walk { fullest: Int = 0, from: Int = 0, to: Int = 0 }

// The walk has come as far as this scrape.
spec fn Walk.is_at(self, scrapes: [Scrape], at: Int, edges: Edges) -> Bool {
  0 <= @from <= at <= @to < scrapes.size
    and @fullest == fullest_up_to(scrapes, at)
    and not is_passed_over(scrapes, @from, edges)
    and not is_passed_over(scrapes, @to, edges)
    and (at == @to
      or (is_bridge(scrapes, @from, @to, edges)
        and kept_up_to(scrapes, at, edges) == @from
        and @fullest == fullest_up_to(scrapes, @from)))
}

// Returns the span that ends at this scrape.
fn Walk.step_to(edit self, scrapes: [Scrape], at: Int, dating: Dating) -> Span {
  proved require at < scrapes.size and @is_at(scrapes, at - 1, dating.edges)
  claim if succeeds {
    result.ends_at(scrapes, at, dating) and @is_at(scrapes, at, dating.edges)
  }

  known = scrapes[@fullest].readings
  if @to < at {
    (@from, @to) = (at - 1, bridge_end(scrapes, at - 1, known, dating.edges) else at)
  }

  proof next_is_kept(scrapes, @from, @to, dating.edges)

  // Even on a bridge, a scrape's continuity is with the one just before it.
  step = span_between(scrapes[at - 1], scrapes[at], known, dating.history_start)
  if scrapes[at].readings.size > known.size or step.continuity is :restart { @fullest = at }
  if @from + 1 == @to { return step }
  if at < @to {
    return Span { ..step, from: step.to, requests: Histogram {} }
  }

  bridge = span_between(scrapes[@from], scrapes[at], known, dating.history_start)
  Span { ..bridge, continuity: step.continuity }
}

// Takes one host's scrapes, oldest first.
pub fn each_span<E>(scrapes: [Scrape], dating: Dating, handle: fn(Span) fails E) {
  claim if succeeds { damage_hides_nothing(scrapes, scrapes.size) }

  if scrapes.is_empty() { return }
  handle(first_span(scrapes, dating))
  var walk = Walk {}, restart = 0
  for at in 1..scrapes.size {
    invariant walk.is_at(scrapes, at - 1, dating.edges)
    invariant is_last_restart(scrapes, restart, at - 1) and damage_hides_nothing(scrapes, at)

    span = walk.step_to(scrapes, at, dating)
    if span.continuity is :restart { restart = at }
    check_damage(scrapes, restart, at)
    handle(span)
  }
}
