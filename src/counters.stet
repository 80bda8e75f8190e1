// Recovers the requests between one host's scrapes from its running counts. This file has the
// types, and says what a host's stretches have to be. The parts find them.
import time
import ./histogram { Bucket, Count, Histogram, below_zero, measured }
import ./latency { Latency, unbounded }
import ./timeline { PeriodLength, Window }

part readings, restarts, blanks, lost_rows, walk, index, lemmas/counters

// `count` requests have taken at most `up_to`.
pub data Reading { up_to: Latency, count: Count }

pub type Readings = List<Reading> where is_complete(it)

// One host's counters at one time. `started` is when its process began, if the export says.
// `is_reset` means that a per-bucket row has fallen, which the cumulative counts needn't show.
pub data Scrape { time: Time, started: Moment? = none, is_reset: Bool = false, readings: Readings }
  where (started else time) <= time

// One host's scrapes, oldest first.
pub type Scrapes = List<Scrape> where every at in 1..it.size { it[at - 1].time < it[at].time }

pub fn Scrape.total(self) -> Count { @readings[@readings.size - 1].count }

// :boundaries_changed means that the counters went on, though a boundary was gained or lost.
// A :baseline is what a host had counted at its first scrape, perhaps since before the history.
pub type Continuity = unbroken | boundaries_changed | restart | new_host | baseline

// From 1970 to 9999, which leaves room to add or subtract any period's length.
pub type Time = Moment where 0 <= it.ms() <= time.max_millis

// What's being judged. Damaged scrapes are never passed over across one of its edges.
pub type Edges = periods(PeriodLength) | incident(Window)

// What's needed to date a host's requests, besides its scrapes. `baseline_age` is how old a
// baseline's requests can be, if the user has said.
pub data Dating { history_start: Moment, edges: Edges, baseline_age: PeriodLength? = none }

// The requests that a host served after `from`, and up to `to`. A baseline runs from the history's
// start, though its requests may be older, unless a limit on its age rules that out.
pub data Stretch {
  from: Time,
  to: Time,
  requests: Histogram,
  continuity: Continuity,
  // Its process began before the history, so it too runs from the history's start.
  is_cut_short: Bool = false,
}

// A bucket had fewer requests than before, and no restart was found to explain it.
pub type Shrunk =
  // This scrape and the one before it gave the same start.
  | in_one_process(Moment)
  // The scrapes between these two had lost the rows that would show when.
  | across_damage(from: Moment, to: Moment)

// A new process's requests go back to its start, if that's known, and any others to the last
// scrape.
spec fn Stretch.lies_between(self, before: Scrape, after: Scrape, history_start: Moment) -> Bool {
  @to == after.time
    and (if @continuity is :restart and after.started is some(started) {
      @from == max(started, history_start) and @is_cut_short == (started < history_start)
    } else {
      @from == before.time and not @is_cut_short
    })
    and match @continuity {
      :restart => is_all_of(@requests.buckets, after.readings)
      :unbroken | :boundaries_changed => is_gain(@requests.buckets, before.readings, after.readings)
      :new_host | :baseline => false
    }
}

// The first scrape is more than a baseline.
pub spec fn is_new_host(scrapes: [Scrape], history_start: Moment) -> Bool {
  scrapes.first() is some(first)
    and first.time > history_start
    and first.started is some(started)
    and started >= history_start
}

// It goes back to the history's start or by the whole age, whichever is less far.
spec fn Stretch.is_as_old_as_allowed(self, dating: Dating) -> Bool {
  age = dating.baseline_age else return @from == dating.history_start
  @from.micros() == max(dating.history_start.micros(), @to.micros() - age.micros())
}

// This is the stretch that ends at that scrape. It's empty if the scrape is passed over.
pub spec fn Stretch.ends_at(self, scrapes: [Scrape], at: Int, dating: Dating) -> Bool {
  0 <= at < scrapes.size
    and if at == 0 {
      first = scrapes[0]
      @to == first.time
        and not @is_cut_short
        and is_all_of(@requests.buckets, first.readings)
        and if is_new_host(scrapes, dating.history_start) {
          @continuity is :new_host and first.started == @from
        } else {
          @continuity is :baseline and @is_as_old_as_allowed(dating)
        }
    } else if is_passed_over(scrapes, at, dating.edges) {
      @from == @to == scrapes[at].time
        and @requests.buckets.is_empty()
        and not @is_cut_short
        and @continuity is :unbroken | :boundaries_changed
    } else {
      before = scrapes[kept_up_to(scrapes, at - 1, dating.edges)]
      @lies_between(before, scrapes[at], dating.history_start)
        and (@continuity is :restart) == has_restarted(scrapes, at)
    }
}

pub spec fn are_first_stretches_of(
  stretches: [Stretch],
  scrapes: [Scrape],
  dating: Dating,
) -> Bool {
  every at, stretch in stretches { stretch.ends_at(scrapes, at, dating) }
}

// Each scrape ends one stretch.
pub spec fn are_stretches_of(stretches: [Stretch], scrapes: [Scrape], dating: Dating) -> Bool {
  stretches.size == scrapes.size and are_first_stretches_of(stretches, scrapes, dating)
}

// Apart from those of the scrapes that are passed over, each stretch begins where the last one
// ended, unless `started` shows when a new process began.
pub proof fn stretches_follow_each_other(stretches: [Stretch], scrapes: Scrapes, dating: Dating) {
  require are_stretches_of(stretches, scrapes, dating)
  require every scrape in scrapes { dating.history_start <= scrape.time }
  claim every stretch in stretches { stretch.from <= stretch.to }
  claim every at in 1..stretches.size {
    is_passed_over(scrapes, at, dating.edges)
      or stretches[kept_up_to(scrapes, at - 1, dating.edges)].to == stretches[at].from
      or (stretches[at].continuity is :restart
        and scrapes[at].started is some(started)
        and stretches[at].from == max(started, dating.history_start))
  }

  claim stretches.last() is none or stretches.last()?.to == scrapes.last()?.time
}

spec fn count_at(scrape: Scrape, up_to: Latency) -> Int {
  scrape.readings.first_where(reading => reading.up_to == up_to)?.count else 0
}

// The count at this scrape, and the last one before each earlier restart.
spec fn counted_by(scrapes: [Scrape], last: Int, up_to: Latency) -> Int {
  if not (0 <= last < scrapes.size) { return 0 }
  count_at(scrapes[last], up_to) + range_list(0, last)
    .sum(at => if has_restarted(scrapes, at + 1) { count_at(scrapes[at], up_to) } else { 0 })
}

// At +Inf, and at any other boundary that every scrape has, the stretches add up to the last count
// of each process.
pub proof fn stretches_add_up(
  stretches: [Stretch],
  scrapes: [Scrape],
  dating: Dating,
  up_to: Latency,
) {
  require scrapes.size > 0 and are_stretches_of(stretches, scrapes, dating)
  require up_to == unbounded or scrapes.all(scrape => has_boundary(scrape.readings, up_to))

  spec shown = counted_by(scrapes, scrapes.size - 1, up_to)
  claim stretches.sum(stretch => measured(stretch.requests.buckets, :fewest_within(up_to))) == shown
  claim stretches.sum(stretch => measured(stretch.requests.buckets, :most_within(up_to))) == shown

  first_stretches_add_up(stretches, scrapes, dating, up_to, scrapes.size - 1)
}

// Scrapes that are passed over leave no doubt at any boundary that the two on either side have.
pub proof fn passing_over_keeps_counts_exact(
  stretches: [Stretch],
  scrapes: [Scrape],
  dating: Dating,
  first: Int,
  last: Int,
) {
  require are_stretches_of(stretches, scrapes, dating)
    and passes_over(scrapes, first, last, dating.edges)
  claim every at in first + 1..last + 1 {
    every reading in scrapes[first].readings {
      measured(stretches[at].requests.buckets, :fewest_within(reading.up_to))
        == measured(stretches[at].requests.buckets, :most_within(reading.up_to))
    }
  } by {
    passing_over_is_exact(stretches[at], scrapes, dating, first, last, at, reading)
  }
}
