// Turns the hosts' scrapes into periods, and says which of them can still be judged.
import ./counters { Scrape, Span }
import ./export { Host }
import ./series { Layout }
import ./timeline { Period, PeriodLength, Timeline }
import ./verdict { Evidence, Target, Verdict }

pub data History {
  periods: List<Period>,
  host_count: Int,
  request_count: Int,
  // What the hosts had already counted at their first scrapes, which belongs to no known period.
  baseline_count: i128,
  // The spans in which a boundary came or went, with no sign of a restart.
  partial_spans: Int,
}

pub fn recover(hosts: [Host], length: PeriodLength) -> History? {
  first_scrapes = hosts.filter_map(host => host.scrapes.first())
  start = try first_scrapes.map(scrape => scrape.time).min()
  var baseline_count: i128 = 0
  for scrape in first_scrapes {
    if scrape.start_during(start) is none { baseline_count += scrape.total() }
  }

  var combined = Timeline.new(length), partial_spans = 0
  for host in hosts {
    partial_spans += add_host(edit combined, host.scrapes, start)
  }

  request_count = combined.total
  History {
    periods: combined.finish(),
    host_count: hosts.size,
    request_count,
    baseline_count,
    partial_spans,
  }
}

// Returns how many of the host's spans lacked rows.
fn add_host(edit combined: Timeline, scrapes: [Scrape], start: Moment) -> Int {
  claim combined.length == old combined.length
  claim if succeeds {
    (old combined.spans).is_prefix_of(combined.spans)
      and counters.are_spans_of(combined.spans[(old combined.spans).size..], scrapes, start)
  }

  var partial_spans = 0
  spec var added = List<Span>()
  spec var next_scrape = counters.baseline_size(scrapes, start)
  counters.each_span(scrapes, start, span => {
    invariant combined.length == old combined.length
    invariant combined.spans == old combined.spans + added
    invariant next_scrape == counters.baseline_size(scrapes, start) + added.size
    invariant counters.are_first_spans_of(added, scrapes, start)

    combined.add(span)
    spec added = added + [span]
    spec next_scrape += 1
    if span.continuity is :missing_rows { partial_spans += 1 }
  })

  partial_spans
}

// Why a period that may have missed the target can't be proved to have.
pub table Doubt        | label: Str {
  lost_in_new_buckets  | "breach, which only the old buckets prove"
  old_buckets_too_wide | "uncertain, as the old buckets were too wide"
  scrape_gap           | "uncertain, as some requests can't be dated to one period"
}

pub data Judgment { by_old: Verdict, by_new: Verdict, doubt: Doubt? }

pub fn judge(period: Period, target: Target, layout: Layout) -> Judgment {
  // No miss goes unreported: the new buckets prove it, or else the period is listed as in doubt.
  claim every real: verdict.Account {
    if real.fits(period.evidence) and real.misses(target.percent, target.limit) {
      result.by_new is :breach or result.doubt is not none
    }
  }

  // The verdicts are about the period's dated and undated requests.
  claim result.by_old == verdict.by_old_buckets(period.evidence, target)
  claim result.by_new == verdict.by_new_buckets(period.evidence, target, layout)

  // Nor is a period listed without cause, or called a lost breach unless it was a breach.
  claim if result.doubt is some(doubt) {
    period.evidence.may_miss(target.percent, target.limit)
      and result.by_new is not :breach
      and (doubt is :lost_in_new_buckets) != period.evidence.may_meet(target.percent, target.limit)
  }

  by_old = verdict.by_old_buckets(period.evidence, target)
  by_new = verdict.by_new_buckets(period.evidence, target, layout)
  doubt: Doubt? = match by_old {
    :met => none
    :breach => if by_new is :breach { none } else { :lost_in_new_buckets }
    :uncertain => {
      if_all_dated = verdict.by_old_buckets(Evidence { dated: period.requests }, target)
      if if_all_dated is :uncertain { :old_buckets_too_wide } else { :scrape_gap }
    }
  }

  Judgment { by_old, by_new, doubt }
}
