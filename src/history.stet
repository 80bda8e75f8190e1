// Turns the hosts' scrapes into periods, and says which of them can still be judged.
import time
import ./counters { Dating, Scrape, Stretch }
import ./csv_file
import ./export { Host }
import ./histogram { measured }
import ./series { Layout }
import ./timeline { Period, PeriodLength, Timeline }
import ./verdict { Evidence, Target, Verdict }

pub data History {
  dating: Dating,
  periods: List<Period>,
  host_count: Int,
  request_count: Int,
  // What the hosts had already counted at their first scrapes, which the series leaves out.
  baseline_count: i128,
  // All of those had been served by this time.
  baseline_end: Moment,
  // The scrapes that gained or lost a boundary, with no sign of a restart.
  boundary_changes: Int,
}

// When the history began, and each host's stretches.
spec data Recovery { start: Moment, stretches: List<List<Stretch>> }

// The history begins at the last edge of a period that's no later than any scrape.
spec fn Recovery.is_of(
  self,
  hosts: [Host],
  length: PeriodLength,
  baseline_age: PeriodLength?,
) -> Bool {
  dating = Dating { history_start: @start, edges: :periods(length), baseline_age }
  timeline.is_start(@start, length)
    and hosts.any(host => host.scrapes.first() is some(first) and first.time - @start < length)
    and hosts.all(host => host.scrapes.is_empty() or @start <= host.scrapes[0].time)
    and @stretches.size == hosts.size
    and every at, host in hosts {
      counters.are_stretches_of(@stretches[at], host.scrapes, dating)
    }
}

// The periods are those of every stretch of every host. What the series leaves out is reported.
spec fn History.is_of(self, hosts: [Host], length: PeriodLength) -> Bool {
  any found: Recovery {
    found.is_of(hosts, length, @dating.baseline_age)
      and found.start == @dating.history_start
      and timeline.are_periods_of(
        @periods,
        found.stretches.flat_map(stretches => stretches),
        length,
      )
      and @request_count == @periods.sum(period => measured(period.requests.buckets, :total))
      and @baseline_count == hosts.sum(host => left_out(host.scrapes, found.start))
      and every host in hosts {
        left_out(host.scrapes, found.start) == 0 or host.scrapes[0].time <= @baseline_end
      }
  }
}

spec fn left_out(scrapes: [Scrape], start: Moment) -> Int {
  first = scrapes.first() else return 0
  if counters.is_new_host(scrapes, start) { 0 } else { first.total() }
}

pub fn recover(
  hosts: [Host],
  length: PeriodLength,
  baseline_age: PeriodLength? = none,
) -> History? {
  claim if succeeds {
    (result is none) == hosts.all(host => host.scrapes.is_empty())
  }

  claim if succeeds and result is some(past) {
    past.dating.baseline_age == baseline_age and past.is_of(hosts, length)
  }

  claim if succeeds {
    hosts.all(host => counters.damage_hides_nothing(host.scrapes, host.scrapes.size))
  }

  earliest = try hosts.filter_map(host => host.scrapes.first()?.time).min()
  start = earliest.round_down(length)
  dating = Dating { history_start: start, edges: :periods(length), baseline_age }
  var combined = Timeline.new(length), baseline_count: i128 = 0, boundary_changes = 0
  var baseline_end = Moment.epoch()
  spec var stretches = List<List<Stretch>>()
  for at, host in hosts {
    invariant combined.length == length and combined.stretches == stretches.flat_map(own => own)
    invariant stretches.size == at and every done in 0..at {
      counters.are_stretches_of(stretches[done], hosts[done].scrapes, dating)
    }

    invariant baseline_count == hosts[..at].sum(done => left_out(done.scrapes, start))
    invariant every done in hosts[..at] {
      left_out(done.scrapes, start) == 0 or done.scrapes[0].time <= baseline_end
    }

    if host.scrapes.first() is some(first) and first.start_during(start) is none {
      baseline_count += first.total()
      if first.total() > 0 { baseline_end = max(baseline_end, first.time) }
    }

    spec before = combined.stretches.size
    boundary_changes += add_host(
      edit combined,
      host.scrapes,
      dating,
    ) catch counters.Shrunk(shrunk) {
      fail explain(host.name, shrunk)
    }

    spec stretches = stretches + [combined.stretches[before..]]
  }

  prove Recovery { start, stretches }.is_of(hosts, length, baseline_age)
  request_count = combined.series_count
  History {
    dating,
    periods: combined.finish(),
    host_count: hosts.size,
    request_count,
    baseline_count,
    baseline_end,
    boundary_changes,
  }
}

fn explain(host: Str, shrunk: counters.Shrunk) -> csv_file.Invalid {
  match shrunk {
    :in_one_process(scraped) => export.invalid_scrape(
      host,
      scraped,
      "a bucket has fewer requests than at the scrape before, but started is the same. "
        + "Remove the scrape that's wrong, or leave started blank here if the counters were reset",
    )
    :across_damage(from, to) => export.invalid_scrape(
      host,
      to,
      "a bucket has fewer requests than at {time.Timestamp.of(from)}, "
        + "and the scrapes between them have lost rows, so nothing shows when it restarted. "
        + "Removing the scrapes between them settles it",
    )
  }
}

// Returns how many of the host's scrapes gained or lost a boundary with no sign of a restart.
fn add_host(edit combined: Timeline, scrapes: [Scrape], dating: Dating) -> Int {
  claim combined.length == old combined.length
  claim if succeeds {
    (old combined.stretches).is_prefix_of(combined.stretches)
      and counters.are_stretches_of(
        combined.stretches[(old combined.stretches).size..],
        scrapes,
        dating,
      )
  }

  claim if succeeds { counters.damage_hides_nothing(scrapes, scrapes.size) }

  var boundary_changes = 0
  spec var added = List<Stretch>()
  counters.each_stretch(scrapes, dating, stretch => {
    invariant combined.length == old combined.length
    invariant combined.stretches == old combined.stretches + added
    invariant counters.are_first_stretches_of(added, scrapes, dating)

    prove stretch.ends_at(scrapes, added.size, dating)
    combined.add(stretch)
    spec added = added + [stretch]
    if stretch.continuity is :boundaries_changed { boundary_changes += 1 }
  })

  boundary_changes
}

// Why a period that may have missed the target can't be proved to have.
pub table Doubt        | label: Str {
  lost_in_new_buckets  | "breach, which only the old buckets prove"
  old_buckets_too_wide | "uncertain, as the old buckets were too wide"
  scrape_gap           | "uncertain, as some requests can't be dated to one period"
}

pub data Judgment { by_old: Verdict, by_new: Verdict, doubt: Doubt? }

pub fn judge(period: Period, target: Target, layout: Layout) -> Judgment {
  // No miss goes unreported: the new buckets prove it, or else the period is listed as in doubt.
  claim every real: verdict.Account {
    if real.fits(period.evidence) and real.misses(target.percent, target.limit) {
      result.by_new is :breach or result.doubt is not none
    }
  }

  // The verdicts are about the period's dated and undated requests.
  claim result.by_old == verdict.by_old_buckets(period.evidence, target)
  claim result.by_new == verdict.by_new_buckets(period.evidence, target, layout)

  // Nor is a period listed without cause, or called a lost breach unless it was a breach.
  claim if result.doubt is some(doubt) {
    period.evidence.may_miss(target.percent, target.limit)
      and result.by_new is not :breach
      and (doubt is :lost_in_new_buckets) != period.evidence.may_meet(target.percent, target.limit)
  }

  by_old = verdict.by_old_buckets(period.evidence, target)
  by_new = verdict.by_new_buckets(period.evidence, target, layout)
  doubt: Doubt? = match by_old {
    :met => none
    :breach => if by_new is :breach { none } else { :lost_in_new_buckets }
    :uncertain => {
      if_all_dated = verdict.by_old_buckets(Evidence { dated: period.requests }, target)
      if if_all_dated is :uncertain { :old_buckets_too_wide } else { :scrape_gap }
    }
  }

  Judgment { by_old, by_new, doubt }
}
