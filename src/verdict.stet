// Decides whether a period certainly missed a service target, certainly met it, or neither.
import ./histogram { Histogram, measured }
import ./latency { Latency }
import ./placement {
  all_are_bounded, count_within, fastest, only_fast, only_slow, places_all, places_some,
  request_count, slowest, some_are_bounded,
}
import ./series { Layout }

part lemmas/verdict

pub type SixPlaces = Decimal(6)
pub type Percent = SixPlaces where 0 < it <= 100

// 100%, in a Percent's units.
pub const whole = 100_000_000

// At least `percent` of a period's requests should take no longer than `limit`.
pub data Target { percent: Percent, limit: Latency }

// What's known of a period. The `dated` requests belong to it. The `undated` ones were served
// between two times that aren't both within it, so any number of them may belong to it.
pub data Evidence { dated: Histogram = Histogram {}, undated: Histogram = Histogram {} }

pub fn Evidence.is_empty(self) -> Bool { @dated.total() == 0 and @undated.total() == 0 }

pub type Verdict = met | breach | uncertain

// One account of what happened in a period: how long each of its requests took.
pub spec data Account { dated: List<List<Int>>, undated: List<List<Int>> }

pub spec fn Account.fits(self, evidence: Evidence) -> Bool {
  places_all(@dated, evidence.dated.buckets) and places_some(@undated, evidence.undated.buckets)
}

// Fewer than `percent` of the requests took at most `limit`. So that percentile is above `limit`.
pub spec fn Account.misses(self, percent: Percent, limit: Int) -> Bool {
  (count_within(@dated, limit) + count_within(@undated, limit)) * 100_000_000
    < (request_count(@dated) + request_count(@undated)) * percent.units
}

// Some account that fits the evidence misses the target.
pub spec fn Evidence.may_miss(self, percent: Percent, limit: Int) -> Bool {
  any real: Account { real.fits(self) and real.misses(percent, limit) }
}

pub spec fn Evidence.may_meet(self, percent: Percent, limit: Int) -> Bool {
  any real: Account { real.fits(self) and not real.misses(percent, limit) }
}

spec fn Account.size(self) -> Int { request_count(@dated) + request_count(@undated) }

spec fn Account.slower_than(self, limit: Int) -> Int {
  @size() - count_within(@dated, limit) - count_within(@undated, limit)
}

fn is_too_slow(fast: Int, slow: Int, percent: Percent) -> Bool {
  i128(fast) * (whole - percent.units) < i128(slow) * percent.units
}

// Tries the best case: each request is as fast as its bucket allows, and only the fast undated ones
// belong to the period.
pub fn Evidence.must_miss(self, percent: Percent, limit: Latency) -> Bool {
  claim every real: Account {
    if result and real.fits(self) { real.misses(percent, limit) }
  } by {
    bounds_decide(real, self, percent, limit)
  }

  claim result or @may_meet(percent, limit) by { best_case_fits(self, limit) }

  fast = @dated.most_within(limit)
  is_too_slow(fast + @undated.most_within(limit), @dated.total() - fast, percent)
}

// Tries the worst case, which is the opposite.
pub fn Evidence.must_meet(self, percent: Percent, limit: Latency) -> Bool {
  claim every real: Account {
    if result and real.fits(self) { not real.misses(percent, limit) }
  } by {
    bounds_decide(real, self, percent, limit)
  }

  claim result or @may_miss(percent, limit) by { worst_case_fits(self, limit) }

  fast = @dated.fewest_within(limit)
  slow_undated = @undated.total() - @undated.fewest_within(limit)
  not is_too_slow(fast, @dated.total() - fast + slow_undated, percent)
}

pub data SlowCount { at_least: Int, at_most: Int }

pub spec fn Evidence.fewest_slow(self, limit: Latency) -> Int {
  measured(@dated.buckets, :total) - measured(@dated.buckets, :most_within(limit))
}

pub spec fn Evidence.most_slow(self, limit: Latency) -> Int {
  measured(@dated.buckets, :total)
    - measured(@dated.buckets, :fewest_within(limit))
    + measured(@undated.buckets, :total)
    - measured(@undated.buckets, :fewest_within(limit))
}

// Bounds how many of the requests that were served in the period took longer than `limit`.
pub fn Evidence.count_slow(self, limit: Latency) -> SlowCount {
  claim result.at_least == @fewest_slow(limit) and result.at_most == @most_slow(limit)
  claim every real: Account {
    if real.fits(self) { result.at_least <= real.slower_than(limit) <= result.at_most }
  } by {
    if real.fits(self) {
      all_are_bounded(real.dated, @dated.buckets, limit)
      some_are_bounded(real.undated, @undated.buckets, limit)
    }
  }

  // Each bound is reached.
  claim any real: Account {
    real.fits(self) and real.slower_than(limit) == result.at_least
  } by {
    best_case_fits(self, limit)
  }

  claim any real: Account {
    real.fits(self) and real.slower_than(limit) == result.at_most
  } by {
    worst_case_fits(self, limit)
  }

  slow_undated = @undated.total() - @undated.fewest_within(limit)
  SlowCount {
    at_least: @dated.total() - @dated.most_within(limit),
    at_most: @dated.total() - @dated.fewest_within(limit) + slow_undated,
  }
}

pub fn by_old_buckets(evidence: Evidence, target: Target) -> Verdict {
  claim every real: Account {
    if real.fits(evidence) { is_true_of(result, real, target) }
  }

  // The verdict is certain whenever it can be.
  claim if result is :uncertain {
    evidence.may_miss(target.percent, target.limit)
      and evidence.may_meet(target.percent, target.limit)
  }

  if evidence.must_miss(target.percent, target.limit) { return :breach }
  if evidence.must_meet(target.percent, target.limit) { :met } else { :uncertain }
}

// The two accounts would fill the new buckets in just the same way.
spec fn Account.looks_like(self, other: Account, layout: Layout) -> Bool {
  @size() == other.size() and every boundary in layout.boundaries {
    @slower_than(boundary) == other.slower_than(boundary)
  }
}

// The new buckets can't tell what may have happened from something that has this outcome.
pub spec fn Evidence.may_seem(self, target: Target, layout: Layout, is_miss: Bool) -> Bool {
  any real: Account {
    real.fits(self) and any twin: Account {
      twin.looks_like(real, layout) and twin.misses(target.percent, target.limit) == is_miss
    }
  }
}

// Uses only the bounds on the counts at the new boundaries, since an estimate proves nothing.
pub fn by_new_buckets(evidence: Evidence, target: Target, layout: Layout) -> Verdict {
  claim every real: Account {
    if real.fits(evidence) { is_true_of(result, real, target) }
  }

  // It says nothing that the new buckets don't show.
  claim if result is :breach { not evidence.may_seem(target, layout, is_miss: false) }
  claim if result is :met { not evidence.may_seem(target, layout, is_miss: true) }

  // The verdict is certain whenever the new buckets allow it to be.
  claim if result is :uncertain {
    evidence.may_seem(target, layout, is_miss: true)
      and evidence.may_seem(target, layout, is_miss: false)
  } by {
    if result is :uncertain {
      spec above =
        layout.boundaries.first_where(boundary => boundary >= target.limit) else latency.unbounded
      may_seem_met(evidence, target, layout, above)
      if layout.boundaries.last_where(boundary => boundary <= target.limit) is some(below) {
        may_seem_missed(evidence, target, layout, below)
      } else {
        ends_are_certain(evidence, target.percent)
        may_seem_missed(evidence, target, layout, -1)
      }
    }
  }

  if layout.boundaries.first_where(boundary => boundary >= target.limit) is some(above)
      and evidence.must_miss(target.percent, above) {
    // To miss a looser limit is to miss the target.
    prove every real: Account {
      if real.misses(target.percent, above) { real.misses(target.percent, target.limit) }
    } by {
      lower_limit_is_missed_too(real, target.percent, target.limit, above)
    }

    proof miss_is_seen(evidence, target, layout, above)
    return :breach
  }

  if layout.boundaries.last_where(boundary => boundary <= target.limit) is some(below)
      and evidence.must_meet(target.percent, below) {
    // To meet a stricter limit is to meet the target.
    prove every real: Account {
      if real.misses(target.percent, target.limit) { real.misses(target.percent, below) }
    } by {
      lower_limit_is_missed_too(real, target.percent, below, target.limit)  // As for a breach.
    }

    proof meet_is_seen(evidence, target, layout, below)
    return :met
  }

  // An empty period needs no boundary to show that it missed nothing.
  if not evidence.is_empty() { return :uncertain }
  proof emptiness_is_seen(evidence, target, layout)
  by_old_buckets(evidence, target)
}

spec fn is_true_of(verdict: Verdict, real: Account, target: Target) -> Bool {
  match verdict {
    :breach => real.misses(target.percent, target.limit)
    :met => not real.misses(target.percent, target.limit)
    :uncertain => true
  }
}
