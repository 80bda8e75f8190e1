// The lemmas behind the claims in verdict.stet.
part of verdict

// An account is no better than the best case, and no worse than the worst.
proof fn bounds_decide(real: Account, evidence: Evidence, percent: Percent, limit: Latency) {
  spec dated = evidence.dated.buckets
  spec undated = evidence.undated.buckets
  spec total = dated.sum(bucket => bucket.count)
  spec most = dated.sum(bucket => bucket.most_within(limit))
  spec fewest = dated.sum(bucket => bucket.fewest_within(limit))
  spec fast_undated = undated.sum(bucket => bucket.most_within(limit))
  spec slow_undated =
    undated.sum(bucket => bucket.count) - undated.sum(bucket => bucket.fewest_within(limit))
  claim if real.fits(evidence)
      and (most + fast_undated) * (whole - percent.units) < (total - most) * percent.units {
    real.misses(percent, limit)
  }

  claim if real.fits(evidence) and real.misses(percent, limit) {
    fewest * (whole - percent.units) < (total - fewest + slow_undated) * percent.units
  }

  if real.fits(evidence) {
    all_are_bounded(real.dated, dated, limit)
    some_are_bounded(real.undated, undated, limit)
  }
}

spec fn best_case(evidence: Evidence, limit: Latency) -> Account {
  Account {
    dated: fastest(evidence.dated.buckets),
    undated: only_fast(evidence.undated.buckets, limit),
  }
}

spec fn worst_case(evidence: Evidence, limit: Latency) -> Account {
  Account {
    dated: slowest(evidence.dated.buckets),
    undated: only_slow(evidence.undated.buckets, limit),
  }
}

proof fn best_case_fits(evidence: Evidence, limit: Latency) {
  spec best = best_case(evidence, limit)
  spec most = evidence.dated.buckets.sum(bucket => bucket.most_within(limit))
  claim best.fits(evidence)
  claim best.slower_than(limit) == evidence.dated.buckets.sum(bucket => bucket.count) - most
  claim count_within(best.dated, limit) + count_within(best.undated, limit)
    == most + evidence.undated.buckets.sum(bucket => bucket.most_within(limit))

  placement.fastest_reaches_bound(evidence.dated.buckets, limit)
  placement.fastest_reaches_bound(evidence.undated.buckets, limit)
}

proof fn worst_case_fits(evidence: Evidence, limit: Latency) {
  spec worst = worst_case(evidence, limit)
  spec dated = evidence.dated.buckets
  spec undated = evidence.undated.buckets
  spec fewest = dated.sum(bucket => bucket.fewest_within(limit))
  claim worst.fits(evidence)
  claim worst.slower_than(limit)
    == dated.sum(bucket => bucket.count)
      - fewest
      + undated.sum(bucket => bucket.count)
      - undated.sum(bucket => bucket.fewest_within(limit))
  claim count_within(worst.dated, limit) + count_within(worst.undated, limit) == fewest

  placement.slowest_reaches_bound(dated, limit)
  placement.slowest_reaches_bound(undated, limit)
}

// Whether a target can be met, or missed, depends only on how many requests can be within its
// limit.
pub proof fn sums_decide(evidence: Evidence, percent: Percent, limit: Latency) {
  spec dated = evidence.dated.buckets
  spec undated = evidence.undated.buckets
  spec total = dated.sum(bucket => bucket.count)
  spec most = dated.sum(bucket => bucket.most_within(limit))
  spec fewest = dated.sum(bucket => bucket.fewest_within(limit))
  spec fast_undated = undated.sum(bucket => bucket.most_within(limit))
  spec slow_undated =
    undated.sum(bucket => bucket.count) - undated.sum(bucket => bucket.fewest_within(limit))
  claim evidence.may_meet(percent, limit)
    == ((most + fast_undated) * (whole - percent.units) >= (total - most) * percent.units)
  claim evidence.may_miss(percent, limit)
    == (fewest * (whole - percent.units) < (total - fewest + slow_undated) * percent.units)

  best_case_fits(evidence, limit)
  worst_case_fits(evidence, limit)
  prove every real: Account {
    if real.fits(evidence) and not real.misses(percent, limit) {
      (most + fast_undated) * (whole - percent.units) >= (total - most) * percent.units
    }
  } by {
    bounds_decide(real, evidence, percent, limit)
  }

  prove every real: Account {
    if real.fits(evidence) and real.misses(percent, limit) {
      fewest * (whole - percent.units) < (total - fewest + slow_undated) * percent.units
    }
  }
}

proof fn lower_limit_is_missed_too(real: Account, percent: Percent, lower: Int, higher: Int) {
  require lower <= higher
  claim if real.misses(percent, higher) { real.misses(percent, lower) }

  placement.count_never_falls(real.dated, lower, higher)    // A higher limit has more within it.
  placement.count_never_falls(real.undated, lower, higher)  // The same goes for these.
}

// Any request at all misses a limit below zero, and none misses +Inf.
pub proof fn ends_are_certain(evidence: Evidence, percent: Percent) {
  spec dated = evidence.dated.buckets
  spec undated = evidence.undated.buckets
  claim if dated.sum(bucket => bucket.count) + undated.sum(bucket => bucket.count) > 0 {
    evidence.may_miss(percent, -1)
  }

  claim evidence.may_meet(percent, latency.unbounded)

  spec real = Account { dated: slowest(dated), undated: slowest(undated) }
  all_are_bounded(real.dated, dated, latency.unbounded)
  all_are_bounded(real.undated, undated, latency.unbounded)
  placement.none_is_negative(real.dated, dated)      // No dated request took less than no time.
  placement.none_is_negative(real.undated, undated)  // The same goes for these.
}

// Nothing changes between two limits, unless a bucket begins or ends there.
pub proof fn only_boundaries_matter(evidence: Evidence, percent: Percent, low: Int, high: Latency) {
  spec dated = evidence.dated.buckets
  spec undated = evidence.undated.buckets

  require -1 <= low < high
  require every bucket in dated { not (low < bucket.above < high or low < bucket.up_to < high) }
  require every bucket in undated { not (low < bucket.above < high or low < bucket.up_to < high) }

  claim evidence.may_meet(percent, high) or evidence.may_miss(percent, high)
  claim if evidence.may_meet(percent, high) { evidence.may_meet(percent, low + 1) }
  claim if evidence.may_miss(percent, low) { evidence.may_miss(percent, high - 1) }

  best_case_fits(evidence, low + 1)
  prove dated.sum(bucket => bucket.most_within(low + 1))
    == dated.sum(bucket => bucket.most_within(high))
  prove undated.sum(bucket => bucket.most_within(low + 1))
    == undated.sum(bucket => bucket.most_within(high))
  prove every real: Account {
    if real.fits(evidence) and not real.misses(percent, high) {
      not best_case(evidence, low + 1).misses(percent, low + 1)
    }
  } by {
    bounds_decide(real, evidence, percent, high)
  }

  if high > 0 {
    worst_case_fits(evidence, high - 1)
    prove every real: Account {
      if real.fits(evidence) and real.misses(percent, low) {
        worst_case(evidence, high - 1).misses(percent, high - 1)
      }
    } by {
      if low >= 0 {
        bounds_decide(real, evidence, percent, low)
        prove dated.sum(bucket => bucket.fewest_within(low))
          == dated.sum(bucket => bucket.fewest_within(high - 1))
        prove undated.sum(bucket => bucket.fewest_within(low))
          == undated.sum(bucket => bucket.fewest_within(high - 1))
      } else {
        some_are_bounded(real.dated, dated, high - 1)
        some_are_bounded(real.undated, undated, high - 1)
        prove dated.sum(bucket => bucket.fewest_within(high - 1)) == 0
        prove undated.sum(bucket => bucket.fewest_within(high - 1)) == 0
        prove real.size() > 0
        prove worst_case(evidence, high - 1).size() > 0
      }
    }
  }
}

spec fn Account.moved(self, low: Int, high: Int, to: Int) -> Account {
  Account {
    dated: placement.moved(@dated, low, high, to),
    undated: placement.moved(@undated, low, high, to),
  }
}

// Requests can move about within a new bucket without changing its count.
proof fn move_is_unseen(real: Account, layout: Layout, low: Int, high: Int, to: Int) {
  require low <= to <= high
  require every boundary in layout.boundaries { boundary < low or boundary >= high }
  claim real.moved(low, high, to).looks_like(real, layout)

  placement.count_after_move(real.dated, low, high, to, 0)
  placement.count_after_move(real.undated, low, high, to, 0)
  prove every boundary in layout.boundaries {
    real.moved(low, high, to).slower_than(boundary) == real.slower_than(boundary)
  } by {
    placement.count_after_move(real.dated, low, high, to, boundary)
    placement.count_after_move(real.undated, low, high, to, boundary)
  }
}

// The requests from the limit to the next boundary might all have been within the limit.
proof fn may_seem_met(evidence: Evidence, target: Target, layout: Layout, above: Int) {
  spec limit = target.limit

  require above >= limit and evidence.may_meet(target.percent, above)
  require every boundary in layout.boundaries { boundary < limit or boundary >= above }

  claim evidence.may_seem(target, layout, is_miss: false)

  prove every real: Account {
    if real.fits(evidence) and not real.misses(target.percent, above) {
      evidence.may_seem(target, layout, is_miss: false)
    }
  } by {
    move_is_unseen(real, layout, limit, above, limit)
    placement.count_after_move(real.dated, limit, above, limit, limit)
    placement.count_after_move(real.undated, limit, above, limit, limit)
  }
}

// Those from the previous boundary to the limit might all have been just above it.
proof fn may_seem_missed(evidence: Evidence, target: Target, layout: Layout, below: Int) {
  spec limit = target.limit

  require below <= limit and evidence.may_miss(target.percent, below)
  require every boundary in layout.boundaries { boundary <= below or boundary > limit }

  claim evidence.may_seem(target, layout, is_miss: true)

  prove every real: Account {
    if real.fits(evidence) and real.misses(target.percent, below) {
      evidence.may_seem(target, layout, is_miss: true)
    }
  } by {
    move_is_unseen(real, layout, below + 1, limit + 1, limit + 1)
    placement.count_after_move(real.dated, below + 1, limit + 1, limit + 1, limit)
    placement.count_after_move(real.undated, below + 1, limit + 1, limit + 1, limit)
  }
}

proof fn miss_is_seen(evidence: Evidence, target: Target, layout: Layout, above: Latency) {
  require above >= target.limit and layout.boundaries.has(above)
  require not evidence.may_meet(target.percent, above)
  claim not evidence.may_seem(target, layout, is_miss: false)

  prove every twin: Account {
    if twin.misses(target.percent, above) { twin.misses(target.percent, target.limit) }
  } by {
    lower_limit_is_missed_too(twin, target.percent, target.limit, above)
  }
}

proof fn meet_is_seen(evidence: Evidence, target: Target, layout: Layout, below: Latency) {
  require below <= target.limit and layout.boundaries.has(below)
  require not evidence.may_miss(target.percent, below)
  claim not evidence.may_seem(target, layout, is_miss: true)

  prove every twin: Account {
    if twin.misses(target.percent, target.limit) { twin.misses(target.percent, below) }
  } by {
    lower_limit_is_missed_too(twin, target.percent, below, target.limit)
  }
}

proof fn emptiness_is_seen(evidence: Evidence, target: Target, layout: Layout) {
  require evidence.dated.buckets.sum(bucket => bucket.count) == 0
  require evidence.undated.buckets.sum(bucket => bucket.count) == 0
  claim not evidence.may_seem(target, layout, is_miss: true)

  prove every real: Account {
    if real.fits(evidence) { real.size() == 0 }
  }
}
