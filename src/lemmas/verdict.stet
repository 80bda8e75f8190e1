// The lemmas behind the claims in verdict.stet.
part of verdict

// An account is no better than the best case, and no worse than the worst.
proof fn bounds_decide(real: Account, evidence: Evidence, percent: Percent, limit: Latency) {
  spec dated = evidence.dated.buckets
  spec undated = evidence.undated.buckets
  spec total = dated.sum(bucket => bucket.count)
  spec most = dated.sum(bucket => bucket.most_within(limit))
  spec fewest = dated.sum(bucket => bucket.fewest_within(limit))
  spec fast_undated = undated.sum(bucket => bucket.most_within(limit))
  spec slow_undated =
    undated.sum(bucket => bucket.count) - undated.sum(bucket => bucket.fewest_within(limit))
  claim if real.fits(evidence)
      and (most + fast_undated) * (whole - percent.units) < (total - most) * percent.units {
    real.misses(percent, limit)
  }

  claim if real.fits(evidence) and real.misses(percent, limit) {
    fewest * (whole - percent.units) < (total - fewest + slow_undated) * percent.units
  }

  if real.fits(evidence) {
    all_are_bounded(real.dated, dated, limit)
    some_are_bounded(real.undated, undated, limit)
  }
}

spec fn best_case(evidence: Evidence, limit: Latency) -> Account {
  Account {
    dated: fastest(evidence.dated.buckets),
    undated: only_fast(evidence.undated.buckets, limit),
  }
}

spec fn worst_case(evidence: Evidence, limit: Latency) -> Account {
  Account {
    dated: slowest(evidence.dated.buckets),
    undated: only_slow(evidence.undated.buckets, limit),
  }
}

proof fn best_case_fits(evidence: Evidence, limit: Latency) {
  spec best = best_case(evidence, limit)
  spec most = evidence.dated.buckets.sum(bucket => bucket.most_within(limit))
  claim best.fits(evidence)
  claim best.slower_than(limit) == evidence.dated.buckets.sum(bucket => bucket.count) - most
  claim count_within(best.dated, limit) + count_within(best.undated, limit)
    == most + evidence.undated.buckets.sum(bucket => bucket.most_within(limit))

  placement.fastest_reaches_bound(evidence.dated.buckets, limit)
  placement.fastest_reaches_bound(evidence.undated.buckets, limit)
  all_are_bounded(best.dated, evidence.dated.buckets, limit)
}

proof fn worst_case_fits(evidence: Evidence, limit: Latency) {
  spec worst = worst_case(evidence, limit)
  spec dated = evidence.dated.buckets
  spec undated = evidence.undated.buckets
  spec fewest = dated.sum(bucket => bucket.fewest_within(limit))
  claim worst.fits(evidence)
  claim worst.slower_than(limit)
    == dated.sum(bucket => bucket.count)
      - fewest
      + undated.sum(bucket => bucket.count)
      - undated.sum(bucket => bucket.fewest_within(limit))
  claim count_within(worst.dated, limit) + count_within(worst.undated, limit) == fewest

  placement.slowest_reaches_bound(dated, limit)
  placement.slowest_reaches_bound(undated, limit)
  all_are_bounded(worst.dated, dated, limit)
}

proof fn lower_limit_is_missed_too(real: Account, percent: Percent, lower: Int, higher: Int) {
  require lower <= higher
  claim if real.misses(percent, higher) { real.misses(percent, lower) }

  placement.count_never_falls(real.dated, lower, higher)
  placement.count_never_falls(real.undated, lower, higher)  // The same goes for these.
}
