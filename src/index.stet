// Finds the stretches that an incident needs, without going through the rest of a host's scrapes.
part of counters

// The scrape at `at` shows a new process, which had `started` before the old one's last scrape. So
// its stretch can reach back to an incident that ended long before.
data Overlap { at: Int, started: Moment }

pub type Index {
  pub readonly scrapes: Scrapes,
  pub readonly dating: Dating,
  // One for each scrape, so that a walk can begin there.
  scans: List<Scan>,
  overlaps: List<Overlap>,
  // No stretch begins before this.
  earliest: Moment,
}
  claim @scrapes.size > 0 and are_scans(@scans, @scrapes, @scrapes.size)
  claim are_overlaps(@overlaps, @scrapes, @scrapes.size)
  claim @earliest <= @scrapes[0].time
    and every overlap in @overlaps { @earliest <= overlap.started }
  claim every stretch: Stretch {
    if stretch.ends_at(@scrapes, 0, @dating) { @earliest <= stretch.from }
  }

spec fn are_scans(scans: [Scan], scrapes: [Scrape], count: Int) -> Bool {
  scans.size == count and every at, scan in scans { scan.at == at and scan.is_in(scrapes) }
}

spec fn is_overlap(scrapes: [Scrape], at: Int) -> Bool {
  has_restarted(scrapes, at)
    and scrapes[at].started is some(started)
    and started < scrapes[at - 1].time
}

// These are all the overlaps among the first `count` scrapes, in order.
spec fn are_overlaps(overlaps: [Overlap], scrapes: [Scrape], count: Int) -> Bool {
  (every overlap in overlaps {
    overlap.at < count
      and is_overlap(scrapes, overlap.at)
      and scrapes[overlap.at].started == overlap.started
  })
    and (every at in 0..count {
      if is_overlap(scrapes, at) { overlaps.any(overlap => overlap.at == at) }
    })
    and every first in 0..overlaps.size {
      every second in first + 1..overlaps.size { overlaps[first].at < overlaps[second].at }
    }
}

pub fn Index.new(take scrapes: Scrapes, dating: Dating) -> Index {
  require scrapes.size > 0
  claim result.scrapes == old scrapes and result.dating == dating

  var scan = Scan {}
  var scans: List<Scan> = [scan], overlaps = List<Overlap>()
  var earliest: Moment = min(first_stretch(scrapes, dating).from, scrapes[0].time)
  for at in 1..scrapes.size {
    invariant scan.at == at - 1 and scan.is_in(scrapes)
    invariant are_scans(scans, scrapes, at) and are_overlaps(overlaps, scrapes, at)

    is_restart = scan.advance(scrapes) is none
    scans.push(scan)
    if is_restart and scrapes[at].started is some(started) and started < scrapes[at - 1].time {
      overlaps.push(Overlap { at, started })
      earliest = min(earliest, started)
    }
  }

  Index { scrapes, dating, scans, overlaps, earliest }
}

// These are some of the host's stretches, as the incident's edges make them. None is there twice,
// and the incident has no share in any that's left out.
pub spec fn are_stretches_for(
  stretches: [Stretch],
  scrapes: [Scrape],
  dating: Dating,
  window: Window,
) -> Bool {
  own = Dating { ..dating, edges: :incident(window) }
  are_some_stretches_of(stretches, scrapes, own) and every at in 0..scrapes.size {
    stretches.any(stretch => stretch.to == scrapes[at].time) or is_apart(scrapes, at, own, window)
  }
}

spec fn are_some_stretches_of(stretches: [Stretch], scrapes: [Scrape], dating: Dating) -> Bool {
  (every stretch in stretches {
    any at in 0..scrapes.size { stretch.ends_at(scrapes, at, dating) }
  })
    and every first in 0..stretches.size {
      every second in first + 1..stretches.size { stretches[first].to < stretches[second].to }
    }
}

// The incident has no share in the stretch that ends at this scrape.
spec fn is_apart(scrapes: [Scrape], at: Int, dating: Dating, window: Window) -> Bool {
  every stretch: Stretch {
    every share: timeline.Share {
      if stretch.ends_at(scrapes, at, dating) {
        not timeline.has_share(window.start, window.length(), stretch, share)
      }
    }
  }
}

// Returns the stretches that end at the scrapes from `first` to `last`.
fn Index.walk(self, first: Int, last: Int, dating: Dating) -> List<Stretch> {
  proved require 0 <= first <= last < @scrapes.size
  proved require not is_passed_over(@scrapes, max(first - 1, 0), dating.edges)
  claim if succeeds {
    result.size == last + 1 - first
      and every at, stretch in result { stretch.ends_at(@scrapes, first + at, dating) }
  }

  var stretches = List<Stretch>()
  if first == 0 { stretches.push(first_stretch(@scrapes, dating)) }
  from = max(first - 1, 0)
  var walk = Walk.new(@scans[from])
  for at in from + 1..last + 1 { stretches.push(walk.step_to(@scrapes, at, dating)) }

  stretches
}

fn Index.stretch_of(self, overlap: Overlap, dating: Dating) -> Stretch {
  proved require is_overlap(@scrapes, overlap.at)
  claim if succeeds { result.ends_at(@scrapes, overlap.at, dating) }

  stretch_between(@scrapes[overlap.at - 1], @scrapes[overlap.at], none, dating.history_start)
}

pub fn Index.stretches_for(self, window: Window) -> List<Stretch> {
  claim if succeeds { are_stretches_for(result, @scrapes, @dating, window) }

  dating = Dating { ..@dating, edges: :incident(window) }
  proof times_rise(@scrapes)
  if window.end < @earliest or @scrapes[@scrapes.size - 1].time <= window.start { return [] }

  // These are the first scrape after the incident's start, and the first from its end on.
  first = @scrapes.partition_point(scrape => scrape.time <= window.start)
  last = min(@scrapes.partition_point(scrape => scrape.time < window.end), @scrapes.size - 1)
  var stretches = @walk(first, last, dating)
  spec walked = stretches
  prove every at, stretch in walked { stretch.to == @scrapes[first + at].time }
  for done, overlap in @overlaps {
    invariant are_some_stretches_of(stretches, @scrapes, dating) and walked.is_prefix_of(stretches)
    invariant every stretch in stretches {
      stretch.to <= @scrapes[last].time
        or (done > 0 and stretch.to <= @scrapes[@overlaps[done - 1].at].time)
    }

    invariant every earlier in @overlaps[..done] {
      if earlier.at > last and earlier.started < window.end {
        stretches.any(stretch => stretch.to == @scrapes[earlier.at].time)
      }
    }

    if overlap.at > last and overlap.started < window.end {
      stretches.push(@stretch_of(overlap, dating))
    }
  }

  prove every at in 0..@scrapes.size {
    stretches.any(stretch => stretch.to == @scrapes[at].time)
      or is_apart(@scrapes, at, dating, window)
  } by {
    // What's outside the walk has no share, unless it's an overlap that reaches back.
    far_is_apart(self, at, window)
  }

  stretches
}

// An incident with a period's edges passes over just the scrapes that the period does.
pub proof fn period_edges_agree(scrapes: Scrapes, at: Int, window: Window, length: PeriodLength) {
  require timeline.is_start(window.start, length) and window.length() == length
  require 0 <= at < scrapes.size and window.start <= scrapes[at].time <= window.end
  claim is_passed_over(scrapes, at, :incident(window))
    == is_passed_over(scrapes, at, :periods(length))

  times_rise(scrapes)
  prove every first in 0..at {
    every last in at + 1..scrapes.size {
      is_within(scrapes[first].time, scrapes[last].time, :incident(window))
        == is_within(scrapes[first].time, scrapes[last].time, :periods(length))
    }
  }
}
