// Goes through one host's scrapes, and makes the stretch that ends at each.
part of counters

// Returns when the process began, if that was during the history. A scrape at the history's very
// start belongs to the period before it.
pub fn Scrape.start_during(self, history_start: Moment) -> Moment? {
  started = try @started
  if started >= history_start and @time > history_start { started } else { none }
}

fn Dating.baseline_start(self, scraped: Time) -> Moment {
  age = @baseline_age else return @history_start
  max(scraped - age, @history_start)
}

// A host's first scrape is only a baseline, unless its process is known to have begun during the
// history.
fn first_stretch(scrapes: [Scrape], dating: Dating) -> Stretch {
  require scrapes.size > 0
  claim result.ends_at(scrapes, 0, dating)

  first = scrapes[0]
  started = first.start_during(dating.history_start)
  Stretch {
    from: started else dating.baseline_start(first.time),
    to: first.time,
    requests: to_histogram(first.readings),
    continuity: if started is none { :baseline } else { :new_host },
  }
}

// `gain` is what a Scan found between the two scrapes, so it's none at a restart.
fn stretch_between(
  before: Scrape,
  after: Scrape,
  take gain: Histogram?,
  history_start: Moment,
) -> Stretch {
  proved require if gain is some(requests) {
    is_gain(requests.buckets, before.readings, after.readings)
  }

  claim if succeeds { result.lies_between(before, after, history_start) }
  claim if succeeds { (result.continuity is :restart) == (old gain is none) }
  claim fails
    == (old gain is none and after.started is not none and after.started == before.started)

  // No request is counted twice while `started` shows one process, whatever else the scrapes show.
  claim if succeeds and after.started is not none and after.started == before.started {
    result.requests.total() == after.total() - before.total()
  }

  if take gain is some(requests) {
    is_whole = before.readings.size == requests.buckets.size == after.readings.size
    continuity: Continuity = if is_whole { :unbroken } else { :boundaries_changed }
    return Stretch { from: before.time, to: after.time, requests, continuity }
  }

  if after.started is not none and after.started == before.started {
    fail Shrunk.in_one_process(after.time)
  }

  Stretch {
    from: after.started.map(started => max(started, history_start)) else before.time,
    to: after.time,
    requests: to_histogram(after.readings),
    continuity: :restart,
    is_cut_short: after.started is some(started) and started < history_start,
  }
}

// `scan` is at the last scrape that was visited. The next requests are those from the scrape at
// `from` to the one at `to`, and any between them are passed over.
data Walk { scan: Scan, from: Scan, to: Int }

// Takes a scan that's at a scrape which isn't passed over.
fn Walk.new(scan: Scan) -> Walk { Walk { scan, from: scan, to: scan.at } }

// The walk has come as far as this scrape.
spec fn Walk.is_at(self, scrapes: [Scrape], at: Int, edges: Edges) -> Bool {
  @scan.at == at
    and @scan.is_in(scrapes)
    and @from.is_in(scrapes)
    and @from.at <= at <= @to < scrapes.size
    and not is_passed_over(scrapes, @from.at, edges)
    and not is_passed_over(scrapes, @to, edges)
    and (at == @to
      or (passes_over(scrapes, @from.at, @to, edges)
        and kept_up_to(scrapes, at, edges) == @from.at))
}

// Returns the stretch that ends at this scrape.
fn Walk.step_to(edit self, scrapes: [Scrape], at: Int, dating: Dating) -> Stretch {
  proved require at < scrapes.size and @is_at(scrapes, at - 1, dating.edges)
  claim if succeeds {
    result.ends_at(scrapes, at, dating) and @is_at(scrapes, at, dating.edges)
  }

  // It only fails if a bucket has shrunk while `started` shows one process.
  claim if fails {
    (scrapes[at].is_reset or has_shrunk(scrapes[at - 1].readings, scrapes[at].readings))
      and scrapes[at].started is not none
      and scrapes[at].started == scrapes[at - 1].started
  }

  if @to < at {
    (@from, @to) = (@scan, pass_over(scrapes, @scan, dating.edges) else at)
  }

  proof next_is_kept(scrapes, @from.at, @to, dating.edges)

  // A scrape's continuity is with the one just before it, even if that's passed over.
  step = stretch_between(scrapes[at - 1], scrapes[at], @scan.advance(scrapes), dating.history_start)
  if @from.at + 1 == @to { return step }
  if at < @to {
    return Stretch { ..step, from: step.to, requests: Histogram {} }
  }

  gain = @from.gain_to(scrapes, at)
  whole = stretch_between(scrapes[@from.at], scrapes[at], gain, dating.history_start)
  Stretch { ..whole, continuity: step.continuity }
}

// Takes one host's scrapes, oldest first.
pub fn each_stretch<E>(scrapes: [Scrape], dating: Dating, handle: fn(Stretch) fails E) {
  claim if succeeds { damage_hides_nothing(scrapes, scrapes.size) }

  if scrapes.is_empty() { return }
  handle(first_stretch(scrapes, dating))
  var walk = Walk.new(Scan {})
  for at in 1..scrapes.size {
    invariant walk.is_at(scrapes, at - 1, dating.edges) and damage_hides_nothing(scrapes, at)

    stretch = walk.step_to(scrapes, at, dating)
    check_damage(scrapes, walk.scan)
    handle(stretch)
  }
}
