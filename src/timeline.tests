import ./samples { histogram_of }

// Takes each stretch's two times and its count, for periods of 100 seconds. Returns each period's
// start, and how many requests it has in the series, dated and undated.
fn combine(stretches: [(Int, Int, Int)]) -> List<(Int, Int, Int, Int)> {
  var timeline = Timeline.new(100s)
  for (from, to, count) in stretches {
    timeline.add(Stretch {
      from: Moment.from_seconds(from),
      to: Moment.from_seconds(to),
      requests: histogram_of([(10, count)]),
      continuity: :unbroken,
    })
  }

  timeline.finish().map(period => {
    known = period.evidence
    (period.start.seconds(), period.requests.total(), known.dated.total(), known.undated.total())
  })
}

test "hosts are combined, and a scrape at a period's end belongs to that period" {
  expect combine([(100, 200, 1), (0, 100, 2), (40, 70, 4), (70, 101, 8)])
    == [(0, 6, 6, 8), (100, 9, 1, 8)]
}

test "a stretch that only begins or ends on an edge doesn't cross it" {
  expect combine([(0, 100, 1), (100, 101, 2), (199, 200, 4), (200, 200, 8), (200, 300, 16)])
    == [(0, 1, 1, 0), (100, 14, 14, 0), (200, 16, 16, 0)]
}

test "a gap's requests are counted once, but are in doubt wherever it reaches" {
  steady = [(0, 100, 1), (100, 200, 1), (200, 300, 1), (300, 400, 1)]
  expect combine(steady + [(100, 300, 50)])
    == [(0, 1, 1, 0), (100, 1, 1, 50), (200, 51, 1, 50), (300, 1, 1, 0)]
}

test "a scrape far in the future adds just one period if it has no requests" {
  expect combine([(0, 250_000_000_000, 0)]) == [(249_999_999_900, 0, 0, 0)]
}

test "a scrape far in the future is refused if it has requests" {
  expect combine([(0, 250_000_000_000, 3)]) fails TooManyPeriods {}
}

test "a total that's too large is refused" {
  expect combine([(0, 100, Int.max_value()), (100, 200, 1)]) fails TooManyRequests {}
}

type Second = Int where 0 <= it <= 40
type Few = Int where 0 <= it <= 2
data Drawn { from: Second, to: Second, fast: Few, slow: Few, limit: Few, is_baseline: Bool }
type DrawnStretches = List<Drawn> where it.size <= 8

fn Drawn.stretch(self) -> Stretch {
  Stretch {
    from: Moment.from_seconds(min(@from, @to)),
    to: Moment.from_seconds(max(@from, @to) + 1),
    requests: histogram_of([(@limit, @fast), (10, @slow)]),
    continuity: if @is_baseline { :baseline } else { :unbroken },
  }
}

// Tries each second of a stretch, for periods of five seconds.
fn plain_periods(stretches: [Stretch]) -> List<Period> {
  var periods = List<Period>()
  for start in 0..=40 by 5 {
    var period = Period { start: Moment.from_seconds(start), is_scraped: false }
    for stretch in stretches {
      (from, to) = (stretch.from.seconds(), stretch.to.seconds())
      inside = List.filled_by(to - from, at => start < from + 1 + at <= start + 5)
      is_baseline = stretch.continuity is :baseline
      if inside.last() == true and not is_baseline {
        period.is_scraped = true
        period.requests.add(stretch.requests)
      }

      if not inside.has(true) { continue }
      is_undated = is_baseline or inside.has(false)
      edit side = if is_undated { period.evidence.undated } else { period.evidence.dated }
      side.add(stretch.requests)
    }

    if period.is_scraped or period.evidence.undated.total() > 0 { periods.push(period) }
  }

  periods
}

test "the periods agree with a trial of each second of each stretch" (drawn: DrawnStretches) {
  stretches = drawn.map(one => one.stretch())
  var timeline = Timeline.new(5s)
  for stretch in stretches { timeline.add(stretch) }
  periods = plain_periods(stretches)
  added = periods.count(period => not period.is_scraped)
  expect timeline.finish(max_added: added) == periods
  if added > 0 {
    expect timeline.finish(max_added: added - 1) fails TooManyPeriods {}
  }
}
