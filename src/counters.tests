import ./samples { histogram_of }

const inf = unbounded

fn scrape(second: Int, counts: [(Int, Int)], started: Int? = none) -> Scrape {
  Scrape {
    time: Moment.from_seconds(second),
    started: started.map(start => Moment.from_seconds(start)),
    readings: counts.map(((up_to, count)) => Reading { up_to, count }),
  }
}

fn all_stretches(scrapes: [Scrape], edges: Edges = :periods(1h)) -> List<Stretch> {
  var found = List<Stretch>()
  each_stretch(
    scrapes,
    Dating { history_start: Moment.epoch(), edges },
    stretch => found.push(stretch),
  )
  found
}

fn stretches(scrapes: [Scrape]) -> List<Stretch> {
  all_stretches(scrapes).filter(found => found.continuity is not :baseline)
}

fn stretch(from: Int, to: Int, continuity: Continuity, counts: [(Int, Int)]) -> Stretch {
  requests = histogram_of(counts)
  Stretch { from: Moment.from_seconds(from), to: Moment.from_seconds(to), requests, continuity }
}

test "the first scrape is a baseline for the second" {
  expect stretches([scrape(0, [(10, 5), (inf, 8)]), scrape(60, [(10, 9), (inf, 13)])])
    == [stretch(0, 60, :unbroken, [(10, 4), (inf, 1)])]
}

test "one bucket that shrinks shows a restart, though every cumulative count grew" {
  expect stretches([scrape(0, [(10, 5), (inf, 8)]), scrape(60, [(10, 20), (inf, 21)])])
    == [stretch(0, 60, :restart, [(10, 20), (inf, 1)])]
}

test "a boundary that moves shows a restart, though nothing shrank" {
  expect stretches([
    scrape(0, [(10, 5), (inf, 8)]),
    scrape(60, [(20, 30), (inf, 40)]),
    scrape(120, [(20, 31), (inf, 41)]),
  ])
    == [
      stretch(0, 60, :restart, [(20, 30), (inf, 10)]),
      stretch(60, 120, :unbroken, [(20, 1), (inf, 0)]),
    ]
}

test "missing rows aren't a restart, and only make the buckets wider" {
  scrapes = [
    scrape(0, [(20, 800), (inf, 900)]),
    scrape(60, [(10, 501), (20, 802), (inf, 903)]),
    scrape(120, [(10, 502), (inf, 906)]),
    scrape(180, [(20, 806), (inf, 909)]),
  ]
  expect stretches(scrapes) == [
    stretch(0, 60, :boundaries_changed, [(20, 2), (inf, 1)]),
    stretch(60, 120, :boundaries_changed, [(10, 1), (inf, 2)]),
    stretch(120, 180, :boundaries_changed, [(inf, 3)]),
  ]
}

test "two scrapes that lack different rows aren't a release if the start time says so" {
  expect stretches([
    scrape(0, [(10, 500), (inf, 900)], started: -5),
    scrape(60, [(20, 802), (inf, 903)], started: each(-5, -4)),
  ]) == [stretch(0, 60, :boundaries_changed, [(inf, 3)])]
}

test "a start time shows a restart that the counts hide" {
  expect stretches([scrape(0, [(inf, 8)], started: -5), scrape(60, [(inf, 20)], started: 30)])
    == [stretch(30, 60, :restart, [(inf, 20)])]
}

test "a start time that wobbles isn't a restart" {
  expect stretches([scrape(0, [(inf, 8)], started: -5), scrape(60, [(inf, 20)], started: -4)])
    == [stretch(0, 60, :unbroken, [(inf, 12)])]
}

test "a start time is a new process's once it's nearer to the last scrape than to the old start" {
  before = scrape(100, [(inf, 8)], started: -20)
  expect stretches([before, scrape(160, [(inf, 20)], started: each(-500, 40))])
    == [stretch(100, 160, :unbroken, [(inf, 12)])]
  expect stretches([before, scrape(160, [(inf, 20)], started: 41)])
    == [stretch(41, 160, :restart, [(inf, 20)])]
}

test "a bucket that shrinks in one process fails, unless that scrape's start time is left out" {
  (first, last) = (scrape(0, [(inf, 8)], started: -5), scrape(120, [(inf, 5)], started: -5))
  expect stretches([first, scrape(60, [(inf, 3)], started: -5), last]) fails :in_one_process(_)
  expect stretches([first, scrape(60, [(inf, 3)]), last])
    == [stretch(0, 60, :restart, [(inf, 3)]), stretch(60, 120, :unbroken, [(inf, 2)])]
}

test "a host that began during the history keeps its first counts" {
  expect stretches([scrape(60, [(inf, 8)], started: 50)])
    == [stretch(50, 60, :new_host, [(inf, 8)])]
}

test "any other host's baseline runs from the history's start" {
  expect all_stretches([scrape(60, [(inf, 8)], started: each(none, some(-5)))])
    == [stretch(0, 60, :baseline, [(inf, 8)])]
}

test "a scrape at the history's start is a baseline, even if its process had just begun" {
  expect all_stretches([scrape(0, [(inf, 0)], started: 0)])
    == [stretch(0, 0, :baseline, [(inf, 0)])]
}

test "damaged scrapes end empty stretches, and the whole one after them has all the requests" {
  expect stretches([
    scrape(0, [(10, 0), (20, 0), (inf, 0)]),
    scrape(60, [(10, 1), (inf, 2)]),
    scrape(120, [(inf, 4)]),
    scrape(180, [(inf, 5)]),
    scrape(240, [(10, 3), (20, 5), (inf, 6)]),
  ])
    == [
      stretch(60, 60, :boundaries_changed, []),
      stretch(120, 120, :boundaries_changed, []),
      stretch(180, 180, :unbroken, []),
      stretch(0, 240, :boundaries_changed, [(10, 3), (20, 2), (inf, 1)]),
    ]
}

test "damage within other damage is passed over, even if the rest crosses a period's edge" {
  expect stretches([
    scrape(0, [(10, 0), (20, 0), (inf, 0)]),
    scrape(60, [(10, 1), (inf, 2)]),
    scrape(120, [(inf, 4)]),
    scrape(3600, [(10, 3), (inf, 5)]),
    scrape(3601, [(10, 3), (20, 5), (inf, 6)]),
  ])
    == [
      stretch(0, 60, :boundaries_changed, [(10, 1), (inf, 1)]),
      stretch(120, 120, :boundaries_changed, []),
      stretch(60, 3600, :boundaries_changed, [(10, 2), (inf, 1)]),
      stretch(3600, 3601, :boundaries_changed, [(10, 0), (inf, 1)]),
    ]
}

test "a bucket that shrinks only across a damaged scrape is refused" {
  started = each(none, some(-5))
  expect stretches([
    scrape(0, [(10, 5), (inf, 8)], started),
    scrape(60, [(inf, 9)], started),
    scrape(120, [(10, 4), (inf, 11)], started),
  ]) fails :across_damage(_, _)
}

test "a bucket that shrinks is refused within other damage too" {
  expect stretches([
    scrape(0, [(10, 5), (20, 5), (inf, 8)]),
    scrape(60, [(10, 5), (inf, 8)]),
    scrape(120, [(inf, 9)]),
    scrape(180, [(10, 4), (inf, 11)]),
    scrape(240, [(10, 9), (20, 9), (inf, 20)]),
  ]) fails :across_damage(_, _)
}

// README.md warns of this.
test "other patterns of lost rows still hide a restart" {
  expect stretches([
    scrape(0, [(10, 5), (inf, 8)]),
    scrape(60, [(inf, 9)]),
    scrape(120, [(10, 4), (20, 4), (inf, 11)]),
  ])
    == [
      stretch(0, 60, :boundaries_changed, [(inf, 1)]),
      stretch(60, 120, :boundaries_changed, [(inf, 2)]),
    ]
}

test "a scrape with a boundary that the two around it lack isn't passed over" {
  expect stretches([
    scrape(0, [(10, 0), (20, 0), (inf, 0)], started: -5),
    scrape(60, [(15, 1), (inf, 2)], started: -5),
    scrape(120, [(10, 3), (20, 5), (inf, 6)], started: -5),
  ])
    == [
      stretch(0, 60, :boundaries_changed, [(inf, 2)]),
      stretch(60, 120, :boundaries_changed, [(inf, 4)]),
    ]
}

fn window(start: Int, end: Int) -> Window {
  Window { start: Moment.from_seconds(start), end: Moment.from_seconds(end) }
}

test "an incident's own edges decide whether a damaged scrape is passed over" {
  scrapes = [
    scrape(3000, [(10, 0), (inf, 0)]),
    scrape(3600, [(inf, 2)]),
    scrape(4200, [(10, 3), (inf, 5)]),
  ]
  expect all_stretches(scrapes, :incident(window(3000, 4200)))[1..] == [
    stretch(3600, 3600, :boundaries_changed, []),
    stretch(3000, 4200, :boundaries_changed, [(10, 3), (inf, 2)]),
  ]
  expect all_stretches(scrapes, :incident(each(window(3001, 4200), window(3000, 4199))))[1..] == [
    stretch(3000, 3600, :boundaries_changed, [(inf, 2)]),
    stretch(3600, 4200, :boundaries_changed, [(inf, 3)]),
  ]
}

fn ends_for(scrapes: [Scrape], start: Int, end: Int) -> List<Int> {
  index = Index.new(copy scrapes, Dating { history_start: Moment.epoch(), edges: :periods(1h) })
  index.stretches_for(window(start, end)).map(found => found.to.seconds())
}

test "an incident gets the stretches around it, and a later one that reaches back to it" {
  scrapes = [
    scrape(100, [(inf, 1)], started: 50),
    scrape(200, [(inf, 2)], started: 50),
    scrape(300, [(inf, 3)], started: 50),
    scrape(400, [(inf, 4)], started: 50),
    scrape(500, [(inf, 1)], started: 150),
  ]
  expect ends_for(scrapes, 10, 49).is_empty() and ends_for(scrapes, 500, 600).is_empty()
  expect ends_for(scrapes, 10, 51) == [100]
  expect ends_for(scrapes, 100, 150) == [200]
  expect ends_for(scrapes, 100, 151) == [200, 500]
  expect ends_for(scrapes, 250, 350) == [300, 400, 500]
  expect ends_for(scrapes, 400, 600) == [500]
}

test "a release is found by comparing with a scrape from before the incident" {
  scrapes = [
    scrape(0, [(10, 1), (inf, 1)]),
    scrape(60, [(inf, 2)]),
    scrape(120, [(20, 5), (inf, 6)]),
  ]
  index = Index.new(scrapes, Dating { history_start: Moment.epoch(), edges: :periods(1h) })
  expect index.stretches_for(window(60, 120)) == [stretch(60, 120, :restart, [(20, 5), (inf, 1)])]
}
