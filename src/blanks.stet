// Finds the restarts that only show in the start times on either side of some blanks.
part of counters

// These two scrapes give `started`, with only blanks between them, and their starts show a restart.
spec fn starts_show_restart(scrapes: [Scrape], first: Int, last: Int) -> Bool {
  0 <= first < last < scrapes.size
    and scrapes[first].started is not none
    and (every at in first + 1..last { scrapes[at].started is none })
    and has_begun_anew(scrapes[first], scrapes[last])
}

// No blank hides a restart that the starts on either side of it show.
pub spec fn blanks_hide_nothing(scrapes: [Scrape]) -> Bool { hide_nothing(scrapes, scrapes.size) }

// The same, of the first `count` scrapes.
spec fn hide_nothing(scrapes: [Scrape], count: Int) -> Bool {
  every last in 0..count {
    every first in 0..last {
      if starts_show_restart(scrapes, first, last) { has_restart_between(scrapes, first, last) }
    }
  }
}

// The scrape at `at` has only gained the start of the one at `last`, and was scraped later than it.
spec fn is_filled(filled: [Scrape], scrapes: [Scrape], at: Int, last: Int) -> Bool {
  0 <= at < last < scrapes.size == filled.size
    and scrapes[last].started is some(started)
    and started < scrapes[at].time
    and filled[at] == Scrape { ..scrapes[at], started }
}

// All that has changed is blanks between two starts that show a restart, among the first `count`.
spec fn only_fills(filled: [Scrape], scrapes: [Scrape], count: Int) -> Bool {
  filled.size == scrapes.size and every at in 0..scrapes.size {
    filled[at] == scrapes[at] or any last in at + 1..count {
      is_filled(filled, scrapes, at, last)
        and any first in 0..at { starts_show_restart(scrapes, first, last) }
    }
  }
}

// Whether a step from here up to `last` shows a restart.
fn Scan.finds_restart(
  self,
  scrapes: [Scrape],
  last: Int,
  is_refused: fn(Scrape, Scrape) -> Bool,
) -> Bool {
  proved require @is_in(scrapes) and last < scrapes.size
  claim if result { has_restart_between(scrapes, @at, last) }

  var ahead = self
  while ahead.at < last {
    if ahead.advance(scrapes) is none and not is_refused(scrapes[ahead.at - 1], scrapes[ahead.at]) {
      return true
    }
  }

  false
}

fn fill_between(edit scrapes: List<Scrape>, first: Int, last: Int, started: Moment) {
  proved require starts_show_restart(scrapes, first, last) and scrapes[last].started == started
  claim is_filled_between(scrapes, old scrapes, first, last, started)

  for at in first + 1..last {
    if scrapes[at].time > started { scrapes[at].started = started }
  }
}

// Where two starts show a restart and no step between them does, gives the new start to the blanks
// that were scraped later than it. A step that `is_refused` as it stands shows nothing.
pub fn fill_blanks(edit scrapes: List<Scrape>, is_refused: fn(Scrape, Scrape) -> Bool) {
  claim blanks_hide_nothing(scrapes)
  claim only_fills(scrapes, old scrapes, scrapes.size)

  // The scan only moves when it's needed, so most exports aren't walked twice.
  var scan = Scan {}
  for last in 0..scrapes.size {
    invariant hide_nothing(scrapes, last) and only_fills(scrapes, old scrapes, last)
    invariant scrapes.is_empty() or scan.is_in(scrapes)
    invariant scan.at == 0 or (scan.at < last and scrapes[scan.at].started is not none)

    started = scrapes[last].started else continue
    first = scrapes[..last].find_last_where(scrape => scrape.started is not none) else continue
    if first + 1 == last or not scrapes[last].is_new_process(scrapes[first]) { continue }
    while scan.at < first { _ = scan.advance(scrapes) }
    if scan.finds_restart(scrapes, last, is_refused) { continue }
    spec unfilled = scrapes
    fill_between(edit scrapes, first, last, started)
    proof filling_shows_restart(scrapes, unfilled, first, last, started)
    proof filling_keeps_the_rest(scrapes, unfilled, old scrapes, first, last, started)
  }
}
