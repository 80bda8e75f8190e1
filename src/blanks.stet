// Finds the restarts that only show in the start times on either side of some blanks.
part of counters

// These two scrapes give `started`, with only blanks between them, and their starts show a restart.
spec fn starts_show_restart(scrapes: [Scrape], first: Int, last: Int) -> Bool {
  0 <= first < last < scrapes.size
    and scrapes[first].started is not none
    and (every at in first + 1..last { scrapes[at].started is none })
    and has_begun_anew(scrapes[first], scrapes[last])
}

spec fn has_restart_between(scrapes: [Scrape], first: Int, last: Int) -> Bool {
  any at in first + 1..last + 1 { has_restarted(scrapes, at) }
}

// No blank hides a restart that the starts on either side of it show.
pub spec fn blanks_hide_nothing(scrapes: [Scrape]) -> Bool {
  every last in 0..scrapes.size {
    every first in 0..last {
      if starts_show_restart(scrapes, first, last) { has_restart_between(scrapes, first, last) }
    }
  }
}
