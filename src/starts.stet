// Notices when an old process takes over again under the same host name, as in a rollback.

// A start time that moves by no more than this may be one process's, from a clock that wobbles.
const max_wobble = 60s

// The start times that one host's scrapes have given so far. Each has been `replaced` by a much
// later one, or is among those that are `current`, with the earliest on top.
pub type Starts {
  replaced: Set<Moment> = Set(),
  current: Heap<Moment> = Heap(),
  pub readonly given: ProofOnly<List<Moment?>> = proof_only([]),
}
  claim every start: Moment { @replaced.has(start) == was_replaced(@given, start) }
  claim every start: Moment {
    @given.has(start) == (@replaced.has(start) or @current.items().has(start))
  }

  claim is_heap(@current.items(), (a, b) => a < b)

pub data Returned {}

// This start time was given, and after it one that's more than 60 seconds later.
pub spec fn was_replaced(given: [Moment?], start: Moment) -> Bool {
  any between in 0..given.size {
    given[between] is some(later)
      and later.micros() - start.micros() > 60_000_000
      and any first in 0..between { given[first] == start }
  }
}

proof fn one_more(given: [Moment?], started: Moment?) {
  claim every start: Moment {
    was_replaced(given + [started], start)
      == (was_replaced(given, start)
        or (given.has(start)
          and started is some(later)
          and later.micros() - start.micros() > 60_000_000))
  }
}

pub fn Starts.new() -> Starts {
  claim result.given == []

  Starts {}
}

// Takes the next scrape's `started`.
pub fn Starts.add(edit self, started: Moment?) {
  claim fails == (started is some(start) and was_replaced(old @given, start))
  claim if succeeds { @given == old @given + [started] }

  proof one_more(@given, started)
  if started is some(start) {
    if @replaced.has(start) { fail Returned {} }
    while @current.peek() is some(earliest) and start - earliest > max_wobble {
      invariant is_heap(@current.items(), (a, b) => a < b) and @given == old @given
      invariant every other: Moment {
        @given.has(other) == (@replaced.has(other) or @current.items().has(other))
      }

      invariant every other: Moment {
        @replaced.has(other) == (old @replaced).has(other)
          or (@replaced.has(other) and start.micros() - other.micros() > 60_000_000)
      }

      @replaced.add(earliest)
      @current.pop((a, b) => a < b)
    }

    proof heap_root_is_minimum(@current.items(), (a, b) => a < b)
    @current.push(start, (a, b) => a < b)
  }

  @given = proof_only(@given + [started])
}
