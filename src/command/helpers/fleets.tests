// A made-up fleet that's scraped at any times, and whose every request is known. A host waits
// between scrapes, may restart with another release as it waits, and serves its calls at any
// moments after that. Any scrape may lose rows.

pub type Seconds = Int where 0 <= it <= 7
pub type Served = List<Seconds> where it.size <= 12
pub type Release = Int where 0 <= it <= 2

// Every release has the boundary 4.
const releases: List<List<Int>> = [[2, 4], [0, 3, 4, 6], [1, 2, 4]]

// Stands for +Inf.
pub const infinite = 99

// The first period starts at this second, and is four long. An idle host is scraped `opening`
// seconds into it, and the others begin at any time from its start.
pub const first_edge = 100

type Wait = Int where 1 <= it <= 13
type Offset = Int where 0 <= it <= 12
type Opening = Int where 0 <= it <= 3

// Has a bit for each of a release's boundaries.
type LostRows = Int where 1 <= it <= 15

data Call { offset: Offset, took: Seconds }
type Calls = List<Call> where it.size <= 4

// The new process begins `overlap` seconds before the old one's last scrape, or else after it.
data Restart { offset: Offset, overlap: Wait?, release: Release }

// A wait, and the scrape that ends it.
data Round { wait: Wait, restart: Restart?, calls: Calls, lost: LostRows? }
type Rounds = List<Round> where 1 <= it.size <= 5

// The first scrape of a host that was running before the history began.
data Baseline { calls: Calls, lost: LostRows? }

data DriftingHost {
  begins: Offset,
  release: Release,
  baseline: Baseline?,
  has_started: Bool,
  rounds: Rounds,
}

type DriftingHosts = List<DriftingHost> where 1 <= it.size <= 3

// If there's a `baseline_age`, every baseline's calls are younger than that.
pub data DriftingFleet {
  opening: Opening,
  per_bucket: Bool,
  baseline_age: Wait?,
  hosts: DriftingHosts,
}

// The export only shows that it was served after `from`, and by the time it was `scraped`.
pub data ServedCall {
  host: Text,
  second: Int,
  took: Seconds,
  from: Int,
  scraped: Int,
  shown_at: List<Int>,
}

// The export, and what really happened. `restarts` has the time of the scrape after each restart,
// and `left_out` has the calls that a baseline counted, some of which came before the history.
pub data Played {
  input: Text,
  baseline_age: Wait?,
  served: List<ServedCall> = [],
  restarts: List<Int> = [],
  left_out: List<ServedCall> = [],
}

pub const view_header = "time,host,started,le,count\n"

// What one scrape shows.
pub data View { boundaries: List<Int>, seen: List<Seconds> }

// A scrape that has lost no rows, of a process that has served these requests.
pub fn whole_view(release: Release, seen: [Seconds]) -> View {
  View { boundaries: releases[release] + [infinite], seen }
}

fn View.count(self, above: Int, up_to: Int) -> Int { @seen.count(took => above < took <= up_to) }

// What the export says at this boundary.
fn View.cell(self, le: Int, per_bucket: Bool) -> Int {
  below = @boundaries.last_where(lower => per_bucket and lower < le) else -1
  @count(below, le)
}

// The scrape's rows under `view_header`. `prefix` has their time, host and started.
pub fn View.rows(self, prefix: Str, per_bucket: Bool) -> Text {
  @boundaries
    .map(le => "{prefix},{if le == infinite { "inf" } else { "{le}" }},{@cell(le, per_bucket)}\n")
    .join("")
}

// A per-bucket export that has lost a row is refused, so none is lost there.
fn boundaries_of(release: Release, lost: LostRows?, per_bucket: Bool) -> List<Int> {
  var kept = List<Int>()
  for at, boundary in releases[release] {
    if per_bucket or (((lost else 0) >> at) & 1) == 0 { kept.push(boundary) }
  }

  kept + [infinite]
}

fn looks_like_release(before: [Int], after: [Int]) -> Bool {
  before.any(le => not after.has(le)) and after.any(le => not before.has(le))
}

fn has_fewer(before: View, after: View, per_bucket: Bool) -> Bool {
  shared = after.boundaries.filter(le => before.boundaries.has(le))
  if per_bucket {
    return shared.any(le => after.cell(le, true) < before.cell(le, true))
  }

  shared.any(
    up_to => ([-1] + shared).any(above => after.count(above, up_to) < before.count(above, up_to))
  )
}

// Without `started`, the counts can hide a restart, and lost rows can pass for a release. Nothing
// could tell those apart from what they look like. So even a host that doesn't give `started` does
// so after a hidden restart, and it keeps the rows whose loss would look like a release. Processes
// only overlap where the counts show the restart, or `started` jumps by more than the overlap.
fn Played.add_host(edit self, name: Str, host: DriftingHost, per_bucket: Bool) {
  var now = first_edge + host.begins, release = host.release, began = now, started = "{now}"
  var last = View { boundaries: [infinite], seen: [] }, fullest = List<Int>()
  if host.baseline is some(baseline) {
    began = 0
    started = if host.has_started { "0" } else { "" }
    last.boundaries = boundaries_of(release, baseline.lost, per_bucket)
    fullest = copy last.boundaries
    from = now - (@baseline_age else now)
    for call in baseline.calls {
      last.seen.push(call.took)
      second = now - call.offset % (now - from)
      @left_out.push(ServedCall {
        host: name,
        second,
        took: call.took,
        from,
        scraped: now,
        shown_at: [],
      })
    }

    @input.add(last.rows("{now},{name},{started}", per_bucket))
  }

  for at, round in host.rounds {
    (previous, end) = (now, now + round.wait)
    var view = View { boundaries: [], seen: last.seen }
    if round.restart is some(restart) {
      now += restart.offset % round.wait
      release = restart.release
      view.seen.clear()
    }

    for call in round.calls { view.seen.push(call.took) }
    view.boundaries = boundaries_of(release, round.lost, per_bucket)
    is_first = at == 0 and host.baseline is none
    var from = previous, shown_at = copy view.boundaries
    if is_first or round.restart is not none {
      if not is_first { @restarts.push(end) }
      is_shown = has_fewer(last, view, per_bucket) or looks_like_release(fullest, view.boundaries)
      if round.restart?.overlap is some(overlap) and not is_first {
        jump = previous - overlap - began
        is_plain = has_fewer(last, view, per_bucket) or (jump > overlap and not started.is_empty())
        if jump > 0 and is_plain { now = previous - overlap }
      }

      is_needed = is_first or now < previous or not is_shown
      started = if is_needed or host.has_started { "{now}" } else { "" }
      if not started.is_empty() { from = now }
      began = now
      fullest.clear()
    } else {
      // The start time of a process from before the history wobbles by a second.
      if began == 0 and host.has_started { started = "{round.wait % 2}" }
      if started.is_empty() and looks_like_release(fullest, view.boundaries) {
        view.boundaries = boundaries_of(release, none, per_bucket)
      }

      shown_at = view.boundaries.filter(le => last.boundaries.has(le))
    }

    for call in round.calls {
      second = now + 1 + call.offset % (end - now)
      @served.push(ServedCall { host: name, second, took: call.took, from, scraped: end, shown_at })
    }

    if view.boundaries.size > fullest.size { fullest = copy view.boundaries }
    @input.add(view.rows("{end},{name},{started}", per_bucket))
    (now, last) = (end, view)
  }
}

// The arguments that carry the fleet's export from standard input, all but --out.
pub fn DriftingFleet.arguments(self, limit: Int) -> Text {
  var arguments = "- --buckets 1,4,5 --target p75={limit} --percentiles 75 --period 4s"
  if @per_bucket { arguments.add(" --per-bucket") }
  if @baseline_age is some(seconds) { arguments.add(" --baseline-age {seconds}s") }
  arguments
}

pub fn play(fleet: DriftingFleet) -> Played {
  idle = "{first_edge + fleet.opening},idle,,inf,0\n"
  var played = Played { input: view_header + idle, baseline_age: fleet.baseline_age }

  for number, host in fleet.hosts { played.add_host("h{number}", host, fleet.per_bucket) }

  played
}
