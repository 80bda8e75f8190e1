// Gathers the requests that an incident has, in all and from each host.
import ./counters { Dating, Index, Span }
import ./export { Host }
import ./histogram { Measure, measured }
import ./timeline { Period, Window }

data IndexedHost { name: Text, index: Index }

// Every host, and the times of the export's first and last scrapes.
pub data Fleet { hosts: List<IndexedHost>, first_scrape: Moment, last_scrape: Moment }

// An incident is judged as a period is, so what it has is kept as a Period.
pub data HostPart { host: Text, period: Period }

// Why an incident has no verdict.
pub type Silence = outside_export | no_requests

// `hosts` has just those with dated or undated requests.
pub type Finding = no_data(Silence) | found(whole: Period, hosts: List<HostPart>)

// Takes the hosts of an export that has been accepted.
pub fn Fleet.new(take hosts: List<Host>, dating: Dating) -> Fleet {
  require hosts.size > 0 and hosts.all(host => host.scrapes.size > 0)

  first_scrape = hosts.map(host => host.scrapes[0].time).min() else never
  last_scrape = hosts.map(host => host.scrapes[host.scrapes.size - 1].time).max() else never
  var indexed = List<IndexedHost>()
  for host in take hosts {
    Host { name, scrapes } = take host
    indexed.push(IndexedHost { name, index: Index.new(scrapes, dating) })
  }

  Fleet { hosts: indexed, first_scrape, last_scrape }
}

// It has what a period with the incident's edges is due from these spans, and nothing else.
spec fn has_due(period: Period, spans: [Span], window: Window) -> Bool {
  (start, length) = (window.start, window.length())
  every measure: Measure {
    measured(period.requests.buckets, measure)
        == timeline.due(spans, start, length, :scraped, measure)
      and measured(period.evidence.dated.buckets, measure)
        == timeline.due(spans, start, length, :dated, measure)
      and measured(period.evidence.undated.buckets, measure)
        == timeline.due(spans, start, length, :undated, measure)
  }
}

fn share_of(spans: [Span], window: Window) -> Period {
  claim has_due(result, spans, window)

  var period = Period { start: window.start }
  for at, span in spans {
    invariant has_due(period, spans[..at], window)

    is_scraped = window.start < span.to <= window.end and span.continuity is not :baseline
    if is_scraped {
      period.requests.add(span.requests)
      if span.continuity is :restart { period.restarts += 1 }
    }

    if is_scraped and window.start <= span.from and not span.is_cut_short {
      period.evidence.dated.add(span.requests)
    } else if window.start < span.to and span.from < window.end {
      period.evidence.undated.add(span.requests)
    }
  }

  period
}

pub fn Fleet.examine(self, window: Window) -> Finding {
  if window.start < @first_scrape or window.end > @last_scrape { return :no_data(:outside_export) }
  var whole = Period { start: window.start }, parts = List<HostPart>()
  for host in @hosts {
    spans = host.index.spans_for(window) catch _ { panic("the export would have been refused") }
    if spans.is_empty() { continue }
    period = share_of(spans, window)
    whole.restarts += period.restarts
    if period.evidence.is_empty() { continue }
    whole.requests.add(period.requests)
    whole.evidence.dated.add(period.evidence.dated)
    whole.evidence.undated.add(period.evidence.undated)
    parts.push(HostPart { host: host.name, period })
  }

  if parts.is_empty() { :no_data(:no_requests) } else { :found(whole, parts) }
}
