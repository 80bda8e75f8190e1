// Gathers the requests that an incident has, in all and from each host.
import ./counters { Dating, Index, Stretch }
import ./export { Host }
import ./histogram { Measure, measured }
import ./latency { Latency }
import ./timeline { Period, Window }

data IndexedHost { name: Text, index: Index }

spec fn IndexedHost.is_of(self, host: Host, dating: Dating) -> Bool {
  @name == host.name and @index.scrapes == host.scrapes and @index.dating == dating
}

// Every host, and the times of the export's first and last scrapes.
pub data IndexedExport { hosts: List<IndexedHost>, first_scrape: Moment, last_scrape: Moment }

// An incident is judged as a period is, so what it has is kept as a Period.
pub data HostPart { host: Text, period: Period }

// Why an incident has no verdict.
pub type Silence = outside_export | no_requests

// `hosts` has just those with dated or undated requests.
pub type Finding = no_data(Silence) | found(whole: Period, hosts: List<HostPart>)

// Takes the hosts of an export that has been accepted.
pub fn IndexedExport.new(take hosts: List<Host>, dating: Dating) -> IndexedExport {
  require hosts.size > 0 and hosts.all(host => host.scrapes.size > 0)
  claim result.hosts.size == (old hosts).size
    and every at, host in old hosts { result.hosts[at].is_of(host, dating) }

  claim (old hosts).any(host => host.scrapes[0].time == result.first_scrape)
  claim (old hosts).any(host => host.scrapes.last()?.time == result.last_scrape)
  claim every host in old hosts {
    result.first_scrape <= host.scrapes[0].time
      and host.scrapes[host.scrapes.size - 1].time <= result.last_scrape
  }

  first_scrape = hosts.map(host => host.scrapes[0].time).min() else never
  last_scrape = hosts.map(host => host.scrapes[host.scrapes.size - 1].time).max() else never
  var indexed = List<IndexedHost>()
  for at, host in take hosts {
    invariant indexed.size == at
      and every done in 0..at { indexed[done].is_of((old hosts)[done], dating) }

    Host { name, scrapes } = take host
    indexed.push(IndexedHost { name, index: Index.new(scrapes, dating) })
  }

  IndexedExport { hosts: indexed, first_scrape, last_scrape }
}

// It has what a period with the incident's edges is due from these stretches, and nothing else.
spec fn has_due(period: Period, stretches: [Stretch], window: Window) -> Bool {
  (start, length) = (window.start, window.length())
  every measure: Measure {
    measured(period.requests.buckets, measure)
        == timeline.due(stretches, start, length, :scraped, measure)
      and measured(period.evidence.dated.buckets, measure)
        == timeline.due(stretches, start, length, :dated, measure)
      and measured(period.evidence.undated.buckets, measure)
        == timeline.due(stretches, start, length, :undated, measure)
  }
}

fn share_of(stretches: [Stretch], window: Window) -> Period {
  claim has_due(result, stretches, window)

  var period = Period { start: window.start }
  for at, stretch in stretches {
    invariant has_due(period, stretches[..at], window)

    is_scraped = window.start < stretch.to <= window.end and stretch.continuity is not :baseline
    if is_scraped {
      period.requests.add(stretch.requests)
      if stretch.continuity is :restart { period.restarts += 1 }
    }

    if is_scraped and window.start <= stretch.from and not stretch.is_cut_short {
      period.evidence.dated.add(stretch.requests)
    } else if window.start < stretch.to and stretch.from < window.end {
      period.evidence.undated.add(stretch.requests)
    }
  }

  period
}

spec fn is_share_of(period: Period, host: IndexedHost, window: Window) -> Bool {
  any stretches: List<Stretch> {
    counters.are_stretches_for(stretches, host.index.scrapes, host.index.dating, window)
      and has_due(period, stretches, window)
  }
}

spec fn has_requests(period: Period) -> Bool {
  measured(period.evidence.dated.buckets, :total) > 0
    or measured(period.evidence.undated.buckets, :total) > 0
}

// Each host that has requests in the incident has one part, which is its share. No other has one.
spec fn are_parts_of(parts: [HostPart], hosts: [IndexedHost], window: Window) -> Bool {
  any shares: List<HostPart> {
    are_shares_of(shares, hosts, window) and parts == shares.filter(own => has_requests(own.period))
  }
}

spec fn are_shares_of(shares: [HostPart], hosts: [IndexedHost], window: Window) -> Bool {
  shares.size == hosts.size and every at, own in shares {
    own.host == hosts[at].name and is_share_of(own.period, hosts[at], window)
  }
}

// The hosts' requests add up to the incident's, in all and in each old bucket.
spec fn is_sum_of(whole: Period, parts: [HostPart]) -> Bool {
  every measure: Measure {
    measured(whole.requests.buckets, measure)
        == parts.sum(own => measured(own.period.requests.buckets, measure))
      and measured(whole.evidence.dated.buckets, measure)
        == parts.sum(own => measured(own.period.evidence.dated.buckets, measure))
      and measured(whole.evidence.undated.buckets, measure)
        == parts.sum(own => measured(own.period.evidence.undated.buckets, measure))
  }
}

// So do their slow counts.
pub proof fn slow_counts_add_up(whole: Period, parts: [HostPart], limit: Latency) {
  require is_sum_of(whole, parts)
  claim whole.evidence.fewest_slow(limit)
    == parts.sum(own => own.period.evidence.fewest_slow(limit))
  claim whole.evidence.most_slow(limit) == parts.sum(own => own.period.evidence.most_slow(limit))
}

pub fn IndexedExport.examine(self, window: Window) -> Finding {
  claim (result is :no_data(:outside_export))
    == not (@first_scrape <= window.start and window.end <= @last_scrape)
  claim if result is :no_data(:no_requests) { are_parts_of([], @hosts, window) }
  claim if result is :found(whole, parts) {
    are_parts_of(parts, @hosts, window) and is_sum_of(whole, parts)
  }

  // Silence never gets a verdict.
  claim if result is :found(whole, _) { has_requests(whole) }

  if window.start < @first_scrape or window.end > @last_scrape { return :no_data(:outside_export) }
  var whole = Period { start: window.start }, parts = List<HostPart>()
  spec var shares = List<HostPart>()
  for at, host in @hosts {
    invariant are_shares_of(shares, @hosts[..at], window)
    invariant parts == shares.filter(own => has_requests(own.period))
    invariant is_sum_of(whole, parts) and (parts.is_empty() or has_requests(whole))

    stretches = host.index.stretches_for(window) catch _ {
      panic("the export would have been refused")
    }

    if stretches.is_empty() {
      spec idle = Period { start: window.start }
      prove has_due(idle, stretches, window)
      spec shares = shares + [HostPart { host: host.name, period: idle }]
      continue
    }

    period = share_of(stretches, window)
    spec shares = shares + [HostPart { host: host.name, period }]
    whole.restarts += period.restarts
    is_idle = period.evidence.is_empty()
    prove is_idle != has_requests(period)
    if is_idle { continue }
    whole.requests.add(period.requests)
    whole.evidence.dated.add(period.evidence.dated)
    whole.evidence.undated.add(period.evidence.undated)
    parts.push(HostPart { host: host.name, period })
  }

  if parts.is_empty() { :no_data(:no_requests) } else { :found(whole, parts) }
}
