// The lemmas behind the claims in counters.stet, and the terms that only its helpers use.
part of counters

proof fn all_rise(readings: [Reading]) {
  require is_cumulative(readings)
  claim every low in 0..readings.size {
    every high in low + 1..readings.size {
      readings[low].up_to < readings[high].up_to and readings[low].count <= readings[high].count
    }
  }
}

proof fn span_is_counted(span: Span, scrapes: [Scrape], at: Int, dating: Dating, up_to: Latency) {
  require span.ends_at(scrapes, at, dating)
  require up_to == unbounded or scrapes.all(scrape => has_boundary(scrape.readings, up_to))

  spec gained = counted_by(scrapes, at, up_to) - counted_by(scrapes, at - 1, up_to)
  claim measured(span.requests.buckets, :fewest_within(up_to)) == gained
  claim measured(span.requests.buckets, :most_within(up_to)) == gained

  prove has_exactly(span.requests.buckets, gained, up_to)
}

proof fn first_spans_add_up(
  spans: [Span],
  scrapes: [Scrape],
  dating: Dating,
  up_to: Latency,
  last: Int,
) {
  require 0 <= last < scrapes.size and are_spans_of(spans, scrapes, dating)
  require up_to == unbounded or scrapes.all(scrape => has_boundary(scrape.readings, up_to))

  spec shown = counted_by(scrapes, last, up_to)
  spec done = spans[..last + 1]
  claim done.sum(span => measured(span.requests.buckets, :fewest_within(up_to))) == shown
  claim done.sum(span => measured(span.requests.buckets, :most_within(up_to))) == shown

  decreases last

  if last > 0 { first_spans_add_up(spans, scrapes, dating, up_to, last - 1) }

  span_is_counted(spans[last], scrapes, last, dating, up_to)
}
