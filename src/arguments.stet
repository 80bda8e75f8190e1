// Reads the values of the command's options.
import ./latency { Latency, unbounded }
import ./series { Layout }
import ./verdict { Percent, Target }

// Reads rising boundaries, such as "0.1,0.5,2", and adds +Inf if it's left out.
pub fn parse_layout(text: Str) -> Layout? {
  var boundaries = List<Latency>()
  for part in text.split(',') {
    boundary = try latency.parse(part.trim())
    if boundaries.last() is some(lower) and lower >= boundary { return none }
    boundaries.push(boundary)
  }

  if boundaries.last() != unbounded { boundaries.push(unbounded) }
  Layout { boundaries }
}

fn parse_percent(text: Str) -> Percent? {
  Percent.of(try verdict.SixPlaces.read(text.trim().trim_prefix("p")))
}

pub fn parse_percents(text: Str) -> List<Percent>? {
  var percents = List<Percent>()
  for part in text.split(',') { percents.push_unique(try parse_percent(part)) }
  percents
}

// Reads a target such as "p99=0.3".
pub fn parse_target(text: Str) -> Target? {
  // A number that could be a fraction, as 0.99 is in Prometheus, is never taken for a percentage.
  claim if result is some(target) { target.percent > 1 or text.contains("p") }

  (name, some(seconds)) = text.cut('=') else return none
  percent = try parse_percent(name)
  if percent <= 1 and not name.trim().starts_with("p") { return none }
  limit = try latency.parse(seconds.trim())
  if limit == unbounded { return none }
  Target { percent, limit }
}

test "a layout has to rise, and ends at +Inf" {
  expect parse_layout(each("0.1, 2", "0.1,2,+Inf"))?.boundaries
    == [100_000_000, 2_000_000_000, unbounded]
  expect parse_layout(each("", "2,1", "1,1.0", "1,,2", "+Inf,3", "-1")) is none
}

test "a percentile is above 0, and at most 100" {
  expect parse_percents("p99.9,100,99.90") is some([a, b]) and a == 99.9 and b == 100
  expect parse_percents(each("", "0", "100.1", "99,x")) is none
}

test "a target has a percentile and a finite limit" {
  expect parse_target("p99.5=0.3") == Target { percent: 99.5, limit: 300_000_000 }
  expect parse_target(each("p99", "0.3", "p0=1", "p99=+Inf", "p99=300ms")) is none
}

test "a target needs its p just when it could be a fraction" (percent: Percent) {
  for written in [percent, 0.000001, 0.99, 1, 1.000001] {
    (before, after) = each(("", ""), (" ", " "))
    target = Target { percent: written, limit: 300_000_000 }
    expect parse_target("{before}p{written}{after}=0.3") == target
    expect parse_target("{before}{written}{after}=0.3") == if written > 1 { target } else { none }
    expect parse_percents("{written}") == [written]
  }
}
