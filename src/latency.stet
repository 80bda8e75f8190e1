// Response times and bucket boundaries. They're whole nanoseconds, so that a boundary is the same
// however an export spells it.

type Seconds = Decimal(9)

// The boundary of the last bucket, which is written as +Inf.
pub const unbounded = 0x7fff_ffff_ffff_ffff

pub type Latency = Int where 0 <= it <= unbounded

// Reads a number of seconds, or +Inf. Exporters print floats such as 0.30000000000000004, so what's
// finer than a nanosecond is rounded.
pub fn parse(text: Str) -> Latency? {
  if text.trim_prefix("+").equals_no_case_ascii("inf") { return unbounded }
  if text.starts_with("-") { return none }
  seconds = try (Seconds.read(text) else Seconds.from_float(try text.to_float(), :half_even))
  if seconds.units == unbounded { return none }
  Latency.of(seconds.units)
}

pub fn format(latency: Latency) -> Text {
  if latency == unbounded { "+Inf" } else { Seconds.units(latency).text().without_trailing_zeros() }
}

test "one boundary has many spellings" {
  expect parse(each("0.3", ".30", "3e-1", "0.30000000000000004", "0.29999999999999993"))
    == 300_000_000
  expect parse(each("+Inf", "inf")) == unbounded
}

test "what isn't a latency is refused" {
  expect parse(each("", "-1", "-1e-12", "-Inf", "NaN", "1e30", "5ms")) is none
}

test "a latency reads back as it was written" (latency: Latency) {
  expect parse(format(latency)) == latency
}

expect format(10_000_000_000) == "10"
expect format(0) == "0"
