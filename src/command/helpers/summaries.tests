// The parts of a summary that many tests expect.

pub fn summary_of(
  requests: Str,
  periods: Int,
  restarts: Str = "0 restarts",
  met: Int = 0,
  breach: Int = 0,
  too_wide: Int = 0,
  scrape_gap: Int = 0,
) -> Text {
  """
    Carried {requests} requests from 1 host into {periods.with_noun("period", "periods")}, across {restarts}.
    Periods by the target, p99 <= 0.3:
            {met} met
            {breach} breach, which the new buckets still prove
            0 breach, which only the old buckets prove
            {too_wide} uncertain, as the old buckets were too wide
            {scrape_gap} uncertain, as some requests can't be dated to one period

    """
}

pub fn left_out_line(count: Int) -> Text {
  "Requests left out, from before each host's first scrape: {count}\n"
}

pub const aged_line = "The verdicts allow for those only as far back as --baseline-age."

pub fn boundary_line(count: Int) -> Text {
  "Scrapes that gained or lost a boundary with no sign of a restart: {count}\n"
}
