# rebucket

Carries response-time histograms into a monitoring system with different bucket boundaries, and
shows which past incidents can still be judged with certainty.

    stet build
    tmp/main example/export.csv --buckets 0.1,0.2,0.5,1 --target p99=0.3 --out tmp/carried

That target says that 99% of a period's requests should take at most 0.3 seconds. The run prints:

    Carried 9,500 requests from 2 hosts into 5 periods, across 3 restarts.
    Periods by the target, p99 <= 0.3:
            2 met
            1 breach, which the new buckets still prove
            1 breach, which only the old buckets prove
            1 uncertain, as the old buckets were too wide
            0 uncertain, as some requests can't be dated to one period
    Requests left out, from before each host's first scrape: 10637

To lose no breach, make the target's limit one of the new boundaries. The other options are
`--period` (1h), `--percentiles` (95,99,99.9) and `--per-bucket`.

Where scrapes miss the periods' edges, a period has to be several scrapes long for much to be
certain. The requests between two scrapes on either side of an edge may belong to either period.

The exit code is 1 for an invalid export, 2 for a bad option or a file that can't be read, and 3 if
the result can't be saved.

## The export

Give one or more CSV files, or `-` for standard input. Rows may come in any order. They're held in
memory: three years of 30 hosts, in 35 million rows, took 8 seconds and 1.1 GB.

| Column | Holds |
|-|-|
| `time` | when the counters were scraped, in RFC 3339 or Unix seconds |
| `host` | any name for one set of counters |
| `le` | the bucket's upper boundary in seconds. Every scrape needs a `+Inf` row |
| `count` | the running count of requests that took at most `le`, as in Prometheus. With `--per-bucket`, that of this bucket alone |
| `started` | optional: when the process began, which shows restarts that the counts hide |

## The result

`--out` names a new or empty folder, which gets three files. `period` is a period's start, in UTC.

**series.csv** has the new buckets, for all hosts together. It counts each request once, in the
period in which it was first scraped. `in_bucket` is a bucket's own count, and `count` includes
those below. Where a new boundary cuts an old bucket, these are estimates, and the true count is
from `count_at_least` to `count_at_most`. Those bounds are about the requests that are counted
there, some of which may have been served in an earlier period.

**periods.csv** has each period's `requests`, as the series counts them, and its `restarts`. The
rest is about the requests that were really served in it:
- bounds such as `p99_low` and `p99_high`, from the old buckets. The percentile is above the first
  (unless that's 0), and at most the second.
- `old_verdict`, which is `breach` if every placement of requests within the old buckets misses the
  target, `met` if none does, and otherwise `uncertain`.
- `new_verdict`, which is what can still be said from the bounds at the new boundaries alone.
- `undated`, the requests that may or may not belong here, because the stretch from their host's
  previous scrape (or its start) to the one that counted them crosses an edge of the period. The
  verdicts and bounds allow for any number of them to belong.

A period that has undated requests gets a row even if no host was scraped in it. Its `requests` is
then 0, and it has no rows in series.csv. If that would add more than 1,000,000 rows, the run exits
with 1 and saves nothing, so check the export's times or choose a longer `--period`.

**unprovable.csv** lists the periods that missed the target, or may have, where the new buckets
can't prove it. `slow_at_least` counts the dated requests that were certainly too slow, and
`slow_at_most` the dated and undated ones that may have been, so it can be more than `requests`. The
`reason` is `lost_in_new_buckets`, `old_buckets_too_wide` or `scrape_gap`.

All of this is about the requests that were recorded. Those that a host served between its last
scrape and a restart are in no export. NOTES.md says how restarts are found.

## What's proved, and what's tested

Proved, for the requests once they've been recovered from the running counts:
- Combining hosts adds each request to exactly one period, and redistributing a period keeps
  exactly its number of requests.
- No new bucket is negative.
- At a boundary that cuts no old bucket with requests in it, the count is exact. At any other, the
  true count and the estimate are both within the bounds.
- The requests between two scrapes are dated to a period only if that whole stretch lies within it.
- Given a period's dated and undated requests, `breach` and `met` are true of every placement, and
  so are the bounds on percentiles and on slow requests.
- If any placement of those requests misses the target, the period is a `breach` in the new buckets,
  or is marked as unprovable.

Only tested:
- Reading the export, finding restarts, recovering the counts, choosing a request's period in the
  series, and writing the files. Two tests check the whole command against simulated fleets whose
  every request is known, one of which is scraped at any times.
- That requests are dated whenever they can be, that the rest are undated in just the periods that
  their stretch overlaps, and that each of those gets a row, up to the limit. These are compared
  with a plain model.
- That a verdict is `uncertain` only when it has to be, and that the bounds on percentiles and slow
  requests are as tight as they can be. These are compared with plain models of small periods.
- That the folder is whole or absent after a crash, and that nothing is overwritten.
