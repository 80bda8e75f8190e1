# rebucket

rebucket is for people who are changing monitoring systems and need to keep their history of
response times. It carries the old system's histograms into the new system's buckets, and shows
which past hours and incidents can still be judged with certainty.

## Carrying a history

The old system counts each host's requests in **buckets**, such as those that took at most 0.3
seconds. That time is the bucket's **boundary**. The counts keep running until the host restarts,
and a **scrape** is one reading of them. You give rebucket an **export** of the scrapes, as a CSV
file. These rows of example/export.csv are one scrape, at which web-1 had served 5,925 requests:

    time,host,le,count
    2025-03-04T09:00:00Z,web-1,0.1,5000
    2025-03-04T09:00:00Z,web-1,0.3,5900
    2025-03-04T09:00:00Z,web-1,0.5,5920
    2025-03-04T09:00:00Z,web-1,1,5925
    2025-03-04T09:00:00Z,web-1,+Inf,5925

Build the program, and give it the export, the new boundaries, a target and a folder for the result:

    stet build
    tmp/main example/export.csv --buckets 0.1,0.2,0.5,1 --target p99=0.3 --out tmp/carried

That **target** says that 99% of the requests in each **period**, which is an hour here, should take
at most 0.3 seconds. Buckets don't give each request's exact time, so a period gets one of three
**verdicts**. It's a **breach** if it certainly missed the target, `met` if it certainly didn't, and
otherwise `uncertain`. The run prints a summary:

    Carried 9,500 requests from 2 hosts into 5 periods, across 3 restarts.
    Periods by the target, p99 <= 0.3:
            2 met
            1 breach, which the new buckets still prove
            1 breach, which only the old buckets prove
            1 uncertain, as the old buckets were too wide
            0 uncertain, as some requests can't be dated to one period
    Requests left out, from before each host's first scrape: 10637

It saves three files in tmp/carried. series.csv has the counts in the new buckets. The old system
had no boundary at 0.2, so the count there is an estimate, with bounds:

    period,le,in_bucket,count,count_at_least,count_at_most
    2025-03-04T09:00:00Z,0.1,1550,1550,1550,1550
    2025-03-04T09:00:00Z,0.2,222,1772,1550,1994
    2025-03-04T09:00:00Z,0.5,227,1999,1999,1999

periods.csv has bounds on the slowest percentiles, and the verdicts by the old and the new buckets:

    period,requests,undated,restarts,p95_low,p95_high,p99_low,p99_high,p99.9_low,p99.9_high,old_verdict,new_verdict
    2025-03-04T09:00:00Z,2000,0,0,0.1,0.3,0.1,0.3,0.3,0.5,met,uncertain
    2025-03-04T10:00:00Z,1500,0,1,0.5,1,1,+Inf,1,+Inf,breach,breach
    2025-03-04T11:00:00Z,2000,0,0,0.1,0.3,0.3,0.5,0.5,1,breach,uncertain

unprovable.csv has the periods that missed the target, or may have, where the new buckets can't
prove it:

    period,requests,slow_at_least,slow_at_most,reason
    2025-03-04T11:00:00Z,2000,100,100,lost_in_new_buckets
    2025-03-04T12:00:00Z,2000,3,43,old_buckets_too_wide

The breach at 11:00 was lost because 0.3 isn't among the new boundaries. To lose no breach, make the
target's limit one of them. Before you rely on a verdict, read [the limits](#limits) and
[what's proved](#whats-proved-and-whats-tested).

These are the other options:

| Option | What it does |
|-|-|
| `--period` | It sets the length of a period, from `1s` to 1000 years. The default is `1h`. |
| `--percentiles` | It lists the percentiles to bound. The default is `95,99,99.9`. |
| `--per-bucket` | It says that each count in the export is one bucket's own. |
| `--baseline-age` | It limits how old [a host's first counts](#a-hosts-first-scrape) can be. |
| `--incidents` | It names a list of [incidents](#incidents) to judge. |
| `--replace` | It lets the result [take an earlier one's place](#running-again-into-the-same-folder). |

## The export

Give one or more CSV files, or `-` for standard input. Rows may come in any order.

| Column | Holds |
|-|-|
| `time` | when the counters were scraped, in RFC 3339 or Unix seconds |
| `host` | any name for one set of counters |
| `le` | the bucket's upper boundary in seconds. Every scrape needs a `+Inf` row |
| `count` | the running count of requests that took at most `le`, as in Prometheus. With `--per-bucket`, that of this bucket alone |
| `started` | optional: when the process began, which shows restarts that the counts hide |

These names match whatever their case or the spaces around them. Other columns are ignored, and may
share a name. The summary lists them, so look there for a misnamed `started`, or a label that tells
two sets of counters apart:

    Columns ignored in the export: note, start_time

A restart shows as a bucket that has shrunk, a new `started`, or a boundary that has moved, as in a
new release. NOTES.md has the exact rule. Give `started` if you can, since the other signs can be
missed or mistaken.

`started` may be blank. If the starts on either side of some blanks show a restart, and no step from
one of those scrapes to the next does, each blank that was scraped later than the new start is taken
to have given it.

## The result

`--out` names a new or empty folder, or with `--replace` an earlier result. In each file, `period`
is a period's start, in UTC.

The export only shows that a request was served in a **stretch**, which is the time from one scrape
of a host, or from its start, to the next scrape. If the stretch lies within one period, its
requests are **dated** to that period. If it crosses an **edge**, which is a period's start or end,
they're **undated** in every period that it overlaps. So where scrapes miss the edges, a period has
to be several scrapes long for much to be certain.

**series.csv** has the new buckets, for all hosts together. It counts each request once, in the
period in which it was first scraped. `in_bucket` is a bucket's own count, and `count` includes
those below. Where a new boundary cuts an old bucket, these are estimates that spread its requests
evenly, and the true count is from `count_at_least` to `count_at_most`. Those bounds are about the
requests that are counted there, some of which may have been served in an earlier period.

**periods.csv** has each period's `requests`, as the series counts them, and its `restarts`. The
rest is about the requests that were really served in it:
- `undated` counts the requests that may or may not belong here. The verdicts and bounds allow for
  any number of them to belong.
- Bounds such as `p99_low` and `p99_high` come from the old buckets. The percentile is above the
  first (unless that's 0), and at most the second.
- `old_verdict` considers every **placement**, which is a way to give each request a response time
  within its old bucket. It's `breach` if they all miss the target, `met` if none does, and
  otherwise `uncertain`.
- `new_verdict` is what can still be said from the bounds at the new boundaries alone.

A period that has undated requests gets a row even if no host was scraped in it. Its `requests` is
then 0, and it has no rows in series.csv.

In **unprovable.csv**, `slow_at_least` counts the dated requests that were certainly too slow, and
`slow_at_most` the dated and undated ones that may have been, so it can be more than `requests`. The
`reason` is `lost_in_new_buckets`, `old_buckets_too_wide` or `scrape_gap`.

### A host's first scrape

A host's first scrape is a **baseline**, unless `started` shows that it began during the history.
Those requests are left out of the series, as nothing says how old they are. They're undated in
every period from the history's start to that scrape. So a host that joins late with a large count
can make all the earlier periods uncertain. Give its `started`, or limit its age.

Use `--baseline-age` if you know how soon each new host was scraped, as when hosts are replaced
often and the export has no `started`. It takes a time as `--period` does. With `--baseline-age 5m`,
every baseline's requests are taken as served less than five minutes before its scrape, whatever
`started` says. They're undated in just the periods that those minutes overlap, and still aren't in
the series.

### Scrapes that have lost rows

A scrape that has lost rows is **damaged**. Damaged scrapes are **passed over** if they lie between
two that have the same boundaries, and have only some of those. The stretch between the two has to
be within one period, with no sign of a restart. The files are then as if the damaged scrapes
weren't there, though the summary counts them. Any other lost row widens the old buckets of the
requests on both sides of it, so even a boundary that both systems share then has only bounds.

## Incidents

A short incident can miss the target in an hour that meets it. `--incidents` judges each one between
its own start and end, and shows which hosts were slow. It adds two files to the result.

    tmp/main example/export.csv --buckets 0.1,0.2,0.5,1 --target p99=0.3 --incidents example/incidents.csv --out tmp/judged

The summary then ends with each one's old and new verdicts, its slow counts, and how many of its
hosts have an `old_verdict` of `breach`:

    Incidents:
      db failover: breach, new buckets breach, slow 550 to 550, hosts in breach 2 of 2
      slow checkout: met, new buckets met, slow 0 to 43, hosts in breach 0 of 2
      last year: no_data

The list is a CSV file whose columns and times are read as the export's are. Incidents may overlap
and come in any order. The summary has a line for its ignored columns too.

| Column | Holds |
|-|-|
| `name` | one line that isn't blank, and that no other row has |
| `start` | when it began. That moment isn't part of it |
| `end` | its last moment, which has to be after `start` |
| `target` | optional: written like `--target`, which applies if it's blank |

An incident is judged as a period is. Its own edges decide which requests are dated or undated,
which damaged scrapes are passed over, which restarts it has, and its reason. So it too has to be
several scrapes long for much to be certain.

**incidents.csv** has a row for each incident, in the list's order. `dated` counts the requests that
were certainly served in it, `target` is the one that was used, and the other columns are as in
periods.csv and unprovable.csv. `reason` is blank if it met the target, or the new buckets prove the
breach. An incident's `new_verdict` is about the new boundaries alone. The series still has only
whole periods, so it may not show a breach that those boundaries could prove.

Both verdicts are `no_data` if the incident begins before the export's first scrape or ends after
its last (`outside_export`), or otherwise has no dated or undated requests (`no_requests`). Its
counts and bounds are then blank, and it has no hosts.

**incident_hosts.csv** judges each host that has dated or undated requests in an incident, by
itself. The greatest `slow_at_least` comes first, and ties go by host in byte order.

## Running again into the same folder

With `--replace`, `--out` may also name the folder of an earlier result, whatever its export and
options were. The new result takes its place, and is just what a new folder would have got. So if
only the earlier run had `--incidents`, the two incident files are gone. A script can always give
the option, as it changes nothing if the folder is empty or isn't there.

    tmp/main example/export.csv --buckets 0.1,0.3,1 --target p99=0.3 --out tmp/carried --replace

The folder has to hold one whole result and nothing else, which is judged by the files' names and
headers. If you've added a file, removed one or changed a header, the run is refused, and names the
file. **Edits below a header aren't noticed, and are lost.**

## Exit codes

| Code | What it means |
|-|-|
| 1 | The export is invalid. |
| 2 | An option or the list of incidents is bad, or a file can't be read. |
| 3 | The result can't be saved. |
| 4 | The disk failed partway through a replacement, so run the command again. |
| 101 | The program crashed, or couldn't write the summary. In the second case, the result has been saved. |

A run that exits with 1, 2 or 3 saves nothing, and leaves any earlier result as it was.

## Limits

### When a verdict can be false

Verdicts and bounds are about the requests that the export records. They can be false of what your
users saw in these ways:
- **The counts can hide a restart.** Without `started`, it's missed if no bucket is smaller than at
  the last scrape and no boundary has moved. The old counts are then subtracted from the new ones,
  so requests are lost, and a breach can be called `met` or the reverse. The summary only hints at
  it if a boundary came or went. With `started`, it's only missed if no bucket is smaller and the
  change of start passes for a clock's wobble. Blanks can still hide one if the host has no
  `started` on one side of them, or restarted more than once among them.
- **A blank can be given the wrong start.** This happens if the old process was still being scraped
  after the new one began, and left `started` blank. That scrape is taken for the new process's, so
  the old one's running total is counted again.
- **Lost rows can hide a restart.** That's refused between two scrapes with the same boundaries, if
  those in between have only some of them. Other patterns of lost rows can still hide one, as when
  the scrape after the damage has gained or lost a boundary too.
- **Lost rows can pass for a release.** Without `started`, if one scrape lacks a row and a later one
  lacks another, and the host has had no whole scrape since its last restart, its running total may
  be counted again. With `--per-bucket`, a row that's lost at a restart can go unnoticed.
- **A scrape that's slightly off can pass for a restart.** If a bucket seems to have lost even one
  request, the host's running total is counted again. With an unchanged `started`, the export is
  refused instead.
- **Other small faults can pass for a restart too.** They are an export that's cut off in its last
  number, a boundary that's spelled with fewer digits, and a `started` that wobbles up to the last
  scrape.
- **Two processes can share a name.** Without `started`, a new one's requests are taken to come
  after the old one's last scrape, though it may have been serving already. Give each its own
  `host`.
- **A rollback can go unnoticed.** An export is refused if a host's `started` returns to exactly an
  earlier value, having been more than 60 seconds later in between. A return isn't noticed if
  `started` comes back even a microsecond off, if no process in between began more than 60 seconds
  after the old one, if the old one hadn't been scraped before, or if `started` is blank where it
  would have shown that. The old process's running total may then be counted again.
- **`--baseline-age` can be too short.** A baseline's older requests are then missing from the
  periods that served them, so a breach can be called `met` or the reverse. The age applies to every
  baseline, even that of a host which had been running for weeks when its scrapes began.
- **`--per-bucket` on cumulative counts isn't noticed.** Requests are then counted more than once.
- **A period that the export barely covers** is judged on the requests that it has.
- **Requests between a host's last scrape and a restart** are in no export.

### What's refused

- A target's `p` may be left out only if its percentile is above 1, so `0.99=0.3` is refused.
- Times have to be from 1970 to 9999, and an export may have at most 2^63 - 1 requests, with its
  baselines.
- A file is refused if two of its columns match the same name that's used.
- An export is refused if a bucket shrinks from one scrape to the next while `started` is the same.
- An export is refused if a bucket shrinks between two scrapes with the same boundaries, those in
  between have only some of them, and no restart is found there. It then can't say when the host
  restarted, wherever the periods' edges are. Remove the scrapes between the two times that the
  message gives. With the same `started` on both sides, the export is then refused for that.
- An export is refused if more than 1,000,000 periods have undated requests but no scrape. Check its
  times, or choose a longer `--period`.

### Names, times and folders

- A no-break space isn't trimmed from a host's or an incident's name, so it makes a different name.
- A Unix time in nanoseconds can be rounded up to the next microsecond.
- `--out .` is refused. A folder that's shared with a group may lose that, or be refused.
- `--replace` is refused if `--incidents` is that folder's own incidents.csv, so copy that elsewhere
  first. It doesn't notice a file that's put in the folder at the very end of a run, while the new
  result is being synced to the disk.
- After exit code 4 or a crash, the folder has one whole result or the other. But on a disk that
  can't swap two folders, such as NFS, it may be missing until the next run that saves there.

### Time and memory

The export's rows are held in memory. Three years of 30 hosts, in 35 million rows, took 8 seconds
and 1.1 GB. Each row takes longer as the boundaries multiply: with 1,000 of them, two or three times
as long. It's slower still if hundreds of scrapes in one period each lose one more row than the
last, around a restart.

Sparse histograms, which list only the buckets that have had a request, need more memory if hosts
are often replaced and give no `started`. A year of five hosts that were replaced daily, in 6.7
million rows, took 5 seconds and 1.2 GB. With `--baseline-age` it took 3 seconds and 260 MB.

A thousand incidents of an hour or two usually add a quarter or less to the time that a year's export
takes. But a baseline with no limit on its age gives its host a row in every earlier incident. With
ten hosts replaced daily and no `started`, that made 1.8 million rows, and took seven times as long.
`--baseline-age` avoids that.

## What's proved, and what's tested

The proofs begin with each host's scrapes, once they've been read, and end with the numbers that go
into the files. They're about runs that aren't refused and don't crash. They show that the rules
here and in NOTES.md are followed, so a verdict can still be false in the ways above.

If a row is lost and the scrape isn't passed over, the old buckets are wider. What's said below of
bounds and of `uncertain` is about those wider buckets, and the export as a whole may show more.

These things are proved of the scrapes:
- No host's `started` returns to an earlier value after being more than 60 seconds later. The check
  for that refuses nothing else.
- If the starts on either side of some blanks show a restart, one is found between them. Only such
  blanks are filled in, with the new start, and only if they were scraped later than it. That they
  stay blank where a step shows the restart, and are otherwise all filled in, is only tested.

These are proved of the step from scrapes to stretches:
- A scrape is passed over just when the rule here and in NOTES.md says so, and then adds no
  requests.
- Each other scrape ends one stretch. It begins at the last scrape that wasn't passed over, or at
  `started` if a restart or a new host gives one. A baseline's stretch begins `--baseline-age` before
  its scrape, or at the history's start without that option. None begins before the history.
- A restart is found just when the rule in NOTES.md says so. The stretch then has all of that
  scrape's counts. Otherwise it has what they gained, at each boundary that both scrapes have.
- So a host's stretches add up to its last count, plus the last before each restart that was found.
  That holds in all, and at every boundary that all its scrapes have.
- If a bucket shrinks between two scrapes with the same boundaries, and those in between have only
  some of them, a restart is found there or the run is refused. That check refuses nothing else.
- Where scrapes are passed over, the requests between the two on either side have an exact count at
  every boundary that those two have.
- A stretch between two scrapes with the same `started` has just the requests that the total gained.
- The number of requests that are reported as left out is the sum of the baselines.

These are proved of the step from stretches to periods:
- The series has each stretch's requests once, in the period in which they were first scraped, and
  has no baseline's.
- They're dated to a period if the whole stretch lies within it, unless they're a baseline's or may
  be from before the history. Otherwise they're undated in every period that it overlaps. A period
  has no others, and each keeps its old bucket's range.
- There's one row for each period that has undated requests, or a scrape that isn't a baseline. They
  are in order, and there are no other rows.

These are proved for a period:
- Redistributing it keeps exactly its number of requests, and no new bucket is negative.
- At a boundary that cuts no old bucket with requests in it, the count is exact. At any other, the
  true count and the estimate are both within the bounds.
- `breach` and `met` are true of every placement of its dated requests and any of its undated ones,
  and so are the bounds on percentiles and on slow requests.
- Some placement reaches each bound on a count or a percentile, so no tighter bound holds for them
  all. But where every request is undated, the period may be empty, and its percentiles' lower bounds
  are 0.
- `old_verdict` is `uncertain` only if one placement misses the target and another meets it.
  `new_verdict` is `uncertain` just when the counts at the new boundaries can't settle it.
- If any placement misses the target, the period is a `breach` in the new buckets or is marked as
  unprovable. No other period is marked, and only a certain breach is `lost_in_new_buckets`.

These are proved for an incident:
- It's `outside_export` just when it begins before the first scrape or ends after the last.
  Otherwise it's `no_requests` just when no host has dated or undated requests in it.
- Each host's stretches are as above, with the incident's edges deciding which scrapes are passed
  over. Their requests are dated or undated by the same rule as for a period. None is counted twice,
  and none that overlaps it is missed, however much later it was scraped.
- Its hosts are just those with such requests. Their requests and slow counts add up to its own.
- With a period's edges, it passes over just the scrapes that the period does.

An incident and each of its hosts are then judged by the code that's proved above for a period. That
each is judged on its own requests, and by the incident's own target, is only tested.

A run is also proved to save nothing until it has accepted the export, and to write files only
through the library call that saves a whole folder. Without `--replace`, it never lets that call
replace a folder that has anything in it.

It's checked on every run, and not proved, that the reader gives each host's scrapes in order, with
times from 1970 to 9999, counts that never fall as `le` rises, and no start that's after its scrape.

The rest is only tested:
- Reading the export, the list of incidents and the options, which includes adding up `--per-bucket`
  counts and seeing that one has fallen. Also writing the numbers into the files and the summary,
  the order of an incident's hosts, the `restarts` columns, and which of the two reasons an
  uncertain period or incident gets.
- That the estimates spread an old bucket's requests evenly.
- That the steps above, taken together, say what's true of the requests that were really served.
  Tests check the whole command against two simulated fleets whose every request is known. The one
  that incidents use too is scraped at any times, and has releases, lost rows, baselines with and
  without an age, processes that overlap, and restarts with and without `started`. It has none of
  the cases in which a verdict can be false.
- That the periods are the same as if the scrapes that are passed over weren't in the export, and
  the summary's count of scrapes that gained or lost a boundary.
- That an incident with a period's edges and target has that period's verdicts and bounds, and that
  incidents never change the three other files or each other's rows.
- That every named column is used, or is in the summary.
- That a valid export is accepted, and the limit on added rows.
- That the folder is whole or absent after a crash, and that your files aren't overwritten.
- That `--replace` tells an earlier result from your own files, saves what a new folder would get,
  and leaves the earlier result as it was if it exits with 1, 2 or 3. That's tried with a failing
  disk, with crashes and with two runs at once.
