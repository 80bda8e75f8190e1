# Reviews

## 2027-01-08, of 0208b99

I found two small bugs, both in reading input, and none in `--replace`. The first two gaps below can
hurt a user more than either bug. Runs used `--buckets 0.3,1 --target p99=0.3` unless they say
otherwise, and a time such as 09:00 stands for 2025-03-04T09:00:00Z.

### What I tried
- 8,000 random exports, against a separate model written from NOTES.md's rules. They had restarts,
  overlaps, blank `started`, lost rows, `--per-bucket`, baseline ages, incidents, and shuffled and
  repeated rows. In 7,754, all five files agreed, though I didn't compare the series' estimates. The
  other 246 runs were refused, each for a lost per-bucket row.
- Odd text: a BOM, CRLF, UTF-16, quotes in names, files cut short, the same export twice, and the
  limits of times, counts, boundaries, periods and percentiles.
- `--replace` through links, on a result inside a result, with its own files as input, with a write
  that fails, with 56 runs killed partway, and with three runs at once, 25 times. The folder always
  had one whole result. No earlier version wrote a header that it would refuse.
- Size: 50,000 hosts took 0.4 s, and 999,000 added periods 5 s and 0.9 GB. The slowest was a year of
  daily scrapes with 1,000 boundaries, in hourly periods, at 36 s.
- Not tried: a disk that can't swap folders, a real exit code 4, or any user but root.

### Bugs
**1. Two columns that should be ignored stop the run if they have the same name.**

    time,host,le,count,note,note
    0,a,+Inf,0,x,y
    60,a,+Inf,5,x,y

It should carry 5 requests. NOTES.md says that other columns are ignored, and README.md refuses only
two that match one of its five. It exits with 1: `line 1: two columns have the same name`. A list of
incidents headed `name,start,end,link,link` exits with 2 in the same way.

**2. A Unix time in nanoseconds can be rounded up, where it should be cut to the microsecond.**

    time,host,le,count
    1741078800,a,0.3,0
    1741078800,a,+Inf,0
    1741082400.000000999,a,0.3,900
    1741082400.000000999,a,+Inf,1000

By NOTES.md the second scrape is at 10:00 exactly, so there's one period, and it's a `breach`. That's
the answer if the time is written 2025-03-04T10:00:00.000000999Z. The program gives two periods, both
`uncertain`, and puts the 1,000 requests in the later one. It only matters within a microsecond of an
edge, so it will be rare.

### Gaps for the owner to decide
I tried each of these, and each exits with 0 unless it says otherwise. A pair such as 50/100 is the
count at 0.3 and the count at +Inf.

1. **One blank `started` hides a restart that the export shows, and a breach is called `met`.** Take
   50/100 at 09:00 (started 08:00), 950/1000 at 09:30 (blank) and 1950/2000 at 10:00 (started 09:10).
   It gives 1,900 requests, no restart and `met`, with no warning. With the blank filled in, or that
   scrape removed, it gives 2,000 requests and `breach`. NOTES.md compares `started` only with the
   scrape just before, so this follows its rule. Should it be compared with the last one given?
2. **An export that's cut off inside its last number passes for a restart.** Take 9000/9500 and then
   10000/10500, with each +Inf row first and no `started`. That's 1,000 requests and `met`. If the
   last 10000 is cut to 1000, it's 10,500 requests and `breach`. The only hint is one restart in the
   summary. Should a file whose last line has no ending get a warning?
3. **`--replace` loses edits below a header.** A note that I added to unprovable.csv was gone. As
   root, making the folder read-only didn't stop it. Files of mode 600 come back as 644, though a
   folder of mode 700 stays so. NOTES.md already asks about the edits.
4. **If the summary can't be written, the exit code is 101,** as with `> /dev/full`. The earlier
   result has been replaced by then. README.md doesn't give that code, and a script may take it to
   mean that nothing changed.
5. **The cases in README.md's "When a verdict can be false" are real,** and none gets a warning:
   - With no `started`, 50/100, a restart and then 1950/2000 is `met`, though it was a breach.
   - With no `started`, 9000/10000, 9101/10100 and 9201/10200 give 10,200 requests and `breach`, for
     200 requests. Two first scrapes that lack different rows gave 1,010 requests for 10.
   - A rollback whose `started` comes back 10 ms off gave 1,010 requests and `breach`, for 20 fast ones.
   - An incident is `met` though its only host has no record from 09:05 until its restart at 09:55.
   - With `--baseline-age 5m`, a late host's 500 slow requests leave the hour before `met`. Here the
     summary does say that the age was applied.
6. **A lost row can give `uncertain` where the export shows a breach.** Take 0/0 at 09:00, only +Inf
   at 09:30, and 900/1000 at 10:00 with a new boundary at 1. The count at 0.3 is given as 0 to 1,000,
   though both ends have it. That's safe, and it's the rule for passing over scrapes.

## 2027-01-08, second review, of 539d62f

I found two more bugs: one kind of export takes minutes, and `--out .` is refused. I found no answer
that breaks NOTES.md's rules, but the first four gaps below can mislead with no warning. The
code hasn't changed since the review above, and I didn't try its bugs and gaps again. The options,
times and pairs are written as they are there.

### What I tried
- The series' estimates, which that review left out. In 3,000 random exports, all 40,557 rows were
  within rounding of an even spread worked out in exact fractions. The bounds, and the summary's total
  and tallies, agreed too. The exports were split over up to three files, with up to 10^16 requests
  added to a bucket at a scrape.
- About 100 spellings of times, counts, boundaries, periods and targets, with offsets and leap seconds.
- CSV as other tools write it: lone CRs, Latin-1, unnamed columns, short and long rows, stray quotes,
  line breaks in names, and two exports joined with `cat`. Each was read or refused with its line.
- Plausible slips: a misnamed column, an extra label, the wrong option, and numbers that were rounded.
- `--out` spelled in many ways, from inside the folder, and with other modes and groups. Also the
  export and the list of incidents through pipes.
- Size: hosts whose boundaries differ (bug 1), and a year with 43,790 restarts. With 1,000 incidents
  of a month each that took 5.5 s, and with 100 percentiles 0.7 s.
- Still not tried: a disk that can't swap folders, a real exit code 4, or any user but root.

### Bugs
**1. Sparse histograms from hosts that are replaced daily take over six minutes and 5 GB.** A sparse
histogram lists only the buckets that have had a request. This prints three years of five such hosts,
scraped hourly with no `started`, in 20 million rows with 467 boundaries in all:

    import collections, math, random
    random.seed(1)
    print("time,host,le,count")
    for host in range(5 * 1095):  # five hosts, each replaced daily
        seen = collections.Counter()
        for hour in range(24):
            seen.update(math.ceil(random.gauss(-151, 50)) for _ in range(30))
            row, total = f"{1735689600 + host // 5 * 86400 + hour * 3600 + host % 5},h{host}", 0
            for step in sorted(seen):
                total += seen[step]
                print(f"{row},{1.02 ** step:.6g},{total}")
            print(f"{row},+Inf,{total}")

It should take well under a minute. README.md gives 8 seconds and 1.1 GB for 35 million rows, and
about ten times as long for each row with 1,000 boundaries. With `--baseline-age 5m`, this export
takes 12 s and 0.8 GB. Without it, it took 373 s and 5.1 GB, for the same 26,280 periods and no
incidents. One year of a like export took 82 s, but 4 s with 109 boundaries. A year of two hosts that
always list all of 464 boundaries took 8 s.

**2. `--out .` is refused in an empty folder.**

    mkdir new && cd new && ../tmp/main ../example/export.csv --buckets 0.3,1 --target p99=0.3 --out .

It should save the result, since README.md says that `--out` names a new or empty folder. It exits
with 3: `can't make the new folder ".": the path or the operation is invalid`. The same folder is
accepted as `../new` or `"$PWD"`, but the terminal is then left in a removed folder, where `ls` shows
nothing. From inside an earlier result, `--replace` exits with 3 by all three names. Nothing is lost.

### Gaps for the owner to decide
I tried each of these, and each exits with 0 unless it says otherwise.

1. **Nothing says which columns were ignored, though they can change the verdict.** Should the summary
   name them, or at least say that there was no `started`?
   - With `started` headed `start_time`, 50/100, a restart and then 1950/2000 is `met`. It was a breach.
   - With an incident's `target` headed `slo`, 995/1000 is `met`, though it misses that cell's p99.9=0.3.
   - One host has two sets of counters, told apart by a `route` column and scraped 7 s apart. One is
     near 9000/10000 and one near 10/10. Ten fast requests became 50,030, six restarts and `breach`.
2. **A period that the export barely covers gets a certain verdict.** An export that has only 0/0 at
   09:00 and 10/10 at 09:01 calls that hour `met`. An incident with the same edges is `no_data`. So is
   one whose only host restarts and shows 0/0 at 10:00, though that hour too is `met`. Both follow
   NOTES.md, but an export will seldom begin or end on an edge. Should such periods be marked?
3. **Two easy slips in the options are accepted.** `--target 0.99=0.3`, which is how Prometheus writes
   a quantile, means p0.99, so 900/1000 is `met`. The summary does print `p0.99`. And `--per-bucket` on
   cumulative counts turns 1000/1000 into 2,000 requests and `breach`.
4. **A running total is counted again in two ways that README.md doesn't list.** Both follow NOTES.md.
   - With no `started`, an export writes one boundary as 1.048576 and then as 1.04858. That passes for
     a release, so 100 fast requests became 10,100 and `breach`.
   - A process is first scraped a second after it starts, at 0/100, and its `started` then wobbles a
     second later, at 10000/10100. That's `met`, but it gave a restart, 10,200 requests and `breach`.
5. **A folder that's shared with a group doesn't stay so.** An empty one of mode 2770 came back as 750,
   in my own group. An earlier result that I'd given to another group, with mode 750 or 2770, can't be
   replaced: it exits with 3 and says only `access is denied`. It works if the group comes from the
   folder above, with a umask of 002.
6. **A no-break space is trimmed from a column's name, but not from a host's or an incident's.** A host
   that had one after its name at a single scrape became two hosts.
