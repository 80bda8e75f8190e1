# Reviews

## 2027-01-08, of 0208b99

I found two small bugs, both in reading input, and none in `--replace`. The first two gaps below can
hurt a user more than either bug. Runs used `--buckets 0.3,1 --target p99=0.3` unless they say
otherwise, and a time such as 09:00 stands for 2025-03-04T09:00:00Z.

### What I tried
- 8,000 random exports, against a separate model written from NOTES.md's rules. They had restarts,
  overlaps, blank `started`, lost rows, `--per-bucket`, baseline ages, incidents, and shuffled and
  repeated rows. In 7,754, all five files agreed, though I didn't compare the series' estimates. The
  other 246 runs were refused, each for a lost per-bucket row.
- Odd text: a BOM, CRLF, UTF-16, quotes in names, files cut short, the same export twice, and the
  limits of times, counts, boundaries, periods and percentiles.
- `--replace` through links, on a result inside a result, with its own files as input, with a write
  that fails, with 56 runs killed partway, and with three runs at once, 25 times. The folder always
  had one whole result. No earlier version wrote a header that it would refuse.
- Size: 50,000 hosts took 0.4 s, and 999,000 added periods 5 s and 0.9 GB. The slowest was a year of
  daily scrapes with 1,000 boundaries, in hourly periods, at 36 s.
- Not tried: a disk that can't swap folders, a real exit code 4, or any user but root.

### Bugs
**1. Two columns that should be ignored stop the run if they have the same name.**

    time,host,le,count,note,note
    0,a,+Inf,0,x,y
    60,a,+Inf,5,x,y

It should carry 5 requests. NOTES.md says that other columns are ignored, and README.md refuses only
two that match one of its five. It exits with 1: `line 1: two columns have the same name`. A list of
incidents headed `name,start,end,link,link` exits with 2 in the same way.

**2. A Unix time in nanoseconds can be rounded up, where it should be cut to the microsecond.**

    time,host,le,count
    1741078800,a,0.3,0
    1741078800,a,+Inf,0
    1741082400.000000999,a,0.3,900
    1741082400.000000999,a,+Inf,1000

By NOTES.md the second scrape is at 10:00 exactly, so there's one period, and it's a `breach`. That's
the answer if the time is written 2025-03-04T10:00:00.000000999Z. The program gives two periods, both
`uncertain`, and puts the 1,000 requests in the later one. It only matters within a microsecond of an
edge, so it will be rare.

### Gaps for the owner to decide
I tried each of these, and each exits with 0 unless it says otherwise. A pair such as 50/100 is the
count at 0.3 and the count at +Inf.

1. **One blank `started` hides a restart that the export shows, and a breach is called `met`.** Take
   50/100 at 09:00 (started 08:00), 950/1000 at 09:30 (blank) and 1950/2000 at 10:00 (started 09:10).
   It gives 1,900 requests, no restart and `met`, with no warning. With the blank filled in, or that
   scrape removed, it gives 2,000 requests and `breach`. NOTES.md compares `started` only with the
   scrape just before, so this follows its rule. Should it be compared with the last one given?
2. **An export that's cut off inside its last number passes for a restart.** Take 9000/9500 and then
   10000/10500, with each +Inf row first and no `started`. That's 1,000 requests and `met`. If the
   last 10000 is cut to 1000, it's 10,500 requests and `breach`. The only hint is one restart in the
   summary. Should a file whose last line has no ending get a warning?
3. **`--replace` loses edits below a header.** A note that I added to unprovable.csv was gone. As
   root, making the folder read-only didn't stop it. Files of mode 600 come back as 644, though a
   folder of mode 700 stays so. NOTES.md already asks about the edits.
4. **If the summary can't be written, the exit code is 101,** as with `> /dev/full`. The earlier
   result has been replaced by then. README.md doesn't give that code, and a script may take it to
   mean that nothing changed.
5. **The cases in README.md's "When a verdict can be false" are real,** and none gets a warning:
   - With no `started`, 50/100, a restart and then 1950/2000 is `met`, though it was a breach.
   - With no `started`, 9000/10000, 9101/10100 and 9201/10200 give 10,200 requests and `breach`, for
     200 requests. Two first scrapes that lack different rows gave 1,010 requests for 10.
   - A rollback whose `started` comes back 10 ms off gave 1,010 requests and `breach`, for 20 fast ones.
   - An incident is `met` though its only host has no record from 09:05 until its restart at 09:55.
   - With `--baseline-age 5m`, a late host's 500 slow requests leave the hour before `met`. Here the
     summary does say that the age was applied.
6. **A lost row can give `uncertain` where the export shows a breach.** Take 0/0 at 09:00, only +Inf
   at 09:30, and 900/1000 at 10:00 with a new boundary at 1. The count at 0.3 is given as 0 to 1,000,
   though both ends have it. That's safe, and it's the rule for passing over scrapes.
