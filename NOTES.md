# Notes

README.md explains the terms that are used here.

## Rules that must always hold
These hold for the requests and restarts that the export shows. Rules 4 and 5 also need no baseline's request to be older than `--baseline-age` says.

1. Each period keeps exactly its number of requests. The series counts every request but the baselines' once, in the period in which it was first scraped, whatever the order of the export's rows and whatever `--baseline-age` is.
2. No bucket goes negative, even across a restart.
3. The count below a boundary that both systems share stays exact. Where a scrape has lost that row, it's exact only if the scrape is passed over. Other lost rows give bounds.
4. Whenever the hosts were scraped, the verdicts and the bounds on percentiles and slow requests are true of the requests that were really served in a period, in an incident, or by one host in an incident. It's a `breach` only if every placement of its requests within the old buckets would make it one, and `met` only if none would.
5. A period that really missed the target is a `breach` in the new buckets, or is in unprovable.csv.
6. The request counts and slow counts of an incident's hosts add up to its own.
7. An incident with a period's edges and target has that period's verdicts and bounds, unless it's `no_data`.
8. Incidents never change series.csv, periods.csv or unprovable.csv, or each other's rows.
9. A run never overwrites or removes the user's files, and never leaves half a result. Only `--replace` removes anything, and only an earlier result, which is still whole after a run that exits with 1, 2 or 3.
10. A result saved with `--replace` is byte for byte what the same run would write into a new folder, and has the same summary.
11. If the starts on either side of some blanks show a restart, a restart is found between those two starts.
12. Every named column is used, or is in the summary.

## Other rules

### Reading
- A repeated row counts once. Rows that disagree, a bad cell, or cumulative counts that fall as `le` rises make the export invalid.
- Times are kept to the microsecond, and finer digits are cut, apart from the rounding that README.md warns of.
- Boundaries are rounded to the nanosecond, so 0.3 and 0.30000000000000004 are the same one.
- A percentile may have six decimal places. The rule about a target's `p` holds in the list of incidents too, and the message shows `p99=0.3`. `--percentiles` needs no `p`.
- Names of hosts and incidents lose the spaces around them, and are then compared byte for byte. An incident's name is more than one line if it still has any of Unicode's line breaks.
- The list of incidents needs its header even if it has no rows.
- The options and the list of incidents are looked at first, then the export, and the folder last. The first that's bad decides the exit code.

### Restarts and lost rows
- A host has restarted if any of these is true. All of that scrape's counts are then new.
  - A bucket has fewer requests than at the last scrape. With `--per-bucket`, any row whose count falls shows that.
  - `started` has changed to a time since the last scrape, or to one that's nearer to that scrape than to the start which it gave. Any other change is taken for a clock's wobble.
  - The scrape has no `started`, and one boundary has gone and another has come, compared with the host's fullest scrape since its last restart.
- If boundaries change and nothing shows a restart, the counters are taken to go on, and the summary counts such scrapes. With `--per-bucket` the export is refused instead, since a lost row takes its requests with it.
- Blanks in `started` are filled in from the oldest on, and before the other rules apply. With `--per-bucket`, a step that would be refused for a lost row doesn't count as showing the restart.
- Damaged scrapes aren't passed over if a restart shows at any step, or by comparing the two on either side directly. Of what shows only in that comparison, a bucket that has shrunk is refused, whatever the incidents' edges, and anything else is neither refused nor counted as a restart. Restarts, refusals and the summary's count come from every scrape, even one that's passed over.
- A refusal for a scrape names the host and the time. For a `started` that has returned to an earlier value, that's the first such scrape.

### Periods and verdicts
- Periods are counted from the start of 1970 in UTC, so weeks begin on Thursday. Each includes its end but not its start.
- The history begins at the last edge of a period that's no later than the export's first scrape. No earlier period gets a row, even if a stretch reaches back into it.
- A new process's stretch begins at `started`, even if that's before the host's previous scrape. If it's the very time of the scrape, the requests are dated to that scrape's period.
- A stretch crosses an edge however slightly it goes over it, but not by beginning or ending on it.
- A baseline's requests are undated even if `--baseline-age` puts them all in one period. The summary mentions that option whenever it's given and requests were left out.
- The 99th percentile is the time of the slowest request among the fastest 99%, rounding that number of requests up. Exactly 99% within the limit meets a target of p99.
- A period with no requests, dated or undated, meets the target, and has no percentiles.
- An uncertain period's reason is `scrape_gap` if the requests that were first scraped in it would give a certain verdict by themselves, and otherwise `old_buckets_too_wide`.
- Estimates leave the requests of an old `+Inf` bucket in `+Inf`.

### Incidents
- Which scrapes are baselines or restarts, and where the history begins, come from the export and `--period`, and not from an incident's edges.
- An incident's `restarts` include those of hosts that have no requests in it, and so no row. For `no_data`, `restarts` is blank like the other counts.

### The summary and the folder
- The line for the export's ignored columns comes before the list of incidents' line. They're just before `Incidents:`, or last without that. Names lose the spaces around them, keep their case, and come once each in byte order, from all the export's files together. Blank names are left out, and so is a line with no names. A control character in a name, such as a line break, is shown as U+FFFD.
- Each file of an earlier result has to be a plain file, with exactly the header that one run would give it. Even a hidden file beside them makes `--replace` refuse the folder.
- If the disk fails during a replacement, the exit code is 3 only if the earlier result is then seen to be in place.
