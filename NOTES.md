# Notes

## Open questions
- Should a second restart among blanks be looked for? Take a blank at 09:10 whose counts fall, a blank at 09:30 whose counts don't, and then a start of 09:20. That start shows that the host restarted again, but a step has shown one restart, so the blanks stay blank and the second is missed.
- Should the refusal for a bucket that shrinks behind lost rows have other advice when both scrapes give the same `started`? It says that removing the scrapes between them settles it, but the export is then refused for contradicting itself.

## Rules that must always hold
`started` is optional, so these hold for the restarts that the export shows.

1. Each period keeps exactly its number of requests.
2. No bucket goes negative, even across a restart.
3. The count below a boundary that both systems share stays exact. Where a scrape has lost that row, it's exact only if the scrape is passed over, as below. Other lost rows give bounds.
4. A period is called a breach only if every placement of its requests within the old buckets would make it one, and is called met only if none would.
5. The true percentile is never outside the bounds that I'm given.
6. The series counts every request but the baselines' exactly once, in the period in which it was first scraped, whatever the order of the export's rows.
7. A run never overwrites or removes my files, and never leaves half a result. Only `--replace` removes anything, and only an earlier result.
8. Whenever the hosts were scraped, `breach`, `met` and the bounds on percentiles and slow requests are true of the recorded requests that were really served in that period.
9. A period whose recorded requests really missed the target is a `breach` in the new buckets, or is in unprovable.csv.
10. With `--baseline-age`, rules 8 and 9 hold if no baseline's request is older than I said. The age never changes the series.
11. An incident's verdicts and bounds, and each of its hosts', are true of the recorded requests that were really served in it, as rules 8 and 10 say of periods. Its hosts' request counts and slow counts add up to its own.
12. An incident with a period's edges and target has that period's verdicts and bounds, unless it's `no_data`.
13. Incidents never change series.csv, periods.csv or unprovable.csv, or each other's rows.
14. A result saved with `--replace` is byte for byte what the same run would write into a new folder, and has the same summary.
15. A run that exits with 1, 2 or 3 leaves the earlier result as it was.
16. A blank `started` never hides a restart that the starts on either side of it show.
17. Every named column is used, or is in the summary.

## Other rules
- A host has restarted if a bucket has fewer requests than at the last scrape, or if `started` has changed to a time since then, or to one that's nearer to that scrape than to the start which it gave. Any other change of `started` is taken for a clock's wobble. Without `started`, it has also restarted if one boundary has gone and another has come, compared with its fullest scrape since the last restart. All of that scrape's counts are then new.
- Take two scrapes of a host that give `started`, with only blanks between them. If those two starts show a restart by that rule, and no step between them shows one, the result is as if each blank that was scraped later than the new start had given it. Other blanks stay blank. Blanks are filled in from the oldest on, and before the other rules here apply. With `--per-bucket`, a step that would be refused for a lost row shows no restart.
- If boundaries only come or only go, and nothing else shows a restart, the counters are taken to go on, and the summary counts such scrapes.
- Take two scrapes of a host with the same boundaries, where each scrape between them has only some of those boundaries, and no others. If the stretch between the two lies within one period, the scrapes between are passed over, and the files are as if they weren't there. That doesn't apply if a restart shows at any step, or by comparing the two directly. Restarts, refusals and the summary's count still come from every scrape.
- If a bucket has fewer requests at the later of two such scrapes, and no restart is found between them, even once blanks are filled in, the run exits with 1 and saves nothing. The edges of periods and incidents don't matter, and nor does a `started` that's the same. The message names the host and both times, and says that removing the scrapes between them settles it. Anything else that shows only in the direct comparison is neither counted as a restart nor refused.
- If a bucket has fewer requests than at the last scrape and `started` is the same, the export contradicts itself, and is refused.
- If a host's `started` returns to exactly an earlier value, having been more than 60 seconds later in between, the run exits with 1 and saves nothing. The message names the host and its first such scrape.
- With `--per-bucket`, any row whose count falls shows a restart. Boundaries that change with no sign of a restart are refused, since a dropped row takes its requests with it.
- The history begins at the last edge of a period that's no later than the export's first scrape. No earlier period gets a row, even if a stretch reaches back into it.
- Periods are counted from the start of 1970 in UTC, so weeks begin on Thursday. Each includes its end but not its start.
- Requests were served after their host's previous scrape that isn't passed over (or after `started`, for a restart or a new host, even if that's earlier), and no later than the scrape that counted them. If that stretch lies within one period, they're dated to it. Otherwise they're undated in every period that it overlaps, however slightly. To begin or end on an edge isn't to cross it.
- With `--baseline-age`, every baseline's requests, with or without `started`, were served after its scrape's time less that age. They're undated in just the periods of the history that this stretch overlaps, even if that's only one. The summary says so whenever requests were left out.
- If `started` is the very time of the scrape, its requests are dated to that scrape's period.
- A period in which no host was scraped has no rows unless it has undated requests. A host's baseline isn't a scrape for this purpose.
- A period with no requests, dated or undated, meets the target, and has no percentiles.
- An uncertain period's reason is `scrape_gap` if the requests that were first scraped in it would give a certain verdict by themselves, and otherwise `old_buckets_too_wide`.
- Estimates spread an old bucket's requests evenly over its range. Those in an old `+Inf` bucket stay in `+Inf`.
- The 99th percentile is the time of the slowest request among the fastest 99%, rounding that number of requests up. Exactly 99% within the limit meets a target of p99. A percentile may have six decimal places.
- A target whose percentile is 1 or less and has no `p` exits with 2, in `--target` or in the list of incidents. The message shows `p99=0.3`. `--percentiles` needs no `p`.
- Boundaries are rounded to the nanosecond, so 0.3 and 0.30000000000000004 are the same one.
- Unused columns may share a name. The summary has a line for the export's and then one for the list of incidents', just before `Incidents:`, or last without that. Names lose the spaces around them, keep their case, and come once each in byte order, from all the export's files together. Blank names are left out, and so is a line with no names. A line break or another control character in a name is shown as U+FFFD.
- A repeated row counts once. Rows that disagree, a bad cell, or cumulative counts that fall as `le` rises stop the run, and nothing is saved.
- Times are from 1970 to 9999, and are cut to the microsecond. A history has at most 2^63 - 1 requests, with its baselines.
- An incident is judged by these rules as if it were a period, with its own edges. Which scrapes are baselines or restarts, and where the history begins, still come from the export and `--period`.
- A host whose only requests in an incident are its baseline's has a row, even where that makes millions of rows and more than doubles the run's time.
- An incident's `restarts` include those of hosts that have no requests in it, and so no row. For `no_data`, `restarts` is blank like the other counts.
- An incident's name loses the spaces around it, as a host's does, and names are then compared byte for byte. A name is more than one line if it still has any of Unicode's line breaks. It's never altered to keep a spreadsheet from running it.
- The list of incidents needs its header even if it has no rows. It's read before the export, so if both are bad, the exit code is 2.
- A folder is an earlier result if it has just the three files, or just the five, and each is a plain file with exactly the header that one run would give it. `--replace` refuses any other folder that isn't empty with 3, even if all that's extra is a hidden file. It also refuses a folder that holds this run's list of incidents. Edits below a header aren't noticed, and are lost.
- The folder is looked at last, so a bad export or option gives 1 or 2 whatever is in it.
- If the disk fails partway through a replacement, and the earlier result isn't then seen to be in place, the exit code is 4.
