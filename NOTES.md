# Notes

## Rules that must always hold
1. Each period keeps exactly its number of requests.
2. No bucket goes negative, even across a restart.
3. The count below a boundary that both systems share stays exact.
4. A period is called a breach only if every placement of its requests within the old buckets would make it one, and is called met only if none would.
5. The true percentile is never outside the bounds that I'm given.
6. No request is counted twice, whatever the order of the export's rows.
7. A run never overwrites my files, and never leaves half a result.
