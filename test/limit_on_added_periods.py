#!/usr/bin/env python3
"""Leaves many hosts unscraped for the most periods that $PROGRAM allows, and then for one more."""
import os

import program

HOSTS = 300
MOST_ADDED = 1_000_000


def run(end):
    rows = "".join(f"{host},h{host},+Inf,0\n{end},h{host},+Inf,1\n" for host in range(HOSTS))
    options = "- --buckets 1 --target p99=1 --percentiles 99 --period 1s --out new"
    return program.run(options, "time,host,le,count\n" + rows)


refused = run(MOST_ADDED + 2)
assert refused.returncode == 1 and "--period" in refused.stderr, refused
assert not os.listdir()

carried = run(MOST_ADDED + 1)
assert carried.returncode == 0 and "into 1,000,001 periods" in carried.stdout, carried
for name, column in [("periods", 2), ("unprovable", 3)]:
    with open(f"new/{name}.csv") as rows:
        next(rows)
        counts = [int(row.split(",")[column]) for row in rows]
    assert counts == [min(second + 1, HOSTS) for second in range(MOST_ADDED + 1)], name
with open("new/series.csv") as series:
    assert len(series.readlines()) == 3
