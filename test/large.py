#!/usr/bin/env python3
"""Pipes three years of scrapes through $PROGRAM, and checks every hour against what was served.

The optional argument is the number of hosts. Each one makes about 1.2 million rows.
"""
import csv
import itertools
import random
import sys

import program

HOSTS = int(sys.argv[1]) if len(sys.argv) > 1 else 2
START = 1_672_531_200
HOURS = 3 * 365 * 24
SCRAPES_PER_HOUR = 4
RELEASES = [
    "0.005 0.01 0.025 0.05 0.1 0.25 0.5 1 2.5 5 10 +Inf".split(),
    "0.01 0.03 0.1 0.2 0.3 0.6 1 3 6 +Inf".split(),
]

rng = random.Random(1)
served = {"1": [0] * HOURS, "+Inf": [0] * HOURS}
options = "- --buckets 0.02,0.05,0.1,0.2,0.4,0.8,1,2,4 --target p99=0.3 --out new"
process = program.start(options)
process.stdin.write("time,host,le,count\n")
for host in range(HOSTS):
    boundaries = RELEASES[0]
    counts = [0] * len(boundaries)
    for scrape in range(HOURS * SCRAPES_PER_HOUR + 1):
        if scrape % 500 == 100 + host:
            boundaries = rng.choice(RELEASES)
            counts = [0] * len(boundaries)
        if scrape > 0:
            added = list(itertools.accumulate(rng.getrandbits(8) for _ in boundaries))
            counts = [count + more for count, more in zip(counts, added)]
            for le, hours in served.items():
                hours[(scrape - 1) // SCRAPES_PER_HOUR] += added[boundaries.index(le)]
        prefix = f"{START + scrape * 3600 // SCRAPES_PER_HOUR},web-{host}"
        process.stdin.write("".join(f"{prefix},{le},{count}\n" for le, count in zip(boundaries, counts)))
ran = program.finish(process)
assert ran.returncode == 0, ran

carried = {le: [] for le in served}
with open("new/series.csv") as series:
    for row in csv.DictReader(series):
        assert int(row["in_bucket"]) >= 0, row
        if row["le"] in carried:
            assert row["count_at_least"] == row["count"] == row["count_at_most"], row
            carried[row["le"]].append(int(row["count"]))
assert carried == served
