#!/usr/bin/env python3
"""Gives $PROGRAM a year of scrapes and a thousand incidents, and checks each host's counts and the time."""
import csv
import itertools
import os
import random

import program

START = 1_672_531_200
STEP = 900
SCRAPES = 365 * 24 * 4
HOSTS = ["web-0", "web-1", "web-2", "web-3"]
BOUNDARIES = "0.01 0.03 0.1 0.2 0.3 0.6 1 3 6 +Inf".split()

rng = random.Random(1)
served = {host: [] for host in HOSTS}
with open("export.csv", "w") as export:
    export.write("time,host,le,count\n")
    for host in HOSTS:
        counts = [0] * len(BOUNDARIES)
        for scrape in range(SCRAPES + 1):
            added = list(itertools.accumulate(1 + rng.getrandbits(8) for _ in BOUNDARIES))
            counts = [count + more for count, more in zip(counts, added)]
            served[host].append((added[-1], added[-1] - added[BOUNDARIES.index("0.3")]))
            prefix = f"{START + scrape * STEP},{host}"
            export.write("".join(f"{prefix},{le},{count}\n" for le, count in zip(BOUNDARIES, counts)))

expected = []
with open("incidents.csv", "w") as incidents:
    incidents.write("name,start,end\n")
    for name in range(1000):
        start = rng.randrange(SCRAPES * STEP - 7200)
        end = start + rng.randint(3600, 7200)
        incidents.write(f"{name},{START + start},{START + end}\n")
        inside = slice(-(-start // STEP) + 1, end // STEP + 1)
        touching = slice(start // STEP + 1, -(-end // STEP) + 1)
        rows = []
        for host in HOSTS:
            dated, at_least = map(sum, zip(*served[host][inside]))
            either, at_most = map(sum, zip(*served[host][touching]))
            rows.append([name, host, dated, either - dated, 0, at_least, at_most])
        rows.sort(key=lambda row: -row[5])
        expected += [[str(cell) for cell in row] for row in rows]

options = "export.csv --buckets 0.1,0.5,1 --target p99=0.3"
plain, judged = program.best_cpu_seconds(5, plain=options, new=f"{options} --incidents incidents.csv")
assert judged <= 2 * plain, (plain, judged)

with open("new/incident_hosts.csv") as hosts:
    assert [row[:7] for row in csv.reader(hosts)][1:] == expected
for name in os.listdir("plain"):
    with open(f"plain/{name}") as without, open(f"new/{name}") as beside:
        assert without.read() == beside.read(), name
