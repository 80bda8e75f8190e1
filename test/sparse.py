#!/usr/bin/env python3
"""Gives $PROGRAM a year of sparse histograms from hosts that are replaced daily, and checks the time.

With no limit on their age, every later host's baseline is undated in each period, which then has
thousands of different buckets.
"""
import collections
import hashlib
import math
import random

import program

# The files as they were written when every boundary was tried in turn for each percentile.
EXPECTED = {
    "periods.csv": "0e4a345963eaf9c7b2b53cc356320c1d7debc9055928f8a11f7d77e81ff2d1c5",
    "series.csv": "946ac684f983bd5ed07ba029b2328208a4a20c5cd2c9da0aed722fbcdbd2b276",
    "unprovable.csv": "807393c1e2a6fa92b2d0eefd72f6224c916458e5cb44ab2cc2017c551f257fb3",
}

rng = random.Random(1)
with open("export.csv", "w") as export:
    export.write("time,host,le,count\n")
    for host in range(5 * 365):
        seen = collections.Counter()
        for hour in range(24):
            seen.update(math.ceil(rng.gauss(-151, 50)) for _ in range(30))
            row, total = f"{1735689600 + host // 5 * 86400 + hour * 3600 + host % 5},h{host}", 0
            for step in sorted(seen):
                total += seen[step]
                export.write(f"{row},{1.02 ** step:.6g},{total}\n")
            export.write(f"{row},+Inf,{total}\n")

options = "export.csv --buckets 0.3,1 --target p99=0.3"
aged, unlimited = program.best_cpu_seconds(2, aged=f"{options} --baseline-age 5m", new=options)
for name, digest in EXPECTED.items():
    with open(f"new/{name}", "rb") as saved:
        assert hashlib.sha256(saved.read()).hexdigest() == digest, name

assert unlimited <= 4 * aged, (aged, unlimited)
