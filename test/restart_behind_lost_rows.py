#!/usr/bin/env python3
"""Gives $PROGRAM a restart that only shows across many scrapes, which have no start and lack a row.

It's refused, unless the starts on either side say when it was.
"""
import os

import program

SCRAPES = 500_000
FIRST = 1000
LAST = FIRST + SCRAPES
RESTART = FIRST + SCRAPES // 2


def run(old_start, new_start):
    rows = [f"{FIRST},a,1,50,{old_start}\n", f"{FIRST},a,+Inf,{FIRST},{old_start}\n"]
    rows += [f"{second},a,+Inf,{second},\n" for second in range(FIRST + 1, LAST)]
    rows += [f"{LAST},a,1,10,{new_start}\n", f"{LAST},a,+Inf,{LAST},{new_start}\n"]
    options = "- --buckets 1 --target p99=1 --out new"
    return program.run(options, "time,host,le,count,started\n" + "".join(rows), timeout=60)


refused = run("", "")
assert refused.returncode == 1 and "than at 1970-01-01T00:16:40Z" in refused.stderr, refused
assert not os.listdir()

carried = run(0, RESTART)
assert f"Carried {RESTART + LAST:,} requests" in carried.stdout, carried
assert "across 1 restart." in carried.stdout, carried
