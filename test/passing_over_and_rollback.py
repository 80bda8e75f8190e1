#!/usr/bin/env python3
"""Gives $PROGRAM one period of many scrapes, each with its own start time and all but two damaged.

The damaged scrapes are all passed over, and a return to any of those start times is refused.
"""
import os

import program

SCRAPES = 500_000
FIRST = 1000


def run(ending):
    rows = [f"{FIRST},a,1,0,1\n", f"{FIRST + SCRAPES},a,1,{SCRAPES},1.{SCRAPES:06}\n"]
    rows += [f"{FIRST + n},a,+Inf,{n},1.{n:06}\n" for n in range(SCRAPES + 1)]
    options = "- --buckets 1 --target p99=1 --period 1000h --out new"
    return program.run(options, "time,host,le,count,started\n" + "".join(rows) + ending, timeout=60)


refused = run("600000,a,+Inf,0,599999\n600060,a,+Inf,0,1.25\n")
assert refused.returncode == 1 and "host a at 1970-01-07T22:41:00Z" in refused.stderr, refused
assert not os.listdir()

carried = run("")
assert carried.returncode == 0, carried
with open("new/series.csv") as series:
    assert series.readlines()[1] == "1970-01-01T00:00:00Z,1" + f",{SCRAPES}" * 4 + "\n"
