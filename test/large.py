#!/usr/bin/env python3
"""Checks the built program's counts on full-size tiles, against a count that shares nothing with it.

Usage: large.py [COUNT], with the program's path in PROGRAM.
"""
import bisect
import collections
import os
import random
import subprocess
import sys

COUNT = int(sys.argv[1]) if len(sys.argv) > 1 else 300_007
SCORES = ["coarse", "fine", "perfect"]
SEGMENTS = ["large", "small"]
Person = collections.namedtuple("Person", "segment days status risks")


def expected_counts(people, score):
    """Goes back in time, with a sorted list of the risks of those who are known to be here."""
    by_stay = collections.defaultdict(list)
    for person in people:
        by_stay[person.days, person.status].append(person.risks[score])

    here, right, wrong, tied = [], 0, 0, 0
    for days in sorted({person.days for person in people}, reverse=True):
        here = sorted(here + by_stay[days, "current"])
        for risk in by_stay[days, "left"]:
            low, high = bisect.bisect_left(here, risk), bisect.bisect_right(here, risk)
            right, wrong, tied = right + low, wrong + len(here) - high, tied + high - low
        here += by_stay[days, "left"]
    return [right, wrong, tied]


def random_person(rng):
    days = rng.randrange(60)
    risks = {"coarse": rng.randrange(5), "fine": rng.gauss(-days, 40), "perfect": -days}
    return Person(SEGMENTS[rng.random() < 0.1], days, rng.choice(["left", "current"]), risks)


rng = random.Random(1)
people = [random_person(rng) for _ in range(COUNT)]
with open("people", "w") as roster, open("risks", "w") as risks:
    roster.write("subscriber,segment,value,start,days,status\n")
    risks.write("subscriber,score,date,risk\n")
    for number, person in enumerate(people):
        roster.write(f"{number},{person.segment},1,2026-01-01,{person.days},{person.status}\n")
        for score, risk in person.risks.items():
            risks.write(f"{number},{score},2026-01-01,{risk}\n")

report = subprocess.check_output([os.environ["PROGRAM"], "people", "risks"], text=True)
rows = [line.replace(",", "").split() for line in report.splitlines() if "% to " in line]
found = [[int(cell) for cell in row[-3:]] for row in rows]

groups = [people] + [[person for person in people if person.segment == name] for name in SEGMENTS]
expected = [expected_counts(group, score) for group in groups for score in SCORES]
if found != expected:
    sys.exit(f"expected the counts {expected}, but got:\n{report}")
