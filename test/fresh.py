#!/usr/bin/env python3
"""Checks that --fresh gives the report that taking the old rows out would, by Python's calendar.

Usage: fresh.py [COUNT], with the program's path in PROGRAM.
"""
import collections
import csv
import datetime
import os
import pathlib
import random
import subprocess
import sys

COUNT = int(sys.argv[1]) if len(sys.argv) > 1 else 500_000
DAYS = 30


def backdate(rng, starts, rows):
    """Yields each row with its age. Two in five usage risks become 19 months old, and useless."""
    for subscriber, score, date, risk in rows:
        start = starts[subscriber]
        age = (start - datetime.date.fromisoformat(date)).days
        if score == "usage" and rng.random() < 0.4:
            age, risk = 580, f"{rng.gauss(0, 1):.6f}"
        elif age == 0:
            age = rng.randrange(DAYS + 2)
        yield score, age, f"{subscriber},{score},{start - datetime.timedelta(age)},{risk}\n"


def write_scores():
    """Returns each score's count of old rows. The demo gives everyone just one row in time."""
    with open("subscribers.csv") as subscribers:
        people = csv.DictReader(subscribers)
        starts = {one["subscriber"]: datetime.date.fromisoformat(one["start"]) for one in people}

    too_old = collections.Counter()
    with open("scores.csv") as scores, open("all", "w") as every, open("fresh", "w") as fresh:
        header = next(scores)
        every.write(header)
        fresh.write(header)
        for score, age, line in backdate(random.Random(1), starts, csv.reader(scores)):
            every.write(line)
            if age > DAYS:
                too_old[score] += 1
            else:
                fresh.write(line)
    return too_old


def report(scores, *options):
    command = [os.environ["PROGRAM"], "subscribers.csv", scores, "--calls", COUNT // 20, *options]
    return subprocess.check_output(list(map(str, command)), encoding="utf-8").splitlines()


def expect(found, expected):
    if found != expected:
        sys.exit("\n".join(["expected:", *expected, "but got:", *found]))


def overall_winner(lines):
    return [line for line in lines if "winner" in line.lower()][:1]


demo = pathlib.Path(__file__).parent.parent / "demo" / "make_data.py"
subprocess.check_call([sys.executable, demo, str(COUNT), "."])
counts = sorted(write_scores().items())
usual, found = report("all"), report("all", "--fresh", DAYS)

expect([line for line in found if "too old" not in line], report("fresh"))
expect(
    [line for line in found if "too old" in line],
    [f"  {score}: too old for {count:,} subscribers" for score, count in counts],
)
expect(overall_winner(usual), ["  Winner: billing"])
expect(overall_winner(found), ["  Winner: usage"])
expect(report("all", "--fresh", 2**63 - 1), usual)
