#!/usr/bin/env python3
"""Checks the built program's section on calls, against fractions that share nothing with it.

Usage: calls.py [COUNT], with the program's path in PROGRAM.
"""
import collections
import csv
import decimal
import math
import os
import pathlib
import subprocess
import sys
from fractions import Fraction

COUNT = int(sys.argv[1]) if len(sys.argv) > 1 else 50_000
RANDOM = "random calls"
SCORES = ["billing", "support", "usage"]
FATES = ["left", "stayed", "not known"]
decimal.getcontext().prec = 100

README_EXAMPLE = """\
Top 2,500 calls: 4,416 left within 90 days, worth 8,940,546.77
  score           left    stayed  not known  value reached
  billing       607.00  1,717.00     176.00   1,332,663.53
  support       395.62  1,913.48     190.90     183,788.61
  usage         692.00  1,644.00     164.00   1,585,404.45
  random calls  220.80  2,080.65     198.55     447,027.34
  usage against billing: +85.00 ± 70.31 leavers, clearly better
  usage against support: +296.38 ± 86.47 leavers, clearly better
  usage against random calls: +471.20 ± 93.64 leavers, clearly better
  Winner for calls: usage
"""


def read_people():
    with open("subscribers.csv") as subscribers, open("scores.csv") as scores:
        people = {row["subscriber"]: row | {RANDOM: 0} for row in csv.DictReader(subscribers)}
        for row in csv.DictReader(scores):
            if row["date"] <= people[row["subscriber"]]["start"]:
                people[row["subscriber"]][row["score"]] = float(row["risk"])
    return list(people.values())


def fate_of(person, within):
    if person["status"] == "left" and int(person["days"]) <= within:
        return "left"
    if person["status"] == "current" and int(person["days"]) < within:
        return "not known"
    return "stayed"


def shares_of(risks, calls):
    """Hands out the calls from the highest risk down."""
    by_risk = {}
    for risk, tied in sorted(collections.Counter(risks).items(), reverse=True):
        by_risk[risk] = 1 if calls >= tied else Fraction(calls, tied) if calls else 0
        calls -= min(calls, tied)
    return [by_risk[risk] for risk in risks]


def hundredths(count):
    return f"{decimal.Decimal(count).scaleb(-2):,}"


def rounded(number):
    return hundredths(math.floor(100 * number + Fraction(1, 2)))


def as_decimal(number):
    return decimal.Decimal(number.numerator) / number.denominator


def lead_text(own, rival):
    """Each list has the shares of the subscribers who met each fate."""
    disputed = sum(a + b - 2 * a * b for a, b in zip(own["left"], rival["left"]))
    exact = sum(own["left"]) - sum(rival["left"])
    behind, ahead = (rival, own) if exact > 0 else (own, rival)
    pending = max(sum(behind["not known"]) - sum(ahead["not known"]), 0) if exact else 0
    gap = math.floor(100 * exact)
    margin = math.ceil(100 * (1 + 2 * as_decimal(disputed).sqrt() + as_decimal(pending)))
    words = "too close to call"
    if abs(gap) > margin:
        words = "clearly better" if gap > 0 else "clearly worse"
    sign = "+" if gap > 0 else ""
    return f"{sign}{hundredths(gap)} ± {hundredths(margin)} leavers, {words}"


def expected_section(people, calls, within):
    calls, fates = min(calls, len(people)), [fate_of(person, within) for person in people]
    values = [Fraction(one["value"]) for one, fate in zip(people, fates) if fate == "left"]
    lines = [
        f"Top {calls:,} call{'s' * (calls != 1)}: {len(values):,} left within {within} days,"
        f" worth {rounded(sum(values))}",
        "score left stayed not known value reached",
    ]

    lists = {}
    for name in SCORES + [RANDOM]:
        lists[name] = by_fate = {fate: [] for fate in FATES}
        for share, fate in zip(shares_of([person[name] for person in people], calls), fates):
            by_fate[fate].append(share)
        value = sum(share * value for share, value in zip(by_fate["left"], values))
        sums = [sum(by_fate[fate]) for fate in FATES] + [value]
        lines.append(" ".join([name] + [rounded(one) for one in sums]))

    leader = max(SCORES, key=lambda name: sum(lists[name]["left"]))
    leads = {name: lead_text(lists[leader], lists[name]) for name in lists if name != leader}
    lines += [f"{leader} against {name}: {lead}" for name, lead in leads.items()]
    has_won = all(lead.endswith("clearly better") for lead in leads.values())
    return lines + [f"Winner for calls: {leader}" if has_won else "No winner for calls."]


def section(*options):
    command = [os.environ["PROGRAM"], "subscribers.csv", "scores.csv", *map(str, options)]
    return subprocess.check_output(command, encoding="utf-8").split("\n\n")[-1]


demo = pathlib.Path(__file__).parent.parent / "demo" / "make_data.py"
subprocess.check_call([sys.executable, demo, str(COUNT), "."])
if COUNT == 50_000 and section("--calls", 2500) != README_EXAMPLE:
    sys.exit(f"expected README.md's example, but got:\n{section('--calls', 2500)}")

everyone = read_people()
plans = [(1, 90), (COUNT // 7, 0), (COUNT // 3, 365), (COUNT - 1, 30), (COUNT + 1, 700)]
for calls, within in plans:
    found = section("--calls", calls, "--within", within)
    expected = expected_section(everyone, calls, within)
    if [" ".join(line.split()) for line in found.splitlines()] != expected:
        sys.exit("expected:\n" + "\n".join(expected) + f"\nbut got:\n{found}")
