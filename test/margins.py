#!/usr/bin/env python3
"""Checks every interval, lead and winner that the built program prints for README.md's example.

They're worked out here a pair at a time, with a Student's t that shares nothing with the program's.
"""
import collections
import csv
import math
import os
import pathlib
import subprocess
import sys

COIN = "a coin toss"
ERROR_RATE = 0.05
MAX_DEGREES = 1000
Person = collections.namedtuple("Person", "segment start days has_left risks")


def read_people():
    people = {}
    with open("subscribers.csv") as subscribers, open("scores.csv") as scores:
        for row in csv.DictReader(subscribers):
            days, has_left = int(row["days"]), row["status"] == "left"
            people[row["subscriber"]] = Person(row["segment"], row["start"], days, has_left, {})
        for row in sorted(csv.DictReader(scores), key=lambda row: row["date"]):
            person = people[row["subscriber"]]
            if row["date"] <= person.start:
                person.risks[row["score"]] = float(row["risk"])
    return list(people.values())


def critical_value(chance, degrees):
    """Integrates the density by Simpson's rule, and solves for t by Newton's method."""
    scale = math.exp(math.lgamma((degrees + 1) / 2) - math.lgamma(degrees / 2))

    def density(t):
        return scale / math.sqrt(degrees * math.pi) * (1 + t * t / degrees) ** (-(degrees + 1) / 2)

    t, weights = 1.0, [1] + [4, 2] * 499 + [4, 1]
    for _ in range(30):
        step = t / (len(weights) - 1)
        area = step / 3 * sum(weight * density(k * step) for k, weight in enumerate(weights))
        t += ((1 - chance) / 2 - area) / density(t)
    return t


def outlasted(other, leaver):
    return other.days > leaver.days or other.days == leaver.days and not other.has_left


def count_pairs(people, scores):
    """Returns each person's number of pairs, and by score, how many more are right than wrong."""
    pair_counts = [0] * len(people)
    nets = {score: [0] * len(people) for score in scores + [COIN]}
    risks = {score: [person.risks[score] for person in people] for score in scores}
    for i, leaver in enumerate(people):
        if not leaver.has_left:
            continue
        later = [j for j, other in enumerate(people) if outlasted(other, leaver)]
        pair_counts[i] += len(later)
        for j in later:
            pair_counts[j] += 1
        for score in scores:
            net, risk = nets[score], risks[score]
            for j in later:
                outcome = (risk[i] > risk[j]) - (risk[i] < risk[j])
                net[i] += outcome
                net[j] += outcome
    return pair_counts, nets


def margin(pair_counts, nets, comparisons):
    """Returns the margin of a gap in basis points, given each person's part in that gap."""
    pairs, net = sum(pair_counts) // 2, sum(nets) // 2
    gap, chance = net / (2 * pairs), ERROR_RATE / comparisons
    worth = pairs**2 // sum(count**2 for count in pair_counts)
    without = [(net - own) / (2 * (pairs - count)) for own, count in zip(nets, pair_counts)]
    spread = math.sqrt(sum((other - gap) ** 2 for other in without))
    usual = critical_value(chance, min(worth - 1, MAX_DEGREES)) * spread
    least = (1 - (chance / 2) ** (1 / worth)) * (1 + abs(gap))
    return math.ceil(10_000 * max(usual, least))


def expected_lines(title, people, group_count):
    scores = sorted(people[0].risks)
    pair_counts, nets = count_pairs(people, scores)
    pairs, leavers = sum(pair_counts) // 2, sum(person.has_left for person in people)
    yield f"{title}: {len(people):,} subscribers, {leavers:,} left, {pairs:,} pairs"
    yield "score success 95% interval"
    for score in scores:
        rate = (10_000 * (pairs + sum(nets[score]) // 2) + pairs) // (2 * pairs)
        width = margin(pair_counts, nets[score], comparisons=1)
        low, high = rate - width, rate + width
        yield f"{score} {rate / 100:.2f}% {low / 100:.2f}% to {high / 100:.2f}%"

    leader, has_won = max(scores, key=lambda score: sum(nets[score])), True
    rivals = [rival for rival in nets if rival != leader]
    for rival in rivals:
        ahead = [own - other for own, other in zip(nets[leader], nets[rival])]
        gap = 2_500 * sum(ahead) // pairs
        width = margin(pair_counts, ahead, comparisons=len(rivals) * group_count)
        meaning = "clearly better" if gap > width else "too close to call"
        has_won &= gap > width
        yield f"{leader} against {rival}: +{gap / 100:.2f} ± {width / 100:.2f} points, {meaning}"
    yield f"Winner: {leader}" if has_won else "No winner."


def without_counts(line):
    """Drops a table's padding and its counts, which large.py checks."""
    return " ".join(line.split()[:-3] if "%" in line else line.split())


project = pathlib.Path(__file__).resolve().parent.parent
subprocess.check_call([sys.executable, project / "demo" / "make_data.py", "5000", "."])
command = [os.environ["PROGRAM"], "subscribers.csv", "scores.csv", "--top", "0"]
report = subprocess.check_output(command, encoding="utf-8")
found = [without_counts(line) for line in report[report.index("Overall"):].splitlines() if line]

everyone = read_people()
segments = sorted({person.segment for person in everyone})
expected = list(expected_lines("Overall", everyone, group_count=1))
for name in segments:
    members = [person for person in everyone if person.segment == name]
    expected += expected_lines(f"Segment {name}", members, group_count=len(segments))

if found != expected:
    sys.exit("expected:\n" + "\n".join(expected) + f"\n\nbut got:\n{report}")
