"""Writes a large book to time the program on. Usage: make_book.py COUNT FOLDER

About 30% have left, and the largest of 12 segments holds half. Everyone has three scores on four
monthly dates, the last of them too late. The score rows are in date order, and shuffled within it.
"""
import collections
import datetime
import math
import pathlib
import random
import sys

TODAY = datetime.date(2027, 1, 1)
SEGMENTS = {
    "consumer": 500, "family": 200, "student": 110, "small business": 70, "senior": 45,
    "mid-market": 30, "education": 20, "nonprofit": 12, "enterprise": 7, "government": 3,
    "reseller": 2, "strategic": 1,
}


def write(count, subscribers, scores):
    rng = random.Random(1)
    rows_by_date = collections.defaultdict(list)
    subscribers.write("subscriber,segment,value,start,days,status\n")
    for number, segment in enumerate(rng.choices(list(SEGMENTS), SEGMENTS.values(), k=count)):
        name, risk, watched = f"s{number:07}", rng.gauss(0, 1), rng.randrange(1, 731)
        start = TODAY - datetime.timedelta(watched)
        lasts = int(rng.expovariate(math.exp(risk) / 1200))
        days, status = (lasts, "left") if lasts <= watched else (watched, "current")
        value = rng.lognormvariate(6, 1)
        subscribers.write(f"{name},{segment},{value:.2f},{start},{days},{status}\n")

        latest = start - datetime.timedelta(rng.randrange(30))
        for month in range(-2, 2):
            date = str(latest + datetime.timedelta(30 * month))
            usage = 1 / (1 + math.exp(1 - risk - rng.gauss(0, 0.7)))
            billing = round(500 + 100 * (risk + rng.gauss(0, 1.1)))
            support = min(max(round(3 + 0.7 * (risk + rng.gauss(0, 1.5))), 1), 5)
            rows_by_date[date] += [
                f"{name},usage,{date},{usage:.6f}\n",
                f"{name},billing,{date},{billing}\n",
                f"{name},support,{date},{support}\n",
            ]

    scores.write("subscriber,score,date,risk\n")
    for _, rows in sorted(rows_by_date.items()):
        rng.shuffle(rows)
        scores.writelines(rows)


count, folder = int(sys.argv[1]), pathlib.Path(sys.argv[2])
folder.mkdir(parents=True, exist_ok=True)
with open(folder / "subscribers.csv", "w") as subscribers:
    with open(folder / "scores.csv", "w") as scores:
        write(count, subscribers, scores)
