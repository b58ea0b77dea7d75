"""Writes made-up subscribers.csv and scores.csv. Usage: make_data.py COUNT FOLDER"""
import datetime
import math
import pathlib
import random
import sys

TODAY = datetime.date(2027, 1, 1)
TYPICAL_VALUE = {"consumer": 120, "business": 2_400, "enterprise": 40_000}

# How much noise hides the true risk from each score. Support only knows businesses well.
NOISE = {
    "consumer": {"usage": 0.7, "billing": 1.1, "support": 2.5},
    "business": {"usage": 1.1, "billing": 1.2, "support": 0.5},
    "enterprise": {"usage": 1.0, "billing": 1.0, "support": 1.0},
}


def write(count, subscribers, scores):
    rng = random.Random(1)
    subscribers.write("subscriber,segment,value,start,days,status\n")
    scores.write("subscriber,score,date,risk\n")
    for number in range(count):
        [segment] = rng.choices(list(TYPICAL_VALUE), [70, 27, 3])
        value = TYPICAL_VALUE[segment] * rng.lognormvariate(0, 0.5)
        risk = rng.gauss(0, 1)
        watched = rng.randrange(30, 730)
        start = TODAY - datetime.timedelta(watched)
        lasts = int(rng.expovariate(math.exp(risk) / 1500))
        days, status = (lasts, "left") if lasts <= watched else (watched, "current")
        subscribers.write(f"s{number},{segment},{value:.2f},{start},{days},{status}\n")

        seen = {name: risk + rng.gauss(0, noise) for name, noise in NOISE[segment].items()}
        scores.write(f"s{number},usage,{start},{seen['usage']:.6f}\n")
        scores.write(f"s{number},billing,{start},{round(500 + 100 * seen['billing'])}\n")
        scores.write(f"s{number},support,{start},{round(seen['support'])}\n")

        # Billing also flags everyone who cancels, the day after they do.
        if status == "left":
            scores.write(f"s{number},billing,{start + datetime.timedelta(days + 1)},9999\n")


count, folder = int(sys.argv[1]), pathlib.Path(sys.argv[2])
folder.mkdir(parents=True, exist_ok=True)
with open(folder / "subscribers.csv", "w") as subscribers:
    with open(folder / "scores.csv", "w") as scores:
        write(count, subscribers, scores)
