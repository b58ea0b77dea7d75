# Did We Predict Who Leaves

`who-leaves` tells a renewals team which cancellation risk score deserves its phone calls. It checks
every pair of subscribers in which one is known to have left sooner, and counts whether that one had
the higher risk. It reports each score's success overall and by segment, with its uncertainty, and
the most expensive surprises.

## Try it

    stet build -o tmp/who-leaves
    python3 demo/make_data.py 5000 tmp
    tmp/who-leaves tmp/subscribers.csv tmp/scores.csv --top 3

This is part of what it prints:

    Overall: 5,000 subscribers, 1,327 left, 4,394,452 pairs
      score    success      95% interval      right      wrong     tied
      billing   66.26%  64.71% to 67.81%  2,908,020  1,478,531    7,901
      support   60.20%  58.58% to 61.82%  2,371,170  1,474,275  549,007
      usage     68.67%  67.18% to 70.16%  3,017,830  1,376,622        0
      usage against billing: +2.40 ± 1.95 points, clearly better
      usage against support: +8.46 ± 2.20 points, clearly better
      usage against a coin toss: +18.67 ± 1.82 points, clearly better
      Winner: usage

    Most expensive surprises for usage
      subscriber  segment     left after       value  right  wrong  tied  value missed
      s2485       enterprise      7 days  139,217.68  2,201  2,748     0     77,302.52

It exits with 0 after any report, 1 for a bad row or header, 2 for a wrong option or a file that it
can't read as UTF-8, and 3 if output was lost.

## The two files

Both are CSV with a header. Columns may come in any order, and others are ignored.

| File | Column | Holds |
|-|-|-|
| subscribers | `subscriber` | A unique id |
| | `segment` | Any name |
| | `value` | The contract's value, such as `1200.50` |
| | `start` | The starting day, on which you'd have used the scores, such as `2026-01-31` |
| | `days` | How long they stayed after `start`, or have stayed so far |
| | `status` | `left` or `current` |
| scores | `subscriber` | An id from the first file |
| | `score` | The score's name. There may be any number of scores |
| | `date` | The day this risk was worked out |
| | `risk` | A number on any scale, where higher means likelier to leave |

The latest risk on or before a subscriber's starting day counts, and later ones are excluded. Anyone
who then lacks a score is left out for every score. The top of the report counts both.

## Reading the report

- **Success** is the share of pairs that were right, with a tie as half (Harrell's C). Tossing a
  coin gets 50%. A segment counts only the pairs inside it.
- **Uncertainty** comes from leaving out each subscriber in turn (the jackknife), with Student's t.
  It takes subscribers to be independent. With under a few hundred leavers it errs on the wide side,
  since a few who happen to agree prove little.
- **A winner** has to lead every other score, and a coin toss, by more than the ± beside that lead.
  These margins compare scores on the same subscribers, so a lead can be clear where two intervals
  overlap. They're widened for the number of rivals, and of segments.
- **A surprise** is someone who left though the score ranked them as safe. The value missed is their
  contract's value times the share of their pairs that were wrong, again with a tie as half.

## Speed

Pairs are cut into tiles whose risks are ranked in 16 bits, so one AVX2 instruction compares 16
pairs, and the tiles run on all cores. With the demo's three scores and segments, on four cores:

| Subscribers | Pairs overall | Time | Memory |
|-:|-:|-:|-:|
| 100,000 | 1.8 billion | 0.4 s | 0.1 GB |
| 1,000,000 | 177 billion | 15 s | 1.1 GB |
| 2,000,000 | 708 billion | 51 s | 2 GB |

## What's proved, and what isn't

- **Exact counts** are only tested. Generated inputs are compared with a plain version that checks
  one pair at a time (src/plain.tests). The built program is compared with a count in Python, on
  70,000 subscribers (test/large.py) and on a million (slow/million.sh).
- **Current subscribers.** It's proved that a status is read as left only if it says `left`, that
  the leavers to be paired are exactly those who left, and that each is paired with exactly those
  known to have outlasted them. Counting those pairs, and listing surprises, is only tested.
- **Late scores.** It's proved that no risk that's kept from the scores file is dated after its
  subscriber's starting day, and that a late row changes none that's kept. That the latest earlier
  risk is the one that gets counted is only tested.
- **Winners.** It's proved that the leader wins exactly when each of its leads is above its margin,
  and that a winner has a higher success rate than every other score and a coin toss. The margins
  are only tested, against recounting and by simulation. So is printing the verdict.
- **The same pairs for every score.** Each comparison checks, as it runs, that every subscriber is
  in as many pairs for one score as for the other. Choosing the subscribers is only tested.
- **Refusing bad rows** is only tested.
