# Did We Predict Who Leaves

A renewals team can phone only some of its subscribers, and may have several scores that each say
who is likeliest to cancel. `who-leaves` is a command that tells the team which score to trust.

You give it two CSV files. One says how long each subscriber stayed, and the other has the risks
that each score gave them. It looks at every pair of subscribers in which one is known to have left
sooner, and counts how often each score gave that one the higher risk. It names a winner only if
that score's lead is larger than its uncertainty, and it lists the costliest leavers whom each score
missed.

## Try it

You need `stet` and Python 3. Run these commands in this folder. They build the program, make up
5,000 subscribers with three scores, and judge the scores.

    stet build -o tmp/who-leaves
    python3 demo/make_data.py 5000 tmp
    tmp/who-leaves tmp/subscribers.csv tmp/scores.csv --top 3

This is part of what it prints:

    Overall: 5,000 subscribers, 1,327 left, 4,394,452 pairs
      score    success      95% interval      right      wrong     tied
      billing   66.26%  64.71% to 67.81%  2,908,020  1,478,531    7,901
      support   60.20%  58.58% to 61.82%  2,371,170  1,474,275  549,007
      usage     68.67%  67.18% to 70.16%  3,017,830  1,376,622        0
      usage against billing: +2.40 ± 1.95 points, clearly better
      usage against support: +8.46 ± 2.20 points, clearly better
      usage against a coin toss: +18.67 ± 1.82 points, clearly better
      Winner: usage

    Most expensive surprises for usage
      subscriber  segment     left after       value  right  wrong  tied  value missed
      s2485       enterprise      7 days  139,217.68  2,201  2,748     0     77,302.52

Here the score called usage got 68.67% of the pairs right, where tossing a coin would get 50%. Each
of its leads is larger than the ± beside it, so it wins. The whole report also has a table for each
segment, and the surprises for each score.

To judge your own scores, name your subscribers file and then your scores file. There are four
options:

- `--top N` lists up to N surprises for each score. N is 5 by default.
- `--fresh DAYS` uses only the risks that were at most DAYS days old on the starting day.
- `--calls N` shows whom each score's top N phone calls would have reached.
- `--within DAYS` says how soon someone has to leave to count as a leaver for `--calls`.

The command exits with 0 after any report, with 1 for a bad row or header, and with 2 for a wrong
option or a file that it can't read as UTF-8. It exits with 3 if output was lost, and with 141 if
its reader went away, as after `| head`.

## The two files

Both are CSV with a header. Columns may come in any order, and others are ignored.

| File | Column | Holds |
|-|-|-|
| subscribers | `subscriber` | A unique id |
| | `segment` | Any name |
| | `value` | The contract's value, such as `1200.50` |
| | `start` | The starting day, on which you'd have used the scores, such as `2026-01-31` |
| | `days` | How long they stayed after `start`, or have stayed so far |
| | `status` | `left` or `current` |
| scores | `subscriber` | An id from the first file |
| | `score` | The score's name. There may be any number of scores |
| | `date` | The day this risk was worked out |
| | `risk` | A number on any scale, where higher means likelier to leave |

A `value` can't be negative or have a fraction of a cent. One that ends in a point and exactly three
digits is refused too, since `1.200` may mean 1,200. Any other extra zeros are accepted, as in a
database's `1200.0000`. A `risk` may have any number of decimals.

The latest risk on or before a subscriber's starting day counts, and later ones are excluded. Anyone
who then lacks a score that's judged is left out for every score. The top of the report counts both.
Two different risks for one subscriber, score and date are refused, if that date would count.

Whenever anyone isn't judged, for any reason, the report's second line counts them, and those of
them whose status is `left`. Look there for a score whose rows were purged as accounts closed:

    Judged 14,820 of 20,000 subscribers
      Of the 5,180 not judged, 5,180 had left.

## Before you trust a report

**Give one row for each account.** The margins take subscribers to be independent. If there's a row
for each seat, and an account's seats leave together, the margins are too narrow, and equal scores
then often get a winner.

**Check that `start` is right.** If it's too late, such as the day of your export, risks from after
each cancellation count, and hindsight wins. So a `current` row is refused if its `start` plus
`days` is later than tomorrow, by the clock in UTC, whether or not it would be judged. A `left` row
may end in the future, since people give notice. **A wrong `start` goes unnoticed once those days
have passed.**

**Check that your files are whole.** A file that's cut inside its last number can still be accepted.
If a last risk of `0.92` is cut to `0.`, it's read as 0.

**Look out for lone quotes.** Two of them, such as ditto marks in a column of notes, make one cell
of all the rows between them. Those rows are then lost, so check that the top of the report has the
numbers of subscribers that you expect.

## Scores that few had

A score's *reach* is how many subscribers in the subscribers file have a risk from it on or before
their starting day. A score with less than half of the largest reach is set aside, as a small pilot
or a misspelled name would be. Its rows are still checked, but the other scores are judged as if it
weren't there, and the top of the report says so:

    pilot: not judged, since only 1,353 subscribers had it and 5,000 had another score

A score with half of the largest reach or more is judged, so it still narrows the study to those who
have it, which can change the winner.

To judge a pilot, give a subscribers file of just its subscribers, with the same scores file.

Ids have to match exactly, so `17.0` isn't `17`. Rows for unknown subscribers are ignored and
counted, and a score that has no other rows gets this line, with or without `--fresh`:

    usage: not judged, since all of its rows are for unknown subscribers

## Fresh risks only

By default, a risk that's years old counts just like last week's. With `--fresh DAYS`, a risk counts
only if it's dated on its subscriber's starting day, or at most DAYS calendar days before it. DAYS
is a whole number from 0 up. The latest fresh risk counts, and one from after the starting day is
still excluded, however near it is.

Someone with no fresh risk from a score lacks that score. They don't add to its reach, so it may be
set aside, and if it's judged they're left out for every score. The top of the report counts those
who'd have had it without `--fresh`, and "missing" includes them:

      usage: too old for 7,977 subscribers
      usage: missing for 7,977 subscribers, left out for every score

**The verdict then covers only those who had fresh risks** from every score that's judged, and so do
the surprises and the call lists. It says nothing of the rest, who may be quite unlike them.

Old rows are still checked, but two different risks for a date that's too old aren't refused.

## Reading the report

- **Success** is the share of pairs that were right, with a tie as half (Harrell's C). Tossing a
  coin gets 50%. A segment counts only the pairs inside it.
- **Uncertainty** comes from leaving out each subscriber in turn (the jackknife), with Student's t.
  It takes subscribers to be independent. With under a few hundred leavers it errs on the wide side,
  since a few who happen to agree prove little.
- **A winner** has to lead every other score, and a coin toss, by more than the ± beside that lead.
  These margins compare scores on the same subscribers, so a lead can be clear where two intervals
  overlap. They're widened for the number of rivals, and of segments.
- **A score that runs the other way,** such as a health score where higher is safer, isn't turned
  round. Under Overall, each score whose 95% interval ends below 50.00% gets a line just above the
  verdict: `usage is worse than a coin toss, so check that higher means likelier to leave`. An
  unknown interval gets none.
- **A surprise** is a leaver who left sooner than somebody, and for whom the score missed at least
  half of those pairs, again with a tie as half. So wrong is at least right. `--top N` lists the N
  costliest, by the value missed, which is their contract's value times the share that was missed.
  A score with no surprise has no section.

## What the calls would have reached

A team can phone only its riskiest few, and success over all pairs doesn't say what those calls
would reach. `--calls N` adds a section at the report's end, unless nobody is judged.
`--within DAYS` says how soon someone has to leave to count as a leaver there. It's 90 by default,
and needs `--calls`. On the demo's 50,000 subscribers, `--calls 2500` adds:

    Top 2,500 calls: 4,416 left within 90 days, worth 8,940,546.77
      score           left    stayed  not known  value reached
      billing       607.00  1,717.00     176.00   1,332,663.53
      support       395.62  1,913.48     190.90     183,788.61
      usage         692.00  1,644.00     164.00   1,585,404.45
      random calls  220.80  2,080.65     198.55     447,027.34
      usage against billing: +85.00 ± 70.31 leavers, clearly better
      usage against support: +296.38 ± 86.47 leavers, clearly better
      usage against random calls: +471.20 ± 93.64 leavers, clearly better
      Winner for calls: usage

**This shows who'd have been reached, and not who'd have been saved.** The files don't say whether a
call would have changed anyone's mind.

- **A score's list** has the N judged subscribers with its highest risks, across all segments, or
  all of them if there are fewer. Those tied at the cut share the remaining calls equally, so with
  two calls left for three, each has a share of 2/3. `random calls` gives everyone who's judged an
  equal share.
- **Left** means that they left after DAYS days or fewer. **Not known** means that they're current,
  with fewer than DAYS days so far, and they still take up their call. Everyone else **stayed**,
  even if they left later. Each column adds up shares, to the nearest 0.01 with halves up.
- **Value reached** adds up each leaver's share times their contract's value. The heading counts and
  values all the judged leavers.
- **The leader** reaches the most leavers, or is the first by name of those that are level. Value
  doesn't decide it. It wins only if its lead over each other score, and over random calls, is above
  the ± beside it. The overall winner may be another score.
- **The margin** is 1 + 2√D + U. D counts the leavers on just one of the two lists, where one with
  the shares a and b adds a + b − 2ab. U is how many more "not known" the list with fewer leavers
  has, since those may yet leave. It's 0 if that list has no more, or the two are level. A lead is
  rounded down to 0.01, and its margin up, before they're compared.

## Speed

Every leaver is checked against everyone who outlasted them. Each pair is one bit, which says
whether the leaver had the higher risk, so one AVX-512 instruction counts 512 pairs. Ties, and each
subscriber's part in the margins, come from the sorted risks. The files are read a piece at a time,
and both the reading and the counting run on all cores.

`python3 demo/make_book.py 500000 tmp` writes a book with 12 segments, and three scores on four
dates each. On four cores, a report on such a book takes:

| Subscribers | CSV | Pairs overall | Time | Without AVX-512 | Memory |
|-:|-:|-:|-:|-:|-:|
| 500,000 | 220 MB | 47 billion | 0.15 s | 0.33 s | 84 MB |
| 3,000,000 | 1.3 GB | 1.7 trillion | 1.9 s | 8.8 s | 470 MB |

`--calls` adds under 0.1 s for 500,000 subscribers, whatever N is, and so does `--fresh`.

Quoted cells take longer to read. A pipe is held in memory whole, and so is a large file that has
line breaks inside its cells. A file with a mistake is read again by a plain reader, a row at a
time, to name the mistake, which takes a few seconds for 200 MB.

## What's proved, and what's only tested

The compiler proves some rules for every possible input. The proofs start from the values that the
command has read, and end at the numbers that it works out. **Reading the files and printing the
report are only tested, so every rule below relies on tests for those two steps.** Nor do the proofs
rule out a crash, as on a book of over about 2 billion subscribers.

### These are proved

- **The counts are exact.** The right, wrong and tied counts, overall and in each segment, are what
  checking each pair would give.
- **A current subscriber never counts as having left,** whether in a pair, as a surprise or on a
  call list. In a file that's accepted, no stay that was read as current ends after tomorrow.
- **A risk from after the starting day never counts.** The latest of the rest does, unless it's too
  old for `--fresh`.
- **The scores are judged on the same subscribers,** who are those with a risk that counts from each
  score that's judged. A score is judged exactly when its reach is above 0, and is at least half of
  the largest.
- **The leader wins exactly when each of its leads is above its margin.** A winner has done better
  than every other score that's judged, and better than chance. This holds for calls too.
- **A surprise is a real miss.** It has one leaver's exact counts, with no more right than wrong.
- **Each call list has the riskiest of those who are judged.** It uses exactly N calls, or one each
  if fewer are judged. Its sums are exact, and its leads and margins follow the formula above.

### These are only tested

- **That a win is more than luck.** Tests check that the margins and intervals are wide enough, and
  that the right lead and margin reach each verdict.
- **Reading.** Tests check that the options, the clock and each cell are read correctly, that each
  risk goes to its own subscriber, score and date, and that just the bad rows are refused.
- **Printing.** Tests check the rounding, the lines at the top of the report, the warning about a
  coin toss, and that each segment is listed once.
- **The choice of surprises.** Tests check that the costliest are all listed, in order, with the
  right ids and amounts.
- **That nothing else sways the result.** Tests check that a score that's set aside changes no
  margin, surprise or winner, and that `--fresh` acts like taking the old rows out. They also check
  that the order of the rows doesn't change the calls, and that a report is the same on a later day.

## Working on it

    stet prove --thorough
    stet test --thorough --scripts

The first command proves the claims, and the second runs the tests and the scripts in test/.
NOTES.md has the rules that must always hold. Each module in src/ begins by saying what it's for,
and src/main.stet leads through these steps:

| Step | Starts in | Main claims | Tested with |
|-|-|-|-|
| Read the subscribers | src/roster.stet | `roster.load` | src/plain_subscribers.stet |
| Read the scores | src/risks.stet | `risks.load`, `Risks` | src/plain_scores.stet |
| Count the pairs | src/study.stet | `study.run` | src/plain.tests, test/large.py |
| Find the winners | src/pair_verdict.stet | `pair_verdict.decide`, `Verdict.winner` | src/plain.tests, test/margins.py |
| Compare the calls | src/calls.stet | `calls.compare` | src/calls.tests, test/calls.py |
| Print the report | src/report.stet | | src/command/ |

src/exact.stet and src/latest.stet define the claims' terms, and src/proofs/ has the lemmas. The
tests of the whole command are in src/main.tests and, by subject, in src/command/. They write their
files with the helpers in src/books.tests.

test/fresh.py compares `--fresh` with taking the old rows out, on 500,000 subscribers.
slow/million.sh checks the counts, the call lists and `--fresh` on a million. It isn't run with the
others, so run it by hand, with the built program's full path in PROGRAM.
