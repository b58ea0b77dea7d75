# Did We Predict Who Leaves

`who-leaves` tells a renewals team which cancellation risk score deserves its phone calls. It checks
every pair of subscribers in which one is known to have left sooner, and counts whether that one had
the higher risk. It reports each score's success overall and by segment, with its uncertainty, and
the most expensive surprises. With `--calls`, it also shows whom each score's top calls would have
reached. With `--fresh`, it judges the scores on recent risks only.

## Try it

    stet build -o tmp/who-leaves
    python3 demo/make_data.py 5000 tmp
    tmp/who-leaves tmp/subscribers.csv tmp/scores.csv --top 3

This is part of what it prints:

    Overall: 5,000 subscribers, 1,327 left, 4,394,452 pairs
      score    success      95% interval      right      wrong     tied
      billing   66.26%  64.71% to 67.81%  2,908,020  1,478,531    7,901
      support   60.20%  58.58% to 61.82%  2,371,170  1,474,275  549,007
      usage     68.67%  67.18% to 70.16%  3,017,830  1,376,622        0
      usage against billing: +2.40 ± 1.95 points, clearly better
      usage against support: +8.46 ± 2.20 points, clearly better
      usage against a coin toss: +18.67 ± 1.82 points, clearly better
      Winner: usage

    Most expensive surprises for usage
      subscriber  segment     left after       value  right  wrong  tied  value missed
      s2485       enterprise      7 days  139,217.68  2,201  2,748     0     77,302.52

It exits with 0 after any report, 1 for a bad row or header, 2 for a wrong option or a file that it
can't read as UTF-8, 3 if output was lost, and 141 if its reader went away, as after `| head`.

## The two files

Both are CSV with a header. Columns may come in any order, and others are ignored.

| File | Column | Holds |
|-|-|-|
| subscribers | `subscriber` | A unique id |
| | `segment` | Any name |
| | `value` | The contract's value, such as `1200.50` |
| | `start` | The starting day, on which you'd have used the scores, such as `2026-01-31` |
| | `days` | How long they stayed after `start`, or have stayed so far |
| | `status` | `left` or `current` |
| scores | `subscriber` | An id from the first file |
| | `score` | The score's name. There may be any number of scores |
| | `date` | The day this risk was worked out |
| | `risk` | A number on any scale, where higher means likelier to leave |

A `value` can't be negative or have a fraction of a cent. One that ends in a point and exactly three
digits is refused too, since `1.200` may mean 1,200. Any other extra zeros are accepted, as in a
database's `1200.0000`. A `risk` may have any number of decimals.

The latest risk on or before a subscriber's starting day counts, and later ones are excluded. Anyone
who then lacks a score that's judged is left out for every score. The top of the report counts both.

Whenever anyone isn't judged, for any reason, the report's second line counts them, and those of them
whose status is `left`. Look there for a score whose rows were purged as accounts closed:

    Judged 14,820 of 20,000 subscribers
      Of the 5,180 not judged, 5,180 had left.

**Check that `start` is right.** If it's too late, such as the day of your export, risks from after
each cancellation count, and hindsight wins. So a `current` row is refused if its `start` plus
`days` is later than tomorrow, by the clock in UTC, whether or not it would be judged. A `left` row
may end in the future, since people give notice. **A wrong `start` goes unnoticed once those days
have passed.**

## Scores that few had

A score's *reach* is how many subscribers in the subscribers file have a risk from it on or before
their starting day. A score with less than half of the largest reach is set aside, as a small pilot
or a misspelled name would be. Its rows are still checked, but the other scores are judged as if it
weren't there, and the top of the report says so:

    pilot: not judged, since only 1,353 subscribers had it and 5,000 had another score

A score with half of the largest reach or more is judged, so it still narrows the study to those who
have it, which can change the winner.

To judge a pilot, give a subscribers file of just its subscribers, with the same scores file.

Ids have to match exactly, so `17.0` isn't `17`. Rows for unknown subscribers are ignored and counted,
and a score that has no other rows gets this line, with or without `--fresh`:

    usage: not judged, since all of its rows are for unknown subscribers

## Fresh risks only

By default, a risk that's years old counts just like last week's. With `--fresh DAYS`, a risk counts
only if it's dated on its subscriber's starting day, or at most DAYS calendar days before it. DAYS
is a whole number from 0 up. The latest fresh risk counts, and one from after the starting day is
still excluded, however near it is.

Someone with no fresh risk from a score lacks that score. They don't add to its reach, so it may be
set aside, and if it's judged they're left out for every score. The top of the report counts those
who'd have had it without `--fresh`, and "missing" includes them:

      usage: too old for 7,977 subscribers
      usage: missing for 7,977 subscribers, left out for every score

**The verdict then covers only those who had fresh risks** from every score that's judged, and so do
the surprises and the call lists. It says nothing of the rest, who may be quite unlike them.

Old rows are still checked, but two different risks for one date are refused only if that date would
count.

## Reading the report

- **Success** is the share of pairs that were right, with a tie as half (Harrell's C). Tossing a
  coin gets 50%. A segment counts only the pairs inside it.
- **Uncertainty** comes from leaving out each subscriber in turn (the jackknife), with Student's t.
  It takes subscribers to be independent. With under a few hundred leavers it errs on the wide side,
  since a few who happen to agree prove little.
- **A winner** has to lead every other score, and a coin toss, by more than the ± beside that lead.
  These margins compare scores on the same subscribers, so a lead can be clear where two intervals
  overlap. They're widened for the number of rivals, and of segments.
- **A score that runs the other way,** such as a health score where higher is safer, isn't turned
  round. Under Overall, each score whose 95% interval ends below 50.00% gets a line just above the
  verdict: `usage is worse than a coin toss, so check that higher means likelier to leave`. An
  unknown interval gets none.
- **A surprise** is a leaver who left sooner than somebody, and for whom the score missed at least
  half of those pairs, again with a tie as half. So wrong is at least right. `--top N` lists the N
  costliest, by the value missed, which is their contract's value times the share that was missed.
  A score with no surprise has no section.

## What the calls would have reached

A team can phone only its riskiest few, and success over all pairs doesn't say what those calls
would reach. `--calls N` adds a section at the report's end, unless nobody is judged.
`--within DAYS` says how soon someone has to leave to count as a leaver there. It's 90 by default,
and needs `--calls`. On the demo's 50,000 subscribers, `--calls 2500` adds:

    Top 2,500 calls: 4,416 left within 90 days, worth 8,940,546.77
      score           left    stayed  not known  value reached
      billing       607.00  1,717.00     176.00   1,332,663.53
      support       395.62  1,913.48     190.90     183,788.61
      usage         692.00  1,644.00     164.00   1,585,404.45
      random calls  220.80  2,080.65     198.55     447,027.34
      usage against billing: +85.00 ± 70.31 leavers, clearly better
      usage against support: +296.38 ± 86.47 leavers, clearly better
      usage against random calls: +471.20 ± 93.64 leavers, clearly better
      Winner for calls: usage

**This shows who'd have been reached, and not who'd have been saved.** The files don't say whether a
call would have changed anyone's mind.

- **A score's list** has the N judged subscribers with its highest risks, across all segments, or
  all of them if there are fewer. Those tied at the cut share the remaining calls equally, so with
  two calls left for three, each has a share of 2/3. `random calls` gives everyone who's judged an
  equal share.
- **Left** means that they left after DAYS days or fewer. **Not known** means that they're current,
  with fewer than DAYS days so far, and they still take up their call. Everyone else **stayed**,
  even if they left later. Each column adds up shares, to the nearest 0.01 with halves up.
- **Value reached** adds up each leaver's share times their contract's value. The heading counts and
  values all the judged leavers.
- **The leader** reaches the most leavers, or is the first by name of those that are level. Value
  doesn't decide it. It wins only if its lead over each other score, and over random calls, is above
  the ± beside it. The overall winner may be another score.
- **The margin** is 1 + 2√D + U. D counts the leavers on just one of the two lists, where one with
  the shares a and b adds a + b − 2ab. U is how many more "not known" the list with fewer leavers
  has, since those may yet leave. It's 0 if that list has no more, or the two are level. A lead is
  rounded down to 0.01, and its margin up, before they're compared.

## Speed

Every leaver is checked against everyone who outlasted them. Each pair is one bit, which says
whether the leaver had the higher risk, so one AVX-512 instruction counts 512 pairs. Ties, and each
subscriber's part in the margins, come from the sorted risks. The files are read a piece at a time,
and both the reading and the counting run on all cores.

`python3 demo/make_book.py 500000 tmp` writes a book with 12 segments, and three scores on four dates
each. On four cores, a report on such a book takes:

| Subscribers | CSV | Pairs overall | Time | Without AVX-512 | Memory |
|-:|-:|-:|-:|-:|-:|
| 500,000 | 220 MB | 47 billion | 0.15 s | 0.33 s | 84 MB |
| 3,000,000 | 1.3 GB | 1.7 trillion | 1.9 s | 8.8 s | 470 MB |

`--calls` adds under 0.1 s for 500,000 subscribers, whatever N is, and so does `--fresh`.

Quoted cells take longer to read. A pipe is held in memory whole, and so is a large file that has
line breaks inside its cells. A file with a mistake is read again by a plain reader, a row at a time,
to name the mistake, which takes a few seconds for 200 MB.

## What's proved, and what isn't

The proofs are about the code that the command runs, from the values that it has read to the counts
that it works out. These steps on either side are only tested, so **every rule below relies on tests
for them**:

- **Reading the options and the files.** That means finding every row and cell, turning a cell into
  the right risk, value, segment or number of days, and matching each risk to its own date,
  subscriber and score. Refusing a bad row, or two risks for a date that counts, is only tested too.
- **Printing the report,** with each number and verdict in its own place.

Nor do the proofs rule out a crash, as on a book of over about 2 billion subscribers.

- **Exact counts.** It's proved that the right, wrong and tied counts, overall and in each segment,
  are what checking each pair would give. That covers the sorting and the vector code. A group goes
  without counts only if it has no pairs, and every judged subscriber's segment is listed. That it's
  listed just once is only tested.
- **Current subscribers.** It's proved that a row is read as left only if its own status says
  `left`, and that someone who was read as current is never counted as a leaver, paired as one or
  listed as a surprise. Each leaver is paired with exactly those who are known to have stayed
  longer.
- **Stays in the future.** It's proved that in a file that's accepted, no stay that was read as
  current ends after tomorrow. Reading the clock, naming the line and accepting every other stay are
  only tested. So is that a report is the same on a later day.
- **Surprises.** It's proved that each surprise has one leaver's exact counts for that score, with
  at least one pair, and no more right than wrong. Its id and its amounts of money are only tested.
  So is that the costliest are all listed, in order.
- **Late scores.** It's proved that a risk dated after its subscriber's starting day never counts,
  and that the latest of the rest does, unless it's too old. The number of excluded rows is only
  tested.
- **Fresh risks.** It's proved that with `--fresh`, a risk that's more than DAYS calendar days old
  never counts, and that the latest fresh one does. Each score's "too old" is exactly how many had
  it by their starting day and now lack it. That the rest of the report is the same as with the old
  rows taken out is only tested.
- **Which scores are judged.** It's proved that a score is judged exactly when its reach is above 0,
  and is at least half of the largest. Every score that was read is passed to the report, with its
  reach and the largest. The reason that it gives for not judging one is only tested. If there are no
  pairs, there's no table of scores, so one that everyone had may go unnamed.
- **The same pairs for every score.** It's proved that all the scores that are judged are judged on
  the same subscribers, who are exactly those with a risk that counts from each of them. So a score
  that's set aside changes no count of pairs. That it changes no margin, winner or surprise is only
  tested.
- **Those not judged.** It's proved that subscribers and leavers are counted exactly, both in all and
  among those who are judged. The report's second line gives the differences, which is only tested.
- **Winners.** It's proved, overall and in each segment, that no score did better than the leader,
  and that the leader wins exactly when each of its leads is above its margin. A winner has a higher
  success rate than every other score and a coin toss.
- **Margins.** That the margins and the 95% intervals are wide enough is only tested, and so is that
  the right lead and margin reach each verdict. So it isn't proved that a win is more than luck.
  What's proved is that a margin starts from each subscriber's exact counts for the two scores, and
  from the right number of rivals and segments.
- **Worse than a coin toss.** It's proved that an interval is worked out to end below 50.00% only if
  the score got more pairs wrong than right. That just those scores get the line is only tested.
- **Call lists.** It's proved that each list has the riskiest of those who are judged, with equal
  shares at the cut. It uses exactly N calls, or one each if fewer are judged, and each call is
  counted once as left, stayed or not known. A current subscriber never counts as left, nor as
  stayed before `--within` days have passed. The lists' sums and the heading's are exact, and a
  list's sums don't depend on the subscribers' order. Rounding the table is only tested. So is that
  the order of the files' rows changes nothing in the section.
- **The winner for calls.** It's proved that the leader is the first of those with the most leavers,
  that each lead and margin is the formula's, rounded as above, and that the leader wins exactly
  when each lead is above its margin. A winner has reached more leavers than every other score and
  random calls.

The main claims are on `study.run`, `risks.load`, `Risks`, `pair_verdict.decide` and `calls.compare`.
src/exact.stet and src/latest.stet define their terms, and src/proofs/ has the lemmas.

The tests compare these with plain versions, and the built program with Python:

| What | Plain version | Python |
|-|-|-|
| Reading the files | src/plain_subscribers.stet, src/plain_scores.stet | |
| Counts of pairs | src/plain.tests | test/large.py, on 300,000 subscribers |
| Margins | src/plain.tests | test/margins.py, on the first example above |
| Call lists | src/calls.tests | test/calls.py, on 50,000 subscribers |

Margins are also checked by recounting, and intervals by simulation. test/fresh.py compares
`--fresh` with taking the old rows out, on 500,000 subscribers. slow/million.sh checks the counts,
the call lists and `--fresh` on a million.
