# Notes

## Rules that must always hold
1. The right, wrong and tied counts are exactly what checking each pair, one by one, would give.
2. A current subscriber is never treated as having left. On a call list, they don't count as having
   stayed either, until `--within` days have passed.
3. A risk dated after the starting day never counts. With `--fresh DAYS`, nor does one that's more
   than DAYS calendar days old on that day. Neither changes a count of pairs, a margin, a surprise,
   a call list or a winner.
4. No winner is named, overall, in a segment or for calls, when any of the leader's leads is within
   its margin.
5. Every score is judged on the same subscribers and the same pairs. Each subscriber, and each
   leaver, is counted exactly once, as judged or as not judged.
6. A row that can't be understood stops the run, and is named. It's never guessed at.
7. A score is judged exactly when its reach is above 0, and is at least half of the largest. Its
   reach is how many subscribers in the subscribers file have a risk from it that counts. A score
   that's set aside never changes another score's counts, margins or surprises, or the winner.
8. Every score in the scores file is named in the report, even one that's set aside. The one
   exception is that if there are no pairs, a score that everyone had may go unnamed.
9. Nobody is listed as a surprise for a score that got more of their pairs right than wrong.
10. Every call list uses exactly N calls, or one for each subscriber if fewer are judged. Each call
    is counted once as left, stayed or not known, and the order of the files' rows never changes
    the section on calls.
11. A `current` row whose `start` plus `days` is later than tomorrow, in UTC, is refused, whether or
    not it would be judged. A `left` row may end on any day. The clock decides nothing else, so a
    report is the same on any later day.

## Other rules

Reading the files:
- Headings may be in any case, and only those of ignored columns may be repeated.
- Spaces and tabs around a cell's text are dropped, but no-break spaces aren't, and a space outside
  its quotes is refused. Names and statuses have to match exactly, as ids do.
- A row of blank cells is skipped, however many it has, and even above the header.

Judging the scores:
- Someone who left after 30 days left sooner than someone who is still here after 30. Two who both
  left after 30 days aren't compared.
- Risks are compared as 64-bit floats, so two that differ only past about 16 digits are tied.
- If a group's pairs come from too few subscribers, such as one leaver, its intervals are "unknown"
  and it has no winner.
- A lead in points is rounded down to 0.01, and its margin up, before the two are compared.
- A segment isn't listed if all of its subscribers were left out. Each one that is listed widens
  the margins of the segments' leads, even if it has no pairs.
- Call lists are level only if their exact numbers of leavers are equal, and not if they just round
  alike.

Printing the report:
- Scores and segments are listed by name. Surprises that cost the same keep the file's order.
- A score's "too old" line comes first, whether or not it's judged, and is omitted at 0.
- The late rows of a score that's set aside, and its rows for unknown subscribers, are counted too.
- With `--fresh`, the report says that nobody had "a fresh risk" even if every row was late.
- Each cell of the table of calls is rounded by itself, so a printed row can be 0.01 off N.
- A lead in leavers, and its margin, have commas between thousands, as the table does.
