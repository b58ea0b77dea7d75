# Notes

## Open questions
- Should a report with no pairs name the scores that everyone had? If nobody is known to have left
  sooner than another, there's no table of scores, so one that's judged and has no line at the top
  isn't named, unless `--calls` lists it. The ticket wants every score named, but also that the report
  gains only the ticket's own lines, and none of those is true of such a score. No line is added,
  since that report has no winner to mislead anyone.

## Rules that must always hold
1. The right, wrong and tied counts are exactly what checking each pair, one by one, would give.
2. A current subscriber is never treated as having left.
3. A score dated after the starting day never counts, with or without `--fresh`.
4. No winner is named when the difference is within its uncertainty.
5. Every score is judged on the same subscribers and the same pairs.
6. A row that can't be understood stops the run, and is named. It's never guessed at.
7. A score that somebody had in time is judged exactly when its reach is at least half of the
   largest. Its reach is how many subscribers in the subscribers file had a risk from it on or
   before their starting day. With `--fresh`, only fresh risks count for either.
8. A score that's set aside is always named, and never changes another score's counts, margins,
   surprises or the winner.
9. Nobody is listed as a surprise for a score that got more of their pairs right than wrong.
10. Every call list uses exactly N calls, each counted once as left, stayed or not known, and the
    order of the files' rows never changes the section on calls.
11. On a call list, a current subscriber never counts as left, nor as stayed before `--within` days
    have passed.
12. No winner for calls is named when any lead is within its margin.
13. With `--fresh DAYS`, a risk that's more than DAYS calendar days old on the starting day never
    changes a count of pairs, a margin, a surprise, a call list or a winner.
14. A `current` row whose `start` plus `days` is later than tomorrow, in UTC, is refused, whether or
    not it would be judged. A `left` row may end on any day.
15. The clock only decides whether a file is refused. A report is the same on any later day.
16. Every score in the scores file is named in the report, apart from the open question above.
17. Each subscriber, and each leaver, is counted exactly once, as judged or as not judged.

## Other rules
- Each subscriber has their own starting day, and their stay is counted from it.
- Someone who left after 30 days left sooner than someone who is still here after 30. Two who both
  left after 30 days aren't compared.
- A winner has to beat a coin toss, as well as every other score that's judged.
- Every pair is checked by vector code, though the sorted risks alone could give the counts.
- Anyone who lacks a score that's judged is left out for every score. Nobody is left out for lacking
  one that's set aside.
- The rows of a score that's set aside are still checked, and its late rows and those for unknown
  subscribers are still counted in the report.
- A surprise is a leaver who left sooner than somebody, and for whom the score missed at least half
  of those pairs, with a tie as half. `--top N` lists the N costliest of those.
- Headings may be in any case, and only those of ignored columns may be repeated.
- Spaces and tabs around a cell's text are dropped, but no-break spaces aren't, and a space outside
  its quotes is refused. Ids, names and statuses have to match exactly.
- A row of blank cells is skipped, however many it has, and even above the header.
- Risks are compared as 64-bit floats, so two that differ only past about 16 digits are tied.
- Two different risks for one subscriber, score and date are refused, if that date would count.
- A score that nobody had by their starting day isn't judged, and the others still are.
- A score's "too old" line comes first, whether or not it's judged, and is omitted at 0.
- With `--fresh`, the report says that nobody had "a fresh risk" even if every row was late.
- A segment isn't listed if all of its subscribers were left out.
- If a group's pairs come from too few subscribers, such as one leaver, its intervals are "unknown"
  and it has no winner.
- A lead is rounded down to 0.01 points, and its margin up, before the two are compared.
- Scores and segments are listed by name. Surprises that cost the same keep the file's order.
- Call lists are level only if their exact numbers of leavers are equal, and not if they just round
  alike.
- Each cell of the table of calls is rounded by itself, so a printed row can be 0.01 off N.
- A lead in leavers, and its margin, have commas between thousands, as the table does.
- The section on calls is printed even if nobody left, or there are no pairs.
