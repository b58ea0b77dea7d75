# Notes

## Open questions
- **Is "the starting day" one day for everyone?** Each subscriber's row gives its own, and their
  stay is counted from it. For one common day, put the same date in every row.
- **Did someone who left after 30 days leave sooner than someone who is still here after 30?** Yes,
  as is usual for Harrell's C. Two who both left after 30 days aren't compared.
- **What if a subscriber lacks one of the scores?** They're left out for every score, so that all
  are judged on the same pairs. The report says how many were. So a pilot score that only one
  segment has makes "Overall" just that segment, which can change the winner, and one row with a
  misspelled score leaves one subscriber to judge. Should the user name the scores to judge, or a
  score that most subscribers lack be set aside?
- **Can the best score win if it's no better than tossing a coin?** No, since it wouldn't deserve
  the calls.
- **What is an expensive surprise?** A leaver whom the score didn't rank above everyone who
  outlasted them. It costs their contract value times the share of those pairs that the score
  missed. So a contract of 1,000,000 with 999 of 1,000 pairs right is listed above one of 900 with
  every pair wrong. Should only those with at least half of their pairs missed be listed?
- **Does "checks all pairs" have to mean visiting each one?** It's taken to, so every pair has a bit
  of its own that vector code counts, and the time grows with the square of the book. The same
  counts could come from the sorted risks alone, which would be much quicker for millions.

## Rules that must always hold
1. The right, wrong and tied counts are exactly what checking each pair, one by one, would give.
2. A current subscriber is never treated as having left.
3. A score dated after the starting day never counts.
4. No winner is named when the difference is within its uncertainty.
5. Every score is judged on the same subscribers and the same pairs.
6. A row that can't be understood stops the run, and is named. It's never guessed at.

## Other rules
- Headings may be in any case, and only those of ignored columns may be repeated.
- Spaces and tabs around a cell's text are dropped, but no-break spaces aren't, and a space outside
  its quotes is refused. Ids, names and statuses have to match exactly.
- A row of blank cells is skipped, however many it has, and even above the header.
- A contract's value can't be negative or have more than two decimal places.
- Risks are compared as 64-bit floats, so two that differ only past about 16 digits are tied.
- Two different risks for one subscriber, score and date are refused, if that date would count.
- Score rows for unknown subscribers are ignored, and the report counts them.
- A score that nobody had by their starting day isn't judged, and the others still are.
- A segment isn't listed if all of its subscribers were left out.
- If a group's pairs come from too few subscribers, such as one leaver, its intervals are "unknown"
  and it has no winner.
- A lead is rounded down to 0.01 points, and its margin up, before the two are compared.
- Scores and segments are listed by name. Surprises that cost the same keep the file's order.
