# Reviews

## 2027-01-08, at fdea5e4: no bug found

### What was tried
- 4,000 generated books, with each whole report compared to a separate Python version that checks
  every pair. They mixed `--top`, `--calls`, `--within` and `--fresh` at their limits with ties, leap
  days, late, repeated and disputed rows, the largest values and stays, long and non-ASCII names,
  quotes, CR LF, byte order marks, blank rows, and notes that look like rows. All agreed.
- 40,000 small pairs of files with stray quotes, control characters and odd spaces, and wrong
  options. Nothing panicked, and control characters in names can't forge a line of the report.
- Links, pipes, a full disk, the report piped back in, the same rows twice, and a file that's cut
  short, or is replaced or shortened during a run. No report mixed an old file with a new one.
- 7,500 simulated books in which no score deserved to win. In the worst of 15 settings, 2.4% named
  a winner.
- 500,000 subscribers with long ids, a segment each or nearly tied risks took 1.2 s at most. So did
  5,000 scores on a small book. Ten million subscribers with one score took 13 s and under 1 GB.
- Not tried: a processor without AVX-512.

### For the owner to decide
These look deliberate, but each could mislead a user. The first four use one book of 20,000, on
which usage is a better score than billing.

1. **A score whose ids all fail to match is never named, and a worse one wins.** With usage's ids
   exported as `17.0` for `17`, the report says `Ignored 20,000 score rows for unknown subscribers.`
   and `Winner: billing`. The word "usage" is nowhere in it, though a score that one subscriber had
   would get a "not judged" line. Should this one get a line too?
2. **One old risk can change the winner.** With `--fresh 30` and usage fresh for 10,000, usage wins
   by 5.43 ± 1.07 points. With 9,999 it's set aside, and the report says `Winner: billing`, which has
   beaten only a coin toss. Only the top of the report says why. Should the verdict say it too?
3. **The report doesn't say how many of those left out were leavers.** If usage's rows are deleted
   for most who cancelled, it says `missing for 6,705 subscribers`, and names a winner on 126 of the
   6,831 leavers. Nothing shows that all 6,705 had left.
4. **Two scores that each cover a different half leave nobody to judge.** Add `east` for one half
   and `west` for the other, and the report says `Judged 0 of 20,000 subscribers`, though everyone
   has billing and usage. The reason under "Overall" is `nobody is known to have left sooner than
   another`, although 6,831 left.
5. **A file that's cut inside its last number is accepted.** A last risk of `0.92` that's cut to `0.`
   is read as 0, with no warning. The only sign is the missing line end, which CSV allows.
6. **A value of `1.200` is read as 1.20.** NOTES.md rules out more than two decimal places, and
   `1.234` is refused, but extra zeros pass. That suits a database's `1200.0000`, and misreads a
   price list that has points between its thousands.

## 2027-01-08, at 70950b2, a second review: no bug found

### What was tried
- 300 books of 2,047 to 20,000 subscribers, in files that are read in many pieces. They mixed rare
  quotes, long notes and notes that look like rows, long runs of blank rows, up to 14 scores of very
  different reach, up to 300 segments, and odd spellings of numbers. Who was judged, the excluded
  rows, every count of pairs and every surprise agreed with a separate Python version. A bad last
  row was always named by its right line.
- The same books through a pipe on one to three cores, and 75 of them and one of 500,000 without
  AVX-512, under valgrind. Each report was the same, byte for byte.
- 6,000 simulated books with two equally good scores, including rare flags, yearly contracts and few
  leavers. In the worst of six settings, the 95% interval held the true rate 95.2% of the time, 2.7%
  named a winner, and 1.2% a winner for calls. None of 500 books with 20 segments named one in any.
- A scores file of 4.7 GB took 5 s, or 10 s through a pipe. Naming a mistake at the end of 1.2 GB
  took 23 s and 2.5 GB. With 500,000 subscribers, 40 scores in 200 segments took 2.4 s, and
  `--top 1000000` took 0.4 s.
- Not tried: a processor without AVX2, and running out of memory.

### For the owner to decide
These also look deliberate, and the six above are still open. Unless it says otherwise, each starts
from `demo/make_data.py 20000`, where usage wins.

7. **Subscribers who leave together give false winners.** README.md says that they're taken to be
   independent, but not how much that matters. In simulated books of 5,000 with two equally good
   scores, 2% named a winner. With a row for each seat, where an account's seats share their risks
   and leave together, 29% did at 5 seats an account, and 60% at 20. Winners for calls were much the
   same. Should README.md tell users to give one row for each account?
8. **Stays that end in the future are accepted, so a wrong `start` lets hindsight win.** Set every
   `start` to the day of the export, 2027-01-01. Billing's flags from after each cancellation then
   count, and the report says `Winner: billing` at 90.08%, with no warning. Yet that file has people
   who have already left, on days that are still to come.
9. **A score that runs the other way just loses.** Negate usage, like a health score where higher is
   safer. It gets 30.96%, and the report says `Winner: billing`, at 66.32%. Nothing says that usage
   is clearly worse than a coin toss, and would win if it were turned round.
10. **Segments with no pairs can take away another segment's winner.** On the demo's 5,000, usage
    wins the consumer segment by 2.94 ± 2.59 points. Add ten new subscribers, each in a new segment,
    and that becomes ± 3.01 and `No winner`, though none of the ten could have had a winner.
11. **The costliest surprise can rest on one pair.** Add a contract of 110,000 that left after 900
    days with a usage risk of 5, and one subscriber who outlasted it with a risk of 6. It tops
    usage's surprises with its whole value missed, though it was among usage's six highest risks.
12. **Two ditto marks swallow the rows between them.** Add a `notes` column that has a lone `"` on
    lines 100 and 9,000. That's valid CSV for one long cell, so the report says `Judged 11,100 of
    11,100 subscribers`. The only sign is `Ignored 29,001 score rows for unknown subscribers.`
