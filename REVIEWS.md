# Reviews

## 2027-01-08, at fdea5e4: no bug found

### What was tried
- 4,000 generated books, with each whole report compared to a separate Python version that checks
  every pair. They mixed `--top`, `--calls`, `--within` and `--fresh` at their limits with ties, leap
  days, late, repeated and disputed rows, the largest values and stays, long and non-ASCII names,
  quotes, CR LF, byte order marks, blank rows, and notes that look like rows. All agreed.
- 40,000 small pairs of files with stray quotes, control characters and odd spaces, and wrong
  options. Nothing panicked, and control characters in names can't forge a line of the report.
- Links, pipes, a full disk, the report piped back in, the same rows twice, and a file that's cut
  short, or is replaced or shortened during a run. No report mixed an old file with a new one.
- 7,500 simulated books in which no score deserved to win. In the worst of 15 settings, 2.4% named
  a winner.
- 500,000 subscribers with long ids, a segment each or nearly tied risks took 1.2 s at most. So did
  5,000 scores on a small book. Ten million subscribers with one score took 13 s and under 1 GB.
- Not tried: a processor without AVX-512.

### For the owner to decide
These look deliberate, but each could mislead a user. The first four use one book of 20,000, on
which usage is a better score than billing.

1. **A score whose ids all fail to match is never named, and a worse one wins.** With usage's ids
   exported as `17.0` for `17`, the report says `Ignored 20,000 score rows for unknown subscribers.`
   and `Winner: billing`. The word "usage" is nowhere in it, though a score that one subscriber had
   would get a "not judged" line. Should this one get a line too?
2. **One old risk can change the winner.** With `--fresh 30` and usage fresh for 10,000, usage wins
   by 5.43 ± 1.07 points. With 9,999 it's set aside, and the report says `Winner: billing`, which has
   beaten only a coin toss. Only the top of the report says why. Should the verdict say it too?
3. **The report doesn't say how many of those left out were leavers.** If usage's rows are deleted
   for most who cancelled, it says `missing for 6,705 subscribers`, and names a winner on 126 of the
   6,831 leavers. Nothing shows that all 6,705 had left.
4. **Two scores that each cover a different half leave nobody to judge.** Add `east` for one half
   and `west` for the other, and the report says `Judged 0 of 20,000 subscribers`, though everyone
   has billing and usage. The reason under "Overall" is `nobody is known to have left sooner than
   another`, although 6,831 left.
5. **A file that's cut inside its last number is accepted.** A last risk of `0.92` that's cut to `0.`
   is read as 0, with no warning. The only sign is the missing line end, which CSV allows.
6. **A value of `1.200` is read as 1.20.** NOTES.md rules out more than two decimal places, and
   `1.234` is refused, but extra zeros pass. That suits a database's `1200.0000`, and misreads a
   price list that has points between its thousands.
