// Finds the score that did best on a group's pairs, and its leads.
import ./pairs { Counts, Tally }
import ./uncertainty { Sample }
import ./verdict { Verdict }

// `comparisons` is how many leads the error rate was shared among, for each of the margins.
pub data Decision { verdict: Verdict, comparisons: Int }

// No score did better than the leader, so a clear winner isn't passed over. And the calls never go
// to a score that another has matched, or that's wrong as often as it's right.
pub spec fn Decision.is_fair_to(self, totals: [Tally]) -> Bool {
  best = totals.get(@verdict.leader) else return false
  @verdict.over_scores.size == totals.size
    and (every other in totals { other.right - other.wrong <= best.right - best.wrong })
    and if @verdict.winner() is some(winner) {
      winner == @verdict.leader and best.right > best.wrong and every at, other in totals {
        at == winner or other.right - other.wrong < best.right - best.wrong
      }
    }
}

// The error rate is shared among the leader's rivals, which are the coin and the other scores. It's
// also shared among `group_count` verdicts, or one of many segments would have a winner by luck.
pub fn decide(sample: Sample, scores: [Counts], group_count: Int) -> Decision {
  require scores.size > 0, scores.all(counts => counts.total.pairs() > 0)

  claim result.is_fair_to(scores.map(counts => counts.total))
  claim result.comparisons == scores.size * group_count

  // Each gap and margin is the leader's own, against that rival, and allows for those comparisons.
  spec leading = scores[result.verdict.leader]
  claim result.verdict.over_chance == sample.lead(leading, none, result.comparisons)
  claim every at, rival in scores {
    result.verdict.over_scores[at] == sample.lead(leading, rival, result.comparisons)
  }

  leader = scores.find_max_by(counts => counts.total.net()) else panic("there's a score")
  best = scores[leader]
  comparisons = scores.size * group_count
  verdict = Verdict {
    leader,
    over_chance: sample.lead(best, none, comparisons),
    over_scores: scores.map(rival => sample.lead(best, rival, comparisons)),
  }

  Decision { verdict, comparisons }
}
