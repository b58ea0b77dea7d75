// Decides whether any score has won.
import ./pairs { Counts }
import ./uncertainty { Lead, Sample }

// The score that did best, and its lead over a coin toss and over each score, itself included.
pub data Verdict { leader: Size, over_coin: Lead, over_scores: List<Lead> }

pub spec fn Verdict.allows_for(self, comparisons: Int) -> Bool {
  @over_coin.comparisons == comparisons
    and every lead in @over_scores { lead.comparisons == comparisons }
}

// The error rate is shared among the leader's rivals, which are the coin and the other scores. It's
// also shared among `group_count` verdicts, or one of many segments would have a winner by luck.
pub fn decide(sample: Sample, scores: [Counts], group_count: Int) -> Verdict {
  require scores.size > 0, scores.all(counts => counts.total.pairs() > 0)

  claim result.leader < scores.size and result.over_scores.size == scores.size
  claim result.allows_for(scores.size * group_count)

  // No score did better than the leader, so a clear winner isn't passed over.
  claim every other in scores {
    other.total.right - other.total.wrong
      <= scores[result.leader].total.right - scores[result.leader].total.wrong
  }

  // The calls never go to a score that another has matched, or that's wrong as often as it's right.
  claim if result.winner() is some(winner) {
    scores[winner].total.right > scores[winner].total.wrong
  }

  claim if result.winner() is some(winner) {
    every other in 0..scores.size {
      other == winner
        or scores[winner].total.right - scores[winner].total.wrong
          > scores[other].total.right - scores[other].total.wrong
    }
  }

  leader = scores.find_max_by(counts => counts.total.net()) else panic("there's a score")
  best = scores[leader]
  comparisons = scores.size * group_count
  Verdict {
    leader,
    over_coin: sample.lead(best, none, comparisons),
    over_scores: scores.map(rival => sample.lead(best, rival, comparisons)),
  }
}

pub fn Verdict.winner(self) -> Size? {
  // The leader wins, unless one of its leads is within its uncertainty. Then nobody does.
  spec is_in_doubt = is_within_uncertainty(@over_coin) or any other in 0..@over_scores.size {
    other != @leader and is_within_uncertainty(@over_scores[other])
  }

  claim if is_in_doubt { result is none } else { result == @leader }

  if not @over_coin.is_clear() { return none }
  for other, lead in @over_scores {
    if other != @leader and not lead.is_clear() { return none }
  }

  @leader
}

spec fn is_within_uncertainty(lead: Lead) -> Bool {
  margin = lead.margin else return true
  lead.gap <= margin
}
