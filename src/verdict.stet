// Decides whether any score has won.
import ./pairs { Counts, Tally }
import ./uncertainty { Lead, Sample }

// The score that did best, and its lead over a coin toss and over each score, itself included.
pub data Verdict { leader: Size, over_coin: Lead, over_scores: List<Lead> }

pub spec fn Verdict.allows_for(self, comparisons: Int) -> Bool {
  @over_coin.comparisons == comparisons
    and every lead in @over_scores { lead.comparisons == comparisons }
}

// No score did better than the leader, so a clear winner isn't passed over. And the calls never go
// to a score that another has matched, or that's wrong as often as it's right.
pub spec fn Verdict.is_fair_to(self, totals: [Tally]) -> Bool {
  best = totals.get(@leader) else return false
  @over_scores.size == totals.size
    and (every other in totals { other.right - other.wrong <= best.right - best.wrong })
    and if @winner() is some(winner) {
      winner == @leader and best.right > best.wrong and every at, other in totals {
        at == winner or other.right - other.wrong < best.right - best.wrong
      }
    }
}

// The error rate is shared among the leader's rivals, which are the coin and the other scores. It's
// also shared among `group_count` verdicts, or one of many segments would have a winner by luck.
pub fn decide(sample: Sample, scores: [Counts], group_count: Int) -> Verdict {
  require scores.size > 0, scores.all(counts => counts.total.pairs() > 0)

  claim result.is_fair_to(scores.map(counts => counts.total))
  claim result.allows_for(scores.size * group_count)

  // Each gap and margin is the leader's own, against that rival.
  spec leading = scores[result.leader]
  spec lead_count = scores.size * group_count
  claim result.over_coin == sample.lead(leading, none, lead_count)
  claim every at, rival in scores {
    result.over_scores[at] == sample.lead(leading, rival, lead_count)
  }

  leader = scores.find_max_by(counts => counts.total.net()) else panic("there's a score")
  best = scores[leader]
  comparisons = scores.size * group_count
  Verdict {
    leader,
    over_coin: sample.lead(best, none, comparisons),
    over_scores: scores.map(rival => sample.lead(best, rival, comparisons)),
  }
}

pub fn Verdict.winner(self) -> Size? {
  // The leader wins, unless one of its leads is within its uncertainty. Then nobody does.
  spec is_in_doubt = is_within_uncertainty(@over_coin) or any other in 0..@over_scores.size {
    other != @leader and is_within_uncertainty(@over_scores[other])
  }

  claim if is_in_doubt { result is none } else { result == @leader }

  if not @over_coin.is_clear() { return none }
  for other, lead in @over_scores {
    if other != @leader and not lead.is_clear() { return none }
  }

  @leader
}

spec fn is_within_uncertainty(lead: Lead) -> Bool {
  margin = lead.margin else return true
  lead.gap <= margin
}
