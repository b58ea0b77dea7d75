// Whether the leader has won, in either contest: the one on pairs, or the one on calls.

// How far one score is ahead of a rival, in hundredths of the contest's unit, which is a percentage
// point or a leaver. The gap is rounded down, and its margin up, so a verdict rests on exactly the
// numbers that are printed. There's no margin if there are too few subscribers to tell.
pub data Lead { gap: Int, margin: Size? }

pub fn Lead.is_clear(self) -> Bool { @margin is some(width) and @gap > width }

// The score that did best, and its lead over each score, itself included, and over chance, which is
// a coin toss or random calls.
pub data Verdict { leader: Size, over_chance: Lead, over_scores: List<Lead> }

pub fn Verdict.winner(self) -> Size? {
  // The leader wins, unless one of its leads is within its uncertainty. Then nobody does.
  spec is_in_doubt = is_within_uncertainty(@over_chance) or any other in 0..@over_scores.size {
    other != @leader and is_within_uncertainty(@over_scores[other])
  }

  claim if is_in_doubt { result is none } else { result == @leader }

  if not @over_chance.is_clear() { return none }
  for other, lead in @over_scores {
    if other != @leader and not lead.is_clear() { return none }
  }

  @leader
}

spec fn is_within_uncertainty(lead: Lead) -> Bool {
  margin = lead.margin else return true
  lead.gap <= margin
}
