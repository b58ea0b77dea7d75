// Success rates and the gaps between them, with 95% margins.
//
// A success rate is the share of pairs that were right, with a tie as half. Pairs that share a
// subscriber aren't independent, so margins come from leaving out each subscriber in turn.
import ./pairs { Counts }
import ./student

const error_rate = 0.05

// Rates, gaps and margins are in basis points, which are hundredths of a percentage point. So a
// verdict rests on exactly the numbers that are printed.
pub const hundred_percent = 10_000

// How far one score is ahead of another. The gap is rounded down, and its margin up. There's no
// margin if the pairs come from too few subscribers.
pub data Lead { gap: Int, margin: Size? }

pub fn Lead.is_clear(self) -> Bool { @margin is some(width) and @gap > width }

pub data Success { rate: Int, interval: (Int, Int)? }

pub fn success(counts: Counts) -> Success {
  require counts.total.pairs() > 0

  half_points = 2 * counts.total.right + counts.total.tied
  rate = half_points.mul_div(hundred_percent, 2 * counts.total.pairs(), :half_up)
    else panic("a rate is at most 100%")

  // A coin's rate is certain, so all of this margin is the score's own.
  interval = margin(counts, counts.for_coin_toss(), comparisons: 1)
    .map(width => (max(rate - width, 0), min(rate + width, hundred_percent)))
  Success { rate, interval }
}

// Both counts have to be of the same pairs. The error rate is shared among `comparisons` leads.
pub fn lead(counts: Counts, rival: Counts, comparisons: Int) -> Lead {
  require counts.total.pairs() > 0

  // The gap is the exact one, rounded down.
  spec exact = 5000 * (counts.total.net() - rival.total.net())
  claim result.gap * counts.total.pairs() <= exact < (result.gap + 1) * counts.total.pairs()

  scaled = i128(counts.total.net() - rival.total.net()) * (hundred_percent / 2)
  gap = Int(scaled.floor_div(counts.total.pairs()))
  Lead { gap, margin: margin(counts, rival, comparisons) }
}

fn margin(counts: Counts, rival: Counts, comparisons: Int) -> Size? {
  require counts.has_same_pairs_as(rival)

  sample_size = effective_size(counts)
  if sample_size < 2 { return none }

  chance = error_rate / F64(comparisons)
  usual = student.critical_value(chance, sample_size - 1) * standard_error(counts, rival)

  // A few subscribers who happen to agree have no spread. So also allow for the largest share of
  // contrary subscribers that a sample of this size could have missed, as the "rule of three" does.
  unseen_share = 1.0 - (chance / 2.0).pow(1.0 / F64(sample_size))
  least = unseen_share * (1.0 + whole_gap(counts, rival).abs())

  (max(usual, least) * F64(hundred_percent)).ceil().to_int() else panic("a margin is finite")
}

// How many independent observations the pairs are worth. When few have left, it's about the number
// of leavers. It's below 2 if one subscriber is in every pair.
fn effective_size(counts: Counts) -> Int {
  total = i128(counts.total.pairs())
  var squares: i128 = 0
  for share in counts.shares { squares += i128(share.pairs) * share.pairs }
  Int(total * total / squares)
}

// The jackknife. Each subscriber is left out of both scores at once, so shared luck cancels.
fn standard_error(counts: Counts, rival: Counts) -> F64 {
  whole = whole_gap(counts, rival)
  net = counts.total.net() - rival.total.net()
  var variance = 0.0
  for at, share in counts.shares {
    without = gap_of(net - (share.net - rival.shares[at].net), counts.total.pairs() - share.pairs)
    variance += (without - whole).powi(2)
  }

  variance.sqrt()
}

fn whole_gap(counts: Counts, rival: Counts) -> F64 {
  gap_of(counts.total.net() - rival.total.net(), counts.total.pairs())
}

fn gap_of(net: Int, pair_count: Int) -> F64 { F64(net) / F64(2 * pair_count) }
