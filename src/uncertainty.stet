// Success rates and the gaps between them, with 95% margins.
//
// A success rate is the share of pairs that were right, with a tie as half. Pairs that share a
// subscriber aren't independent, so margins come from leaving out each subscriber in turn.
import ./lineup { Lineup }
import ./pairs { Counts }
import ./student
import ./verdict { Lead }

const error_rate = 0.05

// The rates, gaps and margins here are in basis points, which are hundredths of a percentage point.
pub const hundred_percent = 10_000

pub data Success { rate: Int, interval: (Int, Int)? }

pub fn Success.is_worse_than_a_coin(self) -> Bool {
  @interval is some((_, high)) and high < hundred_percent / 2
}

// A group's pairs, which are the same for every score. `pair_counts` says how many each subscriber
// is in.
//
// `effective_size` is how many independent observations they're worth. When few have left, it's
// about the number of leavers. It's below 2 if one subscriber is in every pair.
pub type Sample { pub readonly pairs: Size, pair_counts: List<u32>, effective_size: Int }

pub fn Sample.new(line: Lineup) -> Sample {
  claim result.pairs == lineup.count_pairs(line.stays) and result.pair_counts == line.pair_counts()

  pair_counts = line.pair_counts()
  var sides: Size = 0, squares: i128 = 0
  for at, count in pair_counts {
    invariant sides
      == line.stays[..at].sum(stay => lineup.count_sooner(stay, line.stays))
        + line.stays[..at].sum(stay => lineup.count_longer(stay, line.stays))

    sides += count
    squares += u64(count) * count
  }

  proof lineup.pairs_have_two_sides(line.stays)
  total = sides / 2
  effective_size = if total == 0 { 0 } else { Int(i128(total) * total / squares) }
  Sample { pairs: total, pair_counts, effective_size }
}

pub fn Sample.success(self, counts: Counts) -> Success {
  require counts.total.pairs() > 0

  // The rate is the exact one, with a tie as half, to the nearest basis point.
  spec exact = 20_000 * counts.total.right + 10_000 * counts.total.tied
  claim (2 * result.rate - 1) * counts.total.pairs()
    <= exact
    < (2 * result.rate + 1) * counts.total.pairs()

  // Nobody is told to doubt a score that's right as often as it's wrong.
  claim if result.is_worse_than_a_coin() { counts.total.wrong > counts.total.right }

  half_points = 2 * counts.total.right + counts.total.tied
  rate = half_points.mul_div(hundred_percent, 2 * counts.total.pairs(), :half_up)
    else panic("a rate is at most 100%")

  // A coin's rate is certain, so all of this margin is the score's own.
  interval = @margin(counts, none, comparisons: 1)
    .map(width => (max(rate - width, 0), min(rate + width, hundred_percent)))
  Success { rate, interval }
}

// With no rival, it's the lead over a coin toss. The error rate is shared among `comparisons`
// leads.
pub fn Sample.lead(self, counts: Counts, rival: read Counts?, comparisons: Int) -> Lead {
  require counts.total.pairs() > 0

  // The gap is the exact one, rounded down.
  spec exact = 5000 * (counts.total.net() - (rival.map(one => one.total.net()) else 0))
  claim result.gap * counts.total.pairs() <= exact < (result.gap + 1) * counts.total.pairs()
  claim result.margin == @margin(counts, rival, comparisons)

  scaled = i128(net_lead(counts, rival)) * (hundred_percent / 2)
  gap = Int(scaled.floor_div(counts.total.pairs()))
  Lead { gap, margin: @margin(counts, rival, comparisons) }
}

// In the long run, a coin is right as often as it's wrong.
fn net_lead(counts: Counts, rival: read Counts?) -> Int {
  other = rival else return counts.total.net()
  counts.total.net() - other.total.net()
}

fn Sample.covers(self, counts: Counts) -> Bool {
  counts.total.pairs() == @pairs and counts.nets.size == @pair_counts.size
}

fn Sample.margin(self, counts: Counts, rival: read Counts?, comparisons: Int) -> Size? {
  require @covers(counts), rival is none or rival is some(other) and @covers(other)

  if @effective_size < 2 { return none }

  chance = error_rate / F64(comparisons)
  usual = student.critical_value(chance, @effective_size - 1) * @standard_error(counts, rival)

  // A few subscribers who happen to agree have no spread. So also allow for the largest share of
  // contrary subscribers that a sample of this size could have missed, as the "rule of three" does.
  unseen_share = 1.0 - (chance / 2.0).pow(1.0 / F64(@effective_size))
  least = unseen_share * (1.0 + gap_of(net_lead(counts, rival), @pairs).abs())

  (max(usual, least) * F64(hundred_percent)).ceil().to_int() else panic("a margin is finite")
}

// The jackknife. Each subscriber is left out of both scores at once, so shared luck cancels.
fn Sample.standard_error(self, counts: Counts, rival: read Counts?) -> F64 {
  net = net_lead(counts, rival)
  whole = gap_of(net, @pairs)
  var variance = 0.0
  for at, pair_count in @pair_counts {
    own_net = Int(counts.nets[at]) - (rival.map(other => other.nets[at]) else 0)
    off = gap_of(net - own_net, @pairs - pair_count) - whole
    variance += off * off
  }

  variance.sqrt()
}

fn gap_of(net: Int, pair_count: Int) -> F64 { F64(net) / F64(2 * pair_count) }
