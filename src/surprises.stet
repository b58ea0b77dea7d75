// Finds the valuable subscribers who left although a score ranked them as safe.
import ./pairs { Counts, Tally }
import ./subscribers { Money }

// `at` is the subscriber's position, and `tally` has the pairs in which they left sooner.
pub data Surprise { at: Size, tally: Tally, cost: Money }

// The costliest come first, and equal costs keep their subscribers' order.
pub fn costliest(values: [Money], counts: Counts, limit: Size) -> List<Surprise> {
  require values.size == counts.shares.size

  var found = List<Surprise>()
  for at, share in counts.shares {
    tally = share.as_leaver
    if tally.wrong + tally.tied > 0 {
      found.push(Surprise { at, tally, cost: cost_of(values[at], tally) })
    }
  }

  found.sort_by_int(surprise => -surprise.cost.units)
  found.truncate(limit)
  found
}

// The contract's value times the share of pairs that were missed, with a tie as half.
fn cost_of(value: Money, tally: Tally) -> Money {
  require tally.pairs() > 0

  claim result <= value
  claim if tally.wrong == tally.pairs() { result == value }

  value.mul_div(2 * tally.wrong + tally.tied, 2 * tally.pairs(), :half_up)
    else panic("a share of a value fits where the value did")
}
