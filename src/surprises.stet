// Finds the valuable subscribers who left although a score ranked them as safe.
import ./pairs { Tally }
import ./subscribers { Money }

// `at` is the subscriber's position, and `tally` has the pairs in which they left sooner.
pub data Surprise { at: Size, tally: Tally, cost: Money }

// The `limit` costliest surprises so far, and some others. None below `least_cost` can make it.
pub type Shortlist { limit: Size, found: List<Surprise> = [], least_cost: Money = 0 }

pub fn Shortlist.new(limit: Size) -> Shortlist { Shortlist { limit } }

pub fn Shortlist.consider(edit self, at: Size, value: Money, tally: Tally) {
  // A surprise never costs more than its contract's value.
  if value < @least_cost or tally.wrong + tally.tied == 0 { return }

  cost = cost_of(value, tally)
  if cost < @least_cost { return }

  @found.push(Surprise { at, tally, cost })
  if @found.size > 2 * @limit { @shorten() }
}

// The costliest come first, and equal costs keep their subscribers' order.
pub fn Shortlist.costliest(edit self) -> List<Surprise> {
  @shorten()
  @found
}

fn Shortlist.shorten(edit self) {
  @found.sort_by(surprise => (-surprise.cost.units, surprise.at))
  if @found.size > @limit {
    @least_cost = @found[@limit].cost
    @found.truncate(@limit)
  }
}

// The contract's value times the share of pairs that were missed, with a tie as half.
fn cost_of(value: Money, tally: Tally) -> Money {
  require tally.pairs() > 0

  claim result <= value
  claim if tally.wrong == tally.pairs() { result == value }

  value.mul_div(2 * tally.wrong + tally.tied, 2 * tally.pairs(), :half_up)
    else panic("a share of a value fits where the value did")
}
