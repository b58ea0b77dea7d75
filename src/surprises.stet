// Finds the valuable leavers for whom a score did no better than a coin toss.
import ./exact { Person }
import ./lineup { Lineup }
import ./pairs { Counts, Tally }
import ./subscribers { Money }

// `at` is the subscriber's position, and `tally` has the pairs in which they left sooner.
pub data Surprise { at: Size, tally: Tally, cost: Money }

// Whether it has what checking each of that subscriber's pairs would give, and there are some, and
// no more of them are right than wrong.
pub spec fn Surprise.is_real_in(self, group: [Person]) -> Bool {
  @at < group.size
    and @tally.is_share_of(group[@at], group)
    and @tally != Tally {}
    and @tally.right <= @tally.wrong
}

// The costliest come first, and equal costs keep their subscribers' order.
pub fn costliest(
  line: Lineup,
  counts: Counts,
  value_of: fn(Int) -> Money,
  limit: Size,
) -> List<Surprise> {
  claim every surprise in result { line.stays.get(surprise.at)?.status == :left }
  claim every risks: List<u64> {
    if counts.are_exact(line, risks) {
      every surprise in result { surprise.is_real_in(exact.people(line.stays, risks)) }
    }
  }

  var found = List<Surprise>(), least_cost: Money = 0
  for at in 0..line.seats.size {
    // A surprise never costs more than its contract's value, which rules out nearly everyone.
    value = value_of(at)
    if value < least_cost { continue }

    tally = counts.as_leaver(line, at)
    if not is_surprise(tally) { continue }

    cost = cost_of(value, tally)
    if cost >= least_cost { found.push(Surprise { at, tally, cost }) }
    if found.size > 2 * limit {
      found.sort_by_int(surprise => -surprise.cost.units)
      least_cost = found[limit].cost
      found.truncate(limit)
    }
  }

  found.sort_by_int(surprise => -surprise.cost.units)
  found.truncate(limit)
  found
}

// Whether a leaver has pairs, and the score missed at least half of them, with a tie as half.
fn is_surprise(tally: Tally) -> Bool { tally.pairs() > 0 and tally.wrong >= tally.right }

// The contract's value times the share of pairs that were missed, with a tie as half.
fn cost_of(value: Money, tally: Tally) -> Money {
  require tally.pairs() > 0

  claim result <= value
  claim if tally.wrong == tally.pairs() { result == value }

  value.mul_div(2 * tally.wrong + tally.tied, 2 * tally.pairs(), :half_up)
    else panic("a share of a value fits where the value did")
}
