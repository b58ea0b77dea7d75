// The plain version, written from the spec's words. It shares only types with the program, and
// Student's t.
import ./pairs { Tally }
import ./samples { Prediction }
import ./stays { Stay }
import ./student

// One subscriber's part in the counts.
pub data Share {
  as_leaver: Tally = Tally {},  // the pairs in which they left sooner
  pairs: Size = 0,              // how many pairs they're in, on either side
  net: Int = 0,                 // how many of those are right, less how many are wrong
}

pub data Counts { total: Tally, shares: List<Share> }

fn is_known_to_have_left_sooner(a: Stay, b: Stay) -> Bool {
  match (a.status, b.status) {
    (:current, _) => false
    (:left, :left) => a.days < b.days
    (:left, :current) => a.days <= b.days
  }
}

fn record(edit tally: Tally, sooner: F64, later: F64) {
  if sooner > later { tally.right += 1 }
  if sooner < later { tally.wrong += 1 }
  if sooner == later { tally.tied += 1 }
}

pub fn count(predictions: [Prediction]) -> Counts {
  var total = Tally {}, shares = List.filled(predictions.size, Share {})
  for i, a in predictions {
    for j, b in predictions {
      if not is_known_to_have_left_sooner(a.stay, b.stay) { continue }
      record(edit total, a.risk, b.risk)
      record(edit shares[i].as_leaver, a.risk, b.risk)
      for at in [i, j] {
        shares[at].pairs += 1
        shares[at].net += Int(a.risk > b.risk) - Int(a.risk < b.risk)
      }
    }
  }

  Counts { total, shares }
}

// They left sooner than somebody, and at least half of those pairs were missed, with a tie as half.
pub fn is_surprise(as_leaver: Tally) -> Bool {
  pair_count = as_leaver.right + as_leaver.wrong + as_leaver.tied
  missed = F64(as_leaver.wrong) + F64(as_leaver.tied) / 2.0
  pair_count > 0 and missed >= F64(pair_count) / 2.0
}

// The margin of a score's lead over its rival, in basis points.
pub fn margin(score: [Prediction], rival: [Prediction], comparisons: Int) -> Size? {
  (own, other) = (count(score), count(rival))
  pair_count = own.shares.sum(share => share.pairs) / 2
  worth = pair_count * pair_count / own.shares.sum(share => share.pairs * share.pairs)
  if worth < 2 { return none }

  net = (own.total.right - own.total.wrong) - (other.total.right - other.total.wrong)
  gap = F64(net) / F64(2 * pair_count)
  var variance = 0.0
  for at, share in own.shares {
    without = F64(net - share.net + other.shares[at].net) / F64(2 * (pair_count - share.pairs))
    variance += (without - gap).powi(2)
  }

  chance = 0.05 / F64(comparisons)
  usual = student.critical_value(chance, worth - 1) * variance.sqrt()
  least = (1.0 - (chance / 2.0).pow(1.0 / F64(worth))) * (1.0 + gap.abs())
  (10_000.0 * max(usual, least)).ceil().to_int() else panic("a margin is finite")
}
