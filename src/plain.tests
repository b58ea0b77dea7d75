// The plain version, written from the spec's words. It shares only types with the program.
import ./pairs { Tally }
import ./samples { Prediction }
import ./stays { Stay }

// One subscriber's part in the counts.
pub data Share {
  as_leaver: Tally = Tally {},  // the pairs in which they left sooner
  pairs: Size = 0,              // how many pairs they're in, on either side
  net: Int = 0,                 // how many of those are right, less how many are wrong
}

pub data Counts { total: Tally, shares: List<Share> }

fn is_known_to_have_left_sooner(a: Stay, b: Stay) -> Bool {
  match (a.status, b.status) {
    (:current, _) => false
    (:left, :left) => a.days < b.days
    (:left, :current) => a.days <= b.days
  }
}

fn record(edit tally: Tally, sooner: F64, later: F64) {
  if sooner > later { tally.right += 1 }
  if sooner < later { tally.wrong += 1 }
  if sooner == later { tally.tied += 1 }
}

pub fn count(predictions: [Prediction]) -> Counts {
  var total = Tally {}, shares = List.filled(predictions.size, Share {})
  for i, a in predictions {
    for j, b in predictions {
      if not is_known_to_have_left_sooner(a.stay, b.stay) { continue }
      record(edit total, a.risk, b.risk)
      record(edit shares[i].as_leaver, a.risk, b.risk)
      for at in [i, j] {
        shares[at].pairs += 1
        shares[at].net += Int(a.risk > b.risk) - Int(a.risk < b.risk)
      }
    }
  }

  Counts { total, shares }
}
