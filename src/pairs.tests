import random
import ./plain
import ./samples { current, left }

test "a case that was counted by hand" {
  counts = count([current(30, 0.5), left(20, 0.1), current(5, 0.9), left(10, 0.5)])
  expect counts.total == Tally { right: 1, wrong: 1, tied: 1 }
  expect counts.shares.map(share => (share.pairs, share.net)) == [(2, -1), (2, 0), (0, 0), (2, 1)]
}

test "there are no pairs until someone is known to have left sooner" {
  expect count([]).total == Tally {}
  expect count([current(1, 0.9), current(2, 0.1), left(3, 0.5), left(3, 0.7)]).total == Tally {}
}

test "the counts are the plain version's, for any stays and risks" (predictions: List<Prediction>) {
  expect count(predictions) == plain.count(predictions)
}

test "the counts are the plain version's, across bands and with many ties" (seed: u32, band: u8) {
  var rng = random.new(seed)
  (longest_stay, highest_risk, leaving) = (rng.below(40), rng.below(40), rng.float())
  predictions = List.filled_by(rng.below(200), _ => {
    (days, risk) = (rng.below(longest_stay + 1), F64(rng.below(highest_risk + 1) - 5))
    if rng.chance(leaving) { left(days, risk) } else { current(days, risk) }
  })

  expect count(predictions, Int(band) + 1) == plain.count(predictions)
}
