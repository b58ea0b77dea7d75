import random
import ./plain
import ./samples { Prediction, current, left }

// Gathers all that the program counts, in the plain version's form.
fn in_plain_form(line: Lineup, counts: Counts) -> plain.Counts {
  pair_counts = line.pair_counts()
  shares = List.filled_by(line.seats.size, at => plain.Share {
    as_leaver: counts.as_leaver(line, at),
    pairs: pair_counts[at],
    net: counts.nets[at],
  })

  plain.Counts { total: counts.total, shares }
}

fn counted(predictions: [Prediction], shape: Shape = Shape {}) -> plain.Counts {
  line = samples.lineup_of(predictions)
  in_plain_form(line, count(line, samples.keys_of(predictions), shape))
}

fn with_many_ties(edit rng: random.Rng) -> List<Prediction> {
  (longest_stay, highest_risk, leaving) = (rng.below(40), rng.below(40), rng.float())
  List.filled_by(rng.below(200), _ => {
    (days, risk) = (rng.below(longest_stay + 1), F64(rng.below(highest_risk + 1) - 5))
    if rng.chance(leaving) { left(days, risk) } else { current(days, risk) }
  })
}

test "a case that was counted by hand" {
  counts = counted([current(30, 0.5), left(20, 0.1), current(5, 0.9), left(10, 0.5)])
  expect counts.total == Tally { right: 1, wrong: 1, tied: 1 }
  expect counts.shares.map(share => (share.pairs, share.net)) == [(2, -1), (2, 0), (0, 0), (2, 1)]
}

test "there are no pairs until someone is known to have left sooner" {
  expect counted([]).total == Tally {}
  expect counted([current(1, 0.9), current(2, 0.1), left(3, 0.5), left(3, 0.7)]).total == Tally {}
}

test "the counts are the plain version's, for any stays and risks" (predictions: List<Prediction>) {
  expect counted(predictions) == plain.count(predictions)
}

test "the counts are the plain version's, across bands and with many ties" (seed: u32, band: u8) {
  var rng = random.new(seed)
  predictions = with_many_ties(edit rng)
  expect counted(predictions, Shape { least_band: u32(band) + 1 }) == plain.count(predictions)
}

test "a group and a part of it both get the plain counts" (seed: u32, band: u8, fifths: u8) {
  var rng = random.new(seed)
  predictions = with_many_ties(edit rng)
  positions = List.filled_by(predictions.size, at => u32(at)).filter(_ => rng.below(5) < fifths % 6)
  chosen = positions.map(at => predictions[at])

  line = samples.lineup_of(predictions)
  part = Part(line, positions, samples.lineup_of(chosen))
  (whole, own) =
    count_with_part(line, part, samples.keys_of(predictions), Shape { least_band: u32(band) + 1 })
  expect in_plain_form(line, whole) == plain.count(predictions)
  expect in_plain_form(part.line, own) == plain.count(chosen)
}
