import ./plain
import ./samples { Prediction, current, left }

fn top(values: [Money], predictions: [Prediction], limit: Size) -> List<Surprise> {
  (line, counts) = (samples.lineup_of(predictions), samples.counts_of(predictions))
  costliest(line, counts, at => values[at], limit)
}

test "surprises are ranked by the value that was missed" {
  predictions = [
    left(1, 0.9),  // foreseen
    left(1, 0.0),  // two pairs wrong and one tied, so 5/6 missed
    left(1, 0.4),  // two right and one tied, so foreseen, though 1/6 of a large value was missed
    left(1, 0.0),  // as costly as the second
    left(1, 0.2),  // one right, one wrong and one tied, so exactly half missed
    current(9, 0.4),
    current(9, 0.2),
    left(10, 0.0),  // not known to have left sooner than anyone
  ]

  values: List<Money> = [9000, 100, 1000.02, 100, 200.01, 9000, 9000, 9000]
  expect top(values, predictions, 9).map(one => "{one.at}: {one.cost}")
    == ["4: 100.01", "1: 83.33", "3: 83.33"]
  expect top(values, predictions, 1).map(one => one.at) == [4]
}

test "a current subscriber is never a surprise" (predictions: List<Prediction>, value: Money) {
  values = List.filled(predictions.size, value)
  for surprise in top(values, predictions, predictions.size) {
    expect predictions[surprise.at].stay.status is :left
  }
}

test "the shortlist is the top of the whole list" (people: List<(u8, u8, u8)>, limit: u8) {
  predictions = people.map(((days, risk, _)) => left(days % 8, F64(risk % 4)))
  values: List<Money> = people.map(((_, _, cents)) => Money.units(cents % 4))

  var all = List<Surprise>()
  for at, share in plain.count(predictions).shares {
    tally = share.as_leaver
    if plain.is_surprise(tally) {
      all.push(Surprise { at, tally, cost: cost_of(values[at], tally) })
    }
  }

  all.sort_by(surprise => -surprise.cost.units)
  expect top(values, predictions, limit % 6) == all.first_items(limit % 6)
}
