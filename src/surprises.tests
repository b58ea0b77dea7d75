import ./samples { current, left }

test "surprises are ranked by the value that was missed" {
  counts = pairs.count([
    left(1, 0.9),  // foreseen
    left(1, 0.0),  // two pairs wrong and one tied, so 5/6 missed
    left(1, 0.4),  // two right and one tied, so 1/6 missed
    left(1, 0.0),  // as costly as the second
    current(9, 0.4),
    current(9, 0.2),
    left(10, 0.0),  // not known to have left sooner than anyone
  ])

  values: List<Money> = [9000, 100, 1000.02, 100, 9000, 9000, 9000]
  expect costliest(values, counts, 9).map(one => "{one.at}: {one.cost}")
    == ["2: 166.67", "1: 83.33", "3: 83.33"]
  expect costliest(values, counts, 1).map(one => one.at) == [2]
}

test "a current subscriber is never a surprise" (
  predictions: List<pairs.Prediction>,
  value: Money,
) {
  values = List.filled(predictions.size, value)
  for surprise in costliest(values, pairs.count(predictions), predictions.size) {
    expect predictions[surprise.at].stay.status is :left
  }
}
