import random
import ./plain
import ./samples { Prediction, blurred, counts_of, current, left, population, sample_of }

fn success(predictions: [Prediction]) -> Success {
  sample_of(predictions).success(counts_of(predictions))
}

fn plain_rate(predictions: [Prediction]) -> F64 {
  total = plain.count(predictions).total
  (F64(total.right) + F64(total.tied) / 2.0) / F64(total.right + total.wrong + total.tied)
}

test "a tie is worth half of a right pair" {
  expect success([left(1, 0.5), current(2, 0.5), current(2, 0.1)]).rate == 7500
}

test "one leaver gives no interval, however many pairs there are" {
  predictions = List.filled(500, current(9, 0.1)) + [left(1, 0.9)]
  expect success(predictions) == Success { rate: 10_000, interval: none }
}

test "a perfect record on three leavers may be luck" {
  predictions = List.filled(500, current(9, 0.1)) + List.filled(3, left(1, 0.9))
  expect success(predictions).interval is some((low, 10_000)) and low < 5000
}

test "the standard error is what recounting without each subscriber gives" {
  var rng = random.new(each(0..5))
  truth = population(edit rng, 40)
  rival = blurred(edit rng, truth, 1.0).map(one => Prediction { ..one, risk: one.risk.round() })

  whole = plain_rate(truth) - plain_rate(rival)
  var variance = 0.0
  for at in 0..truth.size {
    gap = plain_rate(truth[..at] + truth[at + 1..]) - plain_rate(rival[..at] + rival[at + 1..])
    variance += (gap - whole) * (gap - whole)
  }

  found = sample_of(truth).standard_error(counts_of(truth), counts_of(rival))
  expect (found - variance.sqrt()).abs() < 1e-12
}

test "about 95% of intervals hold the true rate" {
  set_time_limit(120s)
  var rng = random.new(1)
  results = List.filled_by(400, _ => {
    truth = population(edit rng, 800)
    success(blurred(edit rng, truth, 1.0))
  })

  true_rate = results.sum(one => one.rate) / results.size
  held = results.count(one => one.interval is some((low, high)) and low <= true_rate <= high)
  expect 372 <= held <= 392
}
