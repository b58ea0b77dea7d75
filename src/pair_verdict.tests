import random
import ./samples { Prediction, blurred, counts_of, current, left, population, sample_of }

fn winner_of(scores: [List<Prediction>]) -> Size? {
  counts = scores.map(score => counts_of(score))
  if counts[0].total.pairs() == 0 { return none }
  decide(sample_of(scores[0]), counts, group_count: 1).verdict.winner()
}

test "a much better score wins, unless a rival is as good" {
  var rng = random.new(1)
  truth = population(edit rng, 1000)
  (poor, twin) = (blurred(edit rng, truth, 3.0), blurred(edit rng, truth, 0.05))
  expect winner_of([poor, truth]) == 1
  expect winner_of([truth]) == 0
  expect winner_of([poor, truth, twin]) is none
  expect winner_of([truth, truth]) is none
}

test "the best of two useless scores doesn't win" {
  var rng = random.new(1)
  truth = population(edit rng, 1000)
  backward = truth.map(one => Prediction { ..one, risk: -one.risk })
  constant = truth.map(one => Prediction { ..one, risk: 0.5 })
  expect winner_of([backward, constant]) is none
}

test "more verdicts need wider margins" {
  var rng = random.new(1)
  truth = population(edit rng, 1000)
  (sample, counts) = (sample_of(truth), [counts_of(truth)])
  expect decide(sample, counts, 1).verdict.over_chance.margin is some(alone)
    and decide(sample, counts, 20).verdict.over_chance.margin is some(among_many)
    and among_many > alone
}

test "among equally good scores, luck names a winner in under 5% of samples" {
  set_time_limit(120s)
  size = each(5, 20, 100, 1000)
  var rng = random.new(size), winners = 0
  for _ in 0..200 {
    truth = population(edit rng, size)
    scores = List.filled_by(3, _ => blurred(edit rng, truth, 1.0))
    winners += Int(winner_of(scores) is not none)
  }

  expect winners < 10
}

test "a random flag seldom wins by happening to catch a few leavers" {
  set_time_limit(120s)
  leaver_count = each(2, 3, 4, 6, 10)
  var rng = random.new(leaver_count), winners = 0
  for _ in 0..400 {
    flags = List.filled_by(300, at => {
      flag = F64(rng.below(2))
      if at < leaver_count { left(1, flag) } else { current(9, flag) }
    })

    winners += Int(winner_of([flags]) is not none)
  }

  expect winners < 20
}
