import ./ranks { Risk }
import ./samples { Prediction, current, left }

fn list_of(predictions: [Prediction], calls: CallCount, value: Money = 1) -> CallList {
  customers = predictions.map(one => Customer { stay: one.stay, value })
  of(samples.keys_of(predictions), customers, calls, within: 30)
}

test "a leaver on the last day has left, and a current subscriber on that day has stayed" {
  days: List<Days> = [0, 29, 30, 31, Int.max_value()]
  expect days.map(count => fate_of(Stay { days: count, status: :left }, 30))
    == [:left, :left, :left, :stayed, :stayed]
  expect days.map(count => fate_of(Stay { days: count, status: :current }, 30))
    == [:not_known, :not_known, :stayed, :stayed, :stayed]
}

test "three who are tied at the cut share the last two calls" {
  people = [left(5, 3.0), left(1, 1.0), current(12, 3.0), left(9, 5.0), current(60, 3.0)]
  cut = Cut { key: ranks.key_of(3.0), tied: 3, spare: 2 }
  expect list_of(people, calls: 3) == CallList { cut, left: 5, stayed: 2, not_known: 2, value: 500 }
}

test "risks are tied only if they're equal, as 0 and -0 are" {
  expect list_of([left(1, 0.0), current(99, -0.0)], calls: 1).cut.tied == 2

  close = list_of([left(1, 1.0), current(99, 1.0 + F64.epsilon())], calls: 1)
  expect close.cut.tied == 1 and close.left == 0
}

test "the largest contracts add up" {
  most = Money.units(Int.max_value())
  expect list_of([left(1, 1.0), left(1, 2.0), left(1, 3.0)], calls: 3, value: most).value
    == 3 * i128(Int.max_value())
}

test "a list uses exactly its calls" (people: List<Prediction>, drawn: u8) {
  if people.is_empty() { return }

  calls = 1 + Int(drawn) % people.size
  list = list_of(people, calls)
  expect list.left + list.stayed + list.not_known == calls * list.cut.tied
}
