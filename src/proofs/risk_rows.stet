// A piece's rows, in the terms of latest.stet.
part of risk_rows

spec fn name_of(number: u32, score_names: Numbering) -> Text {
  if number < score_names.size { score_names.key_at(number) } else { "" }
}

spec fn Row.named(self, score_names: Numbering) -> latest.Rating {
  latest.Rating {
    score: name_of(@score, score_names),
    subscriber: @subscriber,
    risk: @reading.value(),
  }
}

pub spec fn named(rows: [Row], score_names: Numbering) -> [latest.Rating] {
  rows.map(row => row.named(score_names))
}

// Those of the first `end` rows in some columns whose subscribers are known. This unpacks each id
// for itself, so that it checks `roster.identify`.
spec fn given_in(
  end: Int,
  found: [Found],
  score_names: Numbering,
  score_numbers: [u32],
  days: [Day],
  keys: [u64],
) -> [Given] {
  require end <= found.size, end <= score_numbers.size, end <= days.size, end <= keys.size
  decreases end
  claim every row in result {
    any at in 0..end { row.risk.day == days[at] }
  }

  if end <= 0 { return [] }
  at = end - 1
  earlier = given_in(at, found, score_names, score_numbers, days, keys)
  if found[at].count == 0 { return earlier }

  risk = Dated { day: days[at], key: keys[at] }
  earlier + [
    Given {
      score: name_of(score_numbers[at], score_names),
      subscriber: found[at].count - 1,
      start: found[at].note,
      risk,
    },
  ]
}
