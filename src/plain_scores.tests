import ./books { scores_header, subscribers_header, today }
import ./plain_subscribers

fn parse_rows(rows: [Str], fresh: Days? = none) -> Scores {
  people = "{subscribers_header}ann,pro,1,2026-01-31,5,left\nbo,pro,1,2026-03-01,5,current\n"
  parse("{scores_header}{rows.join("\n")}", plain_subscribers.parse(people, today), fresh)
}

fn Score.risks(self) -> List<(Size, F64)> {
  @readings.map((at, reading) => (at, F64(reading.risk)))
}

test "the latest risk up to the starting day counts, whatever the order of the rows" {
  var rows = [
    "ann,x,2025-12-31,1", "ann,x,2026-01-31,2", "ann,x,2026-02-01,3", "ann,x,9999-01-01,4",
  ]
  for at in 1..rows.size { rows.swap(at, each(0..at + 1)) }

  score = parse_rows(rows).by_name["x"]
  expect score.risks() == [(0, 2.0)]
  expect score.late_rows == 2
}

test "each subscriber has their own starting day, and rows for unknown ones are counted" {
  found = parse_rows(["ann,x,2026-02-15,1", "bo,x,2026-02-15,2", "cy,x,2026-02-15,3"])
  expect found.by_name["x"].risks() == [(1, 2.0)]
  expect found.unknown_rows == 1
}

test "two risks for one date are refused only if they differ and would count" {
  expect parse_rows(["ann,x,2026-01-01,1", "ann,x,2026-01-01,2"]) fails Mistake { line: 3, .. }

  rows: List<Str> = each(
    ["ann,x,2026-01-01,1", "ann,x,2026-01-01,1.0"],
    ["ann,x,2026-01-01,2", "ann,x,2026-01-01,3", "ann,x,2026-01-02,1"],
    ["ann,x,2026-02-01,2", "ann,x,2026-02-01,3", "ann,x,2026-01-02,1"],
  )
  expect parse_rows(rows).by_name["x"].risks() == [(0, 1.0)]
}

test "a bad row is refused, even if it wouldn't have counted" {
  row = each(
    "ann,x,2026-01-01,NaN",
    "ann,x,2026-01-01,1e999",
    "ann,x,2027-01-01,",
    "ann,x,,1",
    "cy,,2026-01-01,1",
    ",x,2026-01-01,1",
    "ann,x,2026-01-01",
  )

  expect parse_rows([row]) fails Mistake { line: 2, .. }
}

test "a risk is fresh for exactly so many days, and a late one never is" {
  rows: List<Str> = [
    "ann,x,2025-12-31,1", "ann,x,2026-01-01,2", "ann,x,2026-02-01,3",
    "bo,x,2026-01-28,4", "bo,x,2026-01-29,5", "bo,x,2026-03-02,6",
  ]

  score = parse_rows(rows, fresh: 30).by_name["x"]
  expect score.risks() == [(0, 2.0)]
  expect score.too_old() == 1 and score.late_rows == 2
}

test "a dispute is named only if its date is fresh" {
  rows: List<Str> = [
    "ann,x,2026-01-01,1", "ann,x,2026-01-01,2", "bo,x,2026-03-01,1", "bo,x,2026-03-01,2",
  ]
  expect parse_rows(rows, fresh: 30) fails Mistake { line: 3, .. }
  expect parse_rows(rows, fresh: 29) fails Mistake { line: 5, .. }
}
