import random

// Reads the cells as a column. Text follows them, so that they can take the shortcut.
fn read_as<T: Owned>(cells: [Text], parse: fn(Column) -> T fails Refused) -> T? {
  rows = cells.map(cell => "{cell},more text\n").join("")
  {
    grid.read_header("a,b\n", ["a"]).parse(rows, found => parse(found.column(0)))
  } catch _ {
    return none
  }
}

fn expect_plain_number(cell: Text) {
  trace(cell)
  expect read_as([cell], column => to_risk_keys(column)[0])
    == cell.to_float().map(risk => ranks.key_of(risk))
  expect read_as([cell], column => to_money(column)[0]) == subscribers.to_money(cell)
}

expect short_number("0.123456,", 0, 8) == (123_456, 6)
expect short_number("99999999,", 0, 8) == (99_999_999, 0)
expect short_number("7.,more text", 0, 2) == (7, 0)

test "odd numbers are read as the plain readers read them" {
  expect_plain_number(
    each(
      ".",
      "-",
      "-.",
      "-0",
      ".5",
      "5.",
      "1.2.3",
      "--1",
      "+1",
      "1e3",
      "1/2",
      "1:2",
      "1é",
      "é1",
      "1.500",
      "NaN",
      "123456789",
    )
  )
}

test "numbers are read as the plain readers read them" (seed: u32) {
  var rng = random.new(seed)
  for _ in 0..20 {
    var cell = ""
    for _ in 0..=rng.below(10) {
      choices: Str = if rng.chance(0.8) { "0123456789" } else { "....--+e/:" }
      cell.push_char(Char(choices[rng.below(choices.size)]))
    }

    expect_plain_number(cell)
  }
}

test "days compare as their dates do" (a: time.Date, b: time.Date) {
  expect read_as(["{a}", "{a}", "{b}"], column => to_days(column).map(day => date_of(day)))
    == [a, a, b]
  expect (day_of(a) < day_of(b)) == (a < b) and day_of(a) > 0
}

test "a bad date is refused, even after a good one like it" {
  bad: Text = each("2026-02-29", "2026-02-281", "2026-02-2", "2026/02/28")
  expect read_as(["2026-02-28", bad], column => to_days(column)) is none
  expect read_as(["\u{0}".repeat(10)], column => to_days(column)) is none
}
