import random

// Reads the cells as a column. Other text follows each.
fn read_as<T: Owned>(cells: [Text], parse: fn(Column) -> T fails Refused) -> T? {
  rows = cells.map(cell => "{cell},more text\n").join("")
  {
    grid.read_header("a,b\n", ["a"]).parse(rows, found => parse(found.column(0)))
  } catch _ {
    return none
  }
}

fn expect_plain_number(cell: Text) {
  expect read_as([cell], column => to_risk_keys(column)[0])
    == cell.to_float().map(risk => ranks.key_of(risk))
  expect read_as([cell], column => to_money(column)[0]) == subscribers.to_money(cell)
}

test "short numbers take the shortcut" {
  found = read_as(
    ["0.123456", "99999999", "-7.", "1e3"],
    column => short_numbers(column, (digits, scale, _) => u64(digits) * 10_000_000 + scale),
  )
  expect found == [1_234_561_000_000, 999_999_990_000_001, 70_000_001, not_short]
}

test "names are numbered as they first appear" (seed: u32, count: u8) {
  parts: List<Str> = ["a", "b", "\u{0}", "aaaaaaaa"]
  var rng = random.new(seed), different = List<Text>()
  cells =
    List.filled_by(count, _ => List.filled_by(1 + rng.below(4), _ => parts[rng.below(4)]).join(""))
  for cell in cells { different.push_unique(cell) }

  (numbering, numbers) = read_as(cells, column => to_numbered(column)) else panic("none is blank")
  expect numbering.keys() == different
  expect numbers.map(number => different[number]) == cells
}

test "odd numbers are read as the plain readers read them" {
  expect_plain_number(
    each(
      ".",
      "-",
      "-.",
      "-0",
      ".5",
      "5.",
      "1.2.3",
      "--1",
      "+1",
      "1e3",
      "1/2",
      "1:2",
      "1é",
      "é1",
      "1.500",
      "NaN",
      "123456789",
    )
  )
}

test "numbers are read as the plain readers read them" (seed: u32) {
  var rng = random.new(seed)
  for _ in 0..20 {
    var cell = ""
    for _ in 0..=rng.below(10) {
      choices: Str = if rng.chance(0.8) { "0123456789" } else { "....--+e/:" }
      cell.push_char(Char(choices[rng.below(choices.size)]))
    }

    trace(cell)
    expect_plain_number(cell)
  }
}

test "each cell is read as its own date, whether or not it repeats the last" (
  a: time.Date,
  b: time.Date,
) {
  expect read_as(["{a}", "{a}", "{b}"], column => to_days(column).map(day => calendar.date_of(day)))
    == [a, a, b]
}

test "a bad date is refused, even after a good one like it" {
  bad: Text = each("2026-02-29", "2026-02-281", "2026-02-2", "2026/02/28")
  expect read_as(["2026-02-28", bad], column => to_days(column)) is none
  expect read_as(["\u{0}".repeat(10)], column => to_days(column)) is none
}
