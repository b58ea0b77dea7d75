// Random CSV files for tests. Most are valid, and have few values, so that rows often clash.
import random
import ./books { today }

fn one_of(edit rng: random.Rng, choices: [Str]) -> Text { choices[rng.below(choices.size)] }

fn id_of(number: Int) -> Text {
  if number % 3 == 0 { "a-long-id-{number}" } else { "s{number}" }
}

fn any_date(edit rng: random.Rng) -> Text {
  one_of(edit rng, [
    "0000-01-01", "2025-12-31", "2026-01-01", "2026-01-31", "2026-02-01", "9999-12-31",
  ])
}

pub fn any_blank_rows(edit rng: random.Rng) -> Text {
  var text = ""
  for _ in 0..rng.below(3) {
    width = 1 + rng.below(3)
    cells = List.filled_by(width, _ => {
      one_of(edit rng, ["", "", " ", "\t", "\u{a0}", "\"\"", "\" \n\""])
    })

    text.add(cells.join(",") + one_of(edit rng, ["\n", "\r\n"]))
  }

  text
}

// Writes the rows in one of several styles. A few files have a cell spoiled.
fn written(edit rng: random.Rng, take rows: List<List<Text>>) -> Text {
  if rng.chance(0.2) {
    edit row = rows[rng.below(rows.size)]
    row[rng.below(row.size)] = one_of(edit rng, ["", "x", "-1", "s1", "1,2", "\"", "\r"])
  }

  (ending, first_column) = (one_of(edit rng, ["\n", "\n", "\r\n"]), rng.below(4))
  odd_chance = if rng.chance(0.5) { 0.0 } else { 0.1 }
  var lines = List<Text>()
  for row in rows {
    note = if rng.chance(odd_chance) { "\"two\nlines\"" } else { "note" }
    cells = (row[first_column..] + [note] + row[..first_column]).map(cell => {
      if rng.chance(odd_chance) and not cell.has('"') {
        one_of(edit rng, [" {cell}\t", "\"{cell}\""])
      } else {
        cell
      }
    })

    lines.push(cells.join(","))
    if rng.chance(odd_chance) { lines.push(one_of(edit rng, ["", ",".repeat(row.size)])) }
  }

  lines.join(ending) + one_of(edit rng, [ending, ending, ""])
}

// In most files, only leavers have stays that end in the future, or few files would be valid.
pub fn any_subscribers(edit rng: random.Rng, count: Size) -> Text {
  var rows: List<List<Text>> = [["subscriber", "segment", "value", "start", "days", "status"]]
  (longest, allows_future) = ("9223372036854775807", rng.chance(0.1))
  for number in 0..count {
    start = any_date(edit rng)
    days = one_of(edit rng, ["0", "1", "30", "+30", longest])
    ends_in_future = days == longest or start == "{today}" and days.ends_with("30")
    rows.push([
      id_of(number),
      one_of(edit rng, ["pro", "pro", "small business", "Zürich"]),
      one_of(edit rng, ["0", "12", "99.5", "1200.50", "1.5e3", "123456789.25"]),
      start,
      days,
      if ends_in_future and not allows_future {
        "left"
      } else {
        one_of(edit rng, ["left", "current"])
      },
    ])
  }

  written(edit rng, rows)
}

// A few of the rows are for unknown subscribers, and one score is rare.
pub fn any_scores(edit rng: random.Rng, subscriber_count: Size, row_count: Size) -> Text {
  var rows: List<List<Text>> = [["subscriber", "score", "date", "risk"]]
  for _ in 0..row_count {
    rows.push([
      id_of(rng.below(subscriber_count + 2)),
      if rng.chance(0.05) { "rare" } else { one_of(edit rng, ["usage", "churn model"]) },
      any_date(edit rng),
      one_of(edit rng, ["0", "-0.0", "0.5", "5e-1", "-7", "0.12345678901234567"]),
    ])
  }

  written(edit rng, rows)
}
