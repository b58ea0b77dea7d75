import random
import ./books { subscribers_header, today }
import ./plain_subscribers
import ./random_files
import ./sheet

fn expect_plain_reading(text: Str, piece_size: pieces.PieceSize) {
  trace(text)
  expected: List<MapEntry<Text, Subscriber>>? = plain_subscribers.parse(text, today)
      .entry_list() catch _ {
    none
  }

  found: List<MapEntry<Text, Subscriber>>? = load(pieces.of_text(text, piece_size), today)
      .by_id()
      .entry_list() catch _ {
    none
  }

  expect found == expected
}

test "the subscribers are those that the plain reader finds" (seed: u32, piece_size: u8) {
  var rng = random.new(seed)
  count = rng.below(30)
  expect_plain_reading(random_files.any_subscribers(edit rng, count), 1 + Int(piece_size))
}

test "each bad cell is refused, as is an id that's repeated in another piece" {
  row: Str = each(
    ",pro,1,2026-01-01,5,left",
    "ann,pro,1,2026-01-01,5,left",
    "bo, ,1,2026-01-01,5,left",
    "bo,pro,-1,2026-01-01,5,left",
    "bo,pro,1.005,2026-01-01,5,left",
    "bo,pro,1,2026-02-30,5,left",
    "bo,pro,1,2026-01-01,-5,left",
    "bo,pro,1,2026-01-01,5,Left",
    "bo,pro,1,2026-01-01,9223372036854775807,current",
  )

  text = "{subscribers_header}ann,pro,1,2026-01-01,5,current\n{row}\n"
  expect load(pieces.of_text(text, each(1, 1000)), today) fails Refused {}
}

test "both readers let a current stay run until tomorrow, and a leaver's until any day" {
  (start, days_to_tomorrow, now) = each(
    ("2024-02-28", 2, "2024-02-29"),
    ("2025-02-28", 1, "2025-02-28"),
    ("2026-01-01", 365, "2026-12-31"),
    ("2027-01-09", 0, "2027-01-08"),
    ("2027-01-10", -1, "2027-01-08"),
    ("0000-01-01", 3_652_425, "9999-12-31"),
  )
  days = each(0, max(days_to_tomorrow, 0), days_to_tomorrow + 1, Int.max_value())
  status = each("left", "current")
  day = time.Date.parse(now) else panic("it's a date")
  text = "{subscribers_header}bo,pro,1,{start},{days},{status}\n"

  if status == "left" or days <= days_to_tomorrow {
    expect load(pieces.of_text(text), day).by_id() == plain_subscribers.parse(text, day)
  } else {
    expect load(pieces.of_text(text), day) fails Refused {}
    expect plain_subscribers.parse(text, day) fails sheet.Mistake { line: 2, .. }
  }
}

type Hundredths = Int where 0 <= it <= 99

test "a value is read as it was written, unless its point could be one between thousands" (
  whole: u32,
  hundredths: Hundredths,
) {
  decimals = "{hundredths.zero_pad(2)}000"[..each(0..=5)]
  (before, exponent) = (each("{whole}", "+{whole}", "000{whole}"), each("", "e0"))
  around = each("", " ", "\"")
  cell = "{around}{before}.{decimals}{exponent}{around}"
  text = "{subscribers_header}bo,pro,{cell},2026-01-01,5,left\n"

  if decimals.size == 3 and exponent.is_empty() {
    expect load(pieces.of_text(text), today) fails Refused {}
    expect plain_subscribers.parse(text, today) fails sheet.Mistake { line: 2, .. }
    return
  }

  cents = match decimals.size {
    0 => 0
    1 => hundredths / 10 * 10
    else => hundredths
  }

  expected = Money.units(100 * Int(whole) + cents)
  expect load(pieces.of_text(text), today).details.values == [expected]
  expect plain_subscribers.parse(text, today)["bo"].value == expected
}
