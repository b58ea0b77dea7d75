test "days compare as their dates do" (a: time.Date, b: time.Date) {
  expect (day_of(a) < day_of(b)) == (a < b) and day_of(a) > 0
}

fn day_in(text: Str) -> Day { day_of(time.Date.parse(text) else panic("it's a date")) }

test "going back counts calendar days, over the ends of months and leap days" {
  (days, from, to) = each(
    (0, "2026-06-01", "2026-06-01"),
    (1, "2026-05-01", "2026-04-30"),
    (30, "2024-03-01", "2024-01-31"),
    (30, "2025-03-01", "2025-01-30"),
    (30, "2100-03-01", "2100-01-30"),
    (30, "2026-01-10", "2025-12-11"),
    (3_652_424, "9999-12-31", "0000-01-01"),
  )
  expect earliest_within(days, day_in(from)) == day_in(to)
}

test "going back past the earliest date leaves no day out" {
  expect earliest_within(each(3_652_425, Int.max_value()), day_in("9999-12-31")) == 0
  expect earliest_within(each(1, Int.max_value()), day_in("0000-01-01")) == 0
}
