import ./books { subscribers_header }

const today = time.Date { year: 2027, month: 1, day: 8 }

fn refusal(text: Str) -> Text {
  _ = parse(text, today) catch e { return "{e.line}: {e.message}" }
  "accepted"
}

test "a spreadsheet's export is read" {
  found = parse(
    "\u{feff}Status, Days,Start,Value,Segment,Notes,Subscriber\r\n,,,,,,\r\n"
      + "current, 40 ,2026-01-05,99.5,\"Small, EU\",call back,ann\r\n",
    today,
  )

  expect found.keys() == ["ann"]
  expect found.get("ann") == Subscriber {
    segment: "Small, EU",
    value: 99.50,
    start: time.Date { year: 2026, month: 1, day: 5 },
    stay: Stay { days: 40, status: :current },
  }
}

test "a bad row is refused, with its line and the reason" {
  (row, message) = each(
    (",pro,1,2026-01-01,5,left", "subscriber is blank"),
    ("ann,pro,1,2026-01-01,5,left", `subscriber "ann" is listed twice`),
    ("bo, ,1,2026-01-01,5,left", "segment is blank"),
    ("bo,pro,-1,2026-01-01,5,left", `value "-1" isn't an amount such as 1200.50`),
    ("bo,pro,1.005,2026-01-01,5,left", `value "1.005" isn't an amount such as 1200.50`),
    ("bo,pro,.500,2026-01-01,5,left", `value ".500" isn't an amount such as 1200.50`),
    ("bo,pro,1,2026-02-30,5,left", `start "2026-02-30" isn't a date such as 2026-01-31`),
    ("bo,pro,1,2026-01-01,-5,left", `days "-5" isn't a whole number from 0 up`),
    ("bo,pro,1,2026-01-01,5,", `status "" isn't left or current`),
    ("bo,pro,1,2026-01-01,5,paused", `status "paused" isn't left or current`),
    (
      "bo,pro,1,2027-01-01,9,current",
      `days "9" from start 2027-01-01 ends in the future, but the status is current`,
    ),
    ("\"bo,pro,1,2026-01-01,5,left", "a quote isn't closed"),
  )

  expect refusal("{subscribers_header}ann,pro,1,2026-01-01,5,current\n{row}") == "3: {message}"
}

expect refusal("") == "1: there's no column named subscriber"
expect refusal("subscriber,segment,value,start,days\n") == "1: there's no column named status"
expect refusal("\n\nsubscriber,value\n") == "3: there's no column named segment"
