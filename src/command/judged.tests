// Which scores and subscribers are judged, and what the top of the report says of the rest.
import server/scenarios
import ../books { listed, rated, subscribers_file, subscribers_header }
import ../main { expect_report, run_on, with_tool }

// These ids are bare numbers, which an export might write as 1.0.
const four_numbers = subscribers_file(
  "100,10,left 200,20,left 300,60,current 400,60,current",
  start: "2025-01-01",
  id_prefix: "",
)

test "a pilot for one small segment is set aside" with scenarios {
  var people = "{subscribers_header}", usage = "", support = ""
  for number in 1..=30 {
    (days, is_business) = (10 * number, number % 5 == 1)
    contract = if is_business { "business,2400" } else { "consumer,120" }
    status = if number <= 24 { "left" } else { "current" }
    people.add("s{number},{contract},2026-01-01,{days},{status}\n")
    usage.add("{31 - number} ")
    support.add("{if is_business { 51 - number } else { days - 10 }} ")
  }

  pilot = "s1=3 s6=1 s11=4 s16=1 s21=5 s26=9"
  rows = [rated("usage", usage), rated("support", support), rated("pilot", pilot)]
  expected = """
    Judged 30 of 30 subscribers
      pilot: not judged, since only 6 subscribers had it and 30 had another score

    Overall: 30 subscribers, 24 left, 420 pairs
      score    success       95% interval  right  wrong  tied
      support   15.00%    0.00% to 70.30%     62    356     2
      usage    100.00%  38.55% to 100.00%    420      0     0
      usage against support: +85.00 ± 86.08 points, too close to call
      usage against a coin toss: +50.00 ± 69.80 points, too close to call
      No winner.

    Segment business: 6 subscribers, 5 left, 15 pairs
      score    success  95% interval  right  wrong  tied
      support  100.00%       unknown     15      0     0
      usage    100.00%       unknown     15      0     0
      support against usage: 0.00 points, too few subscribers to tell
      support against a coin toss: +50.00 points, too few subscribers to tell
      No winner.

    Segment consumer: 24 subscribers, 19 left, 266 pairs
      score    success       95% interval  right  wrong  tied
      support    0.00%    0.00% to 78.28%      0    266     0
      usage    100.00%  21.72% to 100.00%    266      0     0
      usage against support: +100.00 ± 127.53 points, too close to call
      usage against a coin toss: +50.00 ± 95.65 points, too close to call
      No winner.

    Most expensive surprises for support
      subscriber  segment   left after     value  right  wrong  tied  value missed
      s21         business    210 days  2,400.00      1      8     0      2,133.33

    """

  expect_report(expected, people, rows, "--top 1")
}

test "one row with a misspelled score leaves nobody out" with scenarios {
  contracts = "100,10,left 200,20,left 300,30,left 400,40,current 500,50,current"
  people = subscribers_file(contracts, ["consumer"])
  rows = [rated("usage", "5 1 4 2 3"), rated("Usage", "s1=9")]
  expected = """
    Judged 5 of 5 subscribers
      Usage: not judged, since only 1 subscriber had it and 5 had another score

    Overall: 5 subscribers, 3 left, 9 pairs
      score  success  95% interval  right  wrong  tied
      usage   66.67%       unknown      6      3     0
      usage against a coin toss: +16.66 points, too few subscribers to tell
      No winner.

    Segment consumer: 5 subscribers, 3 left, 9 pairs
      score  success  95% interval  right  wrong  tied
      usage   66.67%       unknown      6      3     0
      usage against a coin toss: +16.66 points, too few subscribers to tell
      No winner.

    Most expensive surprises for usage
      subscriber  segment   left after   value  right  wrong  tied  value missed
      s2          consumer     20 days  200.00      0      3     0        200.00

    """

  expect_report(expected, people, rows)
}

test "a score with exactly half of the largest reach still narrows the study" with scenarios {
  contracts = "100,10,left 200,20,left 300,30,left 400,40,current 500,50,current 600,60,current"
  people = subscribers_file(contracts, ["consumer"])
  rows = [
    rated("usage", "6 5 4 3 2 1"),
    rated("billing", "s1=1 s2=3 s4=2"),
    rated("pilot", "s5=1 s6=2"),
  ]

  expected = """
    Judged 3 of 6 subscribers
      Of the 3 not judged, 1 had left.
      billing: missing for 3 subscribers, left out for every score
      pilot: not judged, since only 2 subscribers had it and 6 had another score

    Overall: 3 subscribers, 2 left, 3 pairs
      score    success  95% interval  right  wrong  tied
      billing   33.33%       unknown      1      2     0
      usage    100.00%       unknown      3      0     0
      usage against billing: +66.66 points, too few subscribers to tell
      usage against a coin toss: +50.00 points, too few subscribers to tell
      No winner.

    Segment consumer: 3 subscribers, 2 left, 3 pairs
      score    success  95% interval  right  wrong  tied
      billing   33.33%       unknown      1      2     0
      usage    100.00%       unknown      3      0     0
      usage against billing: +66.66 points, too few subscribers to tell
      usage against a coin toss: +50.00 points, too few subscribers to tell
      No winner.

    Most expensive surprises for billing
      subscriber  segment   left after   value  right  wrong  tied  value missed
      s1          consumer     10 days  100.00      0      2     0        100.00

    """

  expect_report(expected, people, rows)
}

test "the size of the subscribers file plays no part in setting a score aside" with scenarios {
  contracts = listed(12, at => {
    "{100 * (at + 1)},{10 * (at + 1)},{if at < 4 { "left" } else { "current" }}"
  })

  people = subscribers_file(contracts, ["consumer"])
  rows = [rated("usage", "5 4 3 2 1"), rated("billing", "s1=3 s2=1 s5=2"), rated("pilot", "1 2")]

  expected = """
    Judged 3 of 12 subscribers
      Of the 9 not judged, 2 had left.
      billing: missing for 9 subscribers, left out for every score
      pilot: not judged, since only 2 subscribers had it and 5 had another score
      usage: missing for 7 subscribers, left out for every score

    Overall: 3 subscribers, 2 left, 3 pairs
      score    success  95% interval  right  wrong  tied
      billing   66.67%       unknown      2      1     0
      usage    100.00%       unknown      3      0     0
      usage against billing: +33.33 points, too few subscribers to tell
      usage against a coin toss: +50.00 points, too few subscribers to tell
      No winner.

    Segment consumer: 3 subscribers, 2 left, 3 pairs
      score    success  95% interval  right  wrong  tied
      billing   66.67%       unknown      2      1     0
      usage    100.00%       unknown      3      0     0
      usage against billing: +33.33 points, too few subscribers to tell
      usage against a coin toss: +50.00 points, too few subscribers to tell
      No winner.

    """

  expect_report(expected, people, rows, "--top 0")
}

test "older rows, late rows and unknown subscribers add nothing to a score's reach" with scenarios {
  contracts = "100,10,left 200,20,left 300,30,current 400,40,current 500,50,current"
  people = subscribers_file(contracts, ["consumer"])
  rows = [
    rated("usage", "5 4 3 2 1"),
    rated("pilot", "1 2"),
    rated("pilot", "3 4", "2025-12-01"),
    rated("pilot", "s3=1 s4=2 s5=3", "2026-01-02"),
    rated("pilot", "x=1 y=2"),
    rated("exit", "s1=9", "2026-02-01"),
  ]

  expected = """
    Judged 5 of 5 subscribers
      exit: excluded 1 row dated after the starting day
      exit: not judged, since nobody had it by their starting day
      pilot: excluded 3 rows dated after the starting day
      pilot: not judged, since only 2 subscribers had it and 5 had another score
      Ignored 2 score rows for unknown subscribers.

    Overall: 5 subscribers, 2 left, 7 pairs
      score  success  95% interval  right  wrong  tied
      usage  100.00%       unknown      7      0     0
      usage against a coin toss: +50.00 points, too few subscribers to tell
      No winner.

    Segment consumer: 5 subscribers, 2 left, 7 pairs
      score  success  95% interval  right  wrong  tied
      usage  100.00%       unknown      7      0     0
      usage against a coin toss: +50.00 points, too few subscribers to tell
      No winner.

    """

  expect_report(expected, people, rows)
}

test "a dispute or a bad row stops the run, even in a score that's set aside" with scenarios {
  contracts = "100,10,left 200,20,left 300,30,current 400,40,current 500,50,current"
  people = subscribers_file(contracts, ["consumer"])
  rows = [rated("usage", "5 4 3 2 1"), rated("pilot", each("s1=1 s1=2", "s1=1 s2=high"))]
  with_tool(() => {
    found = run_on(people, rows)
    expect found.exit_code == 1 and found.stdout == "" and found.stderr.contains("line 8")
  })
}

test "a dispute doesn't matter if it's late or a newer row follows, nor does a repeated risk"
    with scenarios {
  contracts = "100,10,left 200,20,left 300,60,current 400,5,left"
  people = subscribers_file(contracts, ["a", "a", "a", "b"], start: "2025-06-01")
  rows = [
    rated("usage", "s1=0 s1=1", "2025-05-01"),
    rated("usage", "s1=9 s2=5 s2=5.0", "2025-06-01"),
    rated("usage", "s3=2", "2025-05-31"),
    rated("usage", "s4=7 s4=8", "2025-06-02"),
  ]

  expected = """
    Judged 3 of 4 subscribers
      Of the 1 not judged, 1 had left.
      usage: excluded 2 rows dated after the starting day
      usage: missing for 1 subscriber, left out for every score

    Overall: 3 subscribers, 2 left, 3 pairs
      score  success  95% interval  right  wrong  tied
      usage  100.00%       unknown      3      0     0
      usage against a coin toss: +50.00 points, too few subscribers to tell
      No winner.

    Segment a: 3 subscribers, 2 left, 3 pairs
      score  success  95% interval  right  wrong  tied
      usage  100.00%       unknown      3      0     0
      usage against a coin toss: +50.00 points, too few subscribers to tell
      No winner.

    """

  expect_report(expected, people, rows)
}

test "without --fresh, a report on late rows alone doesn't speak of fresh risks" with scenarios {
  with_tool(() => {
    printed = run_on(four_numbers, [rated("exit", "1=1", "2025-01-02")]).stdout
    expect printed.lines()[1] == "  Of the 4 not judged, 2 had left."
    expect printed.lines()[2] == "  Nobody had a score by their starting day."
  })
}

test "a score whose ids all fail to match is named, and its rows are still counted" with scenarios {
  rows = [
    rated("billing", "1=4 2=3 3=2 4=1 9=1", "2025-01-01"),
    rated("support", "1.0=1 2.0=2 3.0=3 4.0=4", "2025-01-01"),
    rated("usage", "1=3 2=4 3=1 4=2", "2025-01-01"),
  ]

  group = """
    4 subscribers, 2 left, 5 pairs
      score    success  95% interval  right  wrong  tied
      billing  100.00%       unknown      5      0     0
      usage     80.00%       unknown      4      1     0
      billing against usage: +20.00 points, too few subscribers to tell
      billing against a coin toss: +50.00 points, too few subscribers to tell
      No winner.
    """

  expected = """
    Judged 4 of 4 subscribers
      support: not judged, since all of its rows are for unknown subscribers
      Ignored 5 score rows for unknown subscribers.

    Overall: {group}

    Segment a: {group}

    """

  expect_report(expected, four_numbers, rows, "--top 0")
}

test "with --fresh, a score for unknown subscribers isn't called late or too old" with scenarios {
  rows = [
    rated("usage", "1.0=3", "2025-01-01"),
    rated("usage", "2.0=2", "2024-01-01"),
    rated("usage", "3.0=1", "2025-06-01"),
    rated("billing", "1=5", "2024-01-01"),
    rated("billing", "9=5", "2025-01-01"),
  ]

  expected = """
    Judged 0 of 4 subscribers
      Of the 4 not judged, 2 had left.
      Nobody had a fresh risk.
      billing: too old for 1 subscriber
      billing: not judged, since nobody had a fresh risk from it
      usage: not judged, since all of its rows are for unknown subscribers
      Ignored 4 score rows for unknown subscribers.

    Overall: 0 subscribers, 0 left
      No winner: nobody is known to have left sooner than another.

    """

  expect_report(expected, four_numbers, rows, "--fresh 30 --calls 2")
}

test "those who lack a score are counted once, and so are the leavers among them" with scenarios {
  people = subscribers_file(
    "100,10,left 100,20,left 100,30,left 100,200,left {"100,60,current ".repeat(4)}"
  )
  rows = [
    rated("billing", "s1=8 s2=7 s5=4 s6=3 s7=2"),
    rated("usage", "s1=8 s3=6 s5=4 s6=3 s7=2 s8=1"),
  ]

  group = """
    4 subscribers, 1 left, 3 pairs
      score    success  95% interval  right  wrong  tied
      billing  100.00%       unknown      3      0     0
      usage    100.00%       unknown      3      0     0
      billing against usage: 0.00 points, too few subscribers to tell
      billing against a coin toss: +50.00 points, too few subscribers to tell
      No winner.
    """

  expected = """
    Judged 4 of 8 subscribers
      Of the 4 not judged, 3 had left.
      billing: missing for 3 subscribers, left out for every score
      usage: missing for 2 subscribers, left out for every score

    Overall: {group}

    Segment a: {group}

    Top 1 call: 1 left within 15 days, worth 100.00
      score         left  stayed  not known  value reached
      billing       1.00    0.00       0.00         100.00
      usage         1.00    0.00       0.00         100.00
      random calls  0.25    0.75       0.00          25.00
      billing against usage: 0.00 ± 1.00 leavers, too close to call
      billing against random calls: +0.75 ± 2.74 leavers, too close to call
      No winner for calls.

    """

  expect_report(expected, people, rows, "--top 0 --calls 1 --within 15")
}
