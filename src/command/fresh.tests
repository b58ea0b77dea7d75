// What --fresh changes.
import server/scenarios { CommandResult, run_command }
import ../books { rated, subscribers_file, subscribers_header }
import ../main { expect_report, run_on, with_tool }

const four_from_june =
  subscribers_file("100,5,left 100,20,left 100,60,current 100,60,current", start: "2026-06-01")

test "--fresh counts calendar days from each subscriber's own starting day" with scenarios {
  people = subscribers_header + """
    s1,a,100,2024-03-01,10,left
    s2,a,200,2024-03-01,20,left
    s3,a,300,2025-03-01,30,left
    s4,b,400,2025-03-01,40,current
    s5,a,500,2026-01-10,50,current
    s6,a,600,2026-01-10,60,current
    """

  rows = """
    s1,usage,2024-01-31,9
    s2,usage,2024-01-30,8
    s3,usage,2025-01-30,2
    s4,usage,2025-01-29,1
    s5,usage,2025-12-11,3
    s6,usage,2025-12-10,1
    """

  expected = """
    Judged 3 of 6 subscribers
      Of the 3 not judged, 1 had left.
      usage: too old for 3 subscribers
      usage: missing for 3 subscribers, left out for every score

    Overall: 3 subscribers, 2 left, 3 pairs
      score  success  95% interval  right  wrong  tied
      usage   66.67%       unknown      2      1     0
      usage against a coin toss: +16.66 points, too few subscribers to tell
      No winner.

    Segment a: 3 subscribers, 2 left, 3 pairs
      score  success  95% interval  right  wrong  tied
      usage   66.67%       unknown      2      1     0
      usage against a coin toss: +16.66 points, too few subscribers to tell
      No winner.

    Most expensive surprises for usage
      subscriber  segment  left after   value  right  wrong  tied  value missed
      s3          a           30 days  300.00      0      1     0        300.00

    """

  expect_report(expected, people, [rows], "--fresh 30")
}

test "the latest fresh risk counts, for surprises and calls too" with scenarios {
  contracts = "1000,5,left 250.50,20,left 100,60,current 100,10,current 9000,2,left"
  people = subscribers_file(contracts, start: "2026-06-01")
  rows = [
    rated("usage", "s1=9", "2026-05-31"),
    rated("usage", "s1=0", "2026-05-26"),
    rated("usage", "s1=0", "2025-06-01"),
    rated("usage", "s2=0", "2026-05-25"),
    rated("usage", "s2=7", "2026-06-01"),
    rated("usage", "s3=1", "2026-05-28"),
    rated("usage", "s3=99", "2026-01-01"),
    rated("usage", "s4=7", "2026-05-28"),
    rated("usage", "s5=50", "2026-05-24"),
    rated("usage", "s5=60", "2026-04-01"),
    rated("billing", "1 2 3 4 5", "2026-06-01"),
  ]

  expected = """
    Judged 4 of 5 subscribers
      Of the 1 not judged, 1 had left.
      usage: too old for 1 subscriber
      usage: missing for 1 subscriber, left out for every score

    Overall: 4 subscribers, 2 left, 4 pairs
      score    success  95% interval  right  wrong  tied
      billing    0.00%       unknown      0      4     0
      usage    100.00%       unknown      4      0     0
      usage against billing: +100.00 points, too few subscribers to tell
      usage against a coin toss: +50.00 points, too few subscribers to tell
      No winner.

    Segment a: 4 subscribers, 2 left, 4 pairs
      score    success  95% interval  right  wrong  tied
      billing    0.00%       unknown      0      4     0
      usage    100.00%       unknown      4      0     0
      usage against billing: +100.00 points, too few subscribers to tell
      usage against a coin toss: +50.00 points, too few subscribers to tell
      No winner.

    Most expensive surprises for billing
      subscriber  segment  left after     value  right  wrong  tied  value missed
      s1          a            5 days  1,000.00      0      3     0      1,000.00

    Top 2 calls: 2 left within 30 days, worth 1,250.50
      score         left  stayed  not known  value reached
      billing       0.00    1.00       1.00           0.00
      usage         1.50    0.00       0.50       1,125.25
      random calls  1.00    0.50       0.50         625.25
      usage against billing: +1.50 ± 3.95 leavers, too close to call
      usage against random calls: +0.50 ± 3.00 leavers, too close to call
      No winner for calls.

    """

  expect_report(expected, people, rows, "--top 1 --calls 2 --within 30 --fresh 7")
}

test "risks that are too old add nothing to a score's reach" with scenarios {
  rows = [
    rated("annual", "s1=1", "2026-05-20"),
    rated("annual", "s2=2 s3=3 s4=4", "2025-09-01"),
    rated("legacy", "1 2 3 4", "2023-01-01"),
    rated("usage", "8 7 6 5", "2026-05-15"),
    rated("usage", "ghost=1", "2020-01-01"),
  ]

  expected = """
    Judged 4 of 4 subscribers
      annual: too old for 3 subscribers
      annual: not judged, since only 1 subscriber had it and 4 had another score
      legacy: too old for 4 subscribers
      legacy: not judged, since nobody had a fresh risk from it
      Ignored 1 score row for unknown subscribers.

    Overall: 4 subscribers, 2 left, 5 pairs
      score  success  95% interval  right  wrong  tied
      usage  100.00%       unknown      5      0     0
      usage against a coin toss: +50.00 points, too few subscribers to tell
      No winner.

    Segment a: 4 subscribers, 2 left, 5 pairs
      score  success  95% interval  right  wrong  tied
      usage  100.00%       unknown      5      0     0
      usage against a coin toss: +50.00 points, too few subscribers to tell
      No winner.

    """

  expect_report(expected, four_from_june, rows, "--top 0 --fresh 30")
}

test "the report says so if nobody had a fresh risk" with scenarios {
  rows = [rated("usage", "1 2 3", "2026-05-31")]
  expected = """
    Judged 0 of 4 subscribers
      Of the 4 not judged, 2 had left.
      Nobody had a fresh risk.
      usage: too old for 3 subscribers
      usage: not judged, since nobody had a fresh risk from it

    Overall: 0 subscribers, 0 left
      No winner: nobody is known to have left sooner than another.

    """

  expect_report(expected, four_from_june, rows, "--calls 1 --fresh 0")
}

test "two risks for one date stop the run only if that date is fresh" with scenarios {
  rows = [
    rated("usage", "s1=5", "2026-06-01"),
    rated("usage", "s2=4 s2=6", "2026-05-31"),
    rated("usage", "s3=3", "2026-06-01"),
  ]

  expected = """
    Judged 2 of 4 subscribers
      Of the 2 not judged, 1 had left.
      usage: too old for 1 subscriber
      usage: missing for 2 subscribers, left out for every score

    Overall: 2 subscribers, 1 left, 1 pair
      score  success  95% interval  right  wrong  tied
      usage  100.00%       unknown      1      0     0
      usage against a coin toss: +50.00 points, too few subscribers to tell
      No winner.

    Segment a: 2 subscribers, 1 left, 1 pair
      score  success  95% interval  right  wrong  tied
      usage  100.00%       unknown      1      0     0
      usage against a coin toss: +50.00 points, too few subscribers to tell
      No winner.

    """

  with_tool(() => {
    expect run_on(four_from_june, rows, "--fresh 0") == CommandResult { stdout: expected }

    found = run_on(four_from_june, rows, "--fresh 1")
    expect found.exit_code == 1 and found.stdout == ""
    expect found.stderr.contains("line 4: line 3 gives another risk")
  })
}

test "a bad old row or a fresh dispute is named, and an old dispute above it isn't" with scenarios {
  (risks, date, message) = each(
    ("s2=high", "2020-01-01", "line 4: risk \"high\" isn't a number"),
    ("s2=1 s2=2", "2026-06-01", "line 5: line 4 gives another risk"),
  )
  rows = [rated("usage", "s1=1 s1=2", "2020-01-01"), rated("usage", risks, date)]
  with_tool(() => {
    found = run_on(four_from_june, rows, "--fresh 30")
    expect found.exit_code == 1 and found.stdout == "" and found.stderr.contains(message)
  })
}

test "a late risk is never fresh, even if it's the nearest to the starting day" with scenarios {
  rows = [
    rated("usage", "9 1", "2026-05-10"),
    rated("usage", "s3=5", "2026-01-01"),
    rated("usage", "1 2 3 4", "2026-06-02"),
    rated("exit", "s1=1", "2026-06-02"),
  ]

  top = """
    Judged 2 of 4 subscribers
      Of the 2 not judged, 0 had left.
      exit: excluded 1 row dated after the starting day
      exit: not judged, since nobody had a fresh risk from it
      usage: too old for 1 subscriber
      usage: excluded 4 rows dated after the starting day
      usage: missing for 2 subscribers, left out for every score

    Overall: 2 subscribers, 2 left, 1 pair
      score  success  95% interval  right  wrong  tied
      usage  100.00%       unknown      1      0     0
    """

  with_tool(() => {
    expect run_on(four_from_june, rows, "--fresh 30").stdout.starts_with(top)
  })
}

test "--fresh takes only a whole number from 0 up" with scenarios {
  days = each("-1", "1.5", "1e3", "30d", "soon", "")
  with_tool(() => {
    found = run_command("people risks --fresh {days}")
    expect found.exit_code == 2 and found.stdout == "" and found.stderr.contains("--fresh")
  })
}
