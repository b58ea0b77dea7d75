// Which leavers are listed as surprises.
import server/scenarios { run_command, write_file }
import ../books { rated, scores_header, subscribers_file, subscribers_header }
import ../main { expect_report, scores_text, with_tool }

test "--top limits the surprises" with scenarios {
  with_tool(() => {
    // With this risk, half of ann's pairs are missed, so there are two surprises.
    write_file("risks", scores_text.replace("ann,usage,2026-01-01,0.5", "ann,usage,2026-01-01,0.4"))
    expect run_command("people risks --top 2").stdout.ends_with(" 500.50\n")
    expect run_command("people risks --top 1").stdout.ends_with(" 600.00\n")
    expect run_command("people risks --top 0").stdout.ends_with("No winner.\n")
    expect run_command("people risks --top -1").exit_code == 2
  })
}

test "surprises are listed under the score that missed them" with scenarios {
  var risks = "{scores_header}"
  for rank, id in ["ann", "bo", "cy"] {
    risks.add("{id},apt,2026-01-01,{-rank}\n{id},backward,2026-01-01,{rank}\n")
  }

  with_tool(() => {
    write_file("risks", risks)
    printed = run_command("people risks").stdout
    expect printed.lines().filter(line => line.contains("surprises"))
      == ["Most expensive surprises for backward"]
  })
}

test "a large contract that was foreseen takes up no place among the surprises" with scenarios {
  contracts = "1000000,10,left 900,20,left 100,30,current 100,40,current 100,50,current"
  people = subscribers_file(contracts, ["consumer"])
  rows = [rated("usage", "4 1 2 3 5"), rated("billing", "4 3 1 2 5")]
  expected = """
    Judged 5 of 5 subscribers

    Overall: 5 subscribers, 2 left, 7 pairs
      score    success  95% interval  right  wrong  tied
      billing   71.43%       unknown      5      2     0
      usage     42.86%       unknown      3      4     0
      billing against usage: +28.57 points, too few subscribers to tell
      billing against a coin toss: +21.42 points, too few subscribers to tell
      No winner.

    Segment consumer: 5 subscribers, 2 left, 7 pairs
      score    success  95% interval  right  wrong  tied
      billing   71.43%       unknown      5      2     0
      usage     42.86%       unknown      3      4     0
      billing against usage: +28.57 points, too few subscribers to tell
      billing against a coin toss: +21.42 points, too few subscribers to tell
      No winner.

    Most expensive surprises for usage
      subscriber  segment   left after   value  right  wrong  tied  value missed
      s2          consumer     20 days  900.00      0      3     0        900.00

    """

  expect_report(expected, people, rows, "--top 1")
}

test "exactly half of a leaver's pairs missed is a surprise, but no pairs isn't" with scenarios {
  contracts = "1000,10,left 800,20,left 600,30,left 400,40,left 200,50,left 5000,60,left"
  people = subscribers_file(contracts, ["consumer"])
  rows = [rated("usage", "3 2 3 3 1 1"), rated("flat", "1 1 1 1 1 1")]
  expected = """
    Judged 6 of 6 subscribers

    Overall: 6 subscribers, 6 left, 15 pairs
      score  success  95% interval  right  wrong  tied
      flat    50.00%       unknown      0      0    15
      usage   73.33%       unknown      9      2     4
      usage against flat: +23.33 points, too few subscribers to tell
      usage against a coin toss: +23.33 points, too few subscribers to tell
      No winner.

    Segment consumer: 6 subscribers, 6 left, 15 pairs
      score  success  95% interval  right  wrong  tied
      flat    50.00%       unknown      0      0    15
      usage   73.33%       unknown      9      2     4
      usage against flat: +23.33 points, too few subscribers to tell
      usage against a coin toss: +23.33 points, too few subscribers to tell
      No winner.

    Most expensive surprises for flat
      subscriber  segment   left after     value  right  wrong  tied  value missed
      s1          consumer     10 days  1,000.00      0      0     5        500.00
      s2          consumer     20 days    800.00      0      0     4        400.00
      s3          consumer     30 days    600.00      0      0     3        300.00
      s4          consumer     40 days    400.00      0      0     2        200.00
      s5          consumer     50 days    200.00      0      0     1        100.00

    Most expensive surprises for usage
      subscriber  segment   left after   value  right  wrong  tied  value missed
      s2          consumer     20 days  800.00      2      2     0        400.00
      s5          consumer     50 days  200.00      0      0     1        100.00

    """

  expect_report(expected, people, rows)
}

test "zeros tie however they're written, and equal surprises keep the file's order" with scenarios {
  people = subscribers_header + """
    zed,a,100,2025-01-01,30,left
    amy,a,100,2025-01-01,30,left
    bo,a,100,2025-01-01,30,current
    cy,a,100,2025-01-01,29,current
    di,a,100,2025-01-01,31,current
    """

  rows = [rated("usage", "amy=0 zed=-0.0 bo=0e0 cy=-5 di=1e-3", "2025-01-01")]
  expected = """
    Judged 5 of 5 subscribers

    Overall: 5 subscribers, 2 left, 4 pairs
      score  success  95% interval  right  wrong  tied
      usage   25.00%       unknown      0      2     2
      usage against a coin toss: -25.00 points, too few subscribers to tell
      No winner.

    Segment a: 5 subscribers, 2 left, 4 pairs
      score  success  95% interval  right  wrong  tied
      usage   25.00%       unknown      0      2     2
      usage against a coin toss: -25.00 points, too few subscribers to tell
      No winner.

    Most expensive surprises for usage
      subscriber  segment  left after   value  right  wrong  tied  value missed
      zed         a           30 days  100.00      0      1     1         75.00
      amy         a           30 days  100.00      0      1     1         75.00

    """

  expect_report(expected, people, rows)
}
