// The section that --calls adds.
import server/scenarios { CommandResult, run_command }
import ../books { listed, rated, subscribers_file }
import ../main { expect_report, run_on, with_tool }

// The report is what it would be without `options`, and then a blank line and the section.
fn expect_calls(section: Str, people: Str, rows: [Text], options: Str) {
  with_tool(() => {
    usual = run_on(people, rows).stdout
    expect run_on(people, rows, options) == CommandResult { stdout: "{usual}\n{section}\n" }
  })
}

// Of 60 subscribers, usage calls the 12 who left early, and billing calls the next 12. Of those,
// the first few are current after 29 days, and the rest left late.
fn expect_calls_of_sixty(section: Str, not_known: Size) {
  contracts = listed(60, at => {
    if at < 12 { return "{100 * (at + 1)},{at + 1},left" }
    if at < 12 + not_known { return "100,29,current" }
    if at < 40 { "100,{88 + at},left" } else { "100,365,current" }
  })

  billing = listed(60, at => if at < 12 { 48 - at } else if at < 24 { 72 - at } else { 60 - at })
  usage = listed(60, at => if at < 12 { 100 - at } else { at - 12 })
  rows = [rated("billing", billing), rated("usage", usage)]
  expect_calls(section, subscribers_file(contracts, ["a", "b"]), rows, "--calls 12 --within 30")
}

test "--calls looks 90 days ahead, and adds its section after the surprises" with scenarios {
  contracts = """
    1200.50,10,left 300,90,left 5000,91,left 100,90,current
    100,89,current 2000,45,left 100,400,current 100,0,current
    """

  people = subscribers_file(contracts, start: "2025-01-01")
  rows = [
    rated("billing", "1 2 8 7 6 5 4 3", "2025-01-01"),
    rated("usage", "8 7 6 1 5 2 3 4", "2025-01-01"),
  ]

  section = """
    Top 4 calls: 3 left within 90 days, worth 3,500.50
      score         left  stayed  not known  value reached
      billing       1.00    2.00       1.00       2,000.00
      usage         2.00    1.00       1.00       1,500.50
      random calls  1.50    1.50       1.00       1,750.25
      usage against billing: +1.00 ± 4.47 leavers, too close to call
      usage against random calls: +0.50 ± 3.45 leavers, too close to call
      No winner for calls.
    """

  expect_calls(section, people, rows, "--calls 4")
}

test "those who are tied at the cut share the remaining calls" with scenarios {
  people = subscribers_file("""
    100,5,left 1000.01,20,left 50,30,left 100,12,current
    100,60,current 100,60,current 100,200,left
    """)
  rows = [rated("flat", "1 ".repeat(7)), rated("support", "5 3 1 3 3 2 1")]
  section = """
    Top 3 calls: 3 left within 30 days, worth 1,150.01
      score         left  stayed  not known  value reached
      flat          1.29    1.29       0.43         492.86
      support       1.67    0.67       0.67         766.67
      random calls  1.29    1.29       0.43         492.86
      support against flat: +0.38 ± 3.47 leavers, too close to call
      support against random calls: +0.38 ± 3.47 leavers, too close to call
      No winner for calls.
    """

  expect_calls(section, people, rows, "--calls 3 --within 30")
}

test "only those who are judged are called, and all of them if there are too few" with scenarios {
  people =
    subscribers_file("100,0,left 250,1,left 100,1,current 100,0,current 9000,1,left 100,2,left")
  rows = [
    rated("billing", "s1=5 s2=4 s3=3 s4=2 s6=1"),
    rated("usage", "1 2 3 4 9 5"),
    rated("pilot", "s1=1"),
    rated("billing", "s5=9999", "2026-01-02"),
  ]

  section = """
    Top 5 calls: 2 left within 1 day, worth 350.00
      score         left  stayed  not known  value reached
      billing       2.00    2.00       1.00         350.00
      usage         2.00    2.00       1.00         350.00
      random calls  2.00    2.00       1.00         350.00
      billing against usage: 0.00 ± 1.00 leavers, too close to call
      billing against random calls: 0.00 ± 1.00 leavers, too close to call
      No winner for calls.
    """

  expect_calls(section, people, rows, "--calls {each(50, Int.max_value())} --within 1")
}

test "one call is shared with halves rounded up, even if there are no pairs" with scenarios {
  people = subscribers_file("0.04,9,left {"1,8,current ".repeat(7)}")
  section = """
    Top 1 call: 1 left within 90 days, worth 0.04
      score         left  stayed  not known  value reached
      flat          0.13    0.00       0.88           0.01
      random calls  0.13    0.00       0.88           0.01
      flat against random calls: 0.00 ± 1.94 leavers, too close to call
      No winner for calls.
    """

  expect_calls(section, people, [rated("flat", "1 ".repeat(8))], "--calls 1")
}

test "the value of the largest contracts is exact" with scenarios {
  people = subscribers_file("92233720368547758.07,1,left ".repeat(3))
  section = """
    Top 2 calls: 3 left within 90 days, worth 276,701,161,105,643,274.21
      score         left  stayed  not known               value reached
      usage         2.00    0.00       0.00  184,467,440,737,095,516.14
      random calls  2.00    0.00       0.00  184,467,440,737,095,516.14
      usage against random calls: 0.00 ± 3.31 leavers, too close to call
      No winner for calls.
    """

  expect_calls(section, people, [rated("usage", "1 2 3")], "--calls 2")
}

test "usage can win for calls, across segments, where billing wins overall" with scenarios {
  section = """
    Top 12 calls: 12 left within 30 days, worth 7,800.00
      score          left  stayed  not known  value reached
      billing        0.00   12.00       0.00           0.00
      usage         12.00    0.00       0.00       7,800.00
      random calls   2.40    9.60       0.00       1,560.00
      usage against billing: +12.00 ± 7.93 leavers, clearly better
      usage against random calls: +9.60 ± 7.20 leavers, clearly better
      Winner for calls: usage
    """

  expect_calls_of_sixty(section, not_known: 0)
}

test "those who may yet leave can cost the leader its win" with scenarios {
  section = """
    Top 12 calls: 12 left within 30 days, worth 7,800.00
      score          left  stayed  not known  value reached
      billing        0.00    5.00       7.00           0.00
      usage         12.00    0.00       0.00       7,800.00
      random calls   2.40    8.20       1.40       1,560.00
      usage against billing: +12.00 ± 14.93 leavers, too close to call
      usage against random calls: +9.60 ± 8.60 leavers, clearly better
      No winner for calls.
    """

  expect_calls_of_sixty(section, not_known: 7)
}

test "the only score can be clearly worse than random calls" with scenarios {
  people = subscribers_file("10,0,left ".repeat(20) + "10,50,current ".repeat(20))
  rows = [rated("usage", listed(40, at => at)), rated("usage", "999 ".repeat(20), "2026-01-02")]
  section = """
    Top 20 calls: 20 left within 0 days, worth 200.00
      score          left  stayed  not known  value reached
      usage          0.00   20.00       0.00           0.00
      random calls  10.00   10.00       0.00         100.00
      usage against random calls: -10.00 ± 7.33 leavers, clearly worse
      No winner for calls.
    """

  expect_calls(section, people, rows, "--calls 20 --within 0")
}

test "--calls adds nothing if nobody is judged" with scenarios {
  expected = """
    Judged 0 of 2 subscribers
      Of the 2 not judged, 1 had left.
      billing: missing for 1 subscriber, left out for every score
      usage: missing for 1 subscriber, left out for every score

    Overall: 0 subscribers, 0 left
      No winner: nobody is known to have left sooner than another.

    """

  rows = [rated("billing", "s1=1"), rated("usage", "s2=1")]
  expect_report(expected, subscribers_file("100,5,left 100,50,current"), rows, "--top 0 --calls 1")
}

test "a bad number, or --within without --calls, is a wrong option" with scenarios {
  (options, named) = each(
    ("--within 30", "--calls"),
    ("--within 90", "--calls"),
    ("--calls 0", "--calls"),
    ("--calls -1", "--calls"),
    ("--calls 1.5", "--calls"),
    ("--calls", "--calls"),
    ("--calls 1 --within -1", "--within"),
    ("--calls 1 --within soon", "--within"),
  )
  with_tool(() => {
    found = run_command("people risks {options}")
    expect found.exit_code == 2 and found.stdout == "" and found.stderr.contains(named)
  })
}
