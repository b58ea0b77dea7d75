// These tests run the real main on a simulated machine.
import server/scenarios { CommandResult, move_clock, run_command, start_command, write_file }
import ./plain_subscribers
import ./books { listed, rated, scores_header, subscribers_file, subscribers_header }
import ./stays { Status }

const roster_text = subscribers_header + """
  ann,pro,1200,2026-01-01,10,left
  bo,pro,500.50,2026-01-01,20,left
  cy,pro,9000,2026-01-01,30,current
  di,basic,100,2026-01-01,5,current
  ed,basic,100,2026-01-01,1,left
  """

const scores_text = scores_header + """
  ann,usage,2026-01-01,0.5
  bo,usage,2025-12-20,0.1
  bo,usage,2026-01-19,0.99
  cy,usage,2026-01-01,0.5
  di,usage,2026-01-01,0.9
  ed,exit poll,2026-01-02,1
  flo,usage,2026-01-01,0.3
  """

fn with_tool(scene: fn()) {
  files = [("people", roster_text), ("risks", scores_text)]
  scenarios.run(main, autostart: false, files: files.map(x => (x.0, x.1.bytes)), scene)
}

test "a whole report, worked out by hand" with scenarios {
  expected = """
    Judged 4 of 5 subscribers
      Of the 1 not judged, 1 had left.
      exit poll: excluded 1 row dated after the starting day
      exit poll: not judged, since nobody had it by their starting day
      usage: excluded 1 row dated after the starting day
      usage: missing for 1 subscriber, left out for every score
      Ignored 1 score row for unknown subscribers.

    Overall: 4 subscribers, 2 left, 3 pairs
      score  success  95% interval  right  wrong  tied
      usage   50.00%       unknown      1      1     1
      usage against a coin toss: 0.00 points, too few subscribers to tell
      No winner.

    Segment basic: 1 subscriber, 0 left
      No winner: nobody is known to have left sooner than another.

    Segment pro: 3 subscribers, 2 left, 3 pairs
      score  success  95% interval  right  wrong  tied
      usage   50.00%       unknown      1      1     1
      usage against a coin toss: 0.00 points, too few subscribers to tell
      No winner.

    Most expensive surprises for usage
      subscriber  segment  left after   value  right  wrong  tied  value missed
      bo          pro         20 days  500.50      0      1     0        500.50

    """

  with_tool(() => {
    expect run_command("people risks") == CommandResult { stdout: expected }
  })
}

test "--top limits the surprises" with scenarios {
  with_tool(() => {
    // With this risk, half of ann's pairs are missed, so there are two surprises.
    write_file("risks", scores_text.replace("ann,usage,2026-01-01,0.5", "ann,usage,2026-01-01,0.4"))
    expect run_command("people risks --top 2").stdout.ends_with(" 500.50\n")
    expect run_command("people risks --top 1").stdout.ends_with(" 600.00\n")
    expect run_command("people risks --top 0").stdout.ends_with("No winner.\n")
    expect run_command("people risks --top -1").exit_code == 2
  })
}

test "surprises are listed under the score that missed them" with scenarios {
  var risks = "{scores_header}"
  for rank, id in ["ann", "bo", "cy"] {
    risks.add("{id},apt,2026-01-01,{-rank}\n{id},backward,2026-01-01,{rank}\n")
  }

  with_tool(() => {
    write_file("risks", risks)
    printed = run_command("people risks").stdout
    expect printed.lines().filter(line => line.contains("surprises"))
      == ["Most expensive surprises for backward"]
  })
}

test "each segment can have its own winner, with none overall" with scenarios {
  var people = "{subscribers_header}"
  var risks = "{scores_header}"
  for (segment, good, useless) in [("east", "b", "a"), ("west", "a", "b")] {
    for days in 0..100 {
      id = "{segment}{days}"
      people.add("{id},{segment},1,2026-01-01,{days},left\n")
      risks.add("{id},{good},2026-01-01,{-days}\n{id},{useless},2026-01-01,-50\n")
    }
  }

  with_tool(() => {
    write_file("people", people)
    write_file("risks", risks)
    printed = run_command("people risks").stdout
    expect printed.lines().filter(line => line.lower_ascii().contains("winner"))
      == ["  No winner.", "  Winner: b", "  Winner: a"]

    // These pairs are worth 25 observations, and have no spread. So a's margin is 1 - 0.025^(1/25),
    // and with two rivals in two segments, b's leads have 1.5 * (1 - (0.025 / 4)^(1/25)).
    east = """
      Segment east: 100 subscribers, 100 left, 4,950 pairs
        score  success       95% interval  right  wrong   tied
        a       50.00%   36.28% to 63.72%      0      0  4,950
        b      100.00%  79.42% to 100.00%  4,950      0      0
        b against a: +50.00 ± 27.56 points, clearly better
        b against a coin toss: +50.00 ± 27.56 points, clearly better
      """
    expect printed.contains(east)
  })
}

test "names from the files can't control the terminal" with scenarios {
  with_tool(() => {
    write_file("people", roster_text.replace("pro", "\u{1b}[2J"))
    write_file("risks", scores_text.replace("usage", "\u{1b}[2J"))
    printed = run_command("people risks").stdout
    expect printed.contains("[2J") and not printed.contains("\u{1b}")
  })
}

fn expect_usual_report(people: Str) {
  with_tool(() => {
    usual = run_command("people risks")
    write_file("people", people)
    expect run_command("people risks") == usual
  })
}

test "columns that are ignored may share a name" with scenarios {
  expect_usual_report(roster_text.lines().map(line => "{line},notes,Notes\n").join(""))
}

test "blank rows are skipped, even if they're short or above the header" with scenarios {
  expect_usual_report(each(",,,,,\n{roster_text}", "{roster_text}\n \n"))
}

// Changes one byte of a text, or cuts the text off there.
fn damaged(text: Str, position: u16, new_byte: u8?) -> Text {
  var bytes = copy text.bytes
  index = Int(position) % bytes.size
  if new_byte is some(byte) { bytes[index] = byte } else { bytes.truncate(index) }
  bytes.utf8_lossy()
}

test "damaged input is refused or reported on" (in_scores: Bool, position: u16, new_byte: u8?) {
  var texts: List<Text> = [roster_text, scores_text]
  texts[Int(in_scores)] = damaged(texts[Int(in_scores)], position, new_byte)
  today = time.date(Clock.now())
  book = roster.load(pieces.of_text(texts[0]), today) catch _ {
    expect plain_subscribers.parse(texts[0], today) fails sheet.Mistake { .. }
    return
  }

  given = risks.load(pieces.of_text(texts[1]), book) catch _ {
    expect plain_scores.parse(texts[1], book.by_id()) fails sheet.Mistake { .. }
    return
  }

  expect report.text(study.run(book, given, 5)).contains("No winner")
}

test "each failure has its exit code" with scenarios {
  with_tool(() => {
    expect run_command("risks people") == CommandResult {
      exit_code: 1,
      stderr: "who-leaves: risks, line 1: there's no column named segment\n",
    }

    expect run_command("people x")
      == CommandResult { exit_code: 2, stderr: "who-leaves: \"x\": no such file or folder\n" }
    expect run_command("people").exit_code == 2
  })
}

test "a reader that goes away ends the tool with 141" with scenarios {
  with_tool(() => {
    process = start_command("people risks")
    process.close_output()
    expect process.wait_for_exit(1m) == 141
  })
}

fn run_on(people: Str, rows: [Text], options: Str = "") -> CommandResult {
  write_file("people", people)
  write_file("risks", "{scores_header}{rows.join("")}")
  run_command("people risks {options}")
}

fn expect_report(expected: Str, people: Str, rows: [Text], options: Str = "") {
  with_tool(() => {
    expect run_on(people, rows, options) == CommandResult { stdout: expected }
  })
}

test "a pilot for one small segment is set aside" with scenarios {
  var people = "{subscribers_header}", usage = "", support = ""
  for number in 1..=30 {
    (days, is_business) = (10 * number, number % 5 == 1)
    contract = if is_business { "business,2400" } else { "consumer,120" }
    status = if number <= 24 { "left" } else { "current" }
    people.add("s{number},{contract},2026-01-01,{days},{status}\n")
    usage.add("{31 - number} ")
    support.add("{if is_business { 51 - number } else { days - 10 }} ")
  }

  pilot = "s1=3 s6=1 s11=4 s16=1 s21=5 s26=9"
  rows = [rated("usage", usage), rated("support", support), rated("pilot", pilot)]
  expected = """
    Judged 30 of 30 subscribers
      pilot: not judged, since only 6 subscribers had it and 30 had another score

    Overall: 30 subscribers, 24 left, 420 pairs
      score    success       95% interval  right  wrong  tied
      support   15.00%    0.00% to 70.30%     62    356     2
      usage    100.00%  38.55% to 100.00%    420      0     0
      usage against support: +85.00 ± 86.08 points, too close to call
      usage against a coin toss: +50.00 ± 69.80 points, too close to call
      No winner.

    Segment business: 6 subscribers, 5 left, 15 pairs
      score    success  95% interval  right  wrong  tied
      support  100.00%       unknown     15      0     0
      usage    100.00%       unknown     15      0     0
      support against usage: 0.00 points, too few subscribers to tell
      support against a coin toss: +50.00 points, too few subscribers to tell
      No winner.

    Segment consumer: 24 subscribers, 19 left, 266 pairs
      score    success       95% interval  right  wrong  tied
      support    0.00%    0.00% to 78.28%      0    266     0
      usage    100.00%  21.72% to 100.00%    266      0     0
      usage against support: +100.00 ± 127.53 points, too close to call
      usage against a coin toss: +50.00 ± 95.65 points, too close to call
      No winner.

    Most expensive surprises for support
      subscriber  segment   left after     value  right  wrong  tied  value missed
      s21         business    210 days  2,400.00      1      8     0      2,133.33

    """

  expect_report(expected, people, rows, "--top 1")
}

test "one row with a misspelled score leaves nobody out" with scenarios {
  contracts = "100,10,left 200,20,left 300,30,left 400,40,current 500,50,current"
  people = subscribers_file(contracts, ["consumer"])
  rows = [rated("usage", "5 1 4 2 3"), rated("Usage", "s1=9")]
  expected = """
    Judged 5 of 5 subscribers
      Usage: not judged, since only 1 subscriber had it and 5 had another score

    Overall: 5 subscribers, 3 left, 9 pairs
      score  success  95% interval  right  wrong  tied
      usage   66.67%       unknown      6      3     0
      usage against a coin toss: +16.66 points, too few subscribers to tell
      No winner.

    Segment consumer: 5 subscribers, 3 left, 9 pairs
      score  success  95% interval  right  wrong  tied
      usage   66.67%       unknown      6      3     0
      usage against a coin toss: +16.66 points, too few subscribers to tell
      No winner.

    Most expensive surprises for usage
      subscriber  segment   left after   value  right  wrong  tied  value missed
      s2          consumer     20 days  200.00      0      3     0        200.00

    """

  expect_report(expected, people, rows)
}

test "a score with exactly half of the largest reach still narrows the study" with scenarios {
  contracts = "100,10,left 200,20,left 300,30,left 400,40,current 500,50,current 600,60,current"
  people = subscribers_file(contracts, ["consumer"])
  rows = [
    rated("usage", "6 5 4 3 2 1"),
    rated("billing", "s1=1 s2=3 s4=2"),
    rated("pilot", "s5=1 s6=2"),
  ]

  expected = """
    Judged 3 of 6 subscribers
      Of the 3 not judged, 1 had left.
      billing: missing for 3 subscribers, left out for every score
      pilot: not judged, since only 2 subscribers had it and 6 had another score

    Overall: 3 subscribers, 2 left, 3 pairs
      score    success  95% interval  right  wrong  tied
      billing   33.33%       unknown      1      2     0
      usage    100.00%       unknown      3      0     0
      usage against billing: +66.66 points, too few subscribers to tell
      usage against a coin toss: +50.00 points, too few subscribers to tell
      No winner.

    Segment consumer: 3 subscribers, 2 left, 3 pairs
      score    success  95% interval  right  wrong  tied
      billing   33.33%       unknown      1      2     0
      usage    100.00%       unknown      3      0     0
      usage against billing: +66.66 points, too few subscribers to tell
      usage against a coin toss: +50.00 points, too few subscribers to tell
      No winner.

    Most expensive surprises for billing
      subscriber  segment   left after   value  right  wrong  tied  value missed
      s1          consumer     10 days  100.00      0      2     0        100.00

    """

  expect_report(expected, people, rows)
}

test "the size of the subscribers file plays no part in setting a score aside" with scenarios {
  contracts = listed(12, at => {
    "{100 * (at + 1)},{10 * (at + 1)},{if at < 4 { "left" } else { "current" }}"
  })

  people = subscribers_file(contracts, ["consumer"])
  rows = [rated("usage", "5 4 3 2 1"), rated("billing", "s1=3 s2=1 s5=2"), rated("pilot", "1 2")]

  expected = """
    Judged 3 of 12 subscribers
      Of the 9 not judged, 2 had left.
      billing: missing for 9 subscribers, left out for every score
      pilot: not judged, since only 2 subscribers had it and 5 had another score
      usage: missing for 7 subscribers, left out for every score

    Overall: 3 subscribers, 2 left, 3 pairs
      score    success  95% interval  right  wrong  tied
      billing   66.67%       unknown      2      1     0
      usage    100.00%       unknown      3      0     0
      usage against billing: +33.33 points, too few subscribers to tell
      usage against a coin toss: +50.00 points, too few subscribers to tell
      No winner.

    Segment consumer: 3 subscribers, 2 left, 3 pairs
      score    success  95% interval  right  wrong  tied
      billing   66.67%       unknown      2      1     0
      usage    100.00%       unknown      3      0     0
      usage against billing: +33.33 points, too few subscribers to tell
      usage against a coin toss: +50.00 points, too few subscribers to tell
      No winner.

    """

  expect_report(expected, people, rows, "--top 0")
}

test "older rows, late rows and unknown subscribers add nothing to a score's reach" with scenarios {
  contracts = "100,10,left 200,20,left 300,30,current 400,40,current 500,50,current"
  people = subscribers_file(contracts, ["consumer"])
  rows = [
    rated("usage", "5 4 3 2 1"),
    rated("pilot", "1 2"),
    rated("pilot", "3 4", "2025-12-01"),
    rated("pilot", "s3=1 s4=2 s5=3", "2026-01-02"),
    rated("pilot", "x=1 y=2"),
    rated("exit", "s1=9", "2026-02-01"),
  ]

  expected = """
    Judged 5 of 5 subscribers
      exit: excluded 1 row dated after the starting day
      exit: not judged, since nobody had it by their starting day
      pilot: excluded 3 rows dated after the starting day
      pilot: not judged, since only 2 subscribers had it and 5 had another score
      Ignored 2 score rows for unknown subscribers.

    Overall: 5 subscribers, 2 left, 7 pairs
      score  success  95% interval  right  wrong  tied
      usage  100.00%       unknown      7      0     0
      usage against a coin toss: +50.00 points, too few subscribers to tell
      No winner.

    Segment consumer: 5 subscribers, 2 left, 7 pairs
      score  success  95% interval  right  wrong  tied
      usage  100.00%       unknown      7      0     0
      usage against a coin toss: +50.00 points, too few subscribers to tell
      No winner.

    """

  expect_report(expected, people, rows)
}

test "a dispute or a bad row stops the run, even in a score that's set aside" with scenarios {
  contracts = "100,10,left 200,20,left 300,30,current 400,40,current 500,50,current"
  people = subscribers_file(contracts, ["consumer"])
  rows = [rated("usage", "5 4 3 2 1"), rated("pilot", each("s1=1 s1=2", "s1=1 s2=high"))]
  with_tool(() => {
    found = run_on(people, rows)
    expect found.exit_code == 1 and found.stdout == "" and found.stderr.contains("line 8")
  })
}

test "a large contract that was foreseen takes up no place among the surprises" with scenarios {
  contracts = "1000000,10,left 900,20,left 100,30,current 100,40,current 100,50,current"
  people = subscribers_file(contracts, ["consumer"])
  rows = [rated("usage", "4 1 2 3 5"), rated("billing", "4 3 1 2 5")]
  expected = """
    Judged 5 of 5 subscribers

    Overall: 5 subscribers, 2 left, 7 pairs
      score    success  95% interval  right  wrong  tied
      billing   71.43%       unknown      5      2     0
      usage     42.86%       unknown      3      4     0
      billing against usage: +28.57 points, too few subscribers to tell
      billing against a coin toss: +21.42 points, too few subscribers to tell
      No winner.

    Segment consumer: 5 subscribers, 2 left, 7 pairs
      score    success  95% interval  right  wrong  tied
      billing   71.43%       unknown      5      2     0
      usage     42.86%       unknown      3      4     0
      billing against usage: +28.57 points, too few subscribers to tell
      billing against a coin toss: +21.42 points, too few subscribers to tell
      No winner.

    Most expensive surprises for usage
      subscriber  segment   left after   value  right  wrong  tied  value missed
      s2          consumer     20 days  900.00      0      3     0        900.00

    """

  expect_report(expected, people, rows, "--top 1")
}

test "exactly half of a leaver's pairs missed is a surprise, but no pairs isn't" with scenarios {
  contracts = "1000,10,left 800,20,left 600,30,left 400,40,left 200,50,left 5000,60,left"
  people = subscribers_file(contracts, ["consumer"])
  rows = [rated("usage", "3 2 3 3 1 1"), rated("flat", "1 1 1 1 1 1")]
  expected = """
    Judged 6 of 6 subscribers

    Overall: 6 subscribers, 6 left, 15 pairs
      score  success  95% interval  right  wrong  tied
      flat    50.00%       unknown      0      0    15
      usage   73.33%       unknown      9      2     4
      usage against flat: +23.33 points, too few subscribers to tell
      usage against a coin toss: +23.33 points, too few subscribers to tell
      No winner.

    Segment consumer: 6 subscribers, 6 left, 15 pairs
      score  success  95% interval  right  wrong  tied
      flat    50.00%       unknown      0      0    15
      usage   73.33%       unknown      9      2     4
      usage against flat: +23.33 points, too few subscribers to tell
      usage against a coin toss: +23.33 points, too few subscribers to tell
      No winner.

    Most expensive surprises for flat
      subscriber  segment   left after     value  right  wrong  tied  value missed
      s1          consumer     10 days  1,000.00      0      0     5        500.00
      s2          consumer     20 days    800.00      0      0     4        400.00
      s3          consumer     30 days    600.00      0      0     3        300.00
      s4          consumer     40 days    400.00      0      0     2        200.00
      s5          consumer     50 days    200.00      0      0     1        100.00

    Most expensive surprises for usage
      subscriber  segment   left after   value  right  wrong  tied  value missed
      s2          consumer     20 days  800.00      2      2     0        400.00
      s5          consumer     50 days  200.00      0      0     1        100.00

    """

  expect_report(expected, people, rows)
}

// The report is what it would be without `options`, and then a blank line and the section.
fn expect_calls(section: Str, people: Str, rows: [Text], options: Str) {
  with_tool(() => {
    usual = run_on(people, rows).stdout
    expect run_on(people, rows, options) == CommandResult { stdout: "{usual}\n{section}\n" }
  })
}

test "--calls looks 90 days ahead, and adds its section after the surprises" with scenarios {
  contracts = """
    1200.50,10,left 300,90,left 5000,91,left 100,90,current
    100,89,current 2000,45,left 100,400,current 100,0,current
    """

  people = subscribers_file(contracts, start: "2025-01-01")
  rows = [
    rated("billing", "1 2 8 7 6 5 4 3", "2025-01-01"),
    rated("usage", "8 7 6 1 5 2 3 4", "2025-01-01"),
  ]

  section = """
    Top 4 calls: 3 left within 90 days, worth 3,500.50
      score         left  stayed  not known  value reached
      billing       1.00    2.00       1.00       2,000.00
      usage         2.00    1.00       1.00       1,500.50
      random calls  1.50    1.50       1.00       1,750.25
      usage against billing: +1.00 ± 4.47 leavers, too close to call
      usage against random calls: +0.50 ± 3.45 leavers, too close to call
      No winner for calls.
    """

  expect_calls(section, people, rows, "--calls 4")
}

test "those who are tied at the cut share the remaining calls" with scenarios {
  people = subscribers_file("""
    100,5,left 1000.01,20,left 50,30,left 100,12,current
    100,60,current 100,60,current 100,200,left
    """)
  rows = [rated("flat", "1 ".repeat(7)), rated("support", "5 3 1 3 3 2 1")]
  section = """
    Top 3 calls: 3 left within 30 days, worth 1,150.01
      score         left  stayed  not known  value reached
      flat          1.29    1.29       0.43         492.86
      support       1.67    0.67       0.67         766.67
      random calls  1.29    1.29       0.43         492.86
      support against flat: +0.38 ± 3.47 leavers, too close to call
      support against random calls: +0.38 ± 3.47 leavers, too close to call
      No winner for calls.
    """

  expect_calls(section, people, rows, "--calls 3 --within 30")
}

test "only those who are judged are called, and all of them if there are too few" with scenarios {
  people =
    subscribers_file("100,0,left 250,1,left 100,1,current 100,0,current 9000,1,left 100,2,left")
  rows = [
    rated("billing", "s1=5 s2=4 s3=3 s4=2 s6=1"),
    rated("usage", "1 2 3 4 9 5"),
    rated("pilot", "s1=1"),
    rated("billing", "s5=9999", "2026-01-02"),
  ]

  section = """
    Top 5 calls: 2 left within 1 day, worth 350.00
      score         left  stayed  not known  value reached
      billing       2.00    2.00       1.00         350.00
      usage         2.00    2.00       1.00         350.00
      random calls  2.00    2.00       1.00         350.00
      billing against usage: 0.00 ± 1.00 leavers, too close to call
      billing against random calls: 0.00 ± 1.00 leavers, too close to call
      No winner for calls.
    """

  expect_calls(section, people, rows, "--calls {each(50, Int.max_value())} --within 1")
}

test "one call is shared with halves rounded up, even if there are no pairs" with scenarios {
  people = subscribers_file("0.04,9,left {"1,8,current ".repeat(7)}")
  section = """
    Top 1 call: 1 left within 90 days, worth 0.04
      score         left  stayed  not known  value reached
      flat          0.13    0.00       0.88           0.01
      random calls  0.13    0.00       0.88           0.01
      flat against random calls: 0.00 ± 1.94 leavers, too close to call
      No winner for calls.
    """

  expect_calls(section, people, [rated("flat", "1 ".repeat(8))], "--calls 1")
}

test "the value of the largest contracts is exact" with scenarios {
  people = subscribers_file("92233720368547758.07,1,left ".repeat(3))
  section = """
    Top 2 calls: 3 left within 90 days, worth 276,701,161,105,643,274.21
      score         left  stayed  not known               value reached
      usage         2.00    0.00       0.00  184,467,440,737,095,516.14
      random calls  2.00    0.00       0.00  184,467,440,737,095,516.14
      usage against random calls: 0.00 ± 3.31 leavers, too close to call
      No winner for calls.
    """

  expect_calls(section, people, [rated("usage", "1 2 3")], "--calls 2")
}

// Of 60 subscribers, usage calls the 12 who left early, and billing calls the next 12. Of those,
// the first few are current after 29 days, and the rest left late.
fn expect_calls_of_sixty(section: Str, not_known: Size) {
  contracts = listed(60, at => {
    if at < 12 { return "{100 * (at + 1)},{at + 1},left" }
    if at < 12 + not_known { return "100,29,current" }
    if at < 40 { "100,{88 + at},left" } else { "100,365,current" }
  })

  billing = listed(60, at => if at < 12 { 48 - at } else if at < 24 { 72 - at } else { 60 - at })
  usage = listed(60, at => if at < 12 { 100 - at } else { at - 12 })
  rows = [rated("billing", billing), rated("usage", usage)]
  expect_calls(section, subscribers_file(contracts, ["a", "b"]), rows, "--calls 12 --within 30")
}

test "usage can win for calls, across segments, where billing wins overall" with scenarios {
  section = """
    Top 12 calls: 12 left within 30 days, worth 7,800.00
      score          left  stayed  not known  value reached
      billing        0.00   12.00       0.00           0.00
      usage         12.00    0.00       0.00       7,800.00
      random calls   2.40    9.60       0.00       1,560.00
      usage against billing: +12.00 ± 7.93 leavers, clearly better
      usage against random calls: +9.60 ± 7.20 leavers, clearly better
      Winner for calls: usage
    """

  expect_calls_of_sixty(section, not_known: 0)
}

test "those who may yet leave can cost the leader its win" with scenarios {
  section = """
    Top 12 calls: 12 left within 30 days, worth 7,800.00
      score          left  stayed  not known  value reached
      billing        0.00    5.00       7.00           0.00
      usage         12.00    0.00       0.00       7,800.00
      random calls   2.40    8.20       1.40       1,560.00
      usage against billing: +12.00 ± 14.93 leavers, too close to call
      usage against random calls: +9.60 ± 8.60 leavers, clearly better
      No winner for calls.
    """

  expect_calls_of_sixty(section, not_known: 7)
}

test "the only score can be clearly worse than random calls" with scenarios {
  people = subscribers_file("10,0,left ".repeat(20) + "10,50,current ".repeat(20))
  rows = [rated("usage", listed(40, at => at)), rated("usage", "999 ".repeat(20), "2026-01-02")]
  section = """
    Top 20 calls: 20 left within 0 days, worth 200.00
      score          left  stayed  not known  value reached
      usage          0.00   20.00       0.00           0.00
      random calls  10.00   10.00       0.00         100.00
      usage against random calls: -10.00 ± 7.33 leavers, clearly worse
      No winner for calls.
    """

  expect_calls(section, people, rows, "--calls 20 --within 0")
}

test "--calls adds nothing if nobody is judged" with scenarios {
  expected = """
    Judged 0 of 2 subscribers
      Of the 2 not judged, 1 had left.
      billing: missing for 1 subscriber, left out for every score
      usage: missing for 1 subscriber, left out for every score

    Overall: 0 subscribers, 0 left
      No winner: nobody is known to have left sooner than another.

    """

  rows = [rated("billing", "s1=1"), rated("usage", "s2=1")]
  expect_report(expected, subscribers_file("100,5,left 100,50,current"), rows, "--top 0 --calls 1")
}

test "a bad number, or --within without --calls, is a wrong option" with scenarios {
  (options, named) = each(
    ("--within 30", "--calls"),
    ("--within 90", "--calls"),
    ("--calls 0", "--calls"),
    ("--calls -1", "--calls"),
    ("--calls 1.5", "--calls"),
    ("--calls", "--calls"),
    ("--calls 1 --within -1", "--within"),
    ("--calls 1 --within soon", "--within"),
  )
  with_tool(() => {
    found = run_command("people risks {options}")
    expect found.exit_code == 2 and found.stdout == "" and found.stderr.contains(named)
  })
}

test "--fresh counts calendar days from each subscriber's own starting day" with scenarios {
  people = subscribers_header + """
    s1,a,100,2024-03-01,10,left
    s2,a,200,2024-03-01,20,left
    s3,a,300,2025-03-01,30,left
    s4,b,400,2025-03-01,40,current
    s5,a,500,2026-01-10,50,current
    s6,a,600,2026-01-10,60,current
    """

  rows = """
    s1,usage,2024-01-31,9
    s2,usage,2024-01-30,8
    s3,usage,2025-01-30,2
    s4,usage,2025-01-29,1
    s5,usage,2025-12-11,3
    s6,usage,2025-12-10,1
    """

  expected = """
    Judged 3 of 6 subscribers
      Of the 3 not judged, 1 had left.
      usage: too old for 3 subscribers
      usage: missing for 3 subscribers, left out for every score

    Overall: 3 subscribers, 2 left, 3 pairs
      score  success  95% interval  right  wrong  tied
      usage   66.67%       unknown      2      1     0
      usage against a coin toss: +16.66 points, too few subscribers to tell
      No winner.

    Segment a: 3 subscribers, 2 left, 3 pairs
      score  success  95% interval  right  wrong  tied
      usage   66.67%       unknown      2      1     0
      usage against a coin toss: +16.66 points, too few subscribers to tell
      No winner.

    Most expensive surprises for usage
      subscriber  segment  left after   value  right  wrong  tied  value missed
      s3          a           30 days  300.00      0      1     0        300.00

    """

  expect_report(expected, people, [rows], "--fresh 30")
}

test "the latest fresh risk counts, for surprises and calls too" with scenarios {
  contracts = "1000,5,left 250.50,20,left 100,60,current 100,10,current 9000,2,left"
  people = subscribers_file(contracts, start: "2026-06-01")
  rows = [
    rated("usage", "s1=9", "2026-05-31"),
    rated("usage", "s1=0", "2026-05-26"),
    rated("usage", "s1=0", "2025-06-01"),
    rated("usage", "s2=0", "2026-05-25"),
    rated("usage", "s2=7", "2026-06-01"),
    rated("usage", "s3=1", "2026-05-28"),
    rated("usage", "s3=99", "2026-01-01"),
    rated("usage", "s4=7", "2026-05-28"),
    rated("usage", "s5=50", "2026-05-24"),
    rated("usage", "s5=60", "2026-04-01"),
    rated("billing", "1 2 3 4 5", "2026-06-01"),
  ]

  expected = """
    Judged 4 of 5 subscribers
      Of the 1 not judged, 1 had left.
      usage: too old for 1 subscriber
      usage: missing for 1 subscriber, left out for every score

    Overall: 4 subscribers, 2 left, 4 pairs
      score    success  95% interval  right  wrong  tied
      billing    0.00%       unknown      0      4     0
      usage    100.00%       unknown      4      0     0
      usage against billing: +100.00 points, too few subscribers to tell
      usage against a coin toss: +50.00 points, too few subscribers to tell
      No winner.

    Segment a: 4 subscribers, 2 left, 4 pairs
      score    success  95% interval  right  wrong  tied
      billing    0.00%       unknown      0      4     0
      usage    100.00%       unknown      4      0     0
      usage against billing: +100.00 points, too few subscribers to tell
      usage against a coin toss: +50.00 points, too few subscribers to tell
      No winner.

    Most expensive surprises for billing
      subscriber  segment  left after     value  right  wrong  tied  value missed
      s1          a            5 days  1,000.00      0      3     0      1,000.00

    Top 2 calls: 2 left within 30 days, worth 1,250.50
      score         left  stayed  not known  value reached
      billing       0.00    1.00       1.00           0.00
      usage         1.50    0.00       0.50       1,125.25
      random calls  1.00    0.50       0.50         625.25
      usage against billing: +1.50 ± 3.95 leavers, too close to call
      usage against random calls: +0.50 ± 3.00 leavers, too close to call
      No winner for calls.

    """

  expect_report(expected, people, rows, "--top 1 --calls 2 --within 30 --fresh 7")
}

const four_from_june =
  subscribers_file("100,5,left 100,20,left 100,60,current 100,60,current", start: "2026-06-01")

test "risks that are too old add nothing to a score's reach" with scenarios {
  rows = [
    rated("annual", "s1=1", "2026-05-20"),
    rated("annual", "s2=2 s3=3 s4=4", "2025-09-01"),
    rated("legacy", "1 2 3 4", "2023-01-01"),
    rated("usage", "8 7 6 5", "2026-05-15"),
    rated("usage", "ghost=1", "2020-01-01"),
  ]

  expected = """
    Judged 4 of 4 subscribers
      annual: too old for 3 subscribers
      annual: not judged, since only 1 subscriber had it and 4 had another score
      legacy: too old for 4 subscribers
      legacy: not judged, since nobody had a fresh risk from it
      Ignored 1 score row for unknown subscribers.

    Overall: 4 subscribers, 2 left, 5 pairs
      score  success  95% interval  right  wrong  tied
      usage  100.00%       unknown      5      0     0
      usage against a coin toss: +50.00 points, too few subscribers to tell
      No winner.

    Segment a: 4 subscribers, 2 left, 5 pairs
      score  success  95% interval  right  wrong  tied
      usage  100.00%       unknown      5      0     0
      usage against a coin toss: +50.00 points, too few subscribers to tell
      No winner.

    """

  expect_report(expected, four_from_june, rows, "--top 0 --fresh 30")
}

test "the report says so if nobody had a fresh risk" with scenarios {
  rows = [rated("usage", "1 2 3", "2026-05-31")]
  expected = """
    Judged 0 of 4 subscribers
      Of the 4 not judged, 2 had left.
      Nobody had a fresh risk.
      usage: too old for 3 subscribers
      usage: not judged, since nobody had a fresh risk from it

    Overall: 0 subscribers, 0 left
      No winner: nobody is known to have left sooner than another.

    """

  expect_report(expected, four_from_june, rows, "--calls 1 --fresh 0")
}

test "two risks for one date stop the run only if that date is fresh" with scenarios {
  rows = [
    rated("usage", "s1=5", "2026-06-01"),
    rated("usage", "s2=4 s2=6", "2026-05-31"),
    rated("usage", "s3=3", "2026-06-01"),
  ]

  expected = """
    Judged 2 of 4 subscribers
      Of the 2 not judged, 1 had left.
      usage: too old for 1 subscriber
      usage: missing for 2 subscribers, left out for every score

    Overall: 2 subscribers, 1 left, 1 pair
      score  success  95% interval  right  wrong  tied
      usage  100.00%       unknown      1      0     0
      usage against a coin toss: +50.00 points, too few subscribers to tell
      No winner.

    Segment a: 2 subscribers, 1 left, 1 pair
      score  success  95% interval  right  wrong  tied
      usage  100.00%       unknown      1      0     0
      usage against a coin toss: +50.00 points, too few subscribers to tell
      No winner.

    """

  with_tool(() => {
    expect run_on(four_from_june, rows, "--fresh 0") == CommandResult { stdout: expected }

    found = run_on(four_from_june, rows, "--fresh 1")
    expect found.exit_code == 1 and found.stdout == ""
    expect found.stderr.contains("line 4: line 3 gives another risk")
  })
}

test "a bad old row or a fresh dispute is named, and an old dispute above it isn't" with scenarios {
  (risks, date, message) = each(
    ("s2=high", "2020-01-01", "line 4: risk \"high\" isn't a number"),
    ("s2=1 s2=2", "2026-06-01", "line 5: line 4 gives another risk"),
  )
  rows = [rated("usage", "s1=1 s1=2", "2020-01-01"), rated("usage", risks, date)]
  with_tool(() => {
    found = run_on(four_from_june, rows, "--fresh 30")
    expect found.exit_code == 1 and found.stdout == "" and found.stderr.contains(message)
  })
}

test "a late risk is never fresh, even if it's the nearest to the starting day" with scenarios {
  rows = [
    rated("usage", "9 1", "2026-05-10"),
    rated("usage", "s3=5", "2026-01-01"),
    rated("usage", "1 2 3 4", "2026-06-02"),
    rated("exit", "s1=1", "2026-06-02"),
  ]

  top = """
    Judged 2 of 4 subscribers
      Of the 2 not judged, 0 had left.
      exit: excluded 1 row dated after the starting day
      exit: not judged, since nobody had a fresh risk from it
      usage: too old for 1 subscriber
      usage: excluded 4 rows dated after the starting day
      usage: missing for 2 subscribers, left out for every score

    Overall: 2 subscribers, 2 left, 1 pair
      score  success  95% interval  right  wrong  tied
      usage  100.00%       unknown      1      0     0
    """

  with_tool(() => {
    expect run_on(four_from_june, rows, "--fresh 30").stdout.starts_with(top)
  })
}

test "without --fresh, a report on late rows alone doesn't speak of fresh risks" with scenarios {
  with_tool(() => {
    printed = run_on(four_from_june, [rated("exit", "s1=1", "2026-06-02")]).stdout
    expect printed.lines()[1] == "  Of the 4 not judged, 2 had left."
    expect printed.lines()[2] == "  Nobody had a score by their starting day."
  })
}

test "--fresh takes only a whole number from 0 up" with scenarios {
  days = each("-1", "1.5", "1e3", "30d", "soon", "")
  with_tool(() => {
    found = run_command("people risks --fresh {days}")
    expect found.exit_code == 2 and found.stdout == "" and found.stderr.contains("--fresh")
  })
}

test "a current stay that ends in the future is refused, even if it isn't judged" with scenarios {
  people = subscribers_file("100,10,left 100,60,current 100,36500,current")
  with_tool(() => {
    found = run_on(people, [rated("usage", "2 1")])
    expect found.exit_code == 1 and found.stdout == ""
    expect found.stderr.contains("line 4") and found.stderr.contains("future")
  })
}

// A stay that ends `ends_in` days from today. With so few values, it's often at the limit.
data Ending { status: Status, days: u16, ends_in: NearDays, is_scored: Bool }
type NearDays = Int where -1 <= it <= 2
type Endings = List<Ending> where it.size <= 4

test "a file is refused just if a current stay ends after tomorrow, and else the day plays no part" (
  endings: Endings,
  hours_on: u16,
) with scenarios {
  with_tool(() => {
    move_clock(1h * hours_on)
    today = time.date(Clock.now())
    var people = "{subscribers_header}", rows = List<Text>()
    for id, one in endings {
      start = today.plus_days(one.ends_in - one.days) else panic("it's within two centuries")
      people.add("{id},a,1,{start},{one.days},{one.status.name}\n")
      if one.is_scored { rows.push("{id},usage,{start},{id}\n") }
    }

    found = run_on(people, rows)
    if endings.find_where(one => one.status is :current and one.ends_in > 1) is some(at) {
      expect found.exit_code == 1 and found.stdout == ""
      expect found.stderr.contains("people, line {at + 2}:") and found.stderr.contains("future")
      return
    }

    expect found.exit_code == 0
    move_clock(each(24h, 24h * 36_500))
    expect run_on(people, rows) == found
  })
}

// These ids are bare numbers, which an export might write as 1.0.
const four_numbers = subscribers_file(
  "100,10,left 200,20,left 300,60,current 400,60,current",
  start: "2025-01-01",
  id_prefix: "",
)

test "a score whose ids all fail to match is named, and its rows are still counted" with scenarios {
  rows = [
    rated("billing", "1=4 2=3 3=2 4=1 9=1", "2025-01-01"),
    rated("support", "1.0=1 2.0=2 3.0=3 4.0=4", "2025-01-01"),
    rated("usage", "1=3 2=4 3=1 4=2", "2025-01-01"),
  ]

  group = """
    4 subscribers, 2 left, 5 pairs
      score    success  95% interval  right  wrong  tied
      billing  100.00%       unknown      5      0     0
      usage     80.00%       unknown      4      1     0
      billing against usage: +20.00 points, too few subscribers to tell
      billing against a coin toss: +50.00 points, too few subscribers to tell
      No winner.
    """

  expected = """
    Judged 4 of 4 subscribers
      support: not judged, since all of its rows are for unknown subscribers
      Ignored 5 score rows for unknown subscribers.

    Overall: {group}

    Segment a: {group}

    """

  expect_report(expected, four_numbers, rows, "--top 0")
}

test "with --fresh, a score for unknown subscribers isn't called late or too old" with scenarios {
  rows = [
    rated("usage", "1.0=3", "2025-01-01"),
    rated("usage", "2.0=2", "2024-01-01"),
    rated("usage", "3.0=1", "2025-06-01"),
    rated("billing", "1=5", "2024-01-01"),
    rated("billing", "9=5", "2025-01-01"),
  ]

  expected = """
    Judged 0 of 4 subscribers
      Of the 4 not judged, 2 had left.
      Nobody had a fresh risk.
      billing: too old for 1 subscriber
      billing: not judged, since nobody had a fresh risk from it
      usage: not judged, since all of its rows are for unknown subscribers
      Ignored 4 score rows for unknown subscribers.

    Overall: 0 subscribers, 0 left
      No winner: nobody is known to have left sooner than another.

    """

  expect_report(expected, four_numbers, rows, "--fresh 30 --calls 2")
}

test "those who lack a score are counted once, and so are the leavers among them" with scenarios {
  people = subscribers_file(
    "100,10,left 100,20,left 100,30,left 100,200,left {"100,60,current ".repeat(4)}"
  )
  rows = [
    rated("billing", "s1=8 s2=7 s5=4 s6=3 s7=2"),
    rated("usage", "s1=8 s3=6 s5=4 s6=3 s7=2 s8=1"),
  ]

  group = """
    4 subscribers, 1 left, 3 pairs
      score    success  95% interval  right  wrong  tied
      billing  100.00%       unknown      3      0     0
      usage    100.00%       unknown      3      0     0
      billing against usage: 0.00 points, too few subscribers to tell
      billing against a coin toss: +50.00 points, too few subscribers to tell
      No winner.
    """

  expected = """
    Judged 4 of 8 subscribers
      Of the 4 not judged, 3 had left.
      billing: missing for 3 subscribers, left out for every score
      usage: missing for 2 subscribers, left out for every score

    Overall: {group}

    Segment a: {group}

    Top 1 call: 1 left within 15 days, worth 100.00
      score         left  stayed  not known  value reached
      billing       1.00    0.00       0.00         100.00
      usage         1.00    0.00       0.00         100.00
      random calls  0.25    0.75       0.00          25.00
      billing against usage: 0.00 ± 1.00 leavers, too close to call
      billing against random calls: +0.75 ± 2.74 leavers, too close to call
      No winner for calls.

    """

  expect_report(expected, people, rows, "--top 0 --calls 1 --within 15")
}

test "each score that's clearly worse than a coin toss is pointed out, overall only"
    with scenarios {
  people = subscribers_file(listed(60, at => "100,{at + 1},left"))
  rows = [
    rated("support", listed(60, at => at % 10)),
    rated("nps", listed(60, at => at / 6)),
    rated("health", listed(60, at => at)),
    rated("billing", listed(60, at => 60 - at)),
  ]

  group = """
    60 subscribers, 60 left, 1,770 pairs
      score    success       95% interval  right  wrong  tied
      billing  100.00%  67.29% to 100.00%  1,770      0     0
      health     0.00%    0.00% to 32.71%      0  1,770     0
      nps        4.24%    0.00% to 36.02%      0  1,620   150
      support   42.37%   18.90% to 65.84%    675    945   150
      billing against health: +100.00 ± 57.42 points, clearly better
      billing against nps: +95.76 ± 56.20 points, clearly better
      billing against support: +57.62 ± 45.25 points, clearly better
      billing against a coin toss: +50.00 ± 43.06 points, clearly better
    """

  expected = """
    Judged 60 of 60 subscribers

    Overall: {group}
      health is worse than a coin toss, so check that higher means likelier to leave
      nps is worse than a coin toss, so check that higher means likelier to leave
      Winner: billing

    Segment a: {group}
      Winner: billing

    """

  expect_report(expected, people, rows, "--top 0")
}

test "the only score can be worse than a coin toss" with scenarios {
  people = subscribers_file("10,0,left ".repeat(20) + "10,50,current ".repeat(20))
  group = """
    40 subscribers, 20 left, 400 pairs
      score  success     95% interval  right  wrong  tied
      usage    0.00%  0.00% to 46.28%      0    400     0
      usage against a coin toss: -50.00 ± 46.28 points, clearly worse
    """

  expected = """
    Judged 40 of 40 subscribers

    Overall: {group}
      usage is worse than a coin toss, so check that higher means likelier to leave
      No winner.

    Segment a: {group}
      No winner.

    """

  expect_report(expected, people, [rated("usage", listed(40, at => at))], "--top 0")
}

test "a score that's always wrong isn't pointed out if its interval is unknown" with scenarios {
  people = subscribers_file("100,10,left {"100,60,current ".repeat(3)}")
  group = """
    3 subscribers, 1 left, 2 pairs
      score   success  95% interval  right  wrong  tied
      health    0.00%       unknown      0      2     0
      health against a coin toss: -50.00 points, too few subscribers to tell
      No winner.
    """

  expected = """
    Judged 3 of 4 subscribers
      Of the 1 not judged, 0 had left.
      health: missing for 1 subscriber, left out for every score

    Overall: {group}

    Segment a: {group}

    """

  expect_report(expected, people, [rated("health", "1 2 3")], "--top 0")
}

test "a value with a point between its thousands is refused" with scenarios {
  people = subscribers_file("990,10,left 1.200,20,left 2.400,60,current")
  with_tool(() => {
    expect run_on(people, [rated("usage", "3 1 2")]) == CommandResult {
      exit_code: 1,
      stderr: "who-leaves: people, line 3: value \"1.200\" isn't an amount such as 1200.50\n",
    }
  })
}

test "a database's value, a risk with three decimals and a long notice are accepted"
    with scenarios {
  people = subscribers_file("1200.0000,10,left 1.20,20,left 100,36500,left 100,60,current")
  group = """
    4 subscribers, 3 left, 5 pairs
      score  success  95% interval  right  wrong  tied
      usage    0.00%       unknown      0      5     0
      usage against a coin toss: -50.00 points, too few subscribers to tell
      No winner.
    """

  expected = """
    Judged 4 of 4 subscribers

    Overall: {group}

    Segment a: {group}

    Most expensive surprises for usage
      subscriber  segment  left after     value  right  wrong  tied  value missed
      s1          a           10 days  1,200.00      0      3     0      1,200.00
      s2          a           20 days      1.20      0      2     0          1.20

    """

  expect_report(expected, people, [rated("usage", "1.200 1.234 2.000 1.500")])
}
