// These tests run the real main on a simulated machine. This file has the helpers for that, and the
// tests of the command as a whole. The rest are in command/, with a file for each subject.
import server/scenarios { CommandResult, run_command, start_command, write_file }
import ./books { scores_header, subscribers_header }

pub const roster_text = subscribers_header + """
  ann,pro,1200,2026-01-01,10,left
  bo,pro,500.50,2026-01-01,20,left
  cy,pro,9000,2026-01-01,30,current
  di,basic,100,2026-01-01,5,current
  ed,basic,100,2026-01-01,1,left
  """

pub const scores_text = scores_header + """
  ann,usage,2026-01-01,0.5
  bo,usage,2025-12-20,0.1
  bo,usage,2026-01-19,0.99
  cy,usage,2026-01-01,0.5
  di,usage,2026-01-01,0.9
  ed,exit poll,2026-01-02,1
  flo,usage,2026-01-01,0.3
  """

// Runs a scene in which the files people and risks start out as the two above.
pub fn with_tool(scene: fn()) {
  files = [("people", roster_text), ("risks", scores_text)]
  scenarios.run(main, autostart: false, files: files.map(x => (x.0, x.1.bytes)), scene)
}

// Runs the command on a subscribers file and some score rows.
pub fn run_on(people: Str, rows: [Text], options: Str = "") -> CommandResult {
  write_file("people", people)
  write_file("risks", "{scores_header}{rows.join("")}")
  run_command("people risks {options}")
}

pub fn expect_report(expected: Str, people: Str, rows: [Text], options: Str = "") {
  with_tool(() => {
    expect run_on(people, rows, options) == CommandResult { stdout: expected }
  })
}

test "a whole report, worked out by hand" with scenarios {
  expected = """
    Judged 4 of 5 subscribers
      Of the 1 not judged, 1 had left.
      exit poll: excluded 1 row dated after the starting day
      exit poll: not judged, since nobody had it by their starting day
      usage: excluded 1 row dated after the starting day
      usage: missing for 1 subscriber, left out for every score
      Ignored 1 score row for unknown subscribers.

    Overall: 4 subscribers, 2 left, 3 pairs
      score  success  95% interval  right  wrong  tied
      usage   50.00%       unknown      1      1     1
      usage against a coin toss: 0.00 points, too few subscribers to tell
      No winner.

    Segment basic: 1 subscriber, 0 left
      No winner: nobody is known to have left sooner than another.

    Segment pro: 3 subscribers, 2 left, 3 pairs
      score  success  95% interval  right  wrong  tied
      usage   50.00%       unknown      1      1     1
      usage against a coin toss: 0.00 points, too few subscribers to tell
      No winner.

    Most expensive surprises for usage
      subscriber  segment  left after   value  right  wrong  tied  value missed
      bo          pro         20 days  500.50      0      1     0        500.50

    """

  with_tool(() => {
    expect run_command("people risks") == CommandResult { stdout: expected }
  })
}

test "names from the files can't control the terminal" with scenarios {
  with_tool(() => {
    write_file("people", roster_text.replace("pro", "\u{1b}[2J"))
    write_file("risks", scores_text.replace("usage", "\u{1b}[2J"))
    printed = run_command("people risks").stdout
    expect printed.contains("[2J") and not printed.contains("\u{1b}")
  })
}

test "each failure has its exit code" with scenarios {
  with_tool(() => {
    expect run_command("risks people") == CommandResult {
      exit_code: 1,
      stderr: "who-leaves: risks, line 1: there's no column named segment\n",
    }

    expect run_command("people x")
      == CommandResult { exit_code: 2, stderr: "who-leaves: \"x\": no such file or folder\n" }
    expect run_command("people").exit_code == 2
  })
}

test "a reader that goes away ends the tool with 141" with scenarios {
  with_tool(() => {
    process = start_command("people risks")
    process.close_output()
    expect process.wait_for_exit(1m) == 141
  })
}
