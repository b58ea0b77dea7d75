// These tests run the real main on a simulated machine.
import server/scenarios { CommandResult, run_command, start_command, write_file }

const roster_text = """
  subscriber,segment,value,start,days,status
  ann,pro,1200,2026-01-01,10,left
  bo,pro,500.50,2026-01-01,20,left
  cy,pro,9000,2026-01-01,30,current
  di,basic,100,2026-01-01,5,current
  ed,basic,100,2026-01-01,1,left
  """

const scores_text = """
  subscriber,score,date,risk
  ann,usage,2026-01-01,0.5
  bo,usage,2025-12-20,0.1
  bo,usage,2026-01-19,0.99
  cy,usage,2026-01-01,0.5
  di,usage,2026-01-01,0.9
  ed,exit poll,2026-01-02,1
  flo,usage,2026-01-01,0.3
  """

fn with_tool(scene: fn()) {
  files = [("people", roster_text), ("risks", scores_text)]
  scenarios.run(main, autostart: false, files: files.map(x => (x.0, x.1.bytes)), scene)
}

test "a whole report, worked out by hand" with scenarios {
  expected = """
    Judged 4 of 5 subscribers
      exit poll: excluded 1 row dated after the starting day
      exit poll: not judged, since nobody had it by their starting day
      usage: excluded 1 row dated after the starting day
      usage: missing for 1 subscriber, left out for every score
      Ignored 1 score row for unknown subscribers.

    Overall: 4 subscribers, 2 left, 3 pairs
      score  success  95% interval  right  wrong  tied
      usage   50.00%       unknown      1      1     1
      usage against a coin toss: 0.00 points, too few subscribers to tell
      No winner.

    Segment basic: 1 subscriber, 0 left
      No winner: nobody is known to have left sooner than another.

    Segment pro: 3 subscribers, 2 left, 3 pairs
      score  success  95% interval  right  wrong  tied
      usage   50.00%       unknown      1      1     1
      usage against a coin toss: 0.00 points, too few subscribers to tell
      No winner.

    Most expensive surprises for usage
      subscriber  segment  left after     value  right  wrong  tied  value missed
      bo          pro         20 days    500.50      0      1     0        500.50
      ann         pro         10 days  1,200.00      1      0     1        300.00

    """

  with_tool(() => {
    expect run_command("people risks") == CommandResult { stdout: expected }
  })
}

test "--top limits the surprises" with scenarios {
  with_tool(() => {
    expect run_command("people risks --top 1").stdout.ends_with(" 500.50\n")
    expect run_command("people risks --top 0").stdout.ends_with("No winner.\n")
    expect run_command("people risks --top -1").exit_code == 2
  })
}

test "surprises are listed under the score that missed them" with scenarios {
  var risks = "subscriber,score,date,risk\n"
  for rank, id in ["ann", "bo", "cy"] {
    risks.add("{id},apt,2026-01-01,{-rank}\n{id},backward,2026-01-01,{rank}\n")
  }

  with_tool(() => {
    write_file("risks", risks)
    printed = run_command("people risks").stdout
    expect printed.lines().filter(line => line.contains("surprises"))
      == ["Most expensive surprises for backward"]
  })
}

test "each segment can have its own winner, with none overall" with scenarios {
  var people = "subscriber,segment,value,start,days,status\n"
  var risks = "subscriber,score,date,risk\n"
  for (segment, good, useless) in [("east", "b", "a"), ("west", "a", "b")] {
    for days in 0..100 {
      id = "{segment}{days}"
      people.add("{id},{segment},1,2026-01-01,{days},left\n")
      risks.add("{id},{good},2026-01-01,{-days}\n{id},{useless},2026-01-01,-50\n")
    }
  }

  with_tool(() => {
    write_file("people", people)
    write_file("risks", risks)
    printed = run_command("people risks").stdout
    expect printed.lines().filter(line => line.lower_ascii().contains("winner"))
      == ["  No winner.", "  Winner: b", "  Winner: a"]

    // These pairs are worth 25 observations, and have no spread. So a's margin is 1 - 0.025^(1/25),
    // and with two rivals in two segments, b's leads have 1.5 * (1 - (0.025 / 4)^(1/25)).
    east = """
      Segment east: 100 subscribers, 100 left, 4,950 pairs
        score  success       95% interval  right  wrong   tied
        a       50.00%   36.28% to 63.72%      0      0  4,950
        b      100.00%  79.42% to 100.00%  4,950      0      0
        b against a: +50.00 ± 27.56 points, clearly better
        b against a coin toss: +50.00 ± 27.56 points, clearly better
      """
    expect printed.contains(east)
  })
}

test "names from the files can't control the terminal" with scenarios {
  with_tool(() => {
    write_file("people", roster_text.replace("pro", "\u{1b}[2J"))
    write_file("risks", scores_text.replace("usage", "\u{1b}[2J"))
    printed = run_command("people risks").stdout
    expect printed.contains("[2J") and not printed.contains("\u{1b}")
  })
}

fn expect_usual_report(people: Str) {
  with_tool(() => {
    usual = run_command("people risks")
    write_file("people", people)
    expect run_command("people risks") == usual
  })
}

test "columns that are ignored may share a name" with scenarios {
  expect_usual_report(roster_text.lines().map(line => "{line},notes,Notes\n").join(""))
}

test "blank rows are skipped, even if they're short or above the header" with scenarios {
  expect_usual_report(each(",,,,,\n{roster_text}", "{roster_text}\n \n"))
}

// Changes one byte of a text, or cuts the text off there.
fn damaged(text: Str, position: u16, new_byte: u8?) -> Text {
  var bytes = copy text.bytes
  index = Int(position) % bytes.size
  if new_byte is some(byte) { bytes[index] = byte } else { bytes.truncate(index) }
  bytes.utf8_lossy()
}

test "damaged input is refused or reported on" (in_scores: Bool, position: u16, new_byte: u8?) {
  var texts: List<Text> = [roster_text, scores_text]
  texts[Int(in_scores)] = damaged(texts[Int(in_scores)], position, new_byte)
  book = roster.load(pieces.of_text(texts[0])) catch _ {
    expect subscribers.parse(texts[0]) fails sheet.Mistake { .. }
    return
  }

  given = risks.load(pieces.of_text(texts[1]), book) catch _ {
    expect scores.parse(texts[1], book.by_id()) fails sheet.Mistake { .. }
    return
  }

  expect report.text(study.run(book, given, 5)).contains("No winner")
}

test "each failure has its exit code" with scenarios {
  with_tool(() => {
    expect run_command("risks people") == CommandResult {
      exit_code: 1,
      stderr: "who-leaves: risks, line 1: there's no column named segment\n",
    }

    expect run_command("people x")
      == CommandResult { exit_code: 2, stderr: "who-leaves: \"x\": no such file or folder\n" }
    expect run_command("people").exit_code == 2
  })
}

test "a reader that goes away ends the tool with 141" with scenarios {
  with_tool(() => {
    process = start_command("people risks")
    process.close_output()
    expect process.wait_for_exit(1m) == 141
  })
}
