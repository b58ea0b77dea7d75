// How the files are read, and which are refused.
import time
import server/scenarios { CommandResult, move_clock, run_command, write_file }
import ../books { rated, subscribers_file, subscribers_header }
import ../main { expect_report, roster_text, run_on, scores_text, with_tool }
import ../pieces
import ../plain_scores
import ../plain_subscribers
import ../report
import ../risks
import ../roster
import ../sheet
import ../stays { Status }
import ../study

fn expect_usual_report(people: Str) {
  with_tool(() => {
    usual = run_command("people risks")
    write_file("people", people)
    expect run_command("people risks") == usual
  })
}

// Changes one byte of a text, or cuts the text off there.
fn damaged(text: Str, position: u16, new_byte: u8?) -> Text {
  var bytes = copy text.bytes
  index = Int(position) % bytes.size
  if new_byte is some(byte) { bytes[index] = byte } else { bytes.truncate(index) }
  bytes.utf8_lossy()
}

// A stay that ends `ends_in` days from today. With so few values, it's often at the limit.
data Ending { status: Status, days: u16, ends_in: NearDays, is_scored: Bool }
type NearDays = Int where -1 <= it <= 2
type Endings = List<Ending> where it.size <= 4

test "a spreadsheet's export is read, whatever its quotes, spaces and order of columns"
    with scenarios {
  people = "\u{feff},,,,,,,\r\nStatus, Days ,START,Notes,Value,Segment,Subscriber,Notes\r\n"
    + "left,10,2025-03-01,\"rang twice,\r\nno answer\",1200.5,\"Small, EU\",ann,\r\n,,,,,,,\r\n"
    + " left , 20 ,2025-03-01,,300,\"Small, EU\", bo ,\"said \"\"bye\"\"\"\r\n"
    + "current,60,2025-03-01,,90,\"Small, EU\",cy,\r\n"
  rows = "Risk,Date,Score,Subscriber\r\n0.2,2025-03-01,usage,ann\r\n0.9,2025-03-01,usage,bo\r\n"
    + "\r\n0.4,2025-03-01,usage,cy"
  expected = """
    Judged 3 of 3 subscribers

    Overall: 3 subscribers, 2 left, 3 pairs
      score  success  95% interval  right  wrong  tied
      usage   33.33%       unknown      1      2     0
      usage against a coin toss: -16.67 points, too few subscribers to tell
      No winner.

    Segment Small, EU: 3 subscribers, 2 left, 3 pairs
      score  success  95% interval  right  wrong  tied
      usage   33.33%       unknown      1      2     0
      usage against a coin toss: -16.67 points, too few subscribers to tell
      No winner.

    Most expensive surprises for usage
      subscriber  segment    left after     value  right  wrong  tied  value missed
      ann         Small, EU     10 days  1,200.50      0      2     0      1,200.50

    """

  with_tool(() => {
    write_file("people", people)
    write_file("risks", rows)
    expect run_command("people risks") == CommandResult { stdout: expected }
  })
}

test "an id that's listed twice, or a column that's missing, is named" with scenarios {
  twice = subscribers_header + """
    s1,a,100,2025-01-01,10,left

    s2,a,100,2025-01-01,60,current
    s1,b,100,2025-02-01,30,current
    """

  (people, message) = each(
    (twice, "line 5: subscriber \"s1\" is listed twice"),
    (
      "subscriber,segment,value,start,days\ns1,a,100,2025-01-01,10\n",
      "line 1: there's no column named status",
    ),
  )

  with_tool(() => {
    expect run_on(people, [rated("usage", "1", "2025-01-01")])
      == CommandResult { exit_code: 1, stderr: "who-leaves: people, {message}\n" }
  })
}

test "columns that are ignored may share a name" with scenarios {
  expect_usual_report(roster_text.lines().map(line => "{line},notes,Notes\n").join(""))
}

test "blank rows are skipped, even if they're short or above the header" with scenarios {
  expect_usual_report(each(",,,,,\n{roster_text}", "{roster_text}\n \n"))
}

test "damaged input is refused or reported on" (in_scores: Bool, position: u16, new_byte: u8?) {
  var texts: List<Text> = [roster_text, scores_text]
  texts[Int(in_scores)] = damaged(texts[Int(in_scores)], position, new_byte)
  today = time.date(Clock.now())
  book = roster.load(pieces.of_text(texts[0]), today) catch _ {
    expect plain_subscribers.parse(texts[0], today) fails sheet.Mistake { .. }
    return
  }

  given = risks.load(pieces.of_text(texts[1]), book) catch _ {
    expect plain_scores.parse(texts[1], book.by_id()) fails sheet.Mistake { .. }
    return
  }

  expect report.text(study.run(book, given, 5)).contains("No winner")
}

test "a value with a point between its thousands is refused" with scenarios {
  people = subscribers_file("990,10,left 1.200,20,left 2.400,60,current")
  with_tool(() => {
    expect run_on(people, [rated("usage", "3 1 2")]) == CommandResult {
      exit_code: 1,
      stderr: "who-leaves: people, line 3: value \"1.200\" isn't an amount such as 1200.50\n",
    }
  })
}

test "a database's value, a risk with three decimals and a long notice are accepted"
    with scenarios {
  people = subscribers_file("1200.0000,10,left 1.20,20,left 100,36500,left 100,60,current")
  group = """
    4 subscribers, 3 left, 5 pairs
      score  success  95% interval  right  wrong  tied
      usage    0.00%       unknown      0      5     0
      usage against a coin toss: -50.00 points, too few subscribers to tell
      No winner.
    """

  expected = """
    Judged 4 of 4 subscribers

    Overall: {group}

    Segment a: {group}

    Most expensive surprises for usage
      subscriber  segment  left after     value  right  wrong  tied  value missed
      s1          a           10 days  1,200.00      0      3     0      1,200.00
      s2          a           20 days      1.20      0      2     0          1.20

    """

  expect_report(expected, people, [rated("usage", "1.200 1.234 2.000 1.500")])
}

test "a current stay that ends in the future is refused, even if it isn't judged" with scenarios {
  people = subscribers_file("100,10,left 100,60,current 100,36500,current")
  with_tool(() => {
    found = run_on(people, [rated("usage", "2 1")])
    expect found.exit_code == 1 and found.stdout == ""
    expect found.stderr.contains("line 4") and found.stderr.contains("future")
  })
}

test "a file is refused just if a current stay ends after tomorrow, and else the day plays no part" (
  endings: Endings,
  hours_on: u16,
) with scenarios {
  with_tool(() => {
    move_clock(1h * hours_on)
    today = time.date(Clock.now())
    var people = "{subscribers_header}", rows = List<Text>()
    for id, one in endings {
      start = today.plus_days(one.ends_in - one.days) else panic("it's within two centuries")
      people.add("{id},a,1,{start},{one.days},{one.status.name}\n")
      if one.is_scored { rows.push("{id},usage,{start},{id}\n") }
    }

    found = run_on(people, rows)
    if endings.find_where(one => one.status is :current and one.ends_in > 1) is some(at) {
      expect found.exit_code == 1 and found.stdout == ""
      expect found.stderr.contains("people, line {at + 2}:") and found.stderr.contains("future")
      return
    }

    expect found.exit_code == 0
    move_clock(each(24h, 24h * 36_500))
    expect run_on(people, rows) == found
  })
}
