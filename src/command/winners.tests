// The verdicts, and the warning on a score that runs the other way.
import server/scenarios { run_command, write_file }
import ../books { listed, rated, scores_header, subscribers_file, subscribers_header }
import ../main { expect_report, with_tool }

test "each segment can have its own winner, with none overall" with scenarios {
  var people = "{subscribers_header}"
  var risks = "{scores_header}"
  for (segment, good, useless) in [("east", "b", "a"), ("west", "a", "b")] {
    for days in 0..100 {
      id = "{segment}{days}"
      people.add("{id},{segment},1,2026-01-01,{days},left\n")
      risks.add("{id},{good},2026-01-01,{-days}\n{id},{useless},2026-01-01,-50\n")
    }
  }

  with_tool(() => {
    write_file("people", people)
    write_file("risks", risks)
    printed = run_command("people risks").stdout
    expect printed.lines().filter(line => line.lower_ascii().contains("winner"))
      == ["  No winner.", "  Winner: b", "  Winner: a"]

    // These pairs are worth 25 observations, and have no spread. So a's margin is 1 - 0.025^(1/25),
    // and with two rivals in two segments, b's leads have 1.5 * (1 - (0.025 / 4)^(1/25)).
    east = """
      Segment east: 100 subscribers, 100 left, 4,950 pairs
        score  success       95% interval  right  wrong   tied
        a       50.00%   36.28% to 63.72%      0      0  4,950
        b      100.00%  79.42% to 100.00%  4,950      0      0
        b against a: +50.00 ± 27.56 points, clearly better
        b against a coin toss: +50.00 ± 27.56 points, clearly better
      """
    expect printed.contains(east)
  })
}

test "segments of one size each get their own verdict, and are listed by name" with scenarios {
  // The segments take turns, and each has one leaver a day. One score is right in each.
  people = subscribers_file(listed(120, at => "100,{at / 2 + 1},left"), ["west", "east"])
  rows = [
    rated("billing", listed(120, at => if at % 2 == 0 { 60 - at / 2 } else { 30 })),
    rated("usage", listed(120, at => if at % 2 == 1 { 60 - at / 2 } else { 30 })),
  ]

  expected = """
    Judged 120 of 120 subscribers

    Overall: 120 subscribers, 120 left, 7,080 pairs
      score    success      95% interval  right  wrong   tied
      billing   75.20%  60.71% to 89.69%  4,410    841  1,829
      usage     75.20%  60.71% to 89.69%  4,410    841  1,829
      billing against usage: 0.00 ± 13.60 points, too close to call
      billing against a coin toss: +25.20 ± 17.02 points, clearly better
      No winner.

    Segment east: 60 subscribers, 60 left, 1,770 pairs
      score    success       95% interval  right  wrong   tied
      billing   50.00%   28.19% to 71.81%      0      0  1,770
      usage    100.00%  67.29% to 100.00%  1,770      0      0
      usage against billing: +50.00 ± 43.06 points, clearly better
      usage against a coin toss: +50.00 ± 43.06 points, clearly better
      Winner: usage

    Segment west: 60 subscribers, 60 left, 1,770 pairs
      score    success       95% interval  right  wrong   tied
      billing  100.00%  67.29% to 100.00%  1,770      0      0
      usage     50.00%   28.19% to 71.81%      0      0  1,770
      billing against usage: +50.00 ± 43.06 points, clearly better
      billing against a coin toss: +50.00 ± 43.06 points, clearly better
      Winner: billing

    """

  expect_report(expected, people, rows, "--top 0")
}

test "if nobody left, there's no winner, and a score that everyone had isn't named" with scenarios {
  people = subscribers_file("100,60,current 200,90,current", ["a", "b"])
  expected = """
    Judged 2 of 2 subscribers

    Overall: 2 subscribers, 0 left
      No winner: nobody is known to have left sooner than another.

    Segment a: 1 subscriber, 0 left
      No winner: nobody is known to have left sooner than another.

    Segment b: 1 subscriber, 0 left
      No winner: nobody is known to have left sooner than another.

    """

  expect_report(expected, people, [rated("usage", "1 2")])
}

test "each score that's clearly worse than a coin toss is pointed out, overall only"
    with scenarios {
  people = subscribers_file(listed(60, at => "100,{at + 1},left"))
  rows = [
    rated("support", listed(60, at => at % 10)),
    rated("nps", listed(60, at => at / 6)),
    rated("health", listed(60, at => at)),
    rated("billing", listed(60, at => 60 - at)),
  ]

  group = """
    60 subscribers, 60 left, 1,770 pairs
      score    success       95% interval  right  wrong  tied
      billing  100.00%  67.29% to 100.00%  1,770      0     0
      health     0.00%    0.00% to 32.71%      0  1,770     0
      nps        4.24%    0.00% to 36.02%      0  1,620   150
      support   42.37%   18.90% to 65.84%    675    945   150
      billing against health: +100.00 ± 57.42 points, clearly better
      billing against nps: +95.76 ± 56.20 points, clearly better
      billing against support: +57.62 ± 45.25 points, clearly better
      billing against a coin toss: +50.00 ± 43.06 points, clearly better
    """

  expected = """
    Judged 60 of 60 subscribers

    Overall: {group}
      health is worse than a coin toss, so check that higher means likelier to leave
      nps is worse than a coin toss, so check that higher means likelier to leave
      Winner: billing

    Segment a: {group}
      Winner: billing

    """

  expect_report(expected, people, rows, "--top 0")
}

test "the only score can be worse than a coin toss" with scenarios {
  people = subscribers_file("10,0,left ".repeat(20) + "10,50,current ".repeat(20))
  group = """
    40 subscribers, 20 left, 400 pairs
      score  success     95% interval  right  wrong  tied
      usage    0.00%  0.00% to 46.28%      0    400     0
      usage against a coin toss: -50.00 ± 46.28 points, clearly worse
    """

  expected = """
    Judged 40 of 40 subscribers

    Overall: {group}
      usage is worse than a coin toss, so check that higher means likelier to leave
      No winner.

    Segment a: {group}
      No winner.

    """

  expect_report(expected, people, [rated("usage", listed(40, at => at))], "--top 0")
}

test "a score that's always wrong isn't pointed out if its interval is unknown" with scenarios {
  people = subscribers_file("100,10,left {"100,60,current ".repeat(3)}")
  group = """
    3 subscribers, 1 left, 2 pairs
      score   success  95% interval  right  wrong  tied
      health    0.00%       unknown      0      2     0
      health against a coin toss: -50.00 points, too few subscribers to tell
      No winner.
    """

  expected = """
    Judged 3 of 4 subscribers
      Of the 1 not judged, 0 had left.
      health: missing for 1 subscriber, left out for every score

    Overall: {group}

    Segment a: {group}

    """

  expect_report(expected, people, [rated("health", "1 2 3")], "--top 0")
}
