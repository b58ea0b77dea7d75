// Writes a study out for people to read.
import printf
import unicode
import ./call_list { CallList }
import ./calls { Comparison }
import ./groups { Group, Performance }
import ./losses { Loss }
import ./study { Study }
import ./verdict { Lead, Verdict }

// What a verdict is about, and the words for it.
table Contest | unit: Str | chance: Str    | scope: Str {
  pairs       | "points"  | "a coin toss"  | ""
  calls       | "leavers" | "random calls" | " for calls"
}

pub fn text(found: Study) -> Text {
  names = found.judged.map(name => printf.replace_control_chars(name))
  var out = "{coverage_text(found)}\n{overall_text(found.overall, names)}"
  for (segment, group) in found.segments { out.add("\n{segment_text(segment, group, names)}") }

  for score, losses in found.losses {
    if losses.is_empty() { continue }
    out.add("\nMost expensive surprises for {names[score]}\n{loss_table(losses)}")
  }

  if found.calls is some(comparison) { out.add("\n{calls_text(comparison, names)}") }

  out
}

fn coverage_text(found: Study) -> Text {
  (any_score, this_score) = if found.fresh is none {
    ("a score by their starting day", "it by their starting day")
  } else {
    ("a fresh risk", "a fresh risk from it")
  }

  var out = "Judged {found.overall.size.with_commas()} of "
  out.add("{found.subscriber_count.with_noun("subscriber")}\n")
  if found.overall.size < found.subscriber_count {
    others = (found.subscriber_count - found.overall.size).with_commas()
    leavers = (found.leaver_count - found.overall.leavers).with_commas()
    out.add("  Of the {others} not judged, {leavers} had left.\n")
  }

  if found.judged.is_empty() { out.add("  Nobody had {any_score}.\n") }

  for score in found.coverage {
    name = printf.replace_control_chars(score.name)
    if score.too_old > 0 {
      out.add("  {name}: too old for {score.too_old.with_noun("subscriber")}\n")
    }

    if score.late_rows > 0 {
      out.add(
        "  {name}: excluded {score.late_rows.with_noun("row")} dated after the starting day\n"
      )
    }

    match score.standing {
      :judged => if score.reach < found.subscriber_count {
        missing = (found.subscriber_count - score.reach).with_noun("subscriber")
        out.add("  {name}: missing for {missing}, left out for every score\n")
      }
      :too_few => {
        out.add("  {name}: not judged, since only {score.reach.with_noun("subscriber")} had it ")
        out.add("and {found.largest_reach.with_commas()} had another score\n")
      }
      :nobody => out.add("  {name}: not judged, since nobody had {this_score}\n")
      :only_unknown_rows => {
        out.add("  {name}: not judged, since all of its rows are for unknown subscribers\n")
      }
    }
  }

  if found.unknown_rows > 0 {
    out.add("  Ignored {found.unknown_rows.with_noun("score row")} for unknown subscribers.\n")
  }

  out
}

fn overall_text(group: Group, names: [Text]) -> Text {
  findings = findings_text("Overall", group, names)
  findings + backward_warnings(group, names) + conclusion_text(group, names)
}

fn segment_text(segment: Str, group: Group, names: [Text]) -> Text {
  findings = findings_text("Segment {printf.replace_control_chars(segment)}", group, names)
  findings + conclusion_text(group, names)
}

// A score where higher means safer would otherwise just lose.
fn backward_warnings(group: Group, names: [Text]) -> Text {
  var out = ""
  for score, performance in group.performances {
    if performance.success.is_worse_than_a_coin() {
      out.add("  {names[score]} is worse than a coin toss, ")
      out.add("so check that higher means likelier to leave\n")
    }
  }

  out
}

// A group's heading, and if it has pairs, its table of scores and the leader's leads.
fn findings_text(title: Str, group: Group, names: [Text]) -> Text {
  heading = "{title}: {group.size.with_noun("subscriber")}, {group.leavers.with_commas()} left"
  decision = group.decision else return "{heading}\n"

  pair_count = group.performances[0].tally.pairs().with_noun("pair")
  leads = leads_text(decision.verdict, names, :pairs)
  "{heading}, {pair_count}\n{performance_table(group, names)}{leads}"
}

fn conclusion_text(group: Group, names: [Text]) -> Text {
  decision =
    group.decision else return "  No winner: nobody is known to have left sooner than another.\n"
  winner_text(decision.verdict, names, :pairs)
}

fn performance_table(group: Group, names: [Text]) -> Text {
  var rows: List<List<Text>> = [["score", "success", "95% interval", "right", "wrong", "tied"]]
  for score, performance in group.performances {
    Performance { tally, success } = performance
    rows.push([
      names[score],
      percent(success.rate),
      success.interval.map(((low, high)) => "{percent(low)} to {percent(high)}") else "unknown",
      tally.right.with_commas(),
      tally.wrong.with_commas(),
      tally.tied.with_commas(),
    ])
  }

  indented_table(rows, text_columns: 1)
}

fn leads_text(outcome: Verdict, names: [Text], contest: Contest) -> Text {
  leader = names[outcome.leader]
  var out = ""
  for rival, lead in outcome.over_scores {
    if rival != outcome.leader {
      out.add("  {leader} against {names[rival]}: {lead_text(lead, contest)}\n")
    }
  }

  out.add("  {leader} against {contest.chance}: {lead_text(outcome.over_chance, contest)}\n")
  out
}

fn winner_text(outcome: Verdict, names: [Text], contest: Contest) -> Text {
  winner = outcome.winner() else return "  No winner{contest.scope}.\n"
  "  Winner{contest.scope}: {names[winner]}\n"
}

fn lead_text(lead: Lead, contest: Contest = :pairs) -> Text {
  gap = "{if lead.gap > 0 { "+" } else { "" }}{contest.number(lead.gap)}"
  margin = lead.margin else return "{gap} {contest.unit}, too few subscribers to tell"
  meaning = if lead.is_clear() {
    "clearly better"
  } else if -lead.gap > margin {
    "clearly worse"
  } else {
    "too close to call"
  }

  "{gap} ± {contest.number(margin)} {contest.unit}, {meaning}"
}

fn Contest.number(self, hundredths: Int) -> Text {
  match self {
    :pairs => two_decimals(hundredths)
    :calls => two_decimals(hundredths).with_commas()
  }
}

fn loss_table(losses: [Loss]) -> Text {
  var rows: List<List<Text>> = [
    ["subscriber", "segment", "left after", "value", "right", "wrong", "tied", "value missed"],
  ]

  for loss in losses {
    Loss { id, subscriber, surprise } = loss
    rows.push([
      id,
      subscriber.segment,
      subscriber.stay.days.with_noun("day"),
      subscriber.value.text().with_commas(),
      surprise.tally.right.with_commas(),
      surprise.tally.wrong.with_commas(),
      surprise.tally.tied.with_commas(),
      surprise.cost.text().with_commas(),
    ])
  }

  indented_table(rows, text_columns: 2)
}

fn calls_text(comparison: Comparison, names: [Text]) -> Text {
  Comparison { plan, leavers, worth, lists, random, verdict: outcome } = comparison
  var out = "Top {plan.calls.with_noun("call")}: {leavers.with_commas()} left "
  out.add("within {plan.within.with_noun("day")}, worth {two_decimals(worth).with_commas()}\n")

  var rows: List<List<Text>> = [["score", "left", "stayed", "not known", "value reached"]]
  for score, list in lists { rows.push(call_row(names[score], list)) }
  rows.push(call_row(Contest.calls.chance, random))
  out.add(indented_table(rows, text_columns: 1))
  "{out}{leads_text(outcome, names, :calls)}{winner_text(outcome, names, :calls)}"
}

fn call_row(name: Str, list: CallList) -> List<Text> {
  counts = [list.left, list.stayed, list.not_known].map(parts => share_text(100 * parts, list))
  [name, counts[0], counts[1], counts[2], share_text(list.value, list)]
}

// Writes a sum of shares, which is given in hundredths of the list's parts.
fn share_text(sum: i128, list: CallList) -> Text {
  hundredths = sum.div_round(list.cut.tied, :half_up) else panic("somebody is at the cut")
  two_decimals(hundredths).with_commas()
}

// This doesn't use a Decimal, since a sum of contracts may not fit in one.
fn two_decimals(hundredths: i128) -> Text {
  (sign, size) = (if hundredths < 0 { "-" } else { "" }, hundredths.abs())
  fraction = Int(size % 100)
  "{sign}{size / 100}.{fraction / 10}{fraction % 10}"
}

fn percent(basis_points: Int) -> Text { "{two_decimals(basis_points)}%" }

// The first columns are text, and the rest are numbers.
fn indented_table(rows: [List<Text>], text_columns: Size) -> Text {
  alignments = List.filled_by(rows[0].size, column => {
    if column < text_columns { unicode.Align.left } else { unicode.Align.right }
  })

  var out = ""
  for line in unicode.format_table(rows, alignments).lines() { out.add("  {line}\n") }
  out
}

test "a lead is put in words" {
  expect lead_text(Lead { gap: 251, margin: 250 }) == "+2.51 ± 2.50 points, clearly better"
  expect lead_text(Lead { gap: 250, margin: 250 }) == "+2.50 ± 2.50 points, too close to call"
  expect lead_text(Lead { gap: -9, margin: 5 }) == "-0.09 ± 0.05 points, clearly worse"
  expect lead_text(Lead { gap: -5, margin: 5 }) == "-0.05 ± 0.05 points, too close to call"
}

test "thousands of leavers have commas" {
  expect lead_text(Lead { gap: -12_345_600, margin: 100_000 }, :calls)
    == "-123,456.00 ± 1,000.00 leavers, clearly worse"
}

test "a verdict gives each rival its own lead, and one that's too close leaves no winner" {
  leads = [100, 0, 300, 400].map(gap => Lead { gap, margin: 200 })
  outcome = Verdict { leader: 1, over_chance: leads[3], over_scores: leads[..3] }
  expect leads_text(outcome, ["a", "b", "c"], :pairs).lines() == [
    "  b against a: +1.00 ± 2.00 points, too close to call",
    "  b against c: +3.00 ± 2.00 points, clearly better",
    "  b against a coin toss: +4.00 ± 2.00 points, clearly better",
  ]

  expect winner_text(outcome, ["a", "b", "c"], :pairs) == "  No winner.\n"
}
