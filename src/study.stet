// Sets aside the scores that few had, and judges the rest on the subscribers who have all of them,
// overall and within each segment.
part proofs/study

import parallel
import ./call_list { Customer }
import ./calls { Comparison, Plan }
import ./coverage { Coverage }
import ./groups { Group, Groups }
import ./lineup
import ./losses { Loss, are_leavers, find_losses, were_missed }
import ./members { Members, Segment, segment_has_its_members }
import ./risks { Risks }
import ./roster { Details, Roster }
import ./stays { Days, Stay }

// `subscriber_count` and `leaver_count` are of the whole file, judged or not.
// Groups, `losses` and `calls` refer to a score by its position in `judged`.
pub data Study {
  fresh: Days?,
  subscriber_count: Size,
  leaver_count: Size,
  unknown_rows: Size,
  largest_reach: Size,
  coverage: List<Coverage>,
  judged: List<Text>,
  overall: Group,
  segments: List<(Text, Group)>,
  losses: List<List<Loss>>,
  calls: Comparison?,
}

pub fn run(take book: Roster, take given: Risks, max_surprises: Size, plan: Plan? = none) -> Study {
  require given.store.subscriber_count == book.details.starts.size

  spec everyone = (old given).having_all(result.judged)

  // Every score that reached anybody is judged, unless it's set aside, and no other is.
  claim every name: Text {
    result.judged.has(name) == coverage.deserves_judging(name, old given)
  }

  // Every score that was read is listed, even if nobody had it, with its own reach and the largest.
  claim every name, _ in (old given).score_names {
    any score in result.coverage { score.name == name }
  }

  claim every score in result.coverage { score.is_true_to(old given) }
  claim coverage.is_largest_reach(result.largest_reach, old given)
  claim result.fresh == (old given).fresh

  // Every subscriber and every leaver is counted, whether or not they're judged.
  claim result.subscriber_count == (old book.details).starts.size
  claim result.leaver_count
    == lineup.count_leavers((old book.details).stays.map(stay => Stay.unpack(stay)))

  // The counts are what checking each pair would give, overall and among each segment's own
  // members.
  claim result.overall.is_about(everyone, result.judged, old book.details, old given)
  claim every (name, group) in result.segments {
    inside = everyone.filter(member => (old book.details).is_in_segment(member, name))
    group.is_about(inside, result.judged, old book.details, old given)
  }

  // Nobody who is judged is missing from the segments.
  claim every member in everyone {
    any (name, _) in result.segments { (old book.details).is_in_segment(member, name) }
  }

  // A verdict fits its own group's counts. Its margins are widened for every rival, and a segment's
  // for every segment too.
  claim result.overall.is_fair(result.judged.size)
  claim every (_, group) in result.segments {
    group.is_fair(result.judged.size * result.segments.size)
  }

  // A current subscriber is never listed as a surprise.
  claim every losses in result.losses { are_leavers(losses) }

  // Nor is anyone for whom that score got more pairs right than wrong.
  claim result.losses.size == result.judged.size and every score, name in result.judged {
    keys = (old given).keys_from(name, everyone)
    were_missed(result.losses[score], (old book.details).stays_of(everyone), keys)
  }

  // If calls are asked for and anybody is judged, the lists are of just those who are judged, with
  // their own stays, values and risks.
  claim (result.calls is not none) == (plan is not none and everyone.size > 0)
  claim if plan is some(wanted) and result.calls is some(found) {
    keys = result.judged.map(name => (old given).keys_from(name, everyone))
    found.is_exact_for(wanted, customers_of(everyone, old book.details), keys) and found.is_fair()
  }

  (ids, details) = book.without_index()
  largest_reach = coverage.largest_reach(given)
  scores = coverage.of_each_score(given, largest_reach)
  judged = scores.filter(score => score.standing is :judged).map(score => score.name)
  (fresh, unknown_rows) = (given.fresh, given.unknown_rows)
  spec all_risks = given
  members = Members.of(take given, judged)
  comparison = compare_calls(plan, members, details)

  by_size = members.segments(details)
  Groups { overall, segments, everyone: counted } = take groups.judge(members, by_size, details)
  losses = parallel.map(counted.counts, counts => {
    find_losses(counted.line, counts, members.numbers, ids, details, max_surprises)
  })

  proof groups_are_of_their_own_members(by_size, members, judged, details, all_risks)
  Study {
    fresh,
    subscriber_count: ids.count(),
    leaver_count: details.stays.count(stay => Stay.unpack(stay).status is :left),
    unknown_rows,
    largest_reach,
    coverage: scores,
    judged,
    overall,
    segments,
    losses,
    calls: comparison,
  }
}

spec fn customers_of(numbers: [u32], details: Details) -> [Customer] {
  numbers.map(number => Customer {
    stay: Stay.unpack(details.stays.get(number) else 0),
    value: details.values.get(number) else 0,
  })
}

fn compare_calls(plan: Plan?, members: Members, details: Details) -> Comparison? {
  claim (result is not none) == (plan is not none and members.numbers.size > 0)
  claim if plan is some(wanted) and result is some(found) {
    found.is_exact_for(wanted, customers_of(members.numbers, details), members.keys())
      and found.is_fair()
  }

  asked = try plan
  if members.numbers.is_empty() { return none }

  customers = members.numbers.map(number => Customer {
    stay: Stay.unpack(details.stays[number]),
    value: details.values[number],
  })

  calls.compare(asked, customers, members.risks)
}
