// Sets aside the scores that few had, and judges the rest on the subscribers who have all of them,
// overall and within each segment.
part proofs/study

import parallel
import ./call_list { Customer }
import ./calls { Comparison, Plan }
import ./coverage { Coverage }
import ./exact
import ./lineup { Lineup }
import ./losses { Loss, are_leavers, find_losses, were_missed }
import ./members { Members, Segment, segment_has_its_members }
import ./names { Names }
import ./pair_verdict { Decision }
import ./pairs { Counts, Tally }
import ./ranks { Keys }
import ./risks { Risks }
import ./roster { Details, Roster }
import ./stays { Days, Stay }
import ./uncertainty { Sample, Success }

pub data Performance { tally: Tally, success: Success }

// If a group has no pairs to judge, it has no performances and no decision.
pub data Group { size: Size, leavers: Size, performances: List<Performance>, decision: Decision? }

// Whether the group has the counts that checking each pair of these subscribers would give. `keys`
// has a list for each score.
spec fn Group.is_exact_for(self, stays: [Stay], keys: [List<u64>]) -> Bool {
  @size == stays.size
    and @leavers == lineup.count_leavers(stays)
    and (@decision is none) == (lineup.count_pairs(stays) == 0)
    and @performances.size == (if @decision is none { 0 } else { keys.size })
    and every score, one in @performances {
      one.tally.is_total_of(exact.people(stays, keys[score]))
    }
}

// The same, for the subscribers who have these numbers and the scores that have these names.
spec fn Group.is_about(
  self,
  numbers: [u32],
  judged: [Text],
  details: Details,
  given: Risks,
) -> Bool {
  @is_exact_for(details.stays_of(numbers), judged.map(name => given.keys_from(name, numbers)))
}

// Whether its leader and winner are borne out by the counts that are reported with them, and each
// margin in its verdict shares the error rate among this many leads.
spec fn Group.is_fair(self, comparisons: Int) -> Bool {
  if @decision is some(decided) {
    decided.is_fair_to(@performances.map(one => one.tally)) and decided.comparisons == comparisons
  }
}

// `subscriber_count` and `leaver_count` are of the whole file, judged or not.
// Groups, `losses` and `calls` refer to a score by its position in `judged`.
pub data Study {
  fresh: Days?,
  subscriber_count: Size,
  leaver_count: Size,
  unknown_rows: Size,
  largest_reach: Size,
  coverage: List<Coverage>,
  judged: List<Text>,
  overall: Group,
  segments: List<(Text, Group)>,
  losses: List<List<Loss>>,
  calls: Comparison?,
}

pub fn run(take book: Roster, take given: Risks, max_surprises: Size, plan: Plan? = none) -> Study {
  require given.subscriber_count == book.details.starts.size

  spec everyone = (old given).having_all(result.judged)

  // Every score that reached anybody is judged, unless it's set aside, and no other is.
  claim every name: Text {
    result.judged.has(name) == coverage.deserves_judging(name, old given)
  }

  // Every score that was read is listed, even if nobody had it, with its own reach and the largest.
  claim every name, _ in (old given).score_names {
    any score in result.coverage { score.name == name }
  }

  claim every score in result.coverage { score.is_true_to(old given) }
  claim coverage.is_largest_reach(result.largest_reach, old given)
  claim result.fresh == (old given).fresh

  // Every subscriber and every leaver is counted, whether or not they're judged.
  claim result.subscriber_count == (old book.details).starts.size
  claim result.leaver_count
    == lineup.count_leavers((old book.details).stays.map(stay => Stay.unpack(stay)))

  // The counts are what checking each pair would give, overall and among each segment's own
  // members.
  claim result.overall.is_about(everyone, result.judged, old book.details, old given)
  claim every (name, group) in result.segments {
    inside = everyone.filter(member => (old book.details).is_in_segment(member, name))
    group.is_about(inside, result.judged, old book.details, old given)
  }

  // Nobody who is judged is missing from the segments.
  claim every member in everyone {
    any (name, _) in result.segments { (old book.details).is_in_segment(member, name) }
  }

  // A verdict fits its own group's counts. Its margins are widened for every rival, and a segment's
  // for every segment too.
  claim result.overall.is_fair(result.judged.size)
  claim every (_, group) in result.segments {
    group.is_fair(result.judged.size * result.segments.size)
  }

  // A current subscriber is never listed as a surprise.
  claim every losses in result.losses { are_leavers(losses) }

  // Nor is anyone for whom that score got more pairs right than wrong.
  claim result.losses.size == result.judged.size and every score, name in result.judged {
    keys = (old given).keys_from(name, everyone)
    were_missed(result.losses[score], (old book.details).stays_of(everyone), keys)
  }

  // If calls are asked for and anybody is judged, the lists are of just those who are judged, with
  // their own stays, values and risks.
  claim (result.calls is not none) == (plan is not none and everyone.size > 0)
  claim if plan is some(wanted) and result.calls is some(found) {
    keys = result.judged.map(name => (old given).keys_from(name, everyone))
    found.is_exact_for(wanted, customers_of(everyone, old book.details), keys) and found.is_fair()
  }

  (ids, details) = book.without_index()
  largest_reach = coverage.largest_reach(given)
  scores = coverage.of_each_score(given, largest_reach)
  judged = scores.filter(score => score.standing is :judged).map(score => score.name)
  (fresh, unknown_rows) = (given.fresh, given.unknown_rows)
  spec all_risks = given
  members = Members.of(take given, judged)
  comparison = compare_calls(plan, members, details)

  // The largest segment is judged along with everyone, since it has many of the same pairs.
  by_size = members.segments(details)
  var ((overall, largest, losses), segments) = parallel.both_complete(
    () => judge_overall(members, by_size, ids, details, max_surprises),
    () => parallel.map(
      by_size.last_items(max(by_size.size - 1, 0)),
      segment => (segment.name, judge_segment(segment, members, details, by_size.size)),
    ),
  )

  if by_size.first() is some(segment) { segments.push((segment.name, largest)) }
  prove every segment in by_size {
    every group: Group {
      if group.is_of_some(segment.positions, members, details) {
        group.is_about(
          members.numbers.filter(member => details.is_in_segment(member, segment.name)),
          judged,
          details,
          all_risks,
        )
      }
    }
  } by {
    segment_has_its_members(segment, members, judged, details, all_risks)
  }

  prove every at, segment in by_size {
    segments[if at == 0 { by_size.size - 1 } else { at - 1 }].0 == segment.name
  }

  segments.sort_by(((name, _)) => name[..])

  Study {
    fresh,
    subscriber_count: ids.count(),
    leaver_count: details.stays.count(stay => Stay.unpack(stay).status is :left),
    unknown_rows,
    largest_reach,
    coverage: scores,
    judged,
    overall,
    segments,
    losses,
    calls: comparison,
  }
}

spec fn customers_of(numbers: [u32], details: Details) -> [Customer] {
  numbers.map(number => Customer {
    stay: Stay.unpack(details.stays.get(number) else 0),
    value: details.values.get(number) else 0,
  })
}

fn compare_calls(plan: Plan?, members: Members, details: Details) -> Comparison? {
  claim (result is not none) == (plan is not none and members.numbers.size > 0)
  claim if plan is some(wanted) and result is some(found) {
    keys = members.risks.map(one => one.values())
    found.is_exact_for(wanted, customers_of(members.numbers, details), keys) and found.is_fair()
  }

  asked = try plan
  if members.numbers.is_empty() { return none }

  customers = members.numbers.map(number => Customer {
    stay: Stay.unpack(details.stays[number]),
    value: details.values[number],
  })

  calls.compare(asked, customers, members.risks)
}

fn judge_segment(
  segment: Segment,
  members: Members,
  details: Details,
  segment_count: Size,
) -> Group {
  claim result.is_of_some(segment.positions, members, details)
  claim result.is_fair(members.risks.size * segment_count)

  line = members.lineup(segment.positions, details)
  counts = parallel.map(members.risks, keys => count_some(line, keys, segment.positions))
  summarize(line, counts, segment_count)
}

fn count_some(line: Lineup, keys: Keys, positions: [u32]) -> Counts {
  require positions.size == line.seats.size
  claim result.are_exact(line, exact.pick(keys.values(), positions))

  picked = keys.pick(positions)
  pairs.count(line, picked)
}

// Also judges the first segment, and finds each score's costliest surprises.
fn judge_overall(
  members: Members,
  segments: [Segment],
  ids: Names,
  details: Details,
  max_surprises: Size,
) -> (Group, Group, List<List<Loss>>) {
  proved require every segment in segments { segment.is_whole(members, details) }
  claim result.0.is_of_all(members, details)
  claim segments.is_empty() or result.1.is_of_some(segments[0].positions, members, details)
  claim result.0.is_fair(members.risks.size)
  claim result.1.is_fair(members.risks.size * segments.size)
  claim every losses in result.2 { are_leavers(losses) }
  claim result.2.size == members.risks.size and every score, keys in members.risks {
    were_missed(result.2[score], details.stays_of(members.numbers), keys.values())
  }

  numbers = members.numbers
  positions: [u32] = if segments.is_empty() { [] } else { segments[0].positions }
  (line, part_line) = parallel.both_complete(
    () => lineup.of(numbers.size, at => Stay.unpack(details.stays[numbers[at]])),
    () => members.lineup(positions, details),
  )

  part = pairs.Part(line, positions, part_line)
  var counts = List<Counts>(), part_counts = List<Counts>()
  for (whole, own) in take parallel.map(
    members.risks,
    keys => pairs.count_with_part(line, part, keys),
  ) {
    counts.push(whole)
    part_counts.push(own)
  }

  (overall, (largest, losses)) = parallel.both_complete(
    () => summarize(line, counts, group_count: 1),
    () => parallel.both_complete(
      () => summarize(part.line, part_counts, segments.size),
      () => parallel.map(
        counts,
        one => find_losses(line, one, numbers, ids, details, max_surprises),
      ),
    ),
  )

  // Without these steps, the claim about the first segment needs the prover's longer search.
  prove every score, keys in members.risks {
    own = exact.people(part.line.stays, exact.pick(keys.values(), positions))
    part_counts[score].total.is_total_of(own)
  }

  prove largest.is_of_some(positions, members, details)
  (overall, largest, losses)
}

fn summarize(line: Lineup, counts: [Counts], group_count: Size) -> Group {
  claim result.size == line.stays.size and result.leavers == lineup.count_leavers(line.stays)
  claim result.performances.size == if result.decision is none { 0 } else { counts.size }
  claim every score, one in result.performances { one.tally == counts[score].total }
  claim (result.decision is none) == (lineup.count_pairs(line.stays) == 0)
  claim result.is_fair(counts.size * group_count)

  (size, leavers, sample) = (line.seats.size, line.leaver_count, Sample(line))
  if sample.pairs == 0 {
    return Group { size, leavers, performances: [], decision: none }
  }

  (performances, decision) = parallel.both_complete(
    () => parallel.map(counts, one => Performance {
      tally: one.total,
      success: sample.success(one),
    }),
    () => pair_verdict.decide(sample, counts, group_count),
  )

  Group { size, leavers, performances, decision }
}
