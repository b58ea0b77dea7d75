// Judges the scores on a group of subscribers, which is all the members, or those in one segment.
import parallel
import ./exact
import ./lineup { Lineup }
import ./members { Members, Segment }
import ./pair_verdict { Decision }
import ./pairs { Counts, Tally }
import ./ranks { Keys }
import ./risks { Risks }
import ./roster { Details }
import ./stays { Stay }
import ./uncertainty { Sample, Success }

pub data Performance { tally: Tally, success: Success }

// If a group has no pairs to judge, it has no performances and no decision.
pub data Group { size: Size, leavers: Size, performances: List<Performance>, decision: Decision? }

// Whether the group has the counts that checking each pair of these subscribers would give. `keys`
// has a list for each score.
spec fn Group.is_exact_for(self, stays: [Stay], keys: [List<u64>]) -> Bool {
  @size == stays.size
    and @leavers == lineup.count_leavers(stays)
    and (@decision is none) == (lineup.count_pairs(stays) == 0)
    and @performances.size == (if @decision is none { 0 } else { keys.size })
    and every score, one in @performances {
      one.tally.is_total_of(exact.people(stays, keys[score]))
    }
}

// The same, for the subscribers who have these numbers and the scores that have these names.
pub spec fn Group.is_about(
  self,
  numbers: [u32],
  judged: [Text],
  details: Details,
  given: Risks,
) -> Bool {
  @is_exact_for(details.stays_of(numbers), judged.map(name => given.keys_from(name, numbers)))
}

// The same, for the members who are at these positions.
pub spec fn Group.is_of_some(self, positions: [u32], members: Members, details: Details) -> Bool {
  @is_exact_for(members.stays_at(positions, details), members.keys_at(positions))
}

// Whether its leader and winner are borne out by the counts that are reported with them, and each
// margin in its verdict shares the error rate among this many leads.
pub spec fn Group.is_fair(self, comparisons: Int) -> Bool {
  if @decision is some(decided) {
    decided.is_fair_to(@performances.map(one => one.tally)) and decided.comparisons == comparisons
  }
}

// A group's lineup, and each score's counts on it.
pub data Counted { line: Lineup, counts: List<Counts> }

pub spec fn Counted.is_exact_for(self, stays: [Stay], keys: [List<u64>]) -> Bool {
  @line.stays == stays
    and @counts.size == keys.size
    and every score, one in @counts { one.are_exact(@line, keys[score]) }
}

// `segments` are in the order of their names. `everyone` has the counts behind `overall`.
pub data Groups { overall: Group, segments: List<(Text, Group)>, everyone: Counted }

// `by_size` has all of the members' segments, largest first.
pub fn judge(members: Members, by_size: [Segment], details: Details) -> Groups {
  proved require every segment in by_size { segment.is_whole(members, details) }
  proved require by_size.size > 0 or members.numbers.is_empty()

  spec stays = details.stays_of(members.numbers)
  claim result.everyone.is_exact_for(stays, members.keys())
  claim result.overall.is_exact_for(stays, members.keys())
  claim result.overall.is_fair(members.risks.size)

  // The segments that are listed are just those that were given.
  claim result.segments.size == by_size.size
  claim every segment in by_size {
    any (name, _) in result.segments { name == segment.name }
  }

  claim every (name, group) in result.segments {
    group.is_fair(members.risks.size * by_size.size) and any segment in by_size {
      segment.name == name and group.is_of_some(segment.positions, members, details)
    }
  }

  largest = by_size.first() else {
    nobody = count_some([], members, details)
    return Groups { overall: nobody.judge(group_count: 1), segments: [], everyone: nobody }
  }

  // The largest segment is counted along with everyone, since it has many of the same pairs.
  var (overlap, segments) = parallel.both_complete(
    () => count_with_all(largest, members, details),
    () => parallel.map(by_size[1..], segment => {
      (segment.name, judge_segment(segment, members, details, by_size.size))
    }),
  )

  (overall, of_largest) = parallel.both_complete(
    () => overlap.everyone.judge(group_count: 1),
    () => overlap.segment.judge(by_size.size),
  )

  segments.push((largest.name, of_largest))
  segments.sort_by(((name, _)) => name[..])
  Groups { overall, segments, everyone: overlap.everyone }
}

fn judge_segment(
  segment: Segment,
  members: Members,
  details: Details,
  segment_count: Size,
) -> Group {
  claim result.is_of_some(segment.positions, members, details)
  claim result.is_fair(members.risks.size * segment_count)

  count_some(segment.positions, members, details).judge(segment_count)
}

fn count_some(positions: [u32], members: Members, details: Details) -> Counted {
  claim result.is_exact_for(members.stays_at(positions, details), members.keys_at(positions))

  line = members.lineup(positions, details)
  counts = parallel.map(members.risks, keys => count_picked(line, keys, positions))
  Counted { line, counts }
}

fn count_picked(line: Lineup, keys: Keys, positions: [u32]) -> Counts {
  require positions.size == line.seats.size
  claim result.are_exact(line, exact.pick(keys.values(), positions))

  picked = keys.pick(positions)
  pairs.count(line, picked)
}

data Overlap { everyone: Counted, segment: Counted }

// Counts for all the members and for one segment, and checks the pairs that are in both only once.
fn count_with_all(segment: Segment, members: Members, details: Details) -> Overlap {
  proved require segment.is_whole(members, details)
  claim result.everyone.is_exact_for(details.stays_of(members.numbers), members.keys())
  claim result.segment.is_exact_for(
    members.stays_at(segment.positions, details),
    members.keys_at(segment.positions),
  )

  numbers = members.numbers
  (line, part_line) = parallel.both_complete(
    () => lineup.of(numbers.size, at => Stay.unpack(details.stays[numbers[at]])),
    () => members.lineup(segment.positions, details),
  )

  part = pairs.Part(line, segment.positions, part_line)
  var counts = List<Counts>(), part_counts = List<Counts>()
  for (whole, own) in take parallel.map(
    members.risks,
    keys => pairs.count_with_part(line, part, keys),
  ) {
    counts.push(whole)
    part_counts.push(own)
  }

  Overlap {
    everyone: Counted { line, counts },
    segment: Counted { line: part.into_line(), counts: part_counts },
  }
}

// The error rate is shared among `group_count` verdicts.
fn Counted.judge(self, group_count: Size) -> Group {
  claim result.size == @line.stays.size and result.leavers == lineup.count_leavers(@line.stays)
  claim result.performances.size == if result.decision is none { 0 } else { @counts.size }
  claim every score, one in result.performances { one.tally == @counts[score].total }
  claim (result.decision is none) == (lineup.count_pairs(@line.stays) == 0)
  claim result.is_fair(@counts.size * group_count)

  (size, leavers, sample) = (@line.seats.size, @line.leaver_count, Sample(@line))
  if sample.pairs == 0 {
    return Group { size, leavers, performances: [], decision: none }
  }

  (performances, decision) = parallel.both_complete(
    () => parallel.map(@counts, one => Performance {
      tally: one.total,
      success: sample.success(one),
    }),
    () => pair_verdict.decide(sample, @counts, group_count),
  )

  Group { size, leavers, performances, decision }
}
