// Judges the scores on the subscribers who have all of them, overall and within each segment.
import parallel
import ./lineup { Lineup }
import ./names { Names }
import ./pairs { Counts, Tally }
import ./ranks { Keys }
import ./risks { Risks }
import ./roster { Details, Roster }
import ./stays { Stay }
import ./subscribers { Subscriber }
import ./surprises { Surprise }
import ./uncertainty { Sample, Success }
import ./verdict { Verdict }

// `missing` counts the subscribers who had no risk from this score by their starting day.
// A score that nobody had isn't judged, or it would leave nobody to judge the others on.
pub data Coverage { name: Text, late_rows: Size, missing: Size, is_judged: Bool }

pub data Performance { tally: Tally, success: Success }

// If a group has no pairs to judge, it has no performances and no verdict.
pub data Group { size: Size, leavers: Size, performances: List<Performance>, verdict: Verdict? }

pub data Loss { id: Text, subscriber: Subscriber, surprise: Surprise }

// Groups and `losses` refer to a score by its position in `judged`.
pub data Study {
  subscriber_count: Size,
  unmatched_rows: Size,
  coverage: List<Coverage>,
  judged: List<Text>,
  overall: Group,
  segments: List<(Text, Group)>,
  losses: List<List<Loss>>,
}

pub fn run(take book: Roster, take given: Risks, max_surprises: Size) -> Study {
  Roster { ids: index, details } = take book
  ids = index.into_names()
  (coverage, unmatched_rows) = (find_coverage(given, ids.count()), given.unmatched_rows)
  judged = coverage.filter(score => score.is_judged).map(score => score.name)
  members = find_members(take given, judged, ids.count())

  ((overall, losses), segments) = parallel.both_complete(
    () => judge_overall(members, ids, details, max_surprises),
    () => judge_segments(members, details),
  )

  Study {
    subscriber_count: ids.count(),
    unmatched_rows,
    coverage,
    judged,
    overall,
    segments,
    losses,
  }
}

// A score that only strangers have isn't reported on.
fn find_coverage(given: Risks, subscriber_count: Size) -> List<Coverage> {
  given.score_names.keys().sorted().filter_map(name => {
    score = given.scores[given.score_names[name]]
    if score.count + score.late_rows == 0 { return none }

    missing = subscriber_count - score.count
    Coverage { name, late_rows: score.late_rows, missing, is_judged: score.count > 0 }
  })
}

// The numbers of the subscribers who have every score that's judged, and each score's risks for
// them.
data Members { numbers: List<u32>, risks: List<Keys> }

fn find_members(take given: Risks, judged: [Text], subscriber_count: Size) -> Members {
  scores = judged.map(name => given.score_names[name])
  var numbers = List.filled_by(if judged.is_empty() { 0 } else { subscriber_count }, at => u32(at))
  for number in scores {
    score = given.scores[number]
    if score.count < subscriber_count { numbers.retain(member => given.has(score, member)) }
  }

  risks = parallel.map(scores, number => given.keys(given.scores[number], numbers))
  Members { numbers, risks }
}

fn judge_segments(members: Members, details: Details) -> List<(Text, Group)> {
  var by_segment = List.filled(details.segment_names.size, List<u32>())
  for at, member in members.numbers { by_segment[details.segments[member]].push(u32(at)) }

  var segments = List<(Text, u32)>()
  for name, number in details.segment_names {
    if not by_segment[number].is_empty() { segments.push((name, number)) }
  }

  parallel.map(segments.sorted(), ((name, number)) => {
    positions = by_segment[number]
    line =
      lineup.of(positions.size, at => Stay.unpack(details.stays[members.numbers[positions[at]]]))
    counts = parallel.map(members.risks, keys => pairs.count(line, keys.pick(positions)))
    (name, summarize(line, counts, segments.size))
  })
}

// Also returns each score's costliest surprises.
fn judge_overall(
  members: Members,
  ids: Names,
  details: Details,
  max_surprises: Size,
) -> (Group, List<List<Loss>>) {
  numbers = members.numbers
  line = lineup.of(numbers.size, at => Stay.unpack(details.stays[numbers[at]]))
  counts = parallel.map(members.risks, keys => pairs.count(line, keys))
  losses = parallel.map(counts, one => {
    found = surprises.costliest(
      numbers.size,
      at => details.values[numbers[at]],
      at => one.as_leaver(line, at),
      max_surprises,
    )
    found.map(surprise => {
      at = numbers[surprise.at]
      Loss { id: ids.name(at), subscriber: details.subscriber(at), surprise }
    })
  })

  (summarize(line, counts, group_count: 1), losses)
}

fn summarize(line: Lineup, counts: [Counts], group_count: Size) -> Group {
  (size, leavers, sample) = (line.seats.size, line.leaver_count, Sample(line))
  if sample.pairs == 0 {
    return Group { size, leavers, performances: [], verdict: none }
  }

  (performances, outcome) = parallel.both_complete(
    () => parallel.map(counts, one => Performance {
      tally: one.total,
      success: sample.success(one),
    }),
    () => verdict.decide(sample, counts, group_count),
  )

  Group { size, leavers, performances, verdict: outcome }
}
