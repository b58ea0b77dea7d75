// Judges the scores on the subscribers who have all of them, overall and within each segment.
import parallel
import ./lineup { Lineup }
import ./names { Names }
import ./pairs { Counts, Tally }
import ./risks { Risks, Score }
import ./roster { Details, Roster }
import ./stays { Stay }
import ./subscribers { Subscriber }
import ./surprises { Surprise }
import ./uncertainty { Sample, Success }
import ./verdict { Verdict }

// `missing` counts the subscribers who had no risk from this score by their starting day.
// A score that nobody had isn't judged, or it would leave nobody to judge the others on.
pub data Coverage { name: Text, late_rows: Size, missing: Size, is_judged: Bool }

pub data Performance { tally: Tally, success: Success }

// If a group has no pairs to judge, it has no performances and no verdict.
pub data Group { size: Size, leavers: Size, performances: List<Performance>, verdict: Verdict? }

pub data Loss { id: Text, subscriber: Subscriber, surprise: Surprise }

// Groups and `losses` refer to a score by its position in `judged`.
pub data Study {
  subscriber_count: Size,
  unmatched_rows: Size,
  coverage: List<Coverage>,
  judged: List<Text>,
  overall: Group,
  segments: List<(Text, Group)>,
  losses: List<List<Loss>>,
}

pub fn run(take book: Roster, take given: Risks, max_surprises: Size) -> Study {
  Roster { ids: index, details } = take book
  ids = index.into_names()
  subscriber_count = ids.count()

  var coverage = List<Coverage>(), judged = List<Text>(), scores = List<Score>()
  for name in given.by_name.keys().sorted() {
    score = given.by_name.swap_remove(name) else panic("it's one of the keys")
    is_judged = score.count > 0
    missing = subscriber_count - score.count
    coverage.push(Coverage { name, late_rows: score.late_rows, missing, is_judged })
    if is_judged {
      judged.push(name)
      scores.push(score)
    }
  }

  members = find_members(subscriber_count, scores)
  ((overall, losses), segments) = parallel.both_complete(
    () => judge_overall(members, ids, details, scores, max_surprises),
    () => judge_segments(members, details, scores),
  )

  Study {
    subscriber_count,
    unmatched_rows: given.unmatched_rows,
    coverage,
    judged,
    overall,
    segments,
    losses,
  }
}

// Returns the numbers of the subscribers who have every score.
fn find_members(subscriber_count: Size, scores: [Score]) -> List<u32> {
  if scores.is_empty() { return [] }

  var members = List.filled_by(subscriber_count, at => u32(at))
  for score in scores {
    if score.count < subscriber_count { members.retain(member => score.has(member)) }
  }

  members
}

fn judge_segments(members: [u32], details: Details, scores: [Score]) -> List<(Text, Group)> {
  var by_segment = List.filled(details.segment_names.size, List<u32>())
  for member in members { by_segment[details.segments[member]].push(member) }

  var segments = List<(Text, Size)>()
  for number, segment in by_segment {
    if not segment.is_empty() {
      segments.push((details.segment_names.key_at(number), number))
    }
  }

  parallel.map(segments.sorted(), ((name, number)) => {
    (line, counts) = count_each(by_segment[number], details, scores)
    (name, summarize(line, counts, segments.size))
  })
}

fn count_each(members: [u32], details: Details, scores: [Score]) -> (Lineup, List<Counts>) {
  line = lineup.of(members.size, at => Stay.unpack(details.stays[members[at]]))
  counts = parallel.map(scores, score => pairs.count(line, at => score.key(members[at])))
  (line, counts)
}

// Also returns each score's costliest surprises.
fn judge_overall(
  members: [u32],
  ids: Names,
  details: Details,
  scores: [Score],
  max_surprises: Size,
) -> (Group, List<List<Loss>>) {
  (line, counts) = count_each(members, details, scores)
  losses = parallel.map(counts, one => {
    found = surprises.costliest(
      members.size,
      at => details.values[members[at]],
      at => one.as_leaver(line, at),
      max_surprises,
    )
    found.map(surprise => {
      at = members[surprise.at]
      Loss { id: ids.name(at), subscriber: details.subscriber(at), surprise }
    })
  })

  (summarize(line, counts, group_count: 1), losses)
}

fn summarize(line: Lineup, counts: [Counts], group_count: Size) -> Group {
  (size, leavers, sample) = (line.seats.size, line.leaver_count, Sample(line))
  if sample.pairs == 0 {
    return Group { size, leavers, performances: [], verdict: none }
  }

  (performances, outcome) = parallel.both_complete(
    () => parallel.map(counts, one => Performance {
      tally: one.total,
      success: sample.success(one),
    }),
    () => verdict.decide(sample, counts, group_count),
  )

  Group { size, leavers, performances, verdict: outcome }
}
