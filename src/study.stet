// Judges the scores on the subscribers who have all of them, overall and within each segment.
import parallel
import ./pairs { Counts, Prediction, Tally }
import ./ranks { Risk }
import ./scores { Scores }
import ./subscribers { Subscriber }
import ./surprises { Surprise }
import ./uncertainty { Success }
import ./verdict { Verdict }

// `missing` counts the subscribers who had no risk from this score by their starting day.
// A score that nobody had isn't judged, or it would leave nobody to judge the others on.
pub data Coverage { name: Text, late_rows: Size, missing: Size, is_judged: Bool }

pub data Performance { tally: Tally, success: Success }

// If a group has no pairs to judge, it has no performances and no verdict.
pub data Group { size: Size, leavers: Size, performances: List<Performance>, verdict: Verdict? }

pub data Loss { id: Text, subscriber: Subscriber, surprise: Surprise }

// Groups and `losses` refer to a score by its position in `judged`.
pub data Study {
  subscriber_count: Size,
  unmatched_rows: Size,
  coverage: List<Coverage>,
  judged: List<Text>,
  overall: Group,
  segments: List<(Text, Group)>,
  losses: List<List<Loss>>,
}

// A subscriber, and their risk from each score that's judged.
data Member { id: Str, subscriber: read Subscriber, risks: List<Risk> }

pub fn run(roster: Map<Text, Subscriber>, given: Scores, max_surprises: Size) -> Study {
  coverage = given.by_name.keys().sorted().map(name => {
    score = given.by_name[name]
    Coverage {
      name,
      late_rows: score.late_rows,
      missing: roster.size - score.readings.size,
      is_judged: not score.readings.is_empty(),
    }
  })

  judged = coverage.filter(score => score.is_judged).map(score => score.name)
  members = find_members(roster, given, judged)
  counts = count_each(members, judged.size)

  Study {
    subscriber_count: roster.size,
    unmatched_rows: given.unmatched_rows,
    coverage,
    judged,
    overall: summarize(members, counts, group_count: 1),
    segments: judge_segments(members, judged.size),
    losses: counts.map(score => find_losses(members, score, max_surprises)),
  }
}

fn find_members(roster: Map<Text, Subscriber>, given: Scores, judged: [Text]) -> List<Member> {
  if judged.is_empty() { return [] }

  var members = List<Member>()
  for id, subscriber in roster { members.push(Member { id, subscriber, risks: [] }) }

  for name in judged {
    for at, reading in given.by_name[name].readings { members[at].risks.push(reading.risk) }
  }

  members.retain(member => member.risks.size == judged.size)
  members
}

fn judge_segments(members: [Member], score_count: Size) -> List<(Text, Group)> {
  by_segment = members.group_by(member => member.subscriber.segment)
  parallel.map(by_segment.keys().sorted(), name => {
    segment = by_segment[name]
    (name, summarize(segment, count_each(segment, score_count), by_segment.size))
  })
}

fn find_losses(members: [Member], counts: Counts, limit: Size) -> List<Loss> {
  values = members.map(member => member.subscriber.value)
  surprises.costliest(values, counts, limit).map(surprise => {
    member = members[surprise.at]
    Loss { id: member.id, subscriber: member.subscriber, surprise }
  })
}

fn count_each(members: [Member], score_count: Size) -> List<Counts> {
  parallel.filled_by(score_count, score => {
    predictions =
      members.map(one => Prediction { risk: one.risks[score], stay: one.subscriber.stay })
    pairs.count(predictions)
  })
}

fn summarize(members: [Member], counts: [Counts], group_count: Size) -> Group {
  size = members.size
  leavers = members.count(member => member.subscriber.stay.status is :left)
  if counts.all(score => score.total.pairs() == 0) {
    return Group { size, leavers, performances: [], verdict: none }
  }

  performances =
    counts.map(one => Performance { tally: one.total, success: uncertainty.success(one) })
  Group { size, leavers, performances, verdict: verdict.decide(counts, group_count) }
}
