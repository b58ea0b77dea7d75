// Judges the scores on the subscribers who have all of them, overall and within each segment.
import parallel
import ./lineup
import ./pairs { Tally }
import ./ranks { Risk }
import ./scores { Scores }
import ./subscribers { Subscriber }
import ./surprises { Shortlist, Surprise }
import ./uncertainty { Sample, Success }
import ./verdict { Verdict }

// `missing` counts the subscribers who had no risk from this score by their starting day.
// A score that nobody had isn't judged, or it would leave nobody to judge the others on.
pub data Coverage { name: Text, late_rows: Size, missing: Size, is_judged: Bool }

pub data Performance { tally: Tally, success: Success }

// If a group has no pairs to judge, it has no performances and no verdict.
pub data Group { size: Size, leavers: Size, performances: List<Performance>, verdict: Verdict? }

pub data Loss { id: Text, subscriber: Subscriber, surprise: Surprise }

// Groups and `losses` refer to a score by its position in `judged`.
pub data Study {
  subscriber_count: Size,
  unmatched_rows: Size,
  coverage: List<Coverage>,
  judged: List<Text>,
  overall: Group,
  segments: List<(Text, Group)>,
  losses: List<List<Loss>>,
}

// A subscriber, and their risk from each score that's judged.
data Member { id: Str, subscriber: read Subscriber, risks: List<Risk> }

pub fn run(roster: Map<Text, Subscriber>, given: Scores, max_surprises: Size) -> Study {
  coverage = given.by_name.keys().sorted().map(name => {
    score = given.by_name[name]
    Coverage {
      name,
      late_rows: score.late_rows,
      missing: roster.size - score.readings.size,
      is_judged: not score.readings.is_empty(),
    }
  })

  judged = coverage.filter(score => score.is_judged).map(score => score.name)
  members = find_members(roster, given, judged)
  (overall, costliest) = judge(members, judged.size, group_count: 1, max_surprises)

  Study {
    subscriber_count: roster.size,
    unmatched_rows: given.unmatched_rows,
    coverage,
    judged,
    overall,
    segments: judge_segments(members, judged.size),
    losses: costliest.map(found => found.map(surprise => loss_of(members[surprise.at], surprise))),
  }
}

fn find_members(roster: Map<Text, Subscriber>, given: Scores, judged: [Text]) -> List<Member> {
  if judged.is_empty() { return [] }

  var members = List<Member>()
  for id, subscriber in roster { members.push(Member { id, subscriber, risks: [] }) }

  for name in judged {
    for at, reading in given.by_name[name].readings { members[at].risks.push(reading.risk) }
  }

  members.retain(member => member.risks.size == judged.size)
  members
}

fn judge_segments(members: [Member], score_count: Size) -> List<(Text, Group)> {
  by_segment = members.group_by(member => member.subscriber.segment)
  parallel.map(by_segment.keys().sorted(), name => {
    (name, judge(by_segment[name], score_count, by_segment.size, max_surprises: 0).0)
  })
}

fn loss_of(member: Member, surprise: Surprise) -> Loss {
  Loss { id: member.id, subscriber: member.subscriber, surprise }
}

// Also returns each score's costliest surprises.
fn judge(
  members: [Member],
  score_count: Size,
  group_count: Size,
  max_surprises: Size,
) -> (Group, List<List<Surprise>>) {
  line = lineup.of(members.size, at => members[at].subscriber.stay)
  results = parallel.filled_by(score_count, score => {
    var shortlist = Shortlist(max_surprises)
    counts = pairs.count(
      line,
      at => members[at].risks[score],
      (at, tally) => {
        if max_surprises > 0 { shortlist.consider(at, members[at].subscriber.value, tally) }
      },
    )

    (counts, shortlist.costliest())
  })

  var counts = List<pairs.Counts>(), costliest = List<List<Surprise>>()
  for (counted, found) in take results {
    counts.push(counted)
    costliest.push(found)
  }

  (summarize(line, counts, group_count), costliest)
}

fn summarize(line: lineup.Lineup, counts: [pairs.Counts], group_count: Size) -> Group {
  (size, leavers, sample) = (line.seats.size, line.leaver_count, Sample(line))
  if sample.pairs == 0 {
    return Group { size, leavers, performances: [], verdict: none }
  }

  (performances, outcome) = parallel.both_complete(
    () => parallel.map(counts, one => Performance {
      tally: one.total,
      success: sample.success(one),
    }),
    () => verdict.decide(sample, counts, group_count),
  )

  Group { size, leavers, performances, verdict: outcome }
}
