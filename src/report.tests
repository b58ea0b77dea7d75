// These tests read the printed report on small made-up books.
import ./books { scores_header, study_of_files, subscribers_header }
import ./pair_verdict { Decision }
import ./pairs { Tally }
import ./stays { Status }
import ./subscribers
import ./uncertainty { Success }

type Few = Int where 0 <= it <= 3
type Score = billing | support | usage

// Everyone starts on 2026-01-01, and --fresh allows 30 days.
table Dated | date: Str {
  too_old   | "2025-01-01"
  fresh     | "2026-01-01"
  late      | "2026-01-02"
}

data Person { days: Few, status: Status }
type People = List<Person> where it.size <= 4

// An id is a position among the people, so one that's past the last is unknown.
data Row { id: Few, score: Score, dated: Dated }

fn study_of(people: [Person], rows: [Row], is_fresh: Bool) -> Study {
  var roster_text = "{subscribers_header}"
  for id, one in people {
    roster_text.add("{id},a,1,2026-01-01,{one.days},{one.status.name}\n")
  }

  var scores_text = "{scores_header}"
  for row in rows {
    scores_text.add("{row.id},{row.score.name},{row.dated.date},{row.id}\n")
  }

  study_of_files(roster_text, scores_text, fresh: if is_fresh { 30 } else { none })
}

fn Row.counts(self, is_fresh: Bool) -> Bool {
  @dated is :fresh or @dated is :too_old and not is_fresh
}

fn has_score(id: Int, score: Score, rows: [Row], is_fresh: Bool) -> Bool {
  rows.any(row => row.id == id and row.score == score and row.counts(is_fresh))
}

test "every score in the file is named, whoever and whenever its rows are for" (
  people: People,
  rows: List<Row>,
  is_fresh: Bool,
) {
  printed = text(study_of(people, rows, is_fresh))
  ids = List.filled_by(people.size, id => id)
  has_pairs = printed.contains("95% interval")
  for score in Score.all {
    own = rows.filter(row => row.score == score)
    lines = printed.lines().filter(line => line.contains(score.name))
    if own.is_empty() {
      expect lines.is_empty()
    } else if own.all(row => row.id >= people.size) {
      expect lines
        == ["  {score.name}: not judged, since all of its rows are for unknown subscribers"]
    } else {
      expect not lines.any(line => line.contains("unknown subscribers"))

      // With no pairs there's no table of scores, so one that everyone had may go unnamed.
      has_nothing_to_say = not has_pairs
        and ids.all(id => has_score(id, score, rows, is_fresh))
        and not own.any(row => row.id < people.size and row.dated is :late)
      expect lines.is_empty() == has_nothing_to_say
    }
  }
}

test "each subscriber, and each leaver, is counted once, as judged or as not judged" (
  people: People,
  rows: List<Row>,
  is_fresh: Bool,
) {
  ids = List.filled_by(people.size, id => id)
  reaches = Score.all.map(score => ids.count(id => has_score(id, score, rows, is_fresh)))
  scores = Score.all.filter(score => {
    reach = reaches[Int(score)]
    reach > 0 and reaches.all(other => other <= 2 * reach)
  })

  var judged = List<Status>(), others = List<Status>()
  for id, one in people {
    has_all = not scores.is_empty() and scores.all(score => has_score(id, score, rows, is_fresh))
    if has_all { judged.push(one.status) } else { others.push(one.status) }
  }

  printed = text(study_of(people, rows, is_fresh))
  lines = printed.lines()
  expect lines[0] == "Judged {judged.size} of {people.size.with_noun("subscriber")}"
  overall = "Overall: {judged.size.with_noun("subscriber")}, {count_left(judged)} left"
  expect lines.any(line => line.starts_with(overall))
  if others.is_empty() {
    expect not lines.any(line => line.contains("had left"))
  } else {
    expect lines[1] == "  Of the {others.size} not judged, {count_left(others)} had left."
  }
}

fn count_left(statuses: [Status]) -> Size { statuses.count(status => status is :left) }

// Where an interval ends, in basis points.
type NearHalf = Int where 4998 <= it <= 5001

test "just the scores whose intervals end below 50.00% are pointed out, just above the verdict" (
  ends: [NearHalf?; 3],
  has_winner: Bool,
) {
  lead = Lead { gap: if has_winner { 2 } else { 0 }, margin: 1 }
  verdict = Verdict { leader: 1, over_chance: lead, over_scores: [lead, lead, lead] }
  group = Group {
    size: 2,
    leavers: 1,
    performances: ends.map(end => Performance {
      tally: Tally { wrong: 1 },
      success: Success { rate: 4000, interval: end.map(high => (3000, Int(high))) },
    }),
    decision: Decision { verdict, comparisons: 3 },
  }

  printed = text(Study {
    ..study_of([], [], is_fresh: false),
    subscriber_count: 2,
    leaver_count: 1,
    judged: Score.all.map(score => "{score.name}"),
    overall: group,
    segments: [("a", group)],
  })

  lines = printed.lines()
  rows = lines.filter(line => line.contains(" 40.00% ")).first_items(3)
  warnings = rows.filter(row => row.contains(" to 49.")).map(row => {
    name = row.words().first() else panic("a row starts with its score")
    "  {name} is worse than a coin toss, so check that higher means likelier to leave\n"
  })

  last_line = if has_winner { "  Winner: support" } else { "  No winner." }
  expect rows.size == 3 and printed.count("worse than a coin toss") == warnings.size
  expect printed.contains("\n{warnings.join("")}{last_line}\n\nSegment a")
}

test "two decimals are written as a Decimal writes them" (hundredths: Int) {
  expect two_decimals(hundredths) == subscribers.Amount.units(hundredths).text()
}
