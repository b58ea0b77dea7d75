import random
import ./books { scores_header, study_of_files, subscribers_header }
import ./pairs { Tally }
import ./plain
import ./samples { Prediction }
import ./stays { Status, Stay }
import ./uncertainty { Success }

// With so few values, dates, stays and risks often tie.
type Few = Int where 1 <= it <= 3
type Region = north | south

// Everyone has the score a in time. The score b is dated `scored`, which may be too late.
data Person {
  segment: Region,
  start: Few,
  days: Few,
  status: Status,
  a: Few,
  b: Few,
  scored: Few,
  value: Few,
}

fn study_of(people: [Person], more_scores: Str = "", plan: Plan? = none) -> Study {
  (roster_text, scores_text) = files_of(people, more_scores)
  study_of_files(roster_text, scores_text, plan)
}

fn files_of(people: [Person], more_scores: Str = "") -> (Text, Text) {
  var roster_text = "{subscribers_header}"
  var scores_text = "{scores_header}{more_scores}"
  for id, one in people {
    roster_text.add(
      "{id},{one.segment.name},{one.value},2026-01-0{one.start},{one.days},{one.status.name}\n"
    )
    scores_text.add("{id},b,2026-01-0{one.scored},{one.b}\n{id},a,2026-01-01,{one.a}\n")
  }

  (roster_text, scores_text)
}

fn Person.prediction(self, name: Str) -> Prediction {
  Prediction {
    risk: F64(if name == "a" { @a } else { @b }),
    stay: Stay { days: @days, status: @status },
  }
}

fn plain_tallies(people: [Person]) -> List<Tally> {
  tallies = ["a", "b"].map(name => plain.count(people.map(one => one.prediction(name))).total)
  tallies.filter(tally => tally != Tally {})
}

fn tallies_of(group: Group) -> List<Tally> { group.performances.map(one => one.tally) }

test "each group has the plain counts, of those with every score in time" (people: List<Person>) {
  found = study_of(people)
  kept = people.filter(one => one.scored <= one.start)
  if kept.is_empty() or 2 * kept.size < people.size {
    expect found.judged.join(" ") == if people.is_empty() { "" } else { "a" }
    expect found.overall.size == people.size
    expect tallies_of(found.overall) == plain_tallies(people).first_items(1)
    return
  }

  expect found.judged == ["a", "b"]
  expect found.coverage[1].reach == kept.size and found.subscriber_count == people.size
  expect tallies_of(found.overall) == plain_tallies(kept)
  expect found.overall.leavers == kept.count(one => one.status is :left)
  expect found.segments.sum(((_, group)) => group.size) == kept.size
  for (name, group) in found.segments {
    expect tallies_of(group) == plain_tallies(kept.filter(one => one.segment.name == name))
  }
}

// The id, value, pairs and missed cents of each of a score's five costliest surprises.
fn plain_losses(people: [Person], ids: [Int], name: Str) -> List<(Text, Int, Tally, Int)> {
  predictions = ids.map(id => people[id].prediction(name))
  var losses = List<(Text, Int, Tally, Int)>()
  for at, share in plain.count(predictions).shares {
    (cents, tally) = (100 * people[ids[at]].value, share.as_leaver)
    if not plain.is_surprise(tally) { continue }

    missed = (cents * (2 * tally.wrong + tally.tied) + tally.pairs()) / (2 * tally.pairs())
    losses.push(("{ids[at]}", cents, tally, missed))
  }

  losses.sorted_by(loss => -loss.3).first_items(5)
}

test "each score's surprises name the right people, when others are left out" (
  people: List<Person>,
) {
  if people.is_empty() { return }

  everyone = List.filled_by(people.size, id => id)
  having_b = everyone.filter(id => people[id].scored <= people[id].start)
  names: List<Str> = if 2 * having_b.size < people.size { ["a"] } else { ["a", "b"] }
  ids = if names.has("b") { having_b } else { everyone }

  found = study_of(people).losses.map(losses => losses.map(loss => {
    (loss.id, Int(loss.subscriber.value.units), loss.surprise.tally, Int(loss.surprise.cost.units))
  }))

  expect found == names.map(name => plain_losses(people, ids, name))
}

test "scores made with hindsight change nothing but the count of late rows" (people: List<Person>) {
  var hindsight = ""
  for id, one in people {
    for name in ["a", "b", "oracle"] {
      hindsight.add("{id},{name},2026-01-0{one.start + 1},{-one.days}\n")
    }
  }

  honest = study_of(people)
  expect Study { ..study_of(people, hindsight), coverage: honest.coverage } == honest
}

test "risks that are too old change nothing but the top of the report" (
  people: List<Person>,
  seed: u32,
) {
  var rng = random.new(seed)
  (fresh, plan) = (rng.below(3), Plan { calls: 2, within: 2 })
  var all_rows = "{scores_header}", fresh_rows = "{scores_header}"
  for id, one in people {
    for name in ["a", "b"] {
      // The oldest dates are last year's, and the newest is late.
      for age in -1..=3 {
        if rng.chance(0.4) { continue }

        day = one.start - age
        date = if day > 0 { "2026-01-0{day}" } else { "2025-12-{31 + day}" }
        row = "{id},{name},{date},{rng.below(3)}\n"
        all_rows.add(row)
        if age <= fresh { fresh_rows.add(row) } else { all_rows.add("{id},{name},{date},9\n") }
      }
    }
  }

  (roster_text, _) = files_of(people)
  found = study_of_files(roster_text, all_rows, plan, fresh)
  usual = study_of_files(roster_text, fresh_rows, plan)
  expect found == Study { ..usual, fresh, coverage: found.coverage }
}

// Gives a score to the first `reach` of `size` subscribers, twice each. The rest have it too late,
// and `size` unknown subscribers have it too.
fn rows_reaching(name: Str, reach: Size, size: Size) -> Text {
  var rows = ""
  for id in 0..size {
    year = if id < reach { 2025 } else { 9999 }
    rows.add("{id},{name},{year}-01-01,0\n{id},{name},{year}-01-02,{id}\n")
    rows.add("unknown {id},{name},2025-01-01,0\n")
  }

  rows
}

test "a score is judged just if it has half of the largest reach, whatever the book's size" {
  (size, reaches) = (each(5, 11), [each(0..6), each(0..6), each(0..6)])
  var roster_text = "{subscribers_header}"
  var scores_text = "{scores_header}"
  for id in 0..size { roster_text.add("{id},north,1,2026-01-01,{id},left\n") }
  for name, reach in reaches { scores_text.add(rows_reaching("{name}", reach, size)) }

  found = study_of_files(roster_text, scores_text)
  largest = max(reaches[0], max(reaches[1], reaches[2]))
  judged = [0, 1, 2].filter(name => reaches[name] >= max(largest.ceil_div(2), 1))
  expect found.largest_reach == largest
  expect found.coverage.map(score => (score.name, Int(score.reach), score.standing is :judged))
    == [0, 1, 2].map(name => ("{name}", reaches[name], judged.has(name)))
  expect found.judged == judged.map(name => "{name}")
  expect found.overall.size == (judged.map(name => reaches[name]).min() else 0)
}

test "a score that's set aside changes nothing but the top of the report" (
  people: List<Person>,
  drawn: u8,
) {
  if people.size < 3 { return }

  // These come before, between and after the scores that are judged.
  name = each("A", "ab", "c")
  reach = 1 + Int(drawn) % ((people.size - 1) / 2)
  (usual, found) = (study_of(people), study_of(people, rows_reaching(name, reach, people.size)))
  aside = Coverage {
    name,
    too_old: 0,
    late_rows: 2 * (people.size - reach),
    reach,
    standing: :too_few,
  }

  scores = (usual.coverage + [aside]).sorted_by(score => score.name[..])
  expect found == Study { ..usual, coverage: scores, unknown_rows: people.size }
}

fn with_rows_shuffled(edit rng: random.Rng, file: Str) -> Text {
  var lines = file.lines()
  rng.shuffle(edit lines[1..])
  lines.join("\n")
}

test "the order of the files' rows never changes the calls" (
  people: List<Person>,
  drawn: u8,
  within: Few,
) {
  var rng = random.new(drawn)
  plan = Plan { calls: 1 + rng.below(people.size + 1), within }
  (roster_text, scores_text) = files_of(people)
  shuffled = [roster_text, scores_text].map(file => with_rows_shuffled(edit rng, file))
  expect study_of_files(shuffled[0], shuffled[1], plan).calls == study_of(people, plan: plan).calls
}

test "calls change nothing else, and late or set-aside scores don't change them" (
  people: List<Person>,
  count: Few,
  within: Few,
) {
  plan = Plan { calls: count, within }
  found = study_of(people, plan: plan)
  expect Study { ..found, calls: none } == study_of(people)
  expect (found.calls is none) == people.is_empty()

  pilot = rows_reaching("A", max(people.size - 1, 0) / 2, people.size)
  expect study_of(people, pilot, plan).calls == found.calls
}

test "margins are widened for each rival, and for each segment that's reported on" {
  (segment_count, score_count) = each((1, 1), (2, 3), (3, 1), (4, 2))
  var rng = random.new(segment_count)
  truth = samples.population(edit rng, 90)
  scores = List.filled_by(score_count, _ => samples.blurred(edit rng, truth, 1.0))
  segments = truth.map(_ => rng.below(segment_count))

  // Nobody in this segment has a score, so it has no verdict to allow for.
  var roster_text = "{subscribers_header}x,unscored,1,2026-01-01,1,left\n"
  var scores_text = "{scores_header}"
  for id, one in truth {
    roster_text.add("{id},{segments[id]},1,2026-01-01,{one.stay.days},{one.stay.status.name}\n")
    for name, score in scores { scores_text.add("{id},{name},2026-01-01,{score[id].risk}\n") }
  }

  found = study_of_files(roster_text, scores_text)
  expect_plain_margins(found.overall, scores, comparisons: score_count)
  expect found.segments.size == segment_count
  for number, (_, group) in found.segments {
    ids = List.filled_by(truth.size, id => id).filter(id => segments[id] == number)
    inside = scores.map(score => ids.map(id => score[id]))
    expect_plain_margins(group, inside, comparisons: score_count * segment_count)
  }
}

fn expect_plain_margins(group: Group, scores: [List<Prediction>], comparisons: Int) {
  outcome = group.decision?.verdict else panic("the group has pairs")
  best = scores[outcome.leader]
  coin = best.map(one => Prediction { ..one, risk: 0.0 })
  expect outcome.over_chance.margin == plain.margin(best, coin, comparisons)
  expect outcome.over_scores.map(lead => lead.margin)
    == scores.map(rival => plain.margin(best, rival, comparisons))

  for at, score in scores {
    Success { rate, interval } = group.performances[at].success
    expect interval == plain.margin(score, coin, comparisons: 1)
      .map(width => (max(rate - width, 0), min(rate + width, 10_000)))
  }
}
