import ./pieces
import ./plain
import ./samples { Prediction }
import ./stays { Status, Stay }

// With so few values, dates, stays and risks often tie.
type Few = Int where 1 <= it <= 3
type Region = north | south

// Everyone has the score a in time. The score b is dated `scored`, which may be too late.
data Person { segment: Region, start: Few, days: Few, status: Status, a: Few, b: Few, scored: Few }

fn study_of(people: [Person], more_scores: Str = "") -> Study {
  var roster_text = "subscriber,segment,value,start,days,status\n"
  var scores_text = "subscriber,score,date,risk\n{more_scores}"
  for id, one in people {
    roster_text.add("{id},{one.segment.name},1,2026-01-0{one.start},{one.days},{one.status.name}\n")
    scores_text.add("{id},b,2026-01-0{one.scored},{one.b}\n{id},a,2026-01-01,{one.a}\n")
  }

  book = roster.load(pieces.of_text(roster_text))
  run(book, risks.load(pieces.of_text(scores_text), book), max_surprises: 5)
}

fn plain_tallies(people: [Person]) -> List<Tally> {
  tallies = ["a", "b"].map(name => {
    predictions = people.map(one => Prediction {
      risk: F64(if name == "a" { one.a } else { one.b }),
      stay: Stay { days: one.days, status: one.status },
    })

    plain.count(predictions).total
  })

  tallies.filter(tally => tally != Tally {})
}

fn Group.tallies(self) -> List<Tally> { @performances.map(one => one.tally) }

test "each group has the plain counts, of those with every score in time" (people: List<Person>) {
  found = study_of(people)
  kept = people.filter(one => one.scored <= one.start)
  if kept.is_empty() {
    expect found.judged.join(" ") == if people.is_empty() { "" } else { "a" }
    expect found.overall.size == people.size
    return
  }

  expect found.judged == ["a", "b"]
  expect found.coverage[1].missing == people.size - kept.size
  expect found.overall.tallies() == plain_tallies(kept)
  expect found.overall.leavers == kept.count(one => one.status is :left)
  expect found.segments.sum(((_, group)) => group.size) == kept.size
  for (name, group) in found.segments {
    expect group.tallies() == plain_tallies(kept.filter(one => one.segment.name == name))
  }
}

test "scores made with hindsight change nothing but the count of late rows" (people: List<Person>) {
  var hindsight = ""
  for id, one in people {
    for name in ["a", "b", "oracle"] {
      hindsight.add("{id},{name},2026-01-0{one.start + 1},{-one.days}\n")
    }
  }

  honest = study_of(people)
  expect Study { ..study_of(people, hindsight), coverage: honest.coverage } == honest
}
