// Decides which scores are judged, and why the others aren't.
import ./risk_store { Score }
import ./risks { Risks }

pub type Standing =
  | judged
  | too_few            // Its reach is less than half of the largest.
  | nobody             // Its rows for known subscribers are all late or too old.
  | only_unknown_rows  // It has no rows for known subscribers.

// `reach` counts the subscribers who had a risk from this score by their starting day, apart from
// the `too_old`, who had no fresh one.
pub data Coverage { name: Text, too_old: Size, late_rows: Size, reach: Size, standing: Standing }

// Whether this score reached somebody, and no score reached more than twice as many.
pub spec fn deserves_judging(name: Text, given: Risks) -> Bool {
  reach = given.score_named(name).count
  reach > 0 and every other in given.store.scores { other.count <= 2 * reach }
}

pub spec fn Coverage.is_true_to(self, given: Risks) -> Bool {
  @reach == given.score_named(@name).count
    and @too_old == given.score_named(@name).too_old
    and (@standing is :judged) == deserves_judging(@name, given)
}

pub spec fn is_largest_reach(reach: Int, given: Risks) -> Bool {
  (reach == 0 or any score in given.store.scores { score.count == reach })
    and every score in given.store.scores { score.count <= reach }
}

pub fn largest_reach(given: Risks) -> Size {
  claim is_largest_reach(result, given)

  given.store.scores.map(score => score.count).max() else 0
}

// Lists every score that was read, by name.
pub fn of_each_score(given: Risks, largest: Size) -> List<Coverage> {
  proved require is_largest_reach(largest, given)
  claim every score in result { score.is_true_to(given) }
  claim every name, _ in given.score_names {
    any score in result { score.name == name }
  }

  given.score_names.keys().sorted().map(name => {
    number = given.score_names[name]
    (score, late_rows) = (given.store.scores[number], given.late_rows[number])
    Coverage {
      name,
      too_old: score.too_old,
      late_rows,
      reach: score.count,
      standing: standing_of(score, late_rows, largest),
    }
  })
}

// A score that few had isn't judged, or it would leave only those few to judge the others on.
fn standing_of(score: Score, late_rows: Size, largest: Size) -> Standing {
  if score.count > 0 {
    return if 2 * score.count >= largest { :judged } else { :too_few }
  }

  // A row for a known subscriber is late, or else its subscriber is reached or is among the too
  // old.
  if late_rows > 0 or score.too_old > 0 { :nobody } else { :only_unknown_rows }
}
