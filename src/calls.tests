import random
import ./samples { Prediction }
import ./subscribers { Money }

// Every tie of up to 16 subscribers can share a call in this many parts.
const whole = 720_720
const max_people = 16

// The plain version, written from README.md's words. Every share is a number of `whole`ths.
data Plain { shares: List<Int>, left: Int, stayed: Int, not_known: Int }

fn has_left(one: Prediction, within: Int) -> Bool {
  one.stay.status is :left and one.stay.days <= within
}

fn plain_list(people: [Prediction], plan: Plan) -> Plain {
  var list = Plain { shares: [], left: 0, stayed: 0, not_known: 0 }
  for one in people {
    remaining = plan.calls - people.count(other => other.risk > one.risk)
    tied = people.count(other => other.risk == one.risk)
    share = if remaining >= tied { whole } else { max(remaining, 0) * whole / tied }
    list.shares.push(share)
    if has_left(one, plan.within) {
      list.left += share
    } else if one.stay.status is :current and one.stay.days < plan.within {
      list.not_known += share
    } else {
      list.stayed += share
    }
  }

  list
}

fn plain_lead(own: Plain, rival: Plain, is_leaver: [Bool]) -> (Int, Size?) {
  var disputed = 0, pending = 0
  for at, a in own.shares {
    b = rival.shares[at]
    if is_leaver[at] { disputed += a * (whole - b) + b * (whole - a) }
  }

  if own.left > rival.left { pending = max(rival.not_known - own.not_known, 0) }
  if own.left < rival.left { pending = max(own.not_known - rival.not_known, 0) }

  var margin: Size = 100
  loop {
    room = (margin - 100) * whole - 100 * pending
    if room >= 0 and room * room >= 40_000 * disputed { break }
    margin += 1
  }

  ((100 * (own.left - rival.left)).floor_div(whole), margin)
}

// Risks are rounded, so that many tie.
fn coarse_score(edit rng: random.Rng, truth: [Prediction]) -> List<Prediction> {
  blurred = samples.blurred(edit rng, truth, rng.float())
  scale = F64(rng.below(7) - 2)
  blurred.map(one => Prediction { ..one, risk: (scale * one.risk).round() })
}

test "lists, the leader and its leads are the plain version's" {
  var rng = random.new(each(0..300))
  truth = samples.population(edit rng, 1 + rng.below(max_people))
  scores = List.filled_by(1 + rng.below(3), _ => coarse_score(edit rng, truth))
  customers = truth.map(one => Customer { stay: one.stay, value: Money.units(rng.below(1000)) })
  wanted = Plan { calls: 1 + rng.below(truth.size + 1), within: truth[0].stay.days }
  found = compare(wanted, customers, scores.map(score => samples.keys_of(score)))

  plan = Plan { ..wanted, calls: min(wanted.calls, truth.size) }
  is_leaver = truth.map(one => has_left(one, plan.within))
  values =
    List.filled_by(truth.size, at => if is_leaver[at] { customers[at].value.units } else { 0 })
  expect found.plan == plan and found.leavers == is_leaver.count(is_one => is_one)
  expect found.worth == values.sum()

  lists = scores.map(score => plain_list(score, plan))
  chance = plain_list(truth.map(one => Prediction { ..one, risk: 0.0 }), plan)
  for at, list in found.lists + [found.random] {
    (plain, scale) = (lists.get(at) else chance, whole / list.cut.tied)
    expect (scale * list.left, scale * list.stayed, scale * list.not_known)
      == (plain.left, plain.stayed, plain.not_known)
    expect scale * list.value == List.filled_by(truth.size, i => plain.shares[i] * values[i]).sum()
  }

  leader =
    lists.find_where(list => lists.all(other => other.left <= list.left)) else panic("one is best")
  leads = (lists + [chance]).map(rival => plain_lead(lists[leader], rival, is_leaver))
  expect found.verdict.leader == leader
  expect (found.verdict.over_scores + [found.verdict.over_chance]).map(
    lead => (lead.gap, lead.margin)
  ) == leads
}

test "the leader has the most leavers exactly, whatever they round to or are worth" {
  // The one leaver shares a call with 300 others on the first list, and with 299 on the second.
  people =
    List.filled_by(400, at => if at == 0 { samples.left(1, 0.0) } else { samples.current(99, 0.0) })
  customers = people.map(one => Customer { stay: one.stay, value: 0 })
  risks = [301, 300, 300].map(tied => Keys.of(people.size, at => u64(at < tied)))
  expect compare(Plan { calls: 1, within: 30 }, customers, risks).verdict.leader == 1
}
