// What the counts have to be, in the spec's words. Only claims use this.
import ./stays { Stay }

// `risk` is a sort key, which compares as the risk does.
pub data Person { stay: Stay, risk: u64 }

pub type Outcome = right | wrong | tied

pub spec fn people(group: [Stay], risks: [u64]) -> [Person] {
  opaque

  claim result.size == min(group.size, risks.size)
  claim every at, person in result { person == Person { stay: group[at], risk: risks[at] } }

  range_list(0, min(group.size, risks.size)).map(at => Person { stay: group[at], risk: risks[at] })
}

// Whether the first is known to have left sooner than the other, and the score did so on that pair.
pub spec fn is_pair(first: Person, other: Person, outcome: Outcome) -> Bool {
  first.stay.ended_before(other.stay) and match outcome {
    :right => first.risk > other.risk
    :wrong => first.risk < other.risk
    :tied => first.risk == other.risk
  }
}

// The pairs in which one person left sooner.
pub spec fn as_leaver(first: Person, group: [Person], outcome: Outcome) -> Int {
  group.count(other => is_pair(first, other, outcome))
}

// The pairs in which one person lasted longer.
pub spec fn as_outlaster(other: Person, group: [Person], outcome: Outcome) -> Int {
  group.count(first => is_pair(first, other, outcome))
}

// Of the pairs that one person is in, on either side, how many more are right than wrong.
pub spec fn net(own: Person, group: [Person]) -> Int {
  as_leaver(own, group, :right)
    + as_outlaster(own, group, :right)
    - as_leaver(own, group, :wrong)
    - as_outlaster(own, group, :wrong)
}

pub spec fn total(group: [Person], outcome: Outcome) -> Int {
  group.sum(first => as_leaver(first, group, outcome))
}

// The risks at some positions.
pub spec fn pick(risks: [u64], positions: [u32]) -> [u64] {
  positions.map(at => risks.get(at) else 0)
}
