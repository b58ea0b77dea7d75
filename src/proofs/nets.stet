// Why the sorted risks give each subscriber's net from the pairs in which they lasted longer.
part of pairs

spec fn cohort_of(entry: Entry, line: Lineup) -> Int { line.cohort_number(ranks.index_of(entry)) }

// The leavers among the first `end` entries, from one rank up and before one cohort.
spec fn leavers_among(end: Int, rank: Int, cohort: Int, line: Lineup, by_risk: [Entry]) -> Int {
  decreases end

  entry = by_risk.get(end - 1) else return 0
  leavers_among(end - 1, rank, cohort, line, by_risk) + Int(is_among(entry, rank, cohort, line))
}

spec fn is_among(entry: Entry, rank: Int, cohort: Int, line: Lineup) -> Bool {
  stay_of(entry, line).status is :left
    and ranks.rank_of(entry) >= rank
    and cohort_of(entry, line) < cohort
}

spec fn longer_net(entry: Entry, line: Lineup, risks: [u64]) -> Int {
  opaque
  (own, group) = (person_of(entry, line, risks), exact.people(line.stays, risks))
  exact.as_outlaster(own, group, :right) - exact.as_outlaster(own, group, :wrong)
}

// `nets` has everyone's net from lasting longer, and before the place `end`, from leaving too.
spec fn are_nets(nets: [i32], end: Int, by_risk: [Entry], line: Lineup, risks: [u64]) -> Bool {
  every place, entry in by_risk {
    own = if place < end {
      pairs_of(entry, line, risks, :right) - pairs_of(entry, line, risks, :wrong)
    } else {
      0
    }

    nets.get(ranks.index_of(entry)) is some(net) and net == longer_net(entry, line, risks) + own
  }
}

proof fn sees_same_leavers(end: Int, a: (Int, Int), b: (Int, Int), line: Lineup, by_risk: [Entry]) {
  require 0 <= end <= by_risk.size
  require every place in 0..end {
    is_among(by_risk[place], a.0, a.1, line) == is_among(by_risk[place], b.0, b.1, line)
  }

  claim leavers_among(end, a.0, a.1, line, by_risk) == leavers_among(end, b.0, b.1, line, by_risk)

  if end > 0 { sees_same_leavers(end - 1, a, b, line, by_risk) }
}

proof fn sees_no_leavers(end: Int, rank: Int, cohort: Int, line: Lineup, by_risk: [Entry]) {
  require 0 <= end <= by_risk.size, every place in 0..end { ranks.rank_of(by_risk[place]) < rank }
  claim leavers_among(end, rank, cohort, line, by_risk) == 0
}

// A new risk has no ties yet, and a new cohort outlasted every leaver so far who has its risk.
proof fn ties_start_again(place: Int, by_risk: [Entry], line: Lineup, risks: [u64]) {
  require is_in_risk_order(by_risk, line, risks), 0 < place < by_risk.size

  spec rank = Int(ranks.rank_of(by_risk[place]))
  spec cohort = cohort_of(by_risk[place], line)
  spec seen = leavers_among(place, rank, line.cohorts.size, line, by_risk)
  spec tied = leavers_among(place, rank, cohort, line, by_risk)
  claim if rank != ranks.rank_of(by_risk[place - 1]) { seen == 0 and tied == 0 }
  claim if cohort != cohort_of(by_risk[place - 1], line) { tied == seen }

  if rank != ranks.rank_of(by_risk[place - 1]) {
    sees_no_leavers(place, rank, cohort, line, by_risk)
  } else {
    if cohort != cohort_of(by_risk[place - 1], line) {
      sees_same_leavers(place, (rank, cohort), (rank, line.cohorts.size), line, by_risk)
    }
  }
}

proof fn longer_net_is_found(place: Int, by_risk: [Entry], line: Lineup, risks: [u64]) {
  require is_in_risk_order(by_risk, line, risks), 0 <= place < by_risk.size

  spec rank = Int(ranks.rank_of(by_risk[place]))
  spec cohort = cohort_of(by_risk[place], line)
  spec own = person_of(by_risk[place], line, risks)
  claim longer_net(by_risk[place], line, risks)
    == lineup.count_sooner(own.stay, line.stays)
      - 2 * leavers_among(place, 0, cohort, line, by_risk)
      + leavers_among(place, rank, cohort, line, by_risk)

  ranked = by_risk.map(entry => person_of(entry, line, risks))
  has_everyone(by_risk, line, risks)
  net_so_far(by_risk.size, place, by_risk, line, risks)
  prove ranked.count(other => other.stay.ended_before(own.stay))
    == lineup.count_sooner(own.stay, line.stays)
}

proof fn net_so_far(end: Int, place: Int, by_risk: [Entry], line: Lineup, risks: [u64]) {
  require is_in_risk_order(by_risk, line, risks),
    0 <= place < by_risk.size,
    0 <= end <= by_risk.size
  decreases end

  spec rank = Int(ranks.rank_of(by_risk[place]))
  spec cohort = cohort_of(by_risk[place], line)
  spec own = person_of(by_risk[place], line, risks)
  spec seen = by_risk.map(entry => person_of(entry, line, risks))[..end]
  claim exact.as_outlaster(own, seen, :right) - exact.as_outlaster(own, seen, :wrong)
    == seen.count(other => other.stay.ended_before(own.stay))
      - 2 * leavers_among(min(end, place), 0, cohort, line, by_risk)
      + leavers_among(min(end, place), rank, cohort, line, by_risk)

  if end > 0 {
    net_so_far(end - 1, place, by_risk, line, risks)
    seats_are_in_range(by_risk)
    (entry, other) = (by_risk[end - 1], person_of(by_risk[end - 1], line, risks))
    prove other.stay.ended_before(own.stay) == is_among(entry, 0, cohort, line)
    prove if other.stay.ended_before(own.stay) { (other.risk > own.risk) == (end > place) }
    prove (other.risk < own.risk) == (ranks.rank_of(entry) < rank)
  }
}

// Those between two rows are current subscribers, whose nets need nothing more.
proof fn nets_skip_to(
  end: Int,
  at: Int,
  nets: [i32],
  rows: [tile.Row],
  by_risk: [Entry],
  line: Lineup,
  risks: [u64],
) {
  require are_rows(rows, line, by_risk, by_risk.size), 0 <= at <= rows.size
  require end == if at < rows.size { Int(rows[at].place) } else { by_risk.size }

  spec from = if at == 0 { 0 } else { Int(rows[at - 1].place) + 1 }

  require are_nets(nets, from, by_risk, line, risks)

  claim are_nets(nets, end, by_risk, line, risks)

  prove every j in 0..rows.size {
    every i in 0..j { rows[i].place < rows[j].place }
  }

  prove every place in from..end {
    pairs_of(by_risk[place], line, risks, :right) == 0
      and pairs_of(by_risk[place], line, risks, :wrong) == 0
  }
}

proof fn everyone_has_a_net(nets: [i32], by_risk: [Entry], line: Lineup, risks: [u64]) {
  require is_in_risk_order(by_risk, line, risks), are_nets(nets, by_risk.size, by_risk, line, risks)

  spec group = exact.people(line.stays, risks)
  claim every at, seat in line.seats {
    nets.get(seat) is some(net) and net == exact.net(group[at], group)
  } by {
    shuffles.positions_undo(line.seats)
    shuffles.positions_undo(ranks.indexes_of(by_risk))
    entry = by_risk[shuffles.position_of(ranks.indexes_of(by_risk), seat)]
    prove person_of(entry, line, risks) == group[at]
  }
}
