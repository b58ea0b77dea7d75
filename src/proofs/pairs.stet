// Why going through a group in order of risk gives the same counts as checking each pair.
part of pairs

// `by_risk` has each seat of the lineup, in order of risk.
spec fn is_in_risk_order(by_risk: [Entry], line: Lineup, risks: [u64]) -> Bool {
  risks.size == line.seats.size and ranks.is_ranking(by_risk, ranks.by_index(risks, line.seats))
}

spec fn stay_of(entry: Entry, line: Lineup) -> Stay {
  line.seated.get(ranks.index_of(entry)) else Stay { days: 0, status: :current }
}

spec fn person_of(entry: Entry, line: Lineup, risks: [u64]) -> Person {
  Person {
    stay: stay_of(entry, line),
    risk: ranks.key_for(entry, ranks.by_index(risks, line.seats)),
  }
}

spec fn pairs_of(entry: Entry, line: Lineup, risks: [u64], outcome: Outcome) -> Int {
  opaque
  exact.as_leaver(person_of(entry, line, risks), exact.people(line.stays, risks), outcome)
}

spec fn leavers_before(end: Int, line: Lineup, by_risk: [Entry]) -> Int {
  require 0 <= end <= by_risk.size
  claim result >= 0

  if end == 0 { return 0 }
  leavers_before(end - 1, line, by_risk) + Int(stay_of(by_risk[end - 1], line).status is :left)
}

// The row is a leaver's, and its columns are those who outlasted them.
spec fn is_row(row: tile.Row, line: Lineup, by_risk: [Entry]) -> Bool {
  row.place < by_risk.size
    and is_outlasted_from(stay_of(by_risk[row.place], line), row.first_column, line.seated)
}

spec fn is_outlasted_from(stay: Stay, first: Int, seated: [Stay]) -> Bool {
  stay.status is :left
    and first <= seated.size
    and every seat, other in seated { (seat >= first) == stay.ended_before(other) }
}

// Each leaver before the place `end` has one row, in order of risk.
spec fn are_rows(rows: [tile.Row], line: Lineup, by_risk: [Entry], end: Int) -> Bool {
  0 <= end <= by_risk.size
    and rows.size == leavers_before(end, line, by_risk)
    and (every row in rows { row.place < end and is_row(row, line, by_risk) })
    and (every at, row in rows { leavers_before(row.place, line, by_risk) == at })
    and (every at in 1..rows.size { rows[at - 1].place < rows[at].place })
    and every place in 0..end {
      if stay_of(by_risk[place], line).status is :left {
        rows.get(leavers_before(place, line, by_risk)) is some(row) and row.place == place
      }
    }
}

// Each row has been checked against all of its columns.
spec fn are_counted(rows: [tile.Row], line: Lineup, by_risk: [Entry]) -> Bool {
  are_rows(rows, line, by_risk, by_risk.size)
    and every row in rows { row.above == row.count_above(by_risk, by_risk.size) }
}

spec fn total_in(
  rows: [tile.Row],
  by_risk: [Entry],
  line: Lineup,
  risks: [u64],
  outcome: Outcome,
) -> Int {
  rows.sum(row => pairs_of(by_risk.get(row.place) else 0, line, risks, outcome))
}

spec fn has_record(leavers: [Record], entry: Entry, line: Lineup, risks: [u64]) -> Bool {
  leavers.get(line.leavers_before(ranks.index_of(entry))) is some(found)
    and found.right == pairs_of(entry, line, risks, :right)
    and found.tied == pairs_of(entry, line, risks, :tied)
}

// The entries that tie with a row's leaver, and outlasted them, start with this one.
spec fn first_tie(row: tile.Row, by_risk: [Entry]) -> Entry {
  ranks.entry(ranks.rank_of(by_risk.get(row.place) else 0), row.first_column)
}

spec fn past_ties(row: tile.Row, by_risk: [Entry]) -> Int {
  first_tie(row, by_risk) - row.first_column + by_risk.size
}

// The entries before `at` are those that are below the limit.
spec fn splits_at(entries: [Entry], at: Int, limit: Int) -> Bool {
  0 <= at <= entries.size and every place, entry in entries { (place < at) == (entry < limit) }
}

proof fn seats_are_in_range(by_risk: [Entry]) {
  require is_shuffle(ranks.indexes_of(by_risk))
  claim every j, entry in by_risk {
    ranks.index_of(entry) < by_risk.size
      and every i in 0..j { ranks.index_of(by_risk[i]) != ranks.index_of(entry) }
  }
}

proof fn has_everyone(by_risk: [Entry], line: Lineup, risks: [u64]) {
  require is_in_risk_order(by_risk, line, risks)
  claim is_permutation(
    by_risk.map(entry => person_of(entry, line, risks)),
    exact.people(line.stays, risks),
  )

  by_seat = exact.people(line.seated, ranks.by_index(risks, line.seats))
  shuffles.moves_every_item(line.seats, exact.people(line.stays, risks), by_seat)
  shuffles.moves_every_item(
    ranks.indexes_of(by_risk),
    by_risk.map(entry => person_of(entry, line, risks)),
    by_seat,
  )
}

proof fn pairs_by_risk(own: Entry, by_risk: [Entry], line: Lineup, risks: [u64], outcome: Outcome) {
  require is_in_risk_order(by_risk, line, risks)

  spec first = person_of(own, line, risks)
  claim pairs_of(own, line, risks, outcome)
    == by_risk.count(entry => exact.is_pair(first, person_of(entry, line, risks), outcome))

  has_everyone(by_risk, line, risks)
  prove pairs_of(own, line, risks, outcome)
    == exact.as_leaver(first, by_risk.map(entry => person_of(entry, line, risks)), outcome)
}

proof fn ties_move_on(
  earlier: tile.Row,
  later: tile.Row,
  by_risk: [Entry],
  line: Lineup,
  risks: [u64],
) {
  require is_in_risk_order(by_risk, line, risks), earlier.place < later.place
  require is_row(earlier, line, by_risk), is_row(later, line, by_risk)
  claim first_tie(earlier, by_risk) <= first_tie(later, by_risk)
  claim past_ties(earlier, by_risk) <= past_ties(later, by_risk)

  seats_are_in_range(by_risk)
  if later.first_column < line.seated.size {
    prove stay_of(by_risk[later.place], line).ended_before(line.seated[later.first_column])
  }
}

proof fn above_is_right(row: tile.Row, by_risk: [Entry], line: Lineup, risks: [u64]) {
  require is_in_risk_order(by_risk, line, risks), is_row(row, line, by_risk)
  claim pairs_of(by_risk[row.place], line, risks, :right) == row.count_above(by_risk, by_risk.size)

  first = person_of(by_risk[row.place], line, risks)
  seats_are_in_range(by_risk)
  pairs_by_risk(by_risk[row.place], by_risk, line, risks, :right)
  prove every place, entry in by_risk {
    exact.is_pair(first, person_of(entry, line, risks), :right)
      == (place < row.place and ranks.index_of(entry) >= row.first_column)
  }

  prove by_risk[row.place..].count(
    entry => exact.is_pair(first, person_of(entry, line, risks), :right)
  ) == 0
  prove by_risk[..row.place].count(
    entry => exact.is_pair(first, person_of(entry, line, risks), :right)
  ) == row.count_above(by_risk, by_risk.size)
}

proof fn run_is_tied(
  row: tile.Row,
  from: Int,
  to: Int,
  by_risk: [Entry],
  line: Lineup,
  risks: [u64],
) {
  require is_in_risk_order(by_risk, line, risks),
    is_row(row, line, by_risk),
    by_risk.size <= u32.max_value()
  require splits_at(by_risk, from, first_tie(row, by_risk)),
    splits_at(by_risk, to, past_ties(row, by_risk)),
    from <= to
  claim pairs_of(by_risk[row.place], line, risks, :tied) == to - from

  first = person_of(by_risk[row.place], line, risks)
  pairs_by_risk(by_risk[row.place], by_risk, line, risks, :tied)

  // Those who are tied with this leaver are one run, in order of risk.
  prove every place, entry in by_risk {
    exact.is_pair(first, person_of(entry, line, risks), :tied) == (from <= place < to)
  }

  counts_a_run(
    by_risk,
    entry => exact.is_pair(first, person_of(entry, line, risks), :tied),
    from,
    to,
  )
}

proof fn counts_a_run<T: Exact>(items: [T], is_counted: fn(T) -> Bool, from: Int, to: Int) {
  require 0 <= from <= to <= items.size,
    every at, item in items { is_counted(item) == (from <= at < to) }
  claim items.count(is_counted) == to - from

  prove every end in 0..items.size + 1 {
    items[..end].count(is_counted) == max(min(end, to) - from, 0)
  }
}

spec fn all_pairs_of(first: Person, group: [Person]) -> Int {
  exact.as_leaver(first, group, :right)
    + exact.as_leaver(first, group, :wrong)
    + exact.as_leaver(first, group, :tied)
}

proof fn the_rest_are_wrong(first: Person, outlasted_from: u32, line: Lineup, risks: [u64]) {
  require risks.size == line.seats.size, is_outlasted_from(first.stay, outlasted_from, line.seated)
  claim all_pairs_of(first, exact.people(line.stays, risks)) == risks.size - outlasted_from

  has_one_outcome(first, exact.people(line.stays, risks))
  prove exact.people(line.stays, risks).map(other => other.stay) == line.stays
  shuffles.moves_every_item(line.seats, line.stays, line.seated)
  counts_a_run(line.seated, stay => first.stay.ended_before(stay), outlasted_from, risks.size)
}

proof fn has_one_outcome(first: Person, group: [Person]) {
  claim all_pairs_of(first, group)
    == group.map(other => other.stay).count(stay => first.stay.ended_before(stay))
}

// A current subscriber has no row, and is first in no pair.
proof fn rows_have_all_pairs(
  rows: [tile.Row],
  by_risk: [Entry],
  line: Lineup,
  risks: [u64],
  outcome: Outcome,
) {
  require is_in_risk_order(by_risk, line, risks), are_rows(rows, line, by_risk, by_risk.size)

  spec group = exact.people(line.stays, risks)
  claim total_in(rows, by_risk, line, risks, outcome) == exact.total(group, outcome)

  rows_have_pairs_before(by_risk.size, rows, by_risk, line, risks, outcome)
  has_everyone(by_risk, line, risks)
  permutation_sum(
    by_risk.map(entry => person_of(entry, line, risks)),
    group,
    first => exact.as_leaver(first, group, outcome),
  )
}

proof fn rows_have_pairs_before(
  end: Int,
  rows: [tile.Row],
  by_risk: [Entry],
  line: Lineup,
  risks: [u64],
  outcome: Outcome,
) {
  require are_rows(rows, line, by_risk, by_risk.size), 0 <= end <= by_risk.size
  decreases end
  claim leavers_before(end, line, by_risk) <= rows.size
    and total_in(rows[..leavers_before(end, line, by_risk)], by_risk, line, risks, outcome)
      == by_risk[..end].sum(entry => pairs_of(entry, line, risks, outcome))

  if end > 0 {
    rows_have_pairs_before(end - 1, rows, by_risk, line, risks, outcome)
    prove if stay_of(by_risk[end - 1], line).status is :current {
      pairs_of(by_risk[end - 1], line, risks, outcome) == 0
    }
  }
}

proof fn records_are_apart(
  rows: [tile.Row],
  at: Int,
  by_risk: [Entry],
  line: Lineup,
  risks: [u64],
) {
  require is_in_risk_order(by_risk, line, risks),
    are_rows(rows, line, by_risk, by_risk.size),
    0 <= at < rows.size
  claim every done in 0..at {
    line.leavers_before(ranks.index_of(by_risk[rows[done].place]))
      != line.leavers_before(ranks.index_of(by_risk[rows[at].place]))
  } by {
    prove rows[done].place < rows[at].place
  }
}

proof fn rows_have_all_leavers(
  leavers: [Record],
  rows: [tile.Row],
  by_risk: [Entry],
  line: Lineup,
  risks: [u64],
) {
  require is_in_risk_order(by_risk, line, risks), are_rows(rows, line, by_risk, by_risk.size)
  require every row in rows { has_record(leavers, by_risk[row.place], line, risks) }
  claim every at in 0..risks.size { is_recorded(leavers, at, line, risks) } by {
    shuffles.positions_undo(line.seats)
    shuffles.positions_undo(ranks.indexes_of(by_risk))
    entry = by_risk[shuffles.position_of(ranks.indexes_of(by_risk), line.seats[at])]
    prove line.stays[at].status is :current or has_record(leavers, entry, line, risks)
  }
}
