// Counts the pairs that a score got right, wrong and tied.
part proofs/nets, proofs/pairs, proofs/parts

import parallel
import ./exact { Outcome, Person }
import ./lineup { Lineup }
import ./marks { Marks }
import ./prefix
import ./ranks { Entry, Keys }
import ./shuffles { is_shuffle }
import ./stays { Stay }
import ./tile { Shape }

// A pair is right if the one who left sooner had the higher risk.
pub data Tally { right: Size = 0, wrong: Size = 0, tied: Size = 0 }

pub fn Tally.pairs(self) -> Int { @right + @wrong + @tied }

pub fn Tally.net(self) -> Int { @right - @wrong }

pub spec fn Tally.is_total_of(self, group: [Person]) -> Bool {
  @right == exact.total(group, :right)
    and @wrong == exact.total(group, :wrong)
    and @tied == exact.total(group, :tied)
}

pub spec fn Tally.is_share_of(self, leaver: Person, group: [Person]) -> Bool {
  @right == exact.as_leaver(leaver, group, :right)
    and @wrong == exact.as_leaver(leaver, group, :wrong)
    and @tied == exact.as_leaver(leaver, group, :tied)
}

fn Tally.add(edit self, more: Tally) {
  @right += more.right
  @wrong += more.wrong
  @tied += more.tied
}

// Each subscriber has a net, which is how many of their pairs are right, less how many are wrong.
pub type Counts { pub readonly total: Tally, pub readonly nets: List<i32>, leavers: List<Record> }

// Of the pairs in which one leaver left sooner, any that isn't right or tied is wrong.
data Record { right: u32 = 0, tied: u32 = 0 }

fn Record.tally(self, pairs: Size) -> Tally {
  Tally { right: @right, wrong: pairs - @right - @tied, tied: @tied }
}

// The total, each leaver's own counts and each net are what checking each pair would give.
pub spec fn Counts.are_exact(self, line: Lineup, risks: [u64]) -> Bool {
  risks.size == line.seats.size
    and @total.is_total_of(exact.people(line.stays, risks))
    and @nets.size == risks.size
    and (every at, own in exact.people(line.stays, risks) {
      @nets[at] == exact.net(own, exact.people(line.stays, risks))
    })
    and every at in 0..risks.size { is_recorded(@leavers, at, line, risks) }
}

spec fn is_recorded(leavers: [Record], at: Int, line: Lineup, risks: [u64]) -> Bool {
  require 0 <= at < risks.size, risks.size == line.seats.size

  group = exact.people(line.stays, risks)
  line.stays[at].status is :current
    or leavers.get(line.leavers_before(line.seats[at])) is some(found)
      and found.right == exact.as_leaver(group[at], group, :right)
      and found.tied == exact.as_leaver(group[at], group, :tied)
}

// The pairs in which the subscriber at a position in the group left sooner.
pub fn Counts.as_leaver(self, line: Lineup, at: Size) -> Tally {
  claim at < line.stays.size and if line.stays[at].status is :current { result == Tally {} }
  claim every risks: List<u64> {
    group = exact.people(line.stays, risks)
    if @are_exact(line, risks) { result.is_share_of(group[at], group) }
  }

  seat = line.seats[at]
  cohort = line.cohorts[line.cohort_at(seat)]
  prove if line.stays[at].status is :current {
    every risks: List<u64> {
      if risks.size == line.seats.size {
        Tally {}.is_share_of(exact.people(line.stays, risks)[at], exact.people(line.stays, risks))
      }
    }
  }

  outlasted_from = cohort.outlasted_from else return Tally {}
  prove every risks: List<u64> {
    if risks.size == line.seats.size {
      all_pairs_of(exact.people(line.stays, risks)[at], exact.people(line.stays, risks))
        == line.seats.size - outlasted_from
    }
  } by {
    the_rest_are_wrong(exact.people(line.stays, risks)[at], outlasted_from, line, risks)
  }

  @leavers[line.leaver_number(seat)].tally(line.seats.size - outlasted_from)
}

// There's a risk for each position in the group.
pub fn count(line: Lineup, risks: Keys, shape: Shape = Shape {}) -> Counts {
  proved require risks.values().size == line.seats.size
  claim result.are_exact(line, risks.values())

  var sweep = Sweep(line, risks.sort(line.seats), proof_only(risks.values()))
  tile.compare(edit sweep.rows, sweep.by_risk, shape)
  sweep.finish(line, proof_only(risks.values()))
}

// Some of a group's subscribers. They have a lineup of their own, and `seats` in the group's.
pub type Part {
  pub readonly line: Lineup,
  seats: Marks,
  pub readonly positions: ProofOnly<List<u32>>,
}

pub spec fn Part.is_part_of(self, whole: Lineup) -> Bool {
  picks_from(whole, @positions, @line)
    and @seats.has_room_for(whole.seats.size)
    and every at, seat in whole.seats {
      @seats.contains(seat) == any own in @positions { own == at }
    }
}

// The positions are in order, and `own` has the stays that are there.
pub spec fn picks_from(whole: Lineup, positions: [u32], own: Lineup) -> Bool {
  own.stays.size == positions.size and every j, at in positions {
    whole.stays.get(at) == own.stays[j] and every i in 0..j { positions[i] < at }
  }
}

pub fn Part.new(whole: Lineup, positions: [u32], take own: Lineup) -> Part {
  proved require picks_from(whole, positions, own)
  claim result.is_part_of(whole)
    and result.positions == positions
    and identical(result.line, old own)

  Part { line: own, seats: whole.mark(positions), positions: proof_only(positions) }
}

pub fn Part.into_line(take self) -> Lineup { @line }

// Counts for a group and for a part of it, and checks the pairs that are in both only once.
pub fn count_with_part(
  line: Lineup,
  part: Part,
  risks: Keys,
  shape: Shape = Shape {},
) -> (Counts, Counts) {
  proved require risks.values().size == line.seats.size, part.is_part_of(line)
  claim result.0.are_exact(line, risks.values())
  claim result.1.are_exact(part.line, exact.pick(risks.values(), part.positions))

  var whole = Sweep(line, risks.sort(line.seats), proof_only(risks.values()))
  places = mark_places(whole.by_risk, part.seats)

  _ = whole.check_side(part.seats, places, is_inside: false, shape)
  spec rows = whole.rows
  var (by_risk, rights) = whole.check_side(part.seats, places, is_inside: true, shape)

  all_risks: ProofOnly<List<u64>> = proof_only(risks.values())
  own_risks: ProofOnly<List<u64>> = proof_only(exact.pick(all_risks, part.positions))
  proof {
    part_is_in_risk_order(by_risk, whole.by_risk, places, part, line, all_risks)
    part_has_its_rights(rights, rows, by_risk, whole.by_risk, places, part, line, all_risks)
    prove every row in whole.rows {
      row.above == row.count_above(whole.by_risk, whole.by_risk.size)
    } by {
      sides_add_up(row.place, row.first_column, whole.by_risk, places)
    }
  }

  parallel.both_complete(
    () => whole.finish(line, all_risks),
    () => finish_part(part.line, by_risk.take(), rights, own_risks),
  )
}

fn mark_places(by_risk: [Entry], seats: Marks) -> Marks {
  proved require is_shuffle(ranks.indexes_of(by_risk)), seats.has_room_for(by_risk.size)
  claim marks_agree(by_risk, seats, result)

  Marks.of(by_risk.size, place => seats.has(ranks.index_of(by_risk[place])))
}

// `rights` has each leaver's right pairs, in order of risk.
fn finish_part(
  line: Lineup,
  take by_risk: List<Entry>,
  rights: [u32],
  risks: ProofOnly<List<u64>>,
) -> Counts {
  proved require is_in_risk_order(by_risk, line, risks), are_rights(rights, line, by_risk)
  claim result.are_exact(line, risks)

  var own = Sweep(line, by_risk, risks)
  for at, edit row in own.rows { row.above = rights[at] }
  prove every row in own.rows { row.above == row.count_above(own.by_risk, own.by_risk.size) } by {
    above_is_outlasting(row, line, own.by_risk)
  }

  own.finish(line, risks)
}

// A group's seats in order of risk, a row for each leaver, and each seat's net so far.
data Sweep { by_risk: List<Entry>, rows: List<tile.Row>, nets: List<i32> }

fn Sweep.new(line: Lineup, take by_risk: List<Entry>, risks: ProofOnly<List<u64>>) -> Sweep {
  proved require is_in_risk_order(by_risk, line, risks)
  claim are_nets(result.nets, 0, result.by_risk, line, risks)
  claim result.by_risk == old by_risk
    and are_rows(result.rows, line, result.by_risk, result.by_risk.size)
  claim every row in result.rows { row.above == 0 }

  var nets = List.filled(line.seats.size, i32(0))
  rows = find_rows(line, by_risk, edit nets, risks)
  Sweep { by_risk, rows, nets }
}

fn Sweep.finish(edit self, line: Lineup, risks: ProofOnly<List<u64>>) -> Counts {
  proved require is_in_risk_order(@by_risk, line, risks), are_counted(@rows, line, @by_risk)
  proved require are_nets(@nets, 0, @by_risk, line, risks)
  claim result.are_exact(line, risks)

  (total, leavers) = add_up(line, @rows, @by_risk, edit @nets, risks)
  proof everyone_has_a_net(@nets, @by_risk, line, risks)
  (@rows, @by_risk) = ([], [])  // This frees their memory for the result.
  Counts { total, nets: line.seats.map(seat => @nets[seat]), leavers }
}

// Checks every leaver against just those who are inside a part, or outside it. The part is marked
// by seat, and by place in order of risk. Returns that side, seated by itself, and how many of it
// each of its own leavers is above.
simd fn Sweep.check_side(
  edit self,
  seats: Marks,
  places: Marks,
  is_inside: Bool,
  shape: Shape,
) -> (List<Entry>, List<u32>) {
  proved require marks_agree(@by_risk, seats, places),
    every row in @rows { row.place < @by_risk.size }
  claim @by_risk == old @by_risk and is_side(result.0, @by_risk, seats, places, is_inside)
  claim @rows.size == old @rows.size and every at, row in @rows {
    has_checked_side(row, (old @rows)[at], @by_risk, places, is_inside)
  }

  claim has_own_counts(result.1, @rows.size, old @rows, @by_risk, places, is_inside)

  by_risk = side_of(@by_risk, seats, places, is_inside)
  var rows = @rows.map(row => tile.Row {
    place: count_side(places, is_inside, row.place),
    first_column: count_side(seats, is_inside, row.first_column),
  })

  proof side_is_a_shuffle(by_risk, @by_risk, seats, places, is_inside)
  tile.compare(edit rows, by_risk, shape)
  prove every at, row in @rows {
    rows[at].above == above_on_side(row.place, row.first_column, @by_risk, places, is_inside)
  } by {
    side_has_its_counts(row.place, row.first_column, by_risk, @by_risk, seats, places, is_inside)
  }

  var own = List.filled(rows.size + 1, u32(0)), own_count: Size = 0
  for at, edit row in @rows {
    invariant own_count == rows_on_side(at, old @rows, places, is_inside) and own_count <= at
    invariant has_own_counts(own[..own_count], at, old @rows, @by_risk, places, is_inside)

    row.above += rows[at].above
    own[own_count] = rows[at].above
    own_count += Int(places.has(row.place) == is_inside)
  }

  own.truncate(own_count)
  (by_risk, own)
}

inline fn side_of(by_risk: [Entry], seats: Marks, places: Marks, is_inside: Bool) -> List<Entry> {
  proved require marks_agree(by_risk, seats, places)
  claim is_side(result, by_risk, seats, places, is_inside)

  // Each entry is written, and one from the other side is then written over, to save a branch.
  size = count_side(places, is_inside, u32(by_risk.size))
  var side = List.filled(Int(size) + 1, Entry(0)), kept: Size = 0
  for place, entry in by_risk {
    invariant kept == side_before(places, is_inside, place) and kept <= side.size
    invariant has_side(side[..kept], place, by_risk, seats, places, is_inside)

    seat = ranks.index_of(entry)
    side[kept] = ranks.entry(ranks.rank_of(entry), count_side(seats, is_inside, seat))
    kept += Int(seats.has(seat) == is_inside)
  }

  proof marks_are_as_many(by_risk, seats, places)
  side.truncate(size)
  side
}

inline fn count_side(marks: Marks, is_inside: Bool, end: u32) -> u32 {
  claim result == side_before(marks, is_inside, end)

  inside = marks.before(end)
  if is_inside { inside } else { end - inside }
}

// Returns a row for each leaver, in order of risk. Equal risks are in order of stay, so a row is
// only put above those of them that it isn't paired with.
//
// For the margins, it also finds each subscriber's net from the pairs in which they lasted longer.
simd fn find_rows(
  line: Lineup,
  by_risk: [Entry],
  edit nets: [i32],
  risks: ProofOnly<List<u64>>,
) -> List<tile.Row> {
  require nets.size == line.seats.size, by_risk.size <= u32.max_value()
  proved require is_in_risk_order(by_risk, line, risks)
  claim are_nets(nets, 0, by_risk, line, risks)
  claim are_rows(result, line, by_risk, by_risk.size) and every row in result { row.above == 0 }

  var rows = List<tile.Row>(), leavers = prefix.Counter(line.cohorts.size)
  rows.reserve(line.leaver_count)

  // Of the leavers with the current risk, how many have been seen, and how many of those left
  // before the current cohort.
  var rank: u32 = 0, previous: u32 = 0, seen = 0, tied = 0
  for place, entry in by_risk {
    invariant are_rows(rows, line, by_risk, place) and every row in rows { row.above == 0 }
    invariant every limit in 0..line.cohorts.size {
      leavers.added.count(other => other < limit) == leavers_among(place, 0, limit, line, by_risk)
    }

    invariant place == 0
      or rank == ranks.rank_of(by_risk[place - 1])
        and previous == cohort_of(by_risk[place - 1], line)
    invariant seen == leavers_among(place, rank, line.cohorts.size, line, by_risk)
    invariant tied == leavers_among(place, rank, previous, line, by_risk)

    proof {
      seats_are_in_range(by_risk)
      longer_net_is_found(place, by_risk, line, risks)
      lineup.cohort_has_its_pairs(line, ranks.index_of(entry))
      if place > 0 { ties_start_again(place, by_risk, line, risks) }
    }

    if by_risk.get(place + ranks.lookahead) is some(soon) { nets.prefetch(ranks.index_of(soon)) }

    seat = ranks.index_of(entry)
    number = line.cohort_at(seat)
    is_same_risk = ranks.rank_of(entry) == rank
    seen *= Int(is_same_risk)
    tied = if is_same_risk & (number == previous) { tied } else { seen }
    (rank, previous) = (ranks.rank_of(entry), number)

    cohort = line.cohorts[number]
    not_higher = leavers.below(number)
    (higher, lower) = (cohort.sooner - not_higher, not_higher - tied)
    nets[seat] = i32(higher - lower)

    if cohort.outlasted_from is some(first_column) {
      rows.push(tile.Row { place: u32(place), first_column })
      leavers.add(number)
      seen += 1
    }
  }

  rows
}

// Returns the total, and what was found for each leaver, which it also adds to their net. Those who
// outlasted a leaver and have the same risk are together in `by_risk`.
simd fn add_up(
  line: Lineup,
  rows: [tile.Row],
  by_risk: [Entry],
  edit nets: [i32],
  risks: ProofOnly<List<u64>>,
) -> (Tally, List<Record>) {
  proved require is_in_risk_order(by_risk, line, risks), are_counted(rows, line, by_risk)
  proved require are_nets(nets, 0, by_risk, line, risks)
  claim are_nets(nets, by_risk.size, by_risk, line, risks)
  claim result.0.is_total_of(exact.people(line.stays, risks))
  claim every at in 0..risks.size { is_recorded(result.1, at, line, risks) }

  var total = Tally {}, leavers = List.filled(rows.size, Record {})
  var ties_from: Size = 0, ties_end: Size = 0
  for at, row in rows {
    invariant total.right == total_in(rows[..at], by_risk, line, risks, :right)
    invariant total.wrong == total_in(rows[..at], by_risk, line, risks, :wrong)
    invariant total.tied == total_in(rows[..at], by_risk, line, risks, :tied)
    invariant are_nets(
      nets,
      if at == 0 { 0 } else { Int(rows[at - 1].place) + 1 },
      by_risk,
      line,
      risks,
    )
    invariant ties_from <= ties_end <= by_risk.size
    invariant if at == 0 {
      ties_end == 0
    } else {
      splits_at(by_risk, ties_from, first_tie(rows[at - 1], by_risk))
        and splits_at(by_risk, ties_end, past_ties(rows[at - 1], by_risk))
    }

    proof {
      if at > 0 { ties_move_on(rows[at - 1], row, by_risk, line, risks) }
    }

    if rows.get(at + ranks.lookahead) is some(soon) {
      soon_seat = ranks.index_of(by_risk[soon.place])
      nets.prefetch(soon_seat)
      leavers.prefetch(line.leaver_number(soon_seat))
    }

    (rank, seat) = (ranks.rank_of(by_risk[row.place]), ranks.index_of(by_risk[row.place]))
    ties_from =
      skip_below(ranks.entry(rank, row.first_column), by_risk, max(ties_from, row.place + 1))
    ties_end = skip_below(ranks.entry(rank, u32(by_risk.size)), by_risk, max(ties_end, ties_from))

    proof {
      above_is_right(row, by_risk, line, risks)
      run_is_tied(row, ties_from, ties_end, by_risk, line, risks)
      the_rest_are_wrong(person_of(by_risk[row.place], line, risks), row.first_column, line, risks)
      records_are_apart(rows, at, by_risk, line, risks)
      seats_are_in_range(by_risk)
      nets_skip_to(row.place, at, nets, rows, by_risk, line, risks)
    }

    found = Record { right: row.above, tied: u32(ties_end - ties_from) }
    leavers[line.leaver_number(seat)] = found

    tally = found.tally(by_risk.size - row.first_column)
    total.add(tally)
    nets[seat] += i32(tally.net())
  }

  // Every pair is in its leaver's row, so nothing is missing from the rows' totals.
  proof {
    rows_have_all_pairs(rows, by_risk, line, risks, :right)
    rows_have_all_pairs(rows, by_risk, line, risks, :wrong)
    rows_have_all_pairs(rows, by_risk, line, risks, :tied)
    rows_have_all_leavers(leavers, rows, by_risk, line, risks)
    nets_skip_to(by_risk.size, rows.size, nets, rows, by_risk, line, risks)
  }

  (total, leavers)
}

inline fn skip_below(limit: Entry, entries: [Entry], from: Size) -> Size {
  proved require every j in 0..entries.size {
    every i in 0..j { entries[i] <= entries[j] }
  }

  proved require from <= entries.size and every place in 0..from { entries[place] < limit }
  claim result >= from and splits_at(entries, result, limit)

  var at = from
  while at < entries.size and entries[at] < limit { at += 1 }
  at
}
