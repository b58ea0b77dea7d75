// Why checking the inside and the outside of a part apart gives the counts of both group and part.
part of pairs

spec fn side_before(marks: Marks, is_inside: Bool, end: Int) -> Int {
  if is_inside { marks.count_before(end) } else { end - marks.count_before(end) }
}

// The position on a side that has `count` of that side before it.
spec fn nth_on_side(marks: Marks, is_inside: Bool, count: Int, end: Int) -> Int {
  require end >= 0, 0 <= count < side_before(marks, is_inside, end)
  decreases end
  claim 0 <= result < end and marks.contains(result) == is_inside
  claim side_before(marks, is_inside, result) == count

  if side_before(marks, is_inside, end - 1) == count { return end - 1 }
  nth_on_side(marks, is_inside, count, end - 1)
}

// `places` marks the places in `by_risk` of the seats that `seats` marks.
spec fn marks_agree(by_risk: [Entry], seats: Marks, places: Marks) -> Bool {
  is_shuffle(ranks.indexes_of(by_risk)) and every place, entry in by_risk {
    places.contains(place) == seats.contains(ranks.index_of(entry))
  }
}

// `side` has those of the first `end` entries that are on one side, seated by themselves.
spec fn has_side(
  side: [Entry],
  end: Int,
  by_risk: [Entry],
  seats: Marks,
  places: Marks,
  is_inside: Bool,
) -> Bool {
  end <= by_risk.size and every place in 0..end {
    if places.contains(place) == is_inside {
      side.get(side_before(places, is_inside, place)) is some(entry)
        and ranks.rank_of(entry) == ranks.rank_of(by_risk[place])
        and ranks.index_of(entry) == side_before(seats, is_inside, ranks.index_of(by_risk[place]))
    }
  }
}

spec fn is_side(
  side: [Entry],
  by_risk: [Entry],
  seats: Marks,
  places: Marks,
  is_inside: Bool,
) -> Bool {
  marks_agree(by_risk, seats, places)
    and side.size == side_before(places, is_inside, by_risk.size)
    and side.size == side_before(seats, is_inside, by_risk.size)
    and has_side(side, by_risk.size, by_risk, seats, places, is_inside)
}

// How many of the first `end` entries are on one side, with a seat from `first` on.
spec fn above_on_side(
  end: Int,
  first: Int,
  by_risk: [Entry],
  places: Marks,
  is_inside: Bool,
) -> Int {
  decreases end

  entry = by_risk.get(end - 1) else return 0
  above_on_side(end - 1, first, by_risk, places, is_inside)
    + Int(places.contains(end - 1) == is_inside and ranks.index_of(entry) >= first)
}

// Whether this is the row `before`, once it's been checked against one side.
spec fn has_checked_side(
  row: tile.Row,
  before: tile.Row,
  by_risk: [Entry],
  places: Marks,
  is_inside: Bool,
) -> Bool {
  row.place == before.place
    and row.first_column == before.first_column
    and row.above
      == before.above + above_on_side(row.place, row.first_column, by_risk, places, is_inside)
}

spec fn rows_on_side(end: Int, rows: [tile.Row], places: Marks, is_inside: Bool) -> Int {
  decreases end
  claim result >= 0

  row = rows.get(end - 1) else return 0
  rows_on_side(end - 1, rows, places, is_inside) + Int(places.contains(row.place) == is_inside)
}

// For those of the first `end` rows that are on one side, `own` has how many of it they're above.
spec fn has_own_counts(
  own: [u32],
  end: Int,
  rows: [tile.Row],
  by_risk: [Entry],
  places: Marks,
  is_inside: Bool,
) -> Bool {
  end <= rows.size and every at in 0..end {
    if places.contains(rows[at].place) == is_inside {
      own.get(rows_on_side(at, rows, places, is_inside)) is some(above)
        and above
          == above_on_side(rows[at].place, rows[at].first_column, by_risk, places, is_inside)
    }
  }
}

// How many of the first `end` entries outlasted a stay.
spec fn outlasting(end: Int, stay: Stay, line: Lineup, by_risk: [Entry]) -> Int {
  decreases end

  entry = by_risk.get(end - 1) else return 0
  outlasting(end - 1, stay, line, by_risk) + Int(stay.ended_before(stay_of(entry, line)))
}

// For each leaver in order of risk, `rights` has how many of the entries before them outlasted
// them.
spec fn are_rights(rights: [u32], line: Lineup, by_risk: [Entry]) -> Bool {
  every place in 0..by_risk.size { has_right(rights, place, line, by_risk) }
}

spec fn has_right(rights: [u32], place: Int, line: Lineup, by_risk: [Entry]) -> Bool {
  require 0 <= place < by_risk.size

  stay = stay_of(by_risk[place], line)
  stay.status is :current
    or rights.get(leavers_before(place, line, by_risk)) is some(right)
      and right == outlasting(place, stay, line, by_risk)
}

proof fn side_keeps_order(marks: Marks, is_inside: Bool, a: Int, b: Int) {
  require a >= 0, b >= 0, marks.contains(a) == is_inside
  claim (side_before(marks, is_inside, a) < side_before(marks, is_inside, b)) == (a < b)

  if a < b { side_never_shrinks(marks, is_inside, a + 1, b) }
}

proof fn side_never_shrinks(marks: Marks, is_inside: Bool, a: Int, b: Int) {
  require 0 <= a <= b
  claim side_before(marks, is_inside, a) <= side_before(marks, is_inside, b)
}

proof fn marks_are_as_many(by_risk: [Entry], seats: Marks, places: Marks) {
  require marks_agree(by_risk, seats, places)
  claim places.count_before(by_risk.size) == seats.count_before(by_risk.size)

  indexes = ranks.indexes_of(by_risk).map(index => Int(index))
  shuffles.has_each_number(ranks.indexes_of(by_risk))
  prove every end in 0..by_risk.size + 1 {
    places.count_before(end) == indexes[..end].count(seat => seats.contains(seat))
  }

  prove every end in 0..by_risk.size + 1 {
    seats.count_before(end) == range_list(0, end).count(seat => seats.contains(seat))
  }
}

proof fn side_is_a_shuffle(
  side: [Entry],
  by_risk: [Entry],
  seats: Marks,
  places: Marks,
  is_inside: Bool,
) {
  require is_side(side, by_risk, seats, places, is_inside)
  claim is_shuffle(ranks.indexes_of(side))

  seats_are_in_range(by_risk)
  prove every j in 0..side.size { ranks.index_of(side[j]) < side.size } by {
    side_keeps_order(
      seats,
      is_inside,
      ranks.index_of(by_risk[nth_on_side(places, is_inside, j, by_risk.size)]),
      by_risk.size,
    )
  }

  prove every j in 0..side.size {
    every i in 0..j { ranks.index_of(side[i]) != ranks.index_of(side[j]) }
  } by {
    a = ranks.index_of(by_risk[nth_on_side(places, is_inside, i, by_risk.size)])
    b = ranks.index_of(by_risk[nth_on_side(places, is_inside, j, by_risk.size)])
    side_keeps_order(seats, is_inside, a, b)
    side_keeps_order(seats, is_inside, b, a)
  }
}

proof fn side_has_its_counts(
  end: Int,
  first: Int,
  side: [Entry],
  by_risk: [Entry],
  seats: Marks,
  places: Marks,
  is_inside: Bool,
) {
  require is_side(side, by_risk, seats, places, is_inside), 0 <= end <= by_risk.size, first >= 0
  decreases end
  claim side_before(places, is_inside, end) <= side.size
    and above_on_side(end, first, by_risk, places, is_inside) == tile.count_between(
      side[..side_before(places, is_inside, end)],
      side_before(seats, is_inside, first),
      side.size,
    )

  if end > 0 {
    side_has_its_counts(end - 1, first, side, by_risk, seats, places, is_inside)
    if places.contains(end - 1) == is_inside {
      side_keeps_order(seats, is_inside, ranks.index_of(by_risk[end - 1]), by_risk.size)
    }
  }
}

proof fn sides_add_up(end: Int, first: Int, by_risk: [Entry], places: Marks) {
  require is_shuffle(ranks.indexes_of(by_risk)), 0 <= end <= by_risk.size
  decreases end
  claim above_on_side(end, first, by_risk, places, false)
      + above_on_side(end, first, by_risk, places, true)
    == tile.count_between(by_risk[..end], first, by_risk.size)

  if end > 0 { sides_add_up(end - 1, first, by_risk, places) }
}

// A member's seat in the part is how many of the part sit before them in the group.
proof fn seats_agree(part: Part, line: Lineup) {
  require part.is_part_of(line)
  claim part.seats.count_before(line.seats.size) == part.positions.size
  claim every k, at in part.positions {
    part.line.seats[k] == part.seats.count_before(line.seats[at])
  }

  taken = part.positions.map(at => line.seats.get(at) else 0)

  prove every seat in 0..line.seats.size {
    part.seats.contains(seat) == any own in taken { own == seat }
  } by {
    shuffles.positions_undo(line.seats)
  }

  prove every end in 0..line.seats.size + 1 {
    part.seats.count_before(end) == shuffles.count_below(taken, end)
  }

  prove every k in 0..taken.size {
    part.line.seats[k] == shuffles.count_below(taken, taken[k])
  } by {
    shuffles.keeps_its_place(part.line.seats, taken, k)
  }
}

// Those inside the part keep their stays and risks when they're seated by themselves.
proof fn part_has_same_people(
  place: Int,
  side: [Entry],
  by_risk: [Entry],
  places: Marks,
  part: Part,
  line: Lineup,
  risks: [u64],
) {
  require part.is_part_of(line), is_in_risk_order(by_risk, line, risks)
  require is_side(side, by_risk, part.seats, places, true),
    0 <= place < by_risk.size,
    places.contains(place)
  claim person_of(side[places.count_before(place)], part.line, exact.pick(risks, part.positions))
    == person_of(by_risk[place], line, risks)

  seats_agree(part, line)
  seats_are_in_range(by_risk)
  shuffles.positions_undo(line.seats)
  shuffles.positions_undo(part.line.seats)
  at = shuffles.position_of(line.seats, ranks.index_of(by_risk[place]))
  prove any own in part.positions { own == at }
  if part.positions.find_where(own => own == at) is some(k) {
    prove ranks.index_of(side[places.count_before(place)]) == part.line.seats[k]
  }
}

proof fn part_is_in_risk_order(
  side: [Entry],
  by_risk: [Entry],
  places: Marks,
  part: Part,
  line: Lineup,
  risks: [u64],
) {
  require part.is_part_of(line), is_in_risk_order(by_risk, line, risks)
  require is_side(side, by_risk, part.seats, places, true)
  claim is_in_risk_order(side, part.line, exact.pick(risks, part.positions))

  keys = ranks.by_index(exact.pick(risks, part.positions), part.line.seats)
  seats_agree(part, line)
  side_is_a_shuffle(side, by_risk, part.seats, places, true)
  prove every j in 0..side.size {
    every i in 0..j { ranks.may_follow(side[i], side[j], keys) }
  } by {
    a = nth_on_side(places, true, i, by_risk.size)
    b = nth_on_side(places, true, j, by_risk.size)
    side_keeps_order(part.seats, true, ranks.index_of(by_risk[b]), ranks.index_of(by_risk[a]))
    part_has_same_people(a, side, by_risk, places, part, line, risks)
    part_has_same_people(b, side, by_risk, places, part, line, risks)
    prove ranks.may_follow(by_risk[a], by_risk[b], ranks.by_index(risks, line.seats))
  }
}

// The entries inside a part have the same stays in its own lineup.
spec fn has_same_stays(
  side: [Entry],
  own: Lineup,
  by_risk: [Entry],
  line: Lineup,
  places: Marks,
) -> Bool {
  every place, entry in by_risk {
    if places.contains(place) {
      side.get(places.count_before(place)) is some(inside)
        and stay_of(inside, own) == stay_of(entry, line)
    }
  }
}

proof fn part_has_same_leavers(
  end: Int,
  rows: [tile.Row],
  side: [Entry],
  own: Lineup,
  by_risk: [Entry],
  line: Lineup,
  places: Marks,
) {
  require has_same_stays(side, own, by_risk, line, places),
    are_rows(rows, line, by_risk, by_risk.size),
    0 <= end <= by_risk.size
  decreases end
  claim places.count_before(end) <= side.size
    and leavers_before(places.count_before(end), own, side)
      == rows_on_side(leavers_before(end, line, by_risk), rows, places, true)

  if end > 0 {
    part_has_same_leavers(end - 1, rows, side, own, by_risk, line, places)
  }
}

proof fn part_has_same_pairs(
  end: Int,
  row: tile.Row,
  side: [Entry],
  own: Lineup,
  by_risk: [Entry],
  line: Lineup,
  places: Marks,
) {
  require has_same_stays(side, own, by_risk, line, places),
    is_row(row, line, by_risk),
    0 <= end <= by_risk.size
  require every entry in by_risk { ranks.index_of(entry) < line.seats.size }
  decreases end
  claim outlasting(places.count_before(end), stay_of(by_risk[row.place], line), own, side)
    == above_on_side(end, row.first_column, by_risk, places, true)

  if end > 0 {
    part_has_same_pairs(end - 1, row, side, own, by_risk, line, places)
  }
}

proof fn part_has_its_rights(
  rights: [u32],
  rows: [tile.Row],
  side: [Entry],
  by_risk: [Entry],
  places: Marks,
  part: Part,
  line: Lineup,
  risks: [u64],
) {
  require part.is_part_of(line), is_in_risk_order(by_risk, line, risks)
  require is_side(side, by_risk, part.seats, places, true),
    are_rows(rows, line, by_risk, by_risk.size)
  require has_own_counts(rights, rows.size, rows, by_risk, places, true)
  claim are_rights(rights, part.line, side)

  seats_are_in_range(by_risk)
  prove every place in 0..by_risk.size {
    if places.contains(place) {
      stay_of(side[places.count_before(place)], part.line) == stay_of(by_risk[place], line)
    }
  } by {
    part_has_same_people(place, side, by_risk, places, part, line, risks)
  }

  prove every own in 0..side.size { has_right(rights, own, part.line, side) } by {
    place = nth_on_side(places, true, own, by_risk.size)
    part_has_same_leavers(place, rows, side, part.line, by_risk, line, places)
    part_has_same_pairs(
      place,
      rows[leavers_before(place, line, by_risk)],
      side,
      part.line,
      by_risk,
      line,
      places,
    )
  }
}

proof fn above_is_outlasting(row: tile.Row, line: Lineup, by_risk: [Entry]) {
  require is_row(row, line, by_risk),
    is_shuffle(ranks.indexes_of(by_risk)),
    by_risk.size == line.seats.size

  spec stay = stay_of(by_risk[row.place], line)
  claim row.count_above(by_risk, by_risk.size) == outlasting(row.place, stay, line, by_risk)
}
