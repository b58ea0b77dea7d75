// Seats a group's subscribers in order of stay, which settles who is paired with whom.
part proofs/lineup

import ./marks { Marks }
import ./ranks { Entry }
import ./shuffles { is_shuffle }
import ./stays { Stay }

// Those whose stays are equal. `sooner` counts the leavers who are known to have left before them.
// If they left, they were outlasted by everyone from the seat `outlasted_from` on.
pub data Cohort { first_seat: u32, sooner: u32, outlasted_from: u32? }

// Whether this is the right cohort for the subscriber in a seat.
pub spec fn Cohort.describes(self, seated: [Stay], seat: Int) -> Bool {
  require 0 <= seat < seated.size

  @pairs_up(seated, seat)
    and @first_seat <= seat
    and seated[@first_seat] == seated[seat]
    and (@first_seat == 0 or seated[@first_seat - 1] != seated[seat])
    and @sooner == count_leavers(seated[..@first_seat])
}

// Only a leaver is outlasted, and by exactly those who are known to have stayed longer.
pub spec fn Cohort.pairs_up(self, seated: [Stay], seat: Int) -> Bool {
  require 0 <= seat < seated.size

  first = @outlasted_from else return seated[seat].status is :current
  seated[seat].status is :left
    and first <= seated.size
    and every other, stay in seated { (other >= first) == seated[seat].ended_before(stay) }
}

pub spec fn count_leavers(group: [Stay]) -> Int { group.count(stay => stay.status is :left) }

pub spec fn count_sooner(own: Stay, group: [Stay]) -> Int {
  group.count(other => other.ended_before(own))
}

pub spec fn count_longer(own: Stay, group: [Stay]) -> Int {
  group.count(other => own.ended_before(other))
}

pub spec fn count_pairs(group: [Stay]) -> Int { group.sum(stay => count_longer(stay, group)) }

// `seats` has the seat for each position in the group. `ends` marks each cohort's last seat.
// For proofs, `stays` has the group's stays by position, and `seated` has them by seat.
pub type Lineup {
  pub readonly seats: List<u32>,
  pub readonly cohorts: List<Cohort>,
  pub readonly leaver_count: Size,
  ends: Marks,
  pub readonly stays: ProofOnly<List<Stay>>,
  pub readonly seated: ProofOnly<List<Stay>>,
}
  // Each subscriber has a seat of their own, with their own stay.
  claim is_seating(@seats, @stays, @seated)
  // Seats and cohorts are both in order of stay.
  claim every j in 0..@seated.size {
    every i in 0..j { @seated[i].packed() <= @seated[j].packed() }
  }
  claim every a, first in @seated {
    every b, second in @seated {
      (@ends.count_before(a) < @ends.count_before(b)) == (first.packed() < second.packed())
    }
  }
  // A current subscriber is never counted or paired as a leaver, and every leaver is.
  claim @leaver_count == count_leavers(@stays)
  claim every seat in 0..@seated.size {
    @cohorts.get(@ends.count_before(seat)) is some(cohort) and cohort.describes(@seated, seat)
  }

// The seats are in order of stay, and then of position.
pub spec fn is_seating(seats: [u32], group: [Stay], seated: [Stay]) -> Bool {
  group.size == seats.size
    and seated.size == seats.size
    and is_shuffle(seats)
    and (every at, seat in seats { seated[seat] == group[at] })
    and every j in 0..seats.size {
      every i in 0..j {
        (seats[i] < seats[j]) == (group[i].packed() <= group[j].packed())
      }
    }
}

pub fn of(size: Size, stay_of: fn(Int) -> Stay) -> Lineup {
  claim result.stays.size == size and every at in 0..size { result.stays[at] == stay_of(at) }

  of_stays(List.filled_by(size, stay_of))
}

fn of_stays(group: [Stay]) -> Lineup {
  claim result.stays == group

  size = group.size
  (by_stay, seats) = find_seats(group)
  spec seated = in_order_of(by_stay, group)

  ends = Marks.of(size, seat => ends_a_rank(by_stay, seat))
  (different, starts) = find_different(group, by_stay, ends)
  (cohorts, leaver_count) = find_cohorts(different, starts, proof_only(seated))
  proof seating_keeps_leavers(seats, group, seated)
  Lineup {
    seats,
    cohorts,
    leaver_count,
    ends,
    stays: proof_only(group),
    seated: proof_only(seated),
  }
}

inline fn ends_a_rank(by_stay: [Entry], seat: Int) -> Bool {
  require 0 <= seat < by_stay.size

  seat + 1 == by_stay.size or ranks.rank_of(by_stay[seat + 1]) != ranks.rank_of(by_stay[seat])
}

// Returns an entry for each seat, with its position in the group, and the seat for each position.
fn find_seats(group: [Stay]) -> (List<Entry>, List<u32>) {
  claim is_seating(result.1, group, in_order_of(result.0, group))
  claim ranks_stays(result.0, in_order_of(result.0, group))

  var seats = List.filled_by(group.size, at => u32(at))
  keys = keys_of(group)
  prove ranks.by_index(keys.values(), seats) == keys.values()
  by_stay = keys.sort(seats)
  for seat, entry in by_stay {
    invariant every done in 0..seat { seats[ranks.index_of(by_stay[done])] == done }

    seats[ranks.index_of(entry)] = u32(seat)
  }

  proof shuffles.positions_undo(ranks.indexes_of(by_stay))
  prove every at, seat in seats { seat < by_stay.size and ranks.index_of(by_stay[seat]) == at }
  (by_stay, seats)
}

// Any stay of under a million years fits in a key's high half, which is quicker to sort by.
fn keys_of(group: [Stay]) -> ranks.Keys {
  claim result.values().size == group.size
  claim every i, a in group {
    every j, b in group {
      (result.values()[i] <= result.values()[j]) == (a.packed() <= b.packed())
    }
  }

  scale: u64 = if group.all(stay => stay.packed() <= u32.max_value()) { 1 << 32 } else { 1 }
  ranks.Keys.of(group.size, at => group[at].packed() * scale)
}

// Returns the different stays, and the first seat of each, followed by the number of seats.
fn find_different(group: [Stay], by_stay: [Entry], ends: Marks) -> (List<Stay>, List<u32>) {
  spec seated = in_order_of(by_stay, group)
  proved require ranks_stays(by_stay, seated)
  proved require every seat in 0..by_stay.size { ends.contains(seat) == ends_a_rank(by_stay, seat) }
  claim are_runs(result.0, result.1, seated) and result.1[result.0.size] == seated.size
  claim every seat in 0..seated.size {
    run = ends.count_before(seat)
    run < result.0.size and result.1[run] <= seat < result.1[run + 1]
  }

  var different = List<Stay>(), starts: List<u32> = [0]
  for seat in 0..by_stay.size {
    invariant are_runs(different, starts, seated) and different.size == ends.count_before(seat)
    invariant if seat < seated.size {
      (every other in Int(starts[different.size])..seat { seated[other] == seated[seat] })
        and every stay in different { stay.packed() < seated[seat].packed() }
    } else {
      starts[different.size] == seat
    }

    invariant every done in 0..seat {
      run = ends.count_before(done)
      run <= different.size
        and starts[run] <= done
        and (run == different.size or done < starts[run + 1])
    }

    if ends.has(u32(seat)) {
      different.push(group[ranks.index_of(by_stay[seat])])
      starts.push(u32(seat + 1))
    }
  }

  (different, starts)
}

// For each of the different stays that ended, finds the first that outlasted it.
fn find_outlasted(different: [Stay]) -> List<Size?> {
  claim result.size == different.size
  claim every at, stay in different { (result[at] is not none) == (stay.status is :left) }
  claim every at, stay in different {
    if result[at] is some(first) {
      first <= different.size
        and every run, other in different { (run >= first) == stay.ended_before(other) }
    }
  }

  var outlasted_from: List<Size?> = List.filled(different.size, none)
  for leaver in stays.find_leavers(different) { outlasted_from[leaver.at] = leaver.outlasted_from }
  outlasted_from
}

// Also returns the number of leavers.
fn find_cohorts(
  different: [Stay],
  starts: [u32],
  seated: ProofOnly<List<Stay>>,
) -> (List<Cohort>, Size) {
  proved require are_runs(different, starts, seated), starts[different.size] == seated.size
  claim result.0.size == different.size and result.1 == count_leavers(seated)
  claim every run, cohort in result.0 {
    every seat in Int(starts[run])..Int(starts[run + 1]) { cohort.describes(seated, seat) }
  }

  outlasted_from = find_outlasted(different)
  var cohorts = List<Cohort>(), sooner: u32 = 0
  for at, stay in different {
    invariant cohorts.size == at and sooner == count_leavers(seated[..starts[at]])
    invariant every run, cohort in cohorts {
      every seat in Int(starts[run])..Int(starts[run + 1]) { cohort.describes(seated, seat) }
    }

    (first_seat, end) = (starts[at], starts[at + 1])
    prove every seat, other in seated {
      (seat >= end) == (other.packed() > stay.packed())
        and (seat < first_seat) == (other.packed() < stay.packed())
    } by {
      prove other == different[run_of(starts, seat, different.size - 1)]
    }

    cohorts.push(Cohort {
      first_seat,
      sooner,
      outlasted_from: outlasted_from[at].map(run => starts[run]),
    })

    if outlasted_from[at] is not none { sooner += end - first_seat }
  }

  (cohorts, sooner)
}

pub spec fn Lineup.cohort_number(self, seat: Int) -> Int { @ends.count_before(seat) }

pub inline fn Lineup.cohort_at(self, seat: u32) -> u32 {
  claim result == @cohort_number(seat)
  claim if seat < @seats.size {
    result < @cohorts.size and @cohorts[result].describes(@seated, seat)
  }

  @ends.before(seat)
}

// Marks the seats of some positions in the group. If those positions are in order, then they have
// the same order of seats in a lineup of their own.
pub fn Lineup.mark(self, positions: [u32]) -> Marks {
  claim result.has_room_for(@seats.size)
  claim every at, seat in @seats {
    result.contains(seat) == any own in positions { own == at }
  }

  var is_marked = List.filled(@seats.size, false)
  for done, position in positions {
    invariant every at, seat in @seats {
      is_marked[seat] == any k in 0..done { positions[k] == at }
    }

    is_marked[@seats[position]] = true
  }

  Marks.of(@seats.size, seat => is_marked[seat])
}

pub spec fn Lineup.leavers_before(self, seat: u32) -> Int {
  opaque
  count_leavers(@seated[..min(Int(seat), @seated.size)])
}

// Leavers are numbered in the order of their seats.
pub inline fn Lineup.leaver_number(self, seat: u32) -> u32 {
  claim if seat < @seats.size and @seated[seat].status is :left { result == @leavers_before(seat) }

  cohort = @cohorts[@cohort_at(seat)]
  prove if seat < @seats.size {
    every stay in @seated[cohort.first_seat..seat] { stay == @seated[seat] }
  }

  cohort.sooner + (seat - cohort.first_seat)
}

// How many pairs each subscriber is in, on either side, by their position in the group.
pub fn Lineup.pair_counts(self) -> List<u32> {
  claim result.size == @stays.size
  claim every at, stay in @stays {
    result[at] == count_sooner(stay, @stays) + count_longer(stay, @stays)
  }

  by_cohort = @cohorts.map(cohort => {
    cohort.sooner + (cohort.outlasted_from.map(seat => u32(@seats.size) - seat) else 0)
  })

  prove every seat, stay in @seated {
    by_cohort[@cohort_number(seat)] == count_sooner(stay, @stays) + count_longer(stay, @stays)
  } by {
    cohort_has_its_pairs(self, seat)
  }

  @seats.map(seat => by_cohort[@cohort_at(seat)])
}
