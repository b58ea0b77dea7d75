// Seats a group's subscribers in order of stay, which settles who is paired with whom.
import ./marks { Marks }
import ./ranks
import ./stays { Stay }

// Those whose stays are equal. `sooner` counts the leavers who are known to have left before them.
// If they left, they were outlasted by everyone from the seat `outlasted_from` on.
pub data Cohort { first_seat: u32, sooner: u32, outlasted_from: u32? }

// `seats` has the seat for each position in the group. `ends` marks each cohort's last seat.
pub type Lineup {
  pub readonly seats: List<u32>,
  pub readonly cohorts: List<Cohort>,
  pub readonly leaver_count: Size,
  ends: Marks,
}

pub fn of(size: Size, stay_of: fn(Int) -> Stay) -> Lineup {
  // Any stay of under a million years fits in the high half, which is quicker to sort by.
  var all_bits: u64 = 0
  for at in 0..size { all_bits |= stay_of(at).packed() }
  shift = min(all_bits.leading_zeros(), 32)
  var seats = List.filled_by(size, at => u32(at))
  by_stay = ranks.Keys.of(size, at => stay_of(at).packed() << shift).sort(seats)
  for seat, entry in by_stay { seats[ranks.index_of(entry)] = u32(seat) }

  var different = List<Stay>(), starts: List<u32> = [0]
  ends = Marks.of(size, seat => {
    is_last = seat + 1 == size or ranks.rank_of(by_stay[seat + 1]) != ranks.rank_of(by_stay[seat])
    if is_last {
      different.push(stay_of(ranks.index_of(by_stay[seat])))
      starts.push(u32(seat + 1))
    }

    is_last
  })

  var cohorts = starts[..different.size].map(first_seat => Cohort {
    first_seat,
    sooner: 0,
    outlasted_from: none,
  })

  for leaver in stays.find_leavers(different) {
    cohorts[leaver.at].outlasted_from = starts[leaver.outlasted_from]
  }

  var sooner: u32 = 0
  for at, edit cohort in cohorts {
    cohort.sooner = sooner
    if cohort.outlasted_from is not none { sooner += starts[at + 1] - starts[at] }
  }

  Lineup { seats, cohorts, leaver_count: sooner, ends }
}

pub inline fn Lineup.cohort_at(self, seat: u32) -> u32 { @ends.before(seat) }

// Marks the seats of some positions in the group. If those positions are in order, then they have
// the same order of seats in a lineup of their own.
pub fn Lineup.mark(self, positions: [u32]) -> Marks {
  var is_marked = List.filled(@seats.size, false)
  for at in positions { is_marked[@seats[at]] = true }
  Marks.of(@seats.size, seat => is_marked[seat])
}

// Leavers are numbered in the order of their seats.
pub inline fn Lineup.leaver_number(self, seat: u32) -> u32 {
  cohort = @cohorts[@cohort_at(seat)]
  cohort.sooner + (seat - cohort.first_seat)
}

// How many pairs each subscriber is in, on either side, by their position in the group.
pub fn Lineup.pair_counts(self) -> List<u32> {
  by_cohort = @cohorts.map(cohort => {
    cohort.sooner + (cohort.outlasted_from.map(seat => u32(@seats.size) - seat) else 0)
  })

  @seats.map(seat => by_cohort[@cohort_at(seat)])
}
