// Seats a group's subscribers in order of stay, which settles who is paired with whom.
import ./ranks
import ./stays { Stay }

// Those whose stays are equal. `sooner` counts the leavers who are known to have left before them.
// If they left, they were outlasted by everyone from the seat `outlasted_from` on.
pub data Cohort { first_seat: u32, sooner: u32, outlasted_from: u32? }

// For 32 seats, the first one's cohort, and a bit for each seat that's the last of its cohort.
// Unlike a list of every seat's cohort, these stay in the cache.
data Bench { cohort: u32 = 0, ends: u32 = 0 }

const bench_size = 32

// `seats` has the seat for each position in the group.
pub type Lineup {
  pub readonly seats: List<u32>,
  pub readonly cohorts: List<Cohort>,
  pub readonly leaver_count: Size,
  benches: List<Bench>,
}

pub fn of(size: Size, stay_of: fn(Int) -> Stay) -> Lineup {
  // Any stay of under a million years fits in the high half, which is quicker to sort by.
  var all_bits: u64 = 0
  for at in 0..size { all_bits |= stay_of(at).packed() }
  shift = min(all_bits.leading_zeros(), 32)
  by_stay = ranks.Keys.of(size, at => stay_of(at).packed() << shift).sort(at => u32(at))

  var seats = List.filled(size, u32(0)), benches = List.filled(size.ceil_div(bench_size), Bench {})
  var different = List<Stay>(), starts: List<u32> = [0]
  for seat, entry in by_stay {
    seats[ranks.index_of(entry)] = u32(seat)

    edit bench = benches[seat / bench_size]
    if seat % bench_size == 0 { bench.cohort = u32(different.size) }
    if seat + 1 == size or ranks.rank_of(by_stay[seat + 1]) != ranks.rank_of(entry) {
      bench.ends |= u32(1) << (seat % bench_size)
      different.push(stay_of(ranks.index_of(entry)))
      starts.push(u32(seat + 1))
    }
  }

  var cohorts = starts[..different.size].map(first_seat => Cohort {
    first_seat,
    sooner: 0,
    outlasted_from: none,
  })

  for leaver in stays.find_leavers(different) {
    cohorts[leaver.at].outlasted_from = starts[leaver.outlasted_from]
  }

  var sooner: u32 = 0
  for at, edit cohort in cohorts {
    cohort.sooner = sooner
    if cohort.outlasted_from is not none { sooner += starts[at + 1] - starts[at] }
  }

  Lineup { seats, cohorts, leaver_count: sooner, benches }
}

pub inline fn Lineup.cohort_at(self, seat: u32) -> u32 {
  bench = @benches[seat / bench_size]
  bench.cohort + u32((bench.ends & ((u32(1) << Int(seat % bench_size)) - 1)).count_ones())
}

// Leavers are numbered in the order of their seats.
pub fn Cohort.leaver_number(self, seat: u32) -> u32 { @sooner + (seat - @first_seat) }

// How many pairs each subscriber is in, on either side, by their position in the group.
pub fn Lineup.pair_counts(self) -> List<u32> {
  by_cohort = @cohorts.map(cohort => {
    cohort.sooner + (cohort.outlasted_from.map(seat => u32(@seats.size) - seat) else 0)
  })

  @seats.map(seat => by_cohort[@cohort_at(seat)])
}
