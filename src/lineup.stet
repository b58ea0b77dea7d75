// Puts a group's subscribers in order of stay, which settles who is paired with whom.
import ./ranks
import ./stays { Stay }

// `at` is the subscriber's position in the group.
pub data Seat { at: u32, cohort: u32 }

// Those whose stays are equal. `sooner` counts the leavers who are known to have left before them.
// If they left, they were outlasted by everyone from the seat `outlasted_from` on.
pub data Cohort { sooner: u32, outlasted_from: u32? }

pub data Lineup { seats: List<Seat>, cohorts: List<Cohort>, leaver_count: Size }

pub fn of(size: Size, stay_of: fn(Int) -> Stay) -> Lineup {
  var different = List<Stay>(), starts = List<u32>()
  var seats = List<Seat>()
  seats.reserve(size)
  for seat, entry in ranks.sort(size, at => stay_of(at).packed()) {
    (cohort, at) = (ranks.rank_of(entry), ranks.index_of(entry))
    seats.push(Seat { at, cohort })
    if cohort == different.size {
      different.push(stay_of(at))
      starts.push(u32(seat))
    }
  }

  starts.push(u32(size))

  leavers = stays.find_leavers(different)
  var cohorts = List.filled(different.size, Cohort { sooner: 0, outlasted_from: none })
  for leaver in leavers {
    cohorts[leaver.at].outlasted_from = starts[leaver.outlasted_from]
  }

  var sooner: u32 = 0
  for at, edit cohort in cohorts {
    cohort.sooner = sooner
    if cohort.outlasted_from is not none { sooner += starts[at + 1] - starts[at] }
  }

  Lineup { seats, cohorts, leaver_count: sooner }
}

// How many pairs each subscriber is in, on either side, by their position in the group.
pub fn Lineup.pair_counts(self) -> List<u32> {
  by_cohort = @cohorts.map(cohort => {
    cohort.sooner + (cohort.outlasted_from.map(seat => u32(@seats.size) - seat) else 0)
  })

  var counts = List.filled(@seats.size, u32(0))
  for seat in @seats { counts[seat.at] = by_cohort[seat.cohort] }
  counts
}
