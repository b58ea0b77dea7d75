// Why runs of equal stays give each subscriber the right pairs.
part of lineup

spec fn in_order_of(by_stay: [Entry], group: [Stay]) -> [Stay] {
  by_stay.map(entry => group.get(ranks.index_of(entry)) else Stay { days: 0, status: :current })
}

spec fn ranks_stays(by_stay: [Entry], seated: [Stay]) -> Bool {
  by_stay.size == seated.size and every j in 0..seated.size {
    every i in 0..j {
      seated[i].packed() <= seated[j].packed()
        and (ranks.rank_of(by_stay[i]) == ranks.rank_of(by_stay[j])) == (seated[i] == seated[j])
    }
  }
}

// The seats from each start up to the next all have that one of the different stays.
spec fn are_runs(different: [Stay], starts: [u32], seated: [Stay]) -> Bool {
  starts.size == different.size + 1
    and starts[0] == 0
    and (every j in 0..starts.size {
      starts[j] <= seated.size and every i in 0..j { starts[i] < starts[j] }
    })
    and (every j in 0..different.size {
      every i in 0..j { different[i].packed() < different[j].packed() }
    })
    and every run, stay in different {
      every seat in Int(starts[run])..Int(starts[run + 1]) { seated[seat] == stay }
    }
}

spec fn run_of(starts: [u32], seat: Int, last: Int) -> Int {
  require 0 <= last < starts.size - 1, starts[0] <= seat < starts[last + 1]
  claim 0 <= result <= last and starts[result] <= seat < starts[result + 1]

  if starts[last] <= seat { last } else { run_of(starts, seat, last - 1) }
}

proof fn seating_keeps_leavers(seats: [u32], group: [Stay], seated: [Stay]) {
  require is_seating(seats, group, seated)
  claim count_leavers(seated) == count_leavers(group)

  shuffles.moves_every_item(seats, group, seated)
}

pub proof fn cohort_has_its_pairs(line: Lineup, seat: Int) {
  require 0 <= seat < line.seated.size

  spec cohort = line.cohorts[line.cohort_number(seat)]
  spec own = line.seated[seat]
  claim count_sooner(own, line.stays) == cohort.sooner
  claim count_longer(own, line.stays)
    == if cohort.outlasted_from is some(first) { line.seats.size - first } else { 0 }

  shuffles.moves_every_item(line.seats, line.stays, line.seated)
  prove every at, other in line.seated {
    other.ended_before(own) == (other.status is :left and at < cohort.first_seat)
  }

  prove every end in 0..line.seated.size + 1 {
    count_sooner(own, line.seated[..end])
      == count_leavers(line.seated[..min(end, Int(cohort.first_seat))])
  }

  if cohort.outlasted_from is some(first) {
    prove every end in 0..line.seated.size + 1 {
      count_longer(own, line.seated[..end]) == max(end - first, 0)
    }
  }
}

pub proof fn pairs_have_two_sides(group: [Stay]) {
  claim group.sum(stay => count_sooner(stay, group)) == count_pairs(group)

  sum_by_rows_or_columns(
    group,
    group,
    (a, b) => Int(a.ended_before(b)),
    stay => count_longer(stay, group),
    stay => count_sooner(stay, group),
  )
}
