import ./stays { Days }

fn left(days: Days) -> Stay { Stay { days, status: :left } }
fn current(days: Days) -> Stay { Stay { days, status: :current } }

test "leavers sit before current subscribers with as many days, on both sides of a key's halves" {
  days = each(1, (1 << 31) - 1, 1 << 31, 1 << 32, Int.max_value())
  group = [current(days), left(days), current(0), left(days), left(0)]
  line = of(group.size, at => group[at])

  expect line.seats == [4, 2, 1, 3, 0]
  expect line.leaver_count == 3
  expect line.cohorts.map(cohort => cohort.outlasted_from) == [1, none, 4, none]
  expect line.pair_counts() == [3, 2, 1, 2, 4]
}
