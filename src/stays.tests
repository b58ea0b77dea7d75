fn left(days: Days) -> Stay { Stay { days, status: :left } }
fn current(days: Days) -> Stay { Stay { days, status: :current } }

test "only someone who has left can have left sooner" {
  expect left(10).ended_before(left(11))
  expect left(10).ended_before(current(11))
  expect not current(10).ended_before(left(11))
  expect not left(11).ended_before(current(10))
}

test "after equal stays, only a current subscriber has outlasted a leaver" {
  expect find_leavers([current(3), left(5), left(5), current(5), left(9)]) == [
    Leaver { at: 1, outlasted_from: 3 },
    Leaver { at: 2, outlasted_from: 3 },
    Leaver { at: 4, outlasted_from: 5 },
  ]
}

expect find_leavers([]).is_empty()
expect find_leavers([current(0), current(Int.max_value())]).is_empty()
expect not are_in_order([current(5), left(5)])
