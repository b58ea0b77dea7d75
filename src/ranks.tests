fn of(risks: [Risk]) -> List<u32> {
  entries = sort(risks.size, at => key_of(risks[at]))
  expect entries.is_sorted()
  entries.sorted_by(one => index_of(one)).map(one => rank_of(one))
}

expect of([]).is_empty()
expect of([0.5, -2.0, 0.5, 9.0]) == [1, 0, 1, 2]
expect of([0.0, -0.0, 5e-324, -5e-324]) == [1, 1, 2, 0]
expect of([1.0 + F64.epsilon(), 1.0, F64.max_value(), -F64.max_value()]) == [2, 1, 3, 0]
expect of(List.filled_by(70_000, at => Risk(F64(at)))).last() == 69_999

test "ranks compare as their risks do" (risks: List<Risk>) {
  ranks = of(risks)
  for i, a in risks {
    for j, b in risks { expect (ranks[i] < ranks[j]) == (a < b) }
  }
}

test "keys that share either half are ranked by the other" (halves: List<(u8, u8)>) {
  keys = halves.map(((high, low)) => (u64(high % 4) << 32) | u64(low % 4))
  for one in sort(keys.size, at => keys[at]) {
    expect rank_of(one) == Set.of(keys.filter(key => key < keys[index_of(one)])).size
  }
}
