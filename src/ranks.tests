// For each key, how many different ranks are below its own.
fn ranks_of(keys: [u64]) -> List<Int> {
  entries = Keys.of(keys.size, at => keys[at]).sort(List.filled_by(keys.size, at => u32(at)))
  expect entries.is_sorted()

  var found = List.filled(keys.size, 0), below = 0
  for at, one in entries {
    below += Int(at > 0 and rank_of(one) != rank_of(entries[at - 1]))
    found[index_of(one)] = below
  }

  found
}

fn of(risks: [Risk]) -> List<Int> { ranks_of(risks.map(risk => key_of(risk))) }

expect of([]).is_empty()
expect of([0.5, -2.0, 0.5, 9.0]) == [1, 0, 1, 2]
expect of([0.0, -0.0, 5e-324, -5e-324]) == [1, 1, 2, 0]
expect of([1.0 + F64.epsilon(), 1.0, F64.max_value(), -F64.max_value()]) == [2, 1, 3, 0]
expect of(List.filled_by(70_000, at => Risk(F64(at)))).last() == 69_999

test "ranks compare as their risks do" (risks: List<Risk>) {
  ranks = of(risks)
  for i, a in risks {
    for j, b in risks { expect (ranks[i] < ranks[j]) == (a < b) }
  }
}

test "keys that share either half are ranked by the other" (halves: List<(u8, u8)>) {
  keys = halves.map(((high, low)) => (u64(high % 4) << 32) | u64(low % 4))
  expect ranks_of(keys) == keys.map(own => Set.of(keys.filter(key => key < own)).size)
}
