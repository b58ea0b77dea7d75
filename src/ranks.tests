expect of([]).is_empty()
expect of([0.5, -2.0, 0.5, 9.0]) == [1, 0, 1, 2]
expect of([0.0, -0.0, 5e-324, -5e-324]) == [1, 1, 2, 0]
expect of([1.0 + F64.epsilon(), 1.0, F64.max_value(), -F64.max_value()]) == [2, 1, 3, 0]
expect of(List.filled_by(max_risks, at => Risk(F64(at)))).last() == 32_767

test "ranks compare as their risks do" (risks: List<Risk>) {
  ranks = of(risks)
  for i, a in risks {
    for j, b in risks { expect (ranks[i] < ranks[j]) == (a < b) }
  }
}
