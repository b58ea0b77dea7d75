fn margin_of(disputed: i128, pending: i128, whole: i128) -> Size? {
  Difference { whole, gap: 0, disputed, pending }.lead().margin
}

test "a margin that's exactly some hundredths isn't rounded up, and one just above is" {
  whole = i128(each(1, 3, 1_999_999_999)) * each(100, 2_000_000_000)
  (root, pending) = (each(0, 1, 7, 40_000), each(0, 7))
  exact = 100 + 200 * root + pending
  expect margin_of(root * root * whole, pending * whole / 100, whole) == exact
  if root > 0 and whole > 100 {
    expect margin_of(root * root * whole + 1, pending * whole / 100, whole) == exact + 1
    expect margin_of(root * root * whole - 1, pending * whole / 100, whole) == exact
  }
}

test "a margin is rounded up once, after its terms are added" {
  expect margin_of(disputed: 6, pending: 1, whole: 3) == 417  // 1 + 2.8284 + 0.3333
  expect margin_of(disputed: 9, pending: 1, whole: 3) == 480  // 1 + 3.4641 + 0.3333
}

test "a gap is rounded down, even below 0" {
  (gap, rounded) = each((2, 66), (-1, -34), (3, 100), (-3, -100), (0, 0))
  expect Difference { whole: 3, gap, disputed: 0, pending: 0 }.lead().gap == rounded
}

// A list whose one call is shared by `tied` subscribers.
fn list_with(left: Int, not_known: Int, tied: Size) -> CallList {
  cut = call_list.Cut { key: 0, tied, spare: 1 }
  CallList { cut, left, stayed: tied - left - not_known, not_known, value: 0 }
}

test "the not known widen a margin only if the list with fewer leavers has more of them" {
  (left, not_known, margin) = each((1, 4, 125), (1, 1, 100), (3, 4, 100), (3, 1, 113), (2, 4, 100))
  (own, rival, nobody) = (list_with(1, 1, 4), list_with(left, not_known, 8), Keys.of(0, _ => 0))
  expect of(own, nobody, rival, nobody, [], 30).margin == margin
  expect of(rival, nobody, own, nobody, [], 30).margin == margin
}
