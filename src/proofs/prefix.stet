// What each level of the tree counts.
part of prefix

// The number without its last digits.
spec fn shortened(number: Int, digits: Int) -> Int {
  claim if number >= 0 { result >= 0 }

  if digits <= 0 { number } else { shortened(number, digits - 1) / base }
}

// Each level has room for its own nodes.
spec fn are_apart(starts: [u32], highest: Int, room: Int) -> Bool {
  every level, start in starts {
    last = start + shortened(highest, level + 1)
    last < room and every later in level + 1..starts.size { last < starts[later] }
  }
}

spec fn count_below(added: [u32], level: Int, limit: Int) -> Int {
  claim 0 <= result <= added.size

  added.count(number => shortened(number, level) < limit)
}

spec fn has_counts(
  nodes: [[u32; base]],
  start: Int,
  level: Int,
  highest: Int,
  added: [u32],
) -> Bool {
  every at in start..start + shortened(highest, level + 1) + 1 {
    0 <= at < nodes.size and every digit in 0..base {
      nodes[at][digit]
        == count_below(added, level, (at - start) * base + digit)
          - count_below(added, level, (at - start) * base)
    }
  }
}

proof fn keeps_its_order(a: Int, b: Int, digits: Int) {
  require 0 <= a <= b
  claim shortened(a, digits) <= shortened(b, digits)
}

proof fn goes_up_a_level(added: [u32], level: Int, limit: Int) {
  require level >= 0
  claim count_below(added, level, limit * base) == count_below(added, level + 1, limit)
}
