// Counts how many of the numbers added so far are below a given one.
//
// It's a tree with a level for each digit in base 64. A node says, for each digit, how many of its
// numbers have a lower one. So asking reads one count at each level, and adding is vector work.
part proofs/prefix

const base = 64

pub type Counter {
  nodes: List<[u32; base]>,
  level_starts: List<u32>,
  pub readonly highest: ProofOnly<Size>,
  pub readonly added: ProofOnly<List<u32>> = proof_only([]),
}
  claim every number in @added { number <= @highest }
  claim shortened(@highest, @level_starts.size) == 0
    and are_apart(@level_starts, @highest, @nodes.size)
  claim every level, start in @level_starts { has_counts(@nodes, start, level, @highest, @added) }

// It takes numbers below `limit`.
pub fn Counter.new(limit: Size) -> Counter {
  claim result.added.is_empty() and result.highest == max(limit - 1, 0)

  var level_starts = List<u32>(), node_count = 0, width = limit
  while width > 1 {
    level_starts.push(u32(node_count))
    width = width.ceil_div(base)
    node_count += width
  }

  Counter {
    nodes: List.filled(node_count, [u32(0); base]),
    level_starts,
    highest: proof_only(max(limit - 1, 0)),
  }
}

// There are fewer than 2^32 subscribers to add, so `+%` never wraps.
pub inline fn Counter.add(edit self, number: u32) {
  proved require number <= @highest, @added.size < u32.max_value()
  claim @added == old @added + [number] and @highest == old @highest

  var rest = number
  for level, start in @level_starts {
    invariant rest == shortened(number, level)
    invariant every other, first in @level_starts {
      has_counts(
        @nodes,
        first,
        other,
        @highest,
        if other < level { @added + [number] } else { @added },
      )
    }

    proof keeps_its_order(number, @highest, level + 1)
    add_digit(edit @nodes[Int(start) + rest / base], rest % base)
    rest /= base
  }

  @added = proof_only(@added + [number])
}

inline fn add_digit(edit node: [u32; base], added: u32) {
  claim every digit in 0..base { node[digit] == (old node)[digit] +% u32(digit > added) }

  for digit in 0..base { node[digit] = node[digit] +% u32(u32(digit) > added) }
}

pub inline fn Counter.below(self, number: u32) -> Int {
  proved require number <= @highest
  claim result == @added.count(other => other < number)

  var rest = number, count = 0
  for level, start in @level_starts {
    invariant rest == shortened(number, level)
    invariant count == count_below(@added, 0, number) - count_below(@added, level, rest)

    proof keeps_its_order(number, @highest, level + 1)
    proof goes_up_a_level(@added, level, rest / base)
    count += @nodes[Int(start) + rest / base][rest % base]
    rest /= base
  }

  proof keeps_its_order(number, @highest, @level_starts.size)
  count
}

test "it counts as a search would" (numbers: List<u16>, spare: u8) {
  var counter = Counter(Int(numbers.max() else 0) + 1 + spare)
  for at, number in numbers {
    expect counter.below(number) == numbers[..at].count(other => other < number)
    counter.add(number)
  }
}
