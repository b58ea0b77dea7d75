// Counts how many of the numbers added so far are below a given one.
//
// It's a tree with a level for each digit in base 64. A node says, for each digit, how many of its
// numbers have a lower one. So asking reads one count at each level, and adding is vector work.

const base = 64

pub type Counter { nodes: List<[u32; base]>, level_starts: List<u32> }

// It takes numbers below `limit`.
pub fn Counter.new(limit: Size) -> Counter {
  var level_starts = List<u32>(), node_count = 0, width = limit
  while width > 1 {
    level_starts.push(u32(node_count))
    width = width.ceil_div(base)
    node_count += width
  }

  Counter { nodes: List.filled(node_count, [u32(0); base]), level_starts }
}

// There are fewer than 2^32 subscribers to add, so `+%` never wraps.
pub inline fn Counter.add(edit self, number: u32) {
  var rest = number
  for start in @level_starts {
    edit node = @nodes[Int(start) + rest / base]
    for digit in 0..base { node[digit] = node[digit] +% u32(u32(digit) > rest % base) }
    rest /= base
  }
}

pub inline fn Counter.below(self, number: u32) -> Int {
  var rest = number, count = 0
  for start in @level_starts {
    count += @nodes[Int(start) + rest / base][rest % base]
    rest /= base
  }

  count
}

test "it counts as a search would" (numbers: List<u16>, spare: u8) {
  var counter = Counter(Int(numbers.max() else 0) + 1 + spare)
  for at, number in numbers {
    expect counter.below(number) == numbers[..at].count(other => other < number)
    counter.add(number)
  }
}
