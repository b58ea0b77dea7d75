// For proofs: lists that have each number below their size exactly once, such as a lineup's seats.

pub spec fn is_shuffle(numbers: [u32]) -> Bool {
  every j in 0..numbers.size {
    numbers[j] < numbers.size and every i in 0..j { numbers[i] != numbers[j] }
  }
}

pub spec fn position_of(numbers: [u32], number: Int) -> Int {
  opaque
  numbers.find_where(other => other == number) else 0
}

pub proof fn positions_undo(numbers: [u32]) {
  require is_shuffle(numbers)
  claim every at in 0..numbers.size { position_of(numbers, numbers[at]) == at }
  claim every number in 0..numbers.size {
    0 <= position_of(numbers, number) < numbers.size
      and numbers[position_of(numbers, number)] == number
  }

  pigeonhole_in_range(numbers, number => Int(number), 0, numbers.size)
}

pub proof fn stays_a_shuffle(before: [u32], after: [u32]) {
  require is_shuffle(before), is_permutation(after, before)
  claim is_shuffle(after)

  permutation_size(after, before)
  permutation_distinct(after, before, number => number)
  permutation_all(after, before, number => number < before.size)
}
