// For proofs: lists that have each number below their size exactly once, such as a lineup's seats.

pub spec fn is_shuffle(numbers: [u32]) -> Bool {
  every j in 0..numbers.size {
    numbers[j] < numbers.size and every i in 0..j { numbers[i] != numbers[j] }
  }
}

pub spec fn position_of(numbers: [u32], number: Int) -> Int {
  opaque
  numbers.find_where(other => other == number) else 0
}

pub proof fn positions_undo(numbers: [u32]) {
  require is_shuffle(numbers)
  claim every at in 0..numbers.size { position_of(numbers, numbers[at]) == at }
  claim every number in 0..numbers.size {
    0 <= position_of(numbers, number) < numbers.size
      and numbers[position_of(numbers, number)] == number
  }

  pigeonhole_in_range(numbers, number => Int(number), 0, numbers.size)
}

pub proof fn stays_a_shuffle(before: [u32], after: [u32]) {
  require is_shuffle(before), is_permutation(after, before)
  claim is_shuffle(after)
}

// Moving each item of a list to the place that a shuffle gives it loses none.
pub proof fn moves_every_item<T: Exact>(places: [u32], before: [T], after: [T]) {
  require is_shuffle(places), before.size == places.size, after.size == places.size
  require every at, place in places { identical(after[place], before[at]) }
  claim is_permutation(before, after)

  if after.size > 0 {
    (wide, all) = (places.map(place => Int(place)), range_list(0, places.size))
    has_each_number(places)
    prove identical(wide.map(place => after.get(place) else after[0]), before)
    prove identical(all.map(place => after.get(place) else after[0]), after)
  }
}

pub proof fn has_each_number(numbers: [u32]) {
  require is_shuffle(numbers)
  claim is_permutation(numbers.map(number => Int(number)), range_list(0, numbers.size))

  (wide, all) = (numbers.map(number => Int(number)), range_list(0, numbers.size))
  positions_undo(numbers)
  prove every number in 0..numbers.size {
    wide.count_of(number) == 1 and all.count_of(number) == 1
  } by {
    appears_once(wide, position_of(numbers, number))
  }
}

proof fn appears_once(numbers: [Int], at: Int) {
  require 0 <= at < numbers.size,
    every other, number in numbers { other == at or number != numbers[at] }
  claim numbers.count_of(numbers[at]) == 1
}

pub spec fn count_below(numbers: [u32], limit: Int) -> Int {
  numbers.count(number => number < limit)
}

pub proof fn counts_each_once(numbers: [u32], limit: Int) {
  require every j in 0..numbers.size {
    every i in 0..j { numbers[i] != numbers[j] }
  }

  claim count_below(numbers, limit + 1)
    == count_below(numbers, limit) + Int(any number in numbers { number == limit })

  if numbers.size > 0 { counts_each_once(numbers[..numbers.size - 1], limit) }
}

// If a shuffle compares as some other numbers do, it says how many of those are below each.
pub proof fn keeps_its_place(numbers: [u32], others: [u32], at: Int) {
  require is_shuffle(numbers), others.size == numbers.size, 0 <= at < numbers.size
  require every k in 0..numbers.size { (others[k] < others[at]) == (numbers[k] < numbers[at]) }
  claim numbers[at] == count_below(others, others[at])

  positions_undo(numbers)
  prove every limit in 0..numbers.size { count_below(numbers, limit) == limit } by {
    counts_each_once(numbers, limit - 1)
    if limit > 0 { prove numbers[position_of(numbers, limit - 1)] == limit - 1 }
  }

  prove every end in 0..numbers.size + 1 {
    count_below(others[..end], others[at]) == count_below(numbers[..end], numbers[at])
  }
}
