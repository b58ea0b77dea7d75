// Why a list uses exactly its calls, and doesn't depend on the order of its customers.
part of call_list

proof fn cut_is_among_the_tied(rising: [u64], at: Int) {
  require 0 <= at < rising.size,
    every j in 0..rising.size {
      every i in 0..j { rising[i] <= rising[j] }
    }

  spec above = rising.count(key => key > rising[at])
  claim above < rising.size - at <= above + rising.count(key => key == rising[at])

  prove rising[at..].count(key => key >= rising[at]) == rising.size - at
  prove rising.count(key => key >= rising[at]) == above + rising.count(key => key == rising[at])
}

// The same customers have the same list, in whatever order they come.
pub proof fn order_is_ignored(
  list: CallList,
  group: [Rated],
  other: CallList,
  shuffled: [Rated],
  calls: Int,
  within: Days,
) {
  require is_permutation(group, shuffled)
  require list.is_exact_for(group, calls, within), other.is_exact_for(shuffled, calls, within)
  claim list == other

  spec keys = group.map(one => one.key)
  prove other.cut.is_right_for(keys, calls)
  lower_cut_has_more_above(keys, list.cut.key, other.cut.key)
  lower_cut_has_more_above(keys, other.cut.key, list.cut.key)
  prove list.cut == other.cut
}

proof fn lower_cut_has_more_above(keys: [u64], low: u64, high: u64) {
  claim if low < high {
    keys.count(key => key > low) >= keys.count(key => key > high) + keys.count(key => key == high)
  }
}

proof fn shares_add_up(cut: Cut, keys: [u64]) {
  claim keys.sum(key => cut.parts_for(key))
    == keys.count(key => key > cut.key) * cut.tied + keys.count(key => key == cut.key) * cut.spare
}
