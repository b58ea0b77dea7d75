// Why sorting by one half of a key, and then by the other, ranks the whole keys.
part of ranks

spec fn low_for(one: Entry, lows: [u32]) -> Int { lows.get(index_of(one)) else 0 }

spec fn follows_by_low(earlier: Entry, later: Entry, lows: [u32]) -> Bool {
  earlier <= later
    and low_for(earlier, lows) <= low_for(later, lows)
    and (rank_of(earlier) == rank_of(later)) == (low_for(earlier, lows) == low_for(later, lows))
}

proof fn neighbors_are_enough(entries: [Entry], keys: [u64]) {
  require every at in 1..entries.size { may_follow(entries[at - 1], entries[at], keys) }
  claim every j in 0..entries.size {
    every i in 0..j { may_follow(entries[i], entries[j], keys) }
  }
}

proof fn run_keeps_its_keys(before: [Entry], after: [Entry], keys: [u64], lows: [u32], high: Int) {
  require is_permutation(indexes_of(after), indexes_of(before))
  require every one in before { key_for(one, keys) == high * half + low_for(one, lows) }
  claim every one in after { key_for(one, keys) == high * half + low_for(one, lows) }
}

proof fn reordered_inside(before: [Entry], after: [Entry], from: Int, to: Int) {
  require 0 <= from <= to <= before.size, after.size == before.size
  require after[..from] == before[..from], after[to..] == before[to..]
  require is_permutation(indexes_of(after[from..to]), indexes_of(before[from..to]))
  claim is_permutation(indexes_of(after), indexes_of(before))

  prove indexes_of(after)
    == indexes_of(before[..from]) + indexes_of(after[from..to]) + indexes_of(before[to..])
}
