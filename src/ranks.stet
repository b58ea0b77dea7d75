// Sorts risks or stays by a numeric key, and says which of them are tied.
part proofs/ranks

import sorted/numbers
import ./shuffles { is_shuffle, position_of }

// A higher risk means likelier to leave. Only the order matters, so any scale will do.
pub type Risk = F64 where not it.is_nan()

// Keys compare as their risks do. A float's bits rise with its magnitude, and 0 and -0 are tied.
pub fn key_of(risk: Risk) -> u64 { key_from(risk.abs().bits(), risk < 0.0) }

pub proof fn keys_compare_as_risks(a: Risk, b: Risk) { claim (key_of(a) < key_of(b)) == (a < b) }

// A magnitude's top bit is 0, so nothing wraps. This way a vector needs no test for it.
pub inline fn key_from(magnitude: u64, is_negative: Bool) -> u64 {
  zero = u64(1) << 63
  if is_negative { zero -% magnitude } else { zero +% magnitude }
}

// An entry has a rank in its high half and an index in its low half, so it sorts by both.
pub type Entry = u64

const half = 1 << 32

pub fn entry(rank: u32, index: u32) -> Entry {
  claim result == Int(rank) * half + index

  (u64(rank) << 32) | u64(index)
}

pub fn rank_of(packed: Entry) -> u32 { u32(packed >> 32) }

pub fn index_of(packed: Entry) -> u32 { u32.wrap(packed) }

// Keys are kept in halves, since an entry has room for one half. `lows` is empty if they're all 0,
// as they are for a risk that's a small whole number.
pub type Keys { highs: List<u32>, lows: List<u32> }
  claim @lows.size == 0 or @lows.size == @highs.size

pub spec fn Keys.values(self) -> [u64] {
  opaque

  claim result.size == @highs.size
  claim every at in 0..result.size {
    result[at] == Int(@highs[at]) * half + (@lows.get(at) else 0)
  }

  range_list(0, @highs.size).map(at => entry(@highs[at], @lows.get(at) else 0))
}

pub inline fn Keys.of(count: Size, key: fn(Int) -> u64) -> Keys {
  claim result.values().size == count
  claim every at in 0..count { result.values()[at] == key(at) }

  var lows = List<u32>()
  highs = List.filled_by(count, at => {
    invariant lows.size == 0 or lows.size == count
    invariant every done in 0..at { (lows.get(done) else 0) == u32.wrap(key(done)) }
    invariant every later in at..lows.size { lows[later] == 0 }

    whole = key(at)
    if u32.wrap(whole) != 0 {
      if lows.is_empty() { lows = List.filled(count, u32(0)) }
      lows[at] = u32.wrap(whole)
    }

    u32(whole >> 32)
  })

  Keys { highs, lows }
}

pub inline fn Keys.value_at(self, at: Size) -> u64 {
  claim at < @values().size and result == @values()[at]

  entry(@highs[at], if @lows.is_empty() { 0 } else { @lows[at] })
}

pub fn Keys.pick(self, positions: [u32]) -> Keys {
  claim result.values().size == positions.size
  claim every k, at in positions { at < @values().size and result.values()[k] == @values()[at] }

  Keys {
    highs: positions.map(at => @highs[at]),
    lows: if @lows.is_empty() { [] } else { positions.map(at => @lows[at]) },
  }
}

pub spec fn indexes_of(entries: [Entry]) -> [u32] { entries.map(one => index_of(one)) }

// The entries are in order, and their ranks compare as the keys at their indexes do.
pub spec fn is_ranking(entries: [Entry], keys: [u64]) -> Bool {
  entries.size == keys.size and is_shuffle(indexes_of(entries)) and every j in 0..entries.size {
    every i in 0..j { may_follow(entries[i], entries[j], keys) }
  }
}

pub spec fn key_for(one: Entry, keys: [u64]) -> u64 { keys.get(index_of(one)) else 0 }

pub spec fn may_follow(earlier: Entry, later: Entry, keys: [u64]) -> Bool {
  earlier <= later
    and key_for(earlier, keys) <= key_for(later, keys)
    and (rank_of(earlier) == rank_of(later)) == (key_for(earlier, keys) == key_for(later, keys))
}

// The keys, each moved to its index.
pub spec fn by_index(keys: [u64], indexes: [u32]) -> [u64] {
  opaque

  claim result.size == indexes.size
  claim every index in 0..result.size {
    result[index] == (keys.get(position_of(indexes, index)) else 0)
  }

  range_list(0, indexes.size).map(index => keys.get(position_of(indexes, index)) else 0)
}

// Returns an entry for each key, with the index that's at the same position.
pub fn Keys.sort(self, indexes: [u32]) -> List<Entry> {
  proved require is_shuffle(indexes), indexes.size == @values().size
  spec keys = by_index(@values(), indexes)
  claim is_ranking(result, keys)

  var entries = List.filled_by(@highs.size, at => entry(@highs[at], indexes[at]))
  proof shuffles.positions_undo(indexes)
  prove indexes_of(entries) == indexes

  put_in_order(edit entries)

  proof shuffles.stays_a_shuffle(indexes, indexes_of(entries))
  if @lows.is_empty() { return entries }

  var lows_by_index = List.filled(@lows.size, u32(0))
  for at, low in @lows {
    invariant every done in 0..at { lows_by_index[indexes[done]] == @lows[done] }

    lows_by_index[indexes[at]] = low
  }

  break_ties(edit entries, lows_by_index, proof_only(keys))
  proof neighbors_are_enough(entries, keys)
  entries
}

fn put_in_order(edit entries: [Entry]) {
  claim is_permutation(entries, old entries)
  claim is_permutation(indexes_of(entries), indexes_of(old entries))
  claim every j in 0..entries.size {
    every i in 0..j { entries[i] <= entries[j] }
  }

  if not entries.is_sorted() { numbers.sort_u64s(edit entries) }
}

// How many entries ahead a loop asks for the memory that it will need.
pub const lookahead = 32

// Replaces the high halves with ranks. A run of equal ones is sorted again if its `lows` differ.
fn break_ties(edit entries: [Entry], lows: [u32], keys: ProofOnly<List<u64>>) {
  proved require every j in 0..entries.size {
    every i in 0..j { entries[i] <= entries[j] }
  }

  proved require every one in entries {
    key_for(one, keys) == rank_of(one) * half + low_for(one, lows)
  }

  claim is_permutation(indexes_of(entries), indexes_of(old entries))
  claim every at in 1..entries.size { may_follow(entries[at - 1], entries[at], keys) }

  var at: Size = 0, run_start: Size = 0, rank: u32 = 0
  var high = rank_of(entries[0]), low = lows[index_of(entries[0])]
  while at < entries.size {
    invariant every k in at..entries.size {
      entries[k] == (old entries)[k] and rank_of(entries[k]) >= high
    }

    invariant every k in 0..run_start {
      key_for(entries[k], keys) < high * half and rank_of(entries[k]) < rank
    }

    invariant every k in run_start..at {
      key_for(entries[k], keys) == high * half + low_for(entries[k], lows)
        and rank_of(entries[k]) <= rank
    }

    invariant if at < entries.size and rank_of(entries[at]) == high {
      every k in run_start..at {
        rank_of(entries[k]) == rank
          and low_for(entries[k], lows) == low
          and index_of(entries[k]) <= index_of(entries[at])
      }
    }

    invariant every k in 1..at { may_follow(entries[k - 1], entries[k], keys) }

    if entries.get(at + lookahead) is some(soon) { lows.prefetch(index_of(soon)) }

    index = index_of(entries[at])
    is_new_run = rank_of(entries[at]) != high
    if (not is_new_run) & (lows[index] != low) {
      while at < entries.size and rank_of(entries[at]) == high {
        invariant every k in run_start..at {
          key_for(entries[k], keys) == high * half + low_for(entries[k], lows)
        }

        at += 1
      }

      spec before = entries
      rank = rank_by_lows(edit entries[run_start..at], lows, rank)
      proof run_keeps_its_keys(before[run_start..at], entries[run_start..at], keys, lows, high)
      proof reordered_inside(before, entries, run_start, at)
      continue
    }

    (high, low) = (rank_of(entries[at]), lows[index])
    run_start = if is_new_run { at } else { run_start }
    rank += u32(is_new_run)
    entries[at] = entry(rank, index)
    at += 1
  }
}

// Sorts a run, and ranks it from `first` on. Returns the last rank.
fn rank_by_lows(edit run: [Entry], lows: [u32], first: u32) -> u32 {
  claim is_permutation(indexes_of(run), indexes_of(old run))
  claim first <= result and every one in run { first <= rank_of(one) <= result }
  claim every at in 1..run.size { follows_by_low(run[at - 1], run[at], lows) }

  for edit one in run { one = entry(lows[index_of(one)], index_of(one)) }
  prove indexes_of(run) == indexes_of(old run)
  put_in_order(edit run)
  prove every one in run { rank_of(one) == low_for(one, lows) }

  spec sorted = run
  var rank = first, previous = rank_of(run[0])
  for at, edit one in run {
    invariant first <= rank and every k in 0..at {
      first <= rank_of(run[k]) <= rank and index_of(run[k]) == index_of(sorted[k])
    }

    invariant at == 0 or rank_of(run[at - 1]) == rank and previous == rank_of(sorted[at - 1])
    invariant every k in 1..at { follows_by_low(run[k - 1], run[k], lows) }

    rank += u32(rank_of(one) != previous)
    previous = rank_of(one)
    one = entry(rank, index_of(one))
  }

  rank
}
