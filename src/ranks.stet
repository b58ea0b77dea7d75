// Sorts things by a key, and says which of them are tied.
import sorted/numbers

// A higher risk means likelier to leave. Only the order matters, so any scale will do.
pub type Risk = F64 where not it.is_nan()

// Keys compare as their risks do. A float's bits rise with its magnitude, and 0 and -0 are tied.
pub fn key_of(risk: Risk) -> u64 {
  (zero, magnitude) = (u64(1) << 63, risk.abs().bits())
  if risk < 0.0 { zero - magnitude } else { zero + magnitude }
}

// An entry has a rank in its high half and an index in its low half, so it sorts by both.
pub type Entry = u64

pub fn entry(rank: u32, index: u32) -> Entry { (u64(rank) << 32) | u64(index) }

pub fn rank_of(packed: Entry) -> u32 { u32(packed >> 32) }

pub fn index_of(packed: Entry) -> u32 { u32.wrap(packed) }

// Returns an entry for each index below `count`, in order. Its rank is how many different keys are
// lower than its own.
//
// An entry has room for half a key. So this sorts by the high halves, and then sorts each run that
// they leave tied by the low halves.
pub fn sort(count: Size, key: fn(Int) -> u64) -> List<Entry> {
  var low_bits: u32 = 0
  var entries = List.filled_by(count, index => {
    whole = key(index)
    low_bits |= u32.wrap(whole)
    entry(u32(whole >> 32), u32(index))
  })

  put_in_order(edit entries)

  var from: Size = 0, next_rank: u32 = 0
  while from < count {
    var end = from + 1
    while end < count and rank_of(entries[end]) == rank_of(entries[from]) { end += 1 }

    edit run = entries[from..end]
    if low_bits != 0 and run.size > 1 {
      for edit one in run { one = entry(u32.wrap(key(index_of(one))), index_of(one)) }
      put_in_order(edit run)
    }

    next_rank = number_from(next_rank, edit run)
    from = end
  }

  entries
}

fn put_in_order(edit entries: [Entry]) {
  if not entries.is_sorted() { numbers.sort_u64s(edit entries) }
}

// Replaces the entries' sorted half keys with ranks, and returns the first rank that's unused.
inline fn number_from(first: u32, edit run: [Entry]) -> u32 {
  var rank = first, previous = rank_of(run[0])
  for edit one in run {
    rank += u32(rank_of(one) != previous)
    previous = rank_of(one)
    one = entry(rank, index_of(one))
  }

  rank + 1
}
