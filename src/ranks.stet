// Sorts risks or stays by a numeric key, and says which of them are tied.
import sorted/numbers

// A higher risk means likelier to leave. Only the order matters, so any scale will do.
pub type Risk = F64 where not it.is_nan()

// Keys compare as their risks do. A float's bits rise with its magnitude, and 0 and -0 are tied.
pub fn key_of(risk: Risk) -> u64 { key_from(risk.abs().bits(), risk < 0.0) }

// A magnitude's top bit is 0, so nothing wraps. This way a vector needs no test for it.
pub inline fn key_from(magnitude: u64, is_negative: Bool) -> u64 {
  zero = u64(1) << 63
  if is_negative { zero -% magnitude } else { zero +% magnitude }
}

// An entry has a rank in its high half and an index in its low half, so it sorts by both.
pub type Entry = u64

pub fn entry(rank: u32, index: u32) -> Entry { (u64(rank) << 32) | u64(index) }

pub fn rank_of(packed: Entry) -> u32 { u32(packed >> 32) }

pub fn index_of(packed: Entry) -> u32 { u32.wrap(packed) }

// Keys are kept in halves, since an entry has room for one half. `lows` is empty if they're all 0,
// as they are for a risk that's a small whole number.
pub type Keys { highs: List<u32>, lows: List<u32> }

pub inline fn Keys.of(count: Size, key: fn(Int) -> u64) -> Keys {
  var lows = List<u32>()
  highs = List.filled_by(count, at => {
    whole = key(at)
    if u32.wrap(whole) != 0 {
      if lows.is_empty() { lows = List.filled(count, u32(0)) }
      lows[at] = u32.wrap(whole)
    }

    u32(whole >> 32)
  })

  Keys { highs, lows }
}

pub fn Keys.pick(self, positions: [u32]) -> Keys {
  Keys {
    highs: positions.map(at => @highs[at]),
    lows: if @lows.is_empty() { [] } else { positions.map(at => @lows[at]) },
  }
}

// Returns an entry for each key, in order. Their ranks compare as their keys do. `index` gives each
// position a different index, below the number of keys.
pub inline fn Keys.sort(self, index: fn(Int) -> u32) -> List<Entry> {
  var entries = List.filled_by(@highs.size, at => entry(@highs[at], index(at)))
  put_in_order(edit entries)
  if @lows.is_empty() { return entries }

  var lows_by_index = List.filled(@lows.size, u32(0))
  for at, low in @lows { lows_by_index[index(at)] = low }
  break_ties(edit entries, lows_by_index)
  entries
}

fn put_in_order(edit entries: [Entry]) {
  if not entries.is_sorted() { numbers.sort_u64s(edit entries) }
}

// How many entries ahead a loop asks for the memory that it will need.
pub const lookahead = 32

// Replaces the high halves with ranks. A run of equal ones is sorted again if its `lows` differ.
fn break_ties(edit entries: [Entry], lows: [u32]) {
  var at: Size = 0, run_start: Size = 0, rank: u32 = 0
  var high = rank_of(entries[0]), low = lows[index_of(entries[0])]
  while at < entries.size {
    if entries.get(at + lookahead) is some(soon) { lows.prefetch(index_of(soon)) }

    index = index_of(entries[at])
    is_new_run = rank_of(entries[at]) != high
    if (not is_new_run) & (lows[index] != low) {
      while at < entries.size and rank_of(entries[at]) == high { at += 1 }
      rank = rank_by_lows(edit entries[run_start..at], lows, rank)
      continue
    }

    (high, low) = (rank_of(entries[at]), lows[index])
    run_start = if is_new_run { at } else { run_start }
    rank += u32(is_new_run)
    entries[at] = entry(rank, index)
    at += 1
  }
}

// Sorts a run, and ranks it from `first` on. Returns the last rank.
fn rank_by_lows(edit run: [Entry], lows: [u32], first: u32) -> u32 {
  for edit one in run { one = entry(lows[index_of(one)], index_of(one)) }
  put_in_order(edit run)

  var rank = first, previous = rank_of(run[0])
  for edit one in run {
    rank += u32(rank_of(one) != previous)
    previous = rank_of(one)
    one = entry(rank, index_of(one))
  }

  rank
}
