// The vector code, which checks each leaver (a row) against everyone who outlasted them (columns).
// The spec calls for checking every pair, so this mustn't become a shortcut that skips them.
//
// Each pair is one bit, which says whether the leaver had the higher risk, so a 512-bit vector
// checks 512 pairs. Rows are taken in order of risk, since a row's bits are then those of the row
// before it, with a few more set. Columns are taken a tile at a time, to stay in the fastest cache.
part proofs/tile

import ./ranks { Entry }
import ./shuffles { is_shuffle }

const lanes = 8
const vectors_at_once = 4
const block_words = lanes * vectors_at_once
const block_columns = 64 * block_words

// How many blocks wide a tile is, and the fewest rows in a band. Tests use small ones, to reach
// their edges with few subscribers.
pub data Shape { blocks: Positive = 128, least_band: Positive = 8192 }
pub type Positive = u32 where it > 0

// A row is above the first `place` columns in order of risk. It's checked against the columns from
// `first_column` on, and `above` counts those of them that it's above.
pub data Row { place: u32, first_column: u32, above: u32 = 0 }

// How many of the row's columns before `end` it's above, counted one at a time.
pub spec fn Row.count_above(self, by_risk: [Entry], end: Int) -> Int {
  count_between(by_risk[..min(Int(@place), by_risk.size)], @first_column, end)
}

pub spec fn count_between(entries: [Entry], from: Int, to: Int) -> Int {
  entries.count(entry => from <= ranks.index_of(entry) < to)
}

// Whether this is the row `before`, once it's been checked against the columns before `end`.
pub spec fn Row.is_checked(self, before: Row, by_risk: [Entry], end: Int) -> Bool {
  @place == before.place
    and @first_column == before.first_column
    and @above == before.above + before.count_above(by_risk, end)
}

// A core checks a band of rows at a time. Each band keeps its own bits, so they're few.
const most_bands = 32

// `by_risk` has an entry for each column. The rows have to be in order of their places.
pub fn compare(edit rows: [Row], by_risk: [Entry], shape: Shape) {
  proved require is_shuffle(ranks.indexes_of(by_risk))
  claim every at, row in rows { row.is_checked((old rows)[at], by_risk, by_risk.size) }

  band_size = max(rows.size.ceil_div(most_bands), shape.least_band)
  first_bits = find_first_bits(rows, by_risk, band_size)
  spec before = rows
  rows.parallel_chunks(band_size, (first, edit band) => {
    invariant every at in 0..min(first, rows.size) {
      rows[at].is_checked(before[at], by_risk, by_risk.size)
    }

    invariant every at in first..rows.size { rows[at] == before[at] }

    compare_band(edit band, by_risk, first_bits[first / band_size], Int(shape.blocks) * block_words)
  })
}

// Returns the bits of each band's first row.
fn find_first_bits(rows: [Row], by_risk: [Entry], band_size: Int) -> List<List<u64>> {
  proved require is_shuffle(ranks.indexes_of(by_risk)), band_size > 0
  claim every band, bits in result {
    rows.get(band * band_size) is some(row) and are_row_bits(bits, by_risk, row.place)
  }

  var bits = List.filled(by_risk.size.ceil_div(block_columns) * block_words, u64(0))
  var first_bits = List<List<u64>>(), place: Size = 0
  proof pigeonhole_in_range(ranks.indexes_of(by_risk), index => Int(index), 0, 1 << 32)
  for next in 0..rows.size.ceil_div(band_size) {
    invariant first_bits.size == next and are_row_bits(bits, by_risk, place)

    // Each band so far has its own first row's bits.
    invariant every band, kept in first_bits {
      rows.get(band * band_size) is some(row) and are_row_bits(kept, by_risk, row.place)
    }

    end = rows[next * band_size].place
    for at, entry in by_risk[place..end] {
      proof is_new(by_risk, place + at)
      set_bit(edit bits, ranks.index_of(entry))
    }

    place = end
    first_bits.push(bits)
  }

  first_bits
}

// `bits` are those of the first row.
fn compare_band(edit rows: [Row], by_risk: [Entry], bits: [u64], tile_words: Size) {
  proved require is_shuffle(ranks.indexes_of(by_risk)), tile_words % block_words == 0
  proved require rows.size > 0 and are_row_bits(bits, by_risk, rows[0].place)
  claim every at, row in rows { row.is_checked((old rows)[at], by_risk, by_risk.size) }

  var first_word: Size = 0
  while first_word < bits.size {
    invariant first_word <= bits.size and first_word % block_words == 0
    invariant every at, row in rows { row.is_checked((old rows)[at], by_risk, 64 * first_word) }

    end = min(first_word + tile_words, bits.size)
    var tile = List<u64>()
    tile.reserve(tile_words + 1)
    tile.extend(bits[first_word..end])
    tile.push(0)
    prove every column in 0..64 * (end - first_word) {
      is_set(tile, column) == is_set(bits, 64 * first_word + column)
    }

    compare_tile(edit rows, by_risk, edit tile, u32(64 * first_word))
    first_word = end
  }
}

inline fn set_bit(edit bits: [u64], column: u32) {
  claim every other in 0..64 * bits.size {
    is_set(bits, other) == (other == column or is_set(old bits, other))
  }

  bits[column / 64] |= u64(1) << Int(column % 64)
}

// `tile` has the first row's bits, from the column `offset` on. It ends with a spare
// word, which takes the bits of other tiles' columns and so saves a branch.
simd fn compare_tile(edit rows: [Row], by_risk: [Entry], edit tile: [u64], offset: u32) {
  spec end = offset + 64 * (old tile.size - 1)
  proved require is_shuffle(ranks.indexes_of(by_risk)), tile.size % block_words == 1, end <= 1 << 32
  proved require rows.size > 0 and are_bits(tile, by_risk, rows[0].place, offset, end)
  claim every at, row in rows { row.has_gained((old rows)[at], by_risk, offset, end) }

  words = tile.size - 1
  columns = u32(64 * words)
  var place = rows[0].place
  for done, edit row in rows {
    invariant are_bits(tile, by_risk, place, offset, end)
    invariant every at in done..rows.size { rows[at] == (old rows)[at] }

    for at, entry in by_risk[place..row.place] {
      invariant are_bits(tile, by_risk, place + at, offset, end)

      proof is_new(by_risk, place + at)

      // Earlier columns wrap around, to past the end.
      set_bit(edit tile, min(ranks.index_of(entry) -% offset, columns))
    }

    place = row.place
    first = max(Int(row.first_column) - offset, 0)
    proof counts_split(by_risk[..place], row.first_column, offset, end)
    if first < columns {
      proof bits_count_entries(tile[..words], by_risk, place, offset, first)
      row.above += count_from(first, tile[..words])
    }
  }
}

// Counts the bits that are set from `first` on. No lane can count more bits than a tile has, so
// `+%` never wraps here. It only spares the test for overflow.
inline fn count_from(first: Size, bits: [u64]) -> u32 {
  proved require bits.size % block_words == 0
  claim result == ones_from(first, bits)

  (first_word, start) = (first / 64, first / block_columns * block_words)
  total = u64((bits[first_word] >> (first % 64)).count_ones())
  var sums = count_after(first_word % block_words, bits[start..start + block_words])

  rest = bits[start + block_words..]
  spec in_edge = ones_in(bits[first_word + 1..start + block_words])
  for block in 0..rest.size / block_words {
    invariant total_of(sums) == in_edge + ones_in(rest[..block * block_words])

    add_block(edit sums, rest[block * block_words..(block + 1) * block_words])
  }

  u32(total +% add_lanes(sums))
}

type Sums = [[u64; lanes]; vectors_at_once]

inline fn count_after(word: Size, block: [u64]) -> Sums {
  require block.size == block_words, word < block_words
  claim total_of(result) == ones_in(block[word + 1..])

  var sums = [[u64(0); lanes]; vectors_at_once]
  for v in 0..vectors_at_once {
    invariant total_of(sums) == ones_in(block[word + 1..max(v * lanes, word + 1)])
    invariant every later in v..vectors_at_once {
      every lane in 0..lanes { sums[later][lane] == 0 }
    }

    for k in 0..lanes {
      invariant total_of(sums) == ones_in(block[word + 1..max(v * lanes + k, word + 1)])
      invariant every later in v..vectors_at_once {
        every lane in 0..lanes { later == v and lane < k or sums[later][lane] == 0 }
      }

      ones = u64(block[v * lanes + k].count_ones())
      sums[v][k] = if v * lanes + k > word { ones } else { 0 }
    }
  }

  sums
}

inline fn add_block(edit sums: Sums, block: [u64]) {
  require block.size == block_words
  proved require total_of(sums) < 1 << 63
  claim total_of(sums) == total_of(old sums) + ones_in(block)

  for v in 0..vectors_at_once {
    invariant total_of(sums) == total_of(old sums) + ones_in(block[..v * lanes])

    for k in 0..lanes {
      invariant total_of(sums) == total_of(old sums) + ones_in(block[..v * lanes + k])

      prove sums[v][k] <= total_of(sums)
      sums[v][k] = sums[v][k] +% u64(block[v * lanes + k].count_ones())
    }
  }
}

inline fn add_lanes(sums: Sums) -> u64 {
  proved require total_of(sums) < 1 << 63
  claim result == total_of(sums)

  var total: u64 = 0
  for k in 0..lanes {
    invariant total
      == sums[0][..k].sum() + sums[1][..k].sum() + sums[2][..k].sum() + sums[3][..k].sum()

    total = total +% sums[0][k] +% sums[1][k] +% sums[2][k] +% sums[3][k]
  }

  total
}
