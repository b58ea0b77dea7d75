// The vector code, which checks each leaver (a row) against everyone who outlasted them (columns).
//
// Each pair is one bit, which says whether the leaver had the higher risk, so a 512-bit vector
// checks 512 pairs. Rows are taken in order of risk, since a row's bits are then those of the row
// before it, with a few more set. Columns are taken a tile at a time, to stay in the fastest cache.
import ./ranks { Entry }

const lanes = 8
const vectors_at_once = 4
const block_words = lanes * vectors_at_once
const block_columns = 64 * block_words

// A tile's width, in blocks. Tests use narrow tiles, to reach their edges with few columns.
pub const widest = 128
pub type Width = Int where 1 <= it <= widest

// A row is above the first `place` columns in order of risk. It's checked against the columns from
// `first_column` on, and `above` counts those of them that it's above.
pub data Row { place: u32, first_column: u32, above: u32 = 0 }

// `by_risk` has an entry for each column. The rows have to be in order of their places.
pub fn compare(edit rows: [Row], by_risk: [Entry], width: Width) {
  first_row = rows.first() else return
  (start, end) = (Int(first_row.place), Int(rows[rows.size - 1].place))

  var bits = List.filled(by_risk.size.ceil_div(block_columns) * block_words, u64(0))
  for entry in by_risk[..start] { set_bit(edit bits, ranks.index_of(entry)) }

  for first_word in 0..bits.size by width * block_words {
    var tile = copy bits[first_word..min(first_word + width * block_words, bits.size)]
    tile.push(0)
    compare_tile(edit rows, by_risk[..end], start, edit tile, u32(64 * first_word))
  }
}

inline fn set_bit(edit bits: [u64], column: u32) { bits[column / 64] |= u64(1) << Int(column % 64) }

// `tile` has the bits for `by_risk[..start]`, from the column `offset` on. It ends with a spare
// word, which takes the bits of other tiles' columns and so saves a branch.
simd fn compare_tile(
  edit rows: [Row],
  by_risk: [Entry],
  start: Size,
  edit tile: [u64],
  offset: u32,
) {
  words = tile.size - 1
  columns = u32(64 * words)
  var place = start
  for edit row in rows {
    for entry in by_risk[place..row.place] {
      // Earlier columns wrap around, to past the end.
      set_bit(edit tile, min(ranks.index_of(entry) -% offset, columns))
    }

    place = row.place
    first = max(Int(row.first_column) - offset, 0)
    if first < columns { row.above += count_from(first, tile[..words]) }
  }
}

// Counts the bits that are set from `first` on. No lane can count more bits than a tile has, so
// `+%` never wraps here. It only spares the test for overflow.
inline fn count_from(first: Size, bits: [u64]) -> u32 {
  (first_word, start) = (first / 64, first / block_columns * block_words)
  var total = u64((bits[first_word] >> (first % 64)).count_ones())

  var sums = [[u64(0); lanes]; vectors_at_once]
  edge = bits[start..start + block_words]
  for v in 0..vectors_at_once {
    for k in 0..lanes {
      ones = u64(edge[v * lanes + k].count_ones())
      sums[v][k] = if v * lanes + k > first_word % block_words { ones } else { 0 }
    }
  }

  rest = bits[start + block_words..]
  for block in 0..rest.size / block_words {
    for v in 0..vectors_at_once {
      for k in 0..lanes {
        sums[v][k] = sums[v][k] +% u64(rest[block * block_words + v * lanes + k].count_ones())
      }
    }
  }

  for k in 0..lanes {
    total = total +% sums[0][k] +% sums[1][k] +% sums[2][k] +% sums[3][k]
  }

  u32(total)
}
