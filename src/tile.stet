// The vector code, which checks each leaver (a row) against everyone who outlasted them (columns).
// The spec calls for checking every pair, so this mustn't become a shortcut that skips them.
//
// Each pair is one bit, which says whether the leaver had the higher risk, so a 512-bit vector
// checks 512 pairs. Rows are taken in order of risk, since a row's bits are then those of the row
// before it, with a few more set. Columns are taken a tile at a time, to stay in the fastest cache.
import ./ranks { Entry }

const lanes = 8
const vectors_at_once = 4
const block_words = lanes * vectors_at_once
const block_columns = 64 * block_words

// How many blocks wide a tile is, and the fewest rows in a band. Tests use small ones, to reach
// their edges with few subscribers.
pub data Shape { blocks: Positive = 128, least_band: Positive = 8192 }
pub type Positive = u32 where it > 0

// A row is above the first `place` columns in order of risk. It's checked against the columns from
// `first_column` on, and `above` counts those of them that it's above.
pub data Row { place: u32, first_column: u32, above: u32 = 0 }

// A core checks a band of rows at a time. Each band keeps its own bits, so they're few.
const most_bands = 32

// `by_risk` has an entry for each column. The rows have to be in order of their places.
pub fn compare(edit rows: [Row], by_risk: [Entry], shape: Shape) {
  band_size = max(rows.size.ceil_div(most_bands), shape.least_band)

  var bits = List.filled(by_risk.size.ceil_div(block_columns) * block_words, u64(0))
  var first_bits = List<List<u64>>(), place: Size = 0
  for first in 0..rows.size by band_size {
    for entry in by_risk[place..rows[first].place] { set_bit(edit bits, ranks.index_of(entry)) }
    place = rows[first].place
    first_bits.push(bits)
  }

  rows.parallel_chunks(band_size, (first, edit band) => {
    compare_band(edit band, by_risk, first_bits[first / band_size], Int(shape.blocks) * block_words)
  })
}

// `bits` are those of the first row.
fn compare_band(edit rows: [Row], by_risk: [Entry], bits: [u64], tile_words: Size) {
  for first_word in 0..bits.size by tile_words {
    var tile = List<u64>()
    tile.reserve(tile_words + 1)
    tile.extend(bits[first_word..min(first_word + tile_words, bits.size)])
    tile.push(0)
    compare_tile(edit rows, by_risk, edit tile, u32(64 * first_word))
  }
}

inline fn set_bit(edit bits: [u64], column: u32) { bits[column / 64] |= u64(1) << Int(column % 64) }

// `tile` has the first row's bits, from the column `offset` on. It ends with a spare
// word, which takes the bits of other tiles' columns and so saves a branch.
simd fn compare_tile(edit rows: [Row], by_risk: [Entry], edit tile: [u64], offset: u32) {
  words = tile.size - 1
  columns = u32(64 * words)
  var place = rows[0].place
  for edit row in rows {
    for entry in by_risk[place..row.place] {
      // Earlier columns wrap around, to past the end.
      set_bit(edit tile, min(ranks.index_of(entry) -% offset, columns))
    }

    place = row.place
    first = max(Int(row.first_column) - offset, 0)
    if first < columns { row.above += count_from(first, tile[..words]) }
  }
}

// Counts the bits that are set from `first` on. No lane can count more bits than a tile has, so
// `+%` never wraps here. It only spares the test for overflow.
inline fn count_from(first: Size, bits: [u64]) -> u32 {
  (first_word, start) = (first / 64, first / block_columns * block_words)
  var total = u64((bits[first_word] >> (first % 64)).count_ones())

  var sums = [[u64(0); lanes]; vectors_at_once]
  edge = bits[start..start + block_words]
  for v in 0..vectors_at_once {
    for k in 0..lanes {
      ones = u64(edge[v * lanes + k].count_ones())
      sums[v][k] = if v * lanes + k > first_word % block_words { ones } else { 0 }
    }
  }

  rest = bits[start + block_words..]
  for block in 0..rest.size / block_words {
    for v in 0..vectors_at_once {
      for k in 0..lanes {
        sums[v][k] = sums[v][k] +% u64(rest[block * block_words + v * lanes + k].count_ones())
      }
    }
  }

  for k in 0..lanes {
    total = total +% sums[0][k] +% sums[1][k] +% sums[2][k] +% sums[3][k]
  }

  u32(total)
}
