// The vector code, which compares some leavers (the rows) with some subscribers (the columns).
//
// It's given ranks in place of risks. A tile is small enough that its ranks and all of its counts
// fit in 16 bits, so one AVX2 instruction compares 16 pairs.

pub const max_side = 1 << 14

const lanes = 16

// So many rows share each load and store of the columns.
const rows_at_once = 4

// A row is compared with the columns from `first_column` on.
pub data Row { rank: i16, first_column: Size }

// How many of its columns a row is above, and how many it's below.
pub data RowCounts { above: i16 = 0, below: i16 = 0 }

// A column's net is how many of its rows are above it, less how many are below it.
pub data Counts { rows: List<RowCounts>, column_nets: List<i16> }

// It's fastest when neighboring rows start at about the same column.
pub fn compare(rows: [Row], columns: [i16]) -> Counts {
  require rows.size <= max_side, columns.size <= max_side
  require rows.all(row => row.first_column <= columns.size)

  var row_counts = List.filled(rows.size, RowCounts {})
  var nets = List.filled(columns.size, i16(0))
  for first in 0..rows.size by rows_at_once {
    end = min(first + rows_at_once, rows.size)
    compare_group(rows[first..end], columns, edit row_counts[first..end], edit nets)
  }

  Counts { rows: row_counts, column_nets: nets }
}

// Whole vectors cover the last columns, which the rows have in common. The ragged edge before
// those is done a row at a time.
fn compare_group(rows: [Row], columns: [i16], edit counts: [RowCounts], edit nets: [i16]) {
  require counts.size == rows.size, nets.size == columns.size

  var edge = columns.size
  if rows.size == rows_at_once {
    var common = columns.size
    for row in rows { common = min(common, columns.size - row.first_column) }
    edge -= common - common % lanes
    compare_vectors(rows, columns[edge..], edit counts, edit nets[edge..])
  }

  for r, row in rows {
    first = row.first_column
    compare_row(row.rank, columns[first..edge], edit counts[r], edit nets[first..edge])
  }
}

// No count can pass max_side, so `+%` never wraps here. It only spares the test for overflow.
simd fn compare_vectors(rows: [Row], columns: [i16], edit counts: [RowCounts], edit nets: [i16]) {
  require rows.size == rows_at_once, counts.size == rows_at_once
  require nets.size == columns.size, columns.size % lanes == 0

  var ranks = [[i16(0); lanes]; rows_at_once]
  var above = [[i16(0); lanes]; rows_at_once], below = [[i16(0); lanes]; rows_at_once]
  for r in 0..rows_at_once { ranks[r] = [rows[r].rank; lanes] }

  var at: Size = 0
  while at + lanes <= columns.size {
    var column = [i16(0); lanes], net = [i16(0); lanes]
    for k in 0..lanes { (column[k], net[k]) = (columns[at + k], nets[at + k]) }

    for r in 0..rows_at_once {
      for k in 0..lanes {
        is_above = mask(ranks[r][k] > column[k])
        is_below = mask(ranks[r][k] < column[k])
        above[r][k] = above[r][k] -% is_above
        below[r][k] = below[r][k] -% is_below
        net[k] = net[k] -% is_above +% is_below
      }
    }

    for k in 0..lanes { nets[at + k] = net[k] }
    at += lanes
  }

  for r in 0..rows_at_once {
    counts[r] = RowCounts { above: sum_lanes(above[r]), below: sum_lanes(below[r]) }
  }
}

// A vector comparison gives -1 for true, so subtracting its result counts it.
inline fn mask(is_set: Bool) -> i16 {
  if is_set { -1 } else { 0 }
}

inline fn sum_lanes(counts: [i16; lanes]) -> i16 {
  var sum: i16 = 0
  for k in 0..lanes { sum = sum +% counts[k] }
  sum
}

fn compare_row(rank: i16, columns: [i16], edit counts: RowCounts, edit nets: [i16]) {
  require nets.size == columns.size

  for at, column in columns {
    (is_above, is_below) = (i16(rank > column), i16(rank < column))
    counts.above += is_above
    counts.below += is_below
    nets[at] += is_above - is_below
  }
}
