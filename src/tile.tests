import random

fn plain_compare(rows: [Row], columns: [i16]) -> Counts {
  row_counts = rows.map(row => RowCounts {
    above: i16(columns[row.first_column..].count(column => row.rank > column)),
    below: i16(columns[row.first_column..].count(column => row.rank < column)),
  })

  column_nets = List.filled_by(columns.size, at => {
    above = rows.count(row => row.first_column <= at and row.rank > columns[at])
    below = rows.count(row => row.first_column <= at and row.rank < columns[at])
    i16(above - below)
  })

  Counts { rows: row_counts, column_nets }
}

test "a tile of any shape gives the plain counts" (seed: u32, height: u8, width: u8) {
  ranks: List<i16> = [0, 1, 2, 255, 256, 32_766, 32_767]
  var rng = random.new(seed)
  columns = List.filled_by(width, _ => ranks[rng.below(ranks.size)])
  rows = List.filled_by(height % 16, _ => Row {
    rank: ranks[rng.below(ranks.size)],
    first_column: rng.below(rng.below(columns.size + 1) + 1),
  })

  expect compare(rows, columns) == plain_compare(rows, columns)
}

test "the largest counts don't overflow" {
  (height, width) = each((max_side, lanes), (rows_at_once, max_side))
  rows = List.filled(height, Row { rank: each(0, 1, 32_767), first_column: 0 })
  columns = List.filled(width, i16(1))
  expect compare(rows, columns) == plain_compare(rows, columns)
}
