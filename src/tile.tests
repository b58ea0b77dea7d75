import random

fn plain_compare(rows: [Row], by_risk: [Entry]) -> List<Row> {
  rows.map(row => Row {
    ..row,
    above: u32(by_risk[..row.place].count(entry => ranks.index_of(entry) >= row.first_column)),
  })
}

fn compared(take rows: List<Row>, by_risk: [Entry], shape: Shape) -> List<Row> {
  compare(edit rows, by_risk, shape)
  rows
}

test "tiles of any shape give the plain counts" (seed: u32, height: u8) {
  var rng = random.new(seed)
  size = max(rng.below(5) * block_columns + rng.below(3) * 64 + rng.below(3) - 1, 0)
  var by_risk = List.filled_by(size, column => ranks.entry(0, u32(column)))
  rng.shuffle(edit by_risk)

  rows = List
    .filled_by(height % 16, _ => {
      near_edge = rng.below(5) * block_columns + rng.below(3) - 1
      first = if rng.chance(0.5) { near_edge.clamp(0, size) } else { rng.below(size + 1) }
      Row { place: u32(rng.below(size + 1)), first_column: u32(first) }
    })
    .sorted_by(row => row.place)

  shape = Shape { blocks: u32(1 + rng.below(3)), least_band: u32(1 + rng.below(16)) }
  expect compared(rows, by_risk, shape) == plain_compare(rows, by_risk)
}

test "the largest counts don't overflow" {
  size = Int(Shape {}.blocks) * block_columns + 1
  by_risk = List.filled_by(size, column => ranks.entry(0, u32(column)))
  rows: List<Row> = [0, 1, size].map(place => Row { place: u32(place), first_column: 0 })
  expect compared(rows, by_risk, Shape {}) == plain_compare(rows, by_risk)
}
