// Why counting a row's bits gives the same as counting its pairs one at a time.
part of tile

spec fn is_set(bits: [u64], column: Int) -> Bool {
  opaque
  column >= 0 and bits.get(column / 64) is some(word) and has_bit(word, column % 64)
}

// The bits are for the columns `from..to`, and say which are among the first `place` by risk.
spec fn are_bits(bits: [u64], by_risk: [Entry], place: Int, from: Int, to: Int) -> Bool {
  0 <= place <= by_risk.size and every column in 0..to - from {
    Int(is_set(bits, column)) == times_among(by_risk, place, from + column)
  }
}

spec fn times_among(by_risk: [Entry], place: Int, column: Int) -> Int {
  opaque

  require 0 <= place <= by_risk.size

  count_between(by_risk[..place], column, column + 1)
}

// The bits are for all the columns, in whole blocks.
spec fn are_row_bits(bits: [u64], by_risk: [Entry], place: Int) -> Bool {
  bits.size % block_words == 0
    and by_risk.size <= 64 * bits.size <= 1 << 32
    and are_bits(bits, by_risk, place, 0, 64 * bits.size)
}

// Whether this is the row `before`, once it's been checked against the columns `from..to`.
spec fn Row.has_gained(self, before: Row, by_risk: [Entry], from: Int, to: Int) -> Bool {
  @place == before.place
    and @first_column == before.first_column
    and @above == before.above + before.count_above(by_risk, to) - before.count_above(by_risk, from)
}

spec fn ones_in(bits: [u64]) -> Int {
  claim 0 <= result <= 64 * bits.size

  bits.sum(word => word.count_ones())
}

spec fn ones_from(first: Int, bits: [u64]) -> Int {
  if first < 0 or first >= 64 * bits.size { return 0 }
  (bits[first / 64] >> (first % 64)).count_ones() + ones_in(bits[first / 64 + 1..])
}

spec fn total_of(sums: Sums) -> Int {
  sums[0].sum() + sums[1].sum() + sums[2].sum() + sums[3].sum()
}

// No column comes twice, so one bit is enough for it.
proof fn is_new(by_risk: [Entry], place: Int) {
  require is_shuffle(ranks.indexes_of(by_risk)), 0 <= place < by_risk.size
  claim times_among(by_risk, place, ranks.index_of(by_risk[place])) == 0
  claim every column in 0..1 << 32 {
    times_among(by_risk, place + 1, column)
      == times_among(by_risk, place, column) + Int(column == ranks.index_of(by_risk[place]))
  }
}

proof fn counts_split(entries: [Entry], from: Int, middle: Int, to: Int) {
  require middle <= to
  claim count_between(entries, from, to)
    == count_between(entries, from, middle) + count_between(entries, max(from, middle), to)
  claim if from >= to { count_between(entries, from, to) == 0 }
}

proof fn lowest_bit_comes_off(word: u64, bit: Int) {
  require 0 <= bit < 64
  claim (word >> bit).count_ones()
    == Int(has_bit(word, bit)) + if bit == 63 { 0 } else { (word >> (bit + 1)).count_ones() }
}

proof fn bits_count_entries(bits: [u64], by_risk: [Entry], place: Int, offset: Int, first: Int) {
  require are_bits(bits, by_risk, place, offset, offset + 64 * bits.size),
    0 <= first <= 64 * bits.size
  decreases 64 * bits.size - first
  claim ones_from(first, bits)
    == count_between(by_risk[..place], offset + first, offset + 64 * bits.size)

  if first < 64 * bits.size {
    bits_count_entries(bits, by_risk, place, offset, first + 1)
    lowest_bit_comes_off(bits[first / 64], first % 64)
    prove ones_from(first, bits) == Int(is_set(bits, first)) + ones_from(first + 1, bits)
    counts_split(by_risk[..place], offset + first, offset + first + 1, offset + 64 * bits.size)
  }
}
