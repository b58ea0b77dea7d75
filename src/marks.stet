// A set of positions that says how many of them are before a given one. At two bits a position, it
// stays in the cache where a list of those counts wouldn't.

const word_size = 32

data Word { before: u32, bits: u32 }

pub type Marks { words: List<Word> }

// `is_marked` is asked about each position below `size`, in order.
pub inline fn Marks.of(size: Size, is_marked: fn(Int) -> Bool) -> Marks {
  var before: u32 = 0
  words = List.filled_by(size / word_size + 1, word => {
    var bits: u32 = 0
    for bit in 0..min(size - word * word_size, word_size) {
      bits |= u32(is_marked(word * word_size + bit)) << bit
    }

    before += u32(bits.count_ones())
    Word { before: before - u32(bits.count_ones()), bits }
  })

  Marks { words }
}

pub inline fn Marks.has(self, at: u32) -> Bool {
  (@words[at / word_size].bits >> Int(at % word_size)) & 1 == 1
}

// `at` may be the size.
pub inline fn Marks.before(self, at: u32) -> u32 {
  word = @words[at / word_size]
  word.before + u32((word.bits & ((u32(1) << Int(at % word_size)) - 1)).count_ones())
}

test "it agrees with a list" (seed: u64, size: u8) {
  flags = List.filled_by(size, at => (seed >> (at % 61)) & 1 == 1)
  marks = Marks.of(size, at => flags[at])
  for at, flag in flags { expect marks.has(u32(at)) == flag }
  for at in 0..=flags.size {
    expect marks.before(u32(at)) == flags[..at].count(flag => flag)
  }
}
