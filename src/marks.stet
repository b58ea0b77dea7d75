// A set of positions that says how many of them are before a given one. At two bits a position, it
// stays in the cache where a list of those counts wouldn't.

const word_size = 32

data Word { before: u32, bits: u32 }

pub type Marks { words: List<Word> }
  claim every at, word in @words {
    word.before
      == if at == 0 { 0 } else { @words[at - 1].before + @words[at - 1].bits.count_ones() }
  }

pub spec fn Marks.contains(self, at: Int) -> Bool {
  opaque
  at >= 0 and @words.get(at / word_size) is some(word) and has_bit32(word.bits, at % word_size)
}

pub spec fn Marks.has_room_for(self, size: Int) -> Bool { size < @words.size * word_size }

pub spec fn Marks.count_before(self, end: Int) -> Int {
  claim 0 <= result <= max(end, 0)

  if end <= 0 { 0 } else { @count_before(end - 1) + Int(@contains(end - 1)) }
}

pub inline fn Marks.of(size: Size, is_marked: fn(Int) -> Bool) -> Marks {
  claim every at in 0..size { result.contains(at) == is_marked(at) }
  claim result.has_room_for(size)

  var before: u32 = 0, words = List.filled(size / word_size + 1, Word { before: 0, bits: 0 })
  for word in 0..words.size {
    invariant words.size == size / word_size + 1
    invariant before
      == if word == 0 { 0 } else { words[word - 1].before + words[word - 1].bits.count_ones() }
    invariant every at in 0..word {
      words[at].before
        == if at == 0 { 0 } else { words[at - 1].before + words[at - 1].bits.count_ones() }
    }

    invariant every at in 0..min(word * word_size, size) {
      has_bit32(words[at / word_size].bits, at % word_size) == is_marked(at)
    }

    first = word * word_size
    var bits: u32 = 0
    for bit in 0..min(size - first, word_size) {
      invariant every k in bit..word_size { not has_bit32(bits, k) }
      invariant every at in first..first + bit { has_bit32(bits, at - first) == is_marked(at) }

      bits |= u32(is_marked(first + bit)) << bit
    }

    words[word] = Word { before, bits }
    before += u32(bits.count_ones())
  }

  Marks { words }
}

pub inline fn Marks.has(self, at: u32) -> Bool {
  claim result == @contains(at)

  (@words[at / word_size].bits >> Int(at % word_size)) & 1 == 1
}

// `at` may be the size.
pub inline fn Marks.before(self, at: u32) -> u32 {
  claim result == @count_before(at)

  word = @words[at / word_size]
  proof words_give_the_count(self, at)
  word.before + u32(ones_below(word.bits, Int(at % word_size)))
}

inline fn ones_below(bits: u32, bit: Int) -> Int {
  require 0 <= bit < word_size

  (bits & ((u32(1) << bit) - 1)).count_ones()
}

proof fn one_more_bit(bits: u32, bit: Int) {
  require 0 <= bit < word_size
  claim ones_below(bits, bit) + Int(has_bit32(bits, bit))
    == if bit + 1 < word_size { ones_below(bits, bit + 1) } else { bits.count_ones() }
}

proof fn words_give_the_count(marks: Marks, at: Int) {
  require 0 <= at, at / word_size < marks.words.size
  decreases at

  spec word = marks.words[at / word_size]
  claim marks.count_before(at) == word.before + ones_below(word.bits, at % word_size)

  if at > 0 {
    words_give_the_count(marks, at - 1)
    one_more_bit(marks.words[(at - 1) / word_size].bits, (at - 1) % word_size)
  }
}

test "it agrees with a list" (seed: u64, size: u8) {
  flags = List.filled_by(size, at => (seed >> (at % 61)) & 1 == 1)
  marks = Marks.of(size, at => flags[at])
  for at, flag in flags { expect marks.has(u32(at)) == flag }
  for at in 0..=flags.size {
    expect marks.before(u32(at)) == flags[..at].count(flag => flag)
  }
}
