// Keeps many names in little memory, and finds them by number. A name is the bytes of a UTF-8 text.
import masks

// A name of up to eight bytes is its own key, padded with a byte that UTF-8 never has. A longer
// name's key has another such byte at the top, and below it, where the name is in `long`.
const padding: u8 = 0xff
const long_mark = u64(0xfe) << 56
const below_mark = (u64(1) << 56) - 1

// Each name in `long` is followed by the padding byte.
pub type Names { keys: List<u64> = [], long: List<u8> = [] }

pub fn Names.new() -> Names { Names {} }

pub fn Names.count(self) -> Size { @keys.size }

// The name is `text[from..to]`. Short names are read as a word, along with what follows them.
pub inline fn Names.push(edit self, text: [u8], from: Size, to: Size) {
  if to - from <= 8 {
    @keys.push(short_key(text, from, to))
  } else {
    @keys.push(long_mark + u64(@long.size))
    @long.extend(text[from..to])
    @long.push(padding)
  }
}

pub fn Names.extend(edit self, more: Names) {
  (first, moved_by) = (@keys.size, u64(@long.size))
  @keys.extend(more.keys)
  @long.extend(more.long)
  if more.long.is_empty() { return }

  for edit key in @keys[first..] {
    if is_long(key) { key += moved_by }
  }
}

pub fn Names.name(self, number: Size) -> Text {
  key = @keys[number]
  bytes: List<u8> = if is_long(key) { @long_name(key) } else { key.le_bytes().cut(padding).0 }
  bytes.into_text() else panic("a name is UTF-8")
}

fn Names.long_name(self, key: u64) -> [u8] { @long[Int(key & below_mark)..].cut(padding).0 }

inline fn is_long(key: u64) -> Bool { key & ~below_mark == long_mark }

inline fn short_key(text: [u8], from: Size, to: Size) -> u64 {
  word = if from + 8 <= text.size { text.load_le64(from) } else { text[from..].load_le64_padded() }

  // A shift has to be under 64 bits, so it's done in halves.
  half = 4 * (to - from)
  word | ((u64.max_value() <<% half) <<% half)
}

// A short name's digest is its key. A long name's is a hash, with the mark of a long name.
inline fn digest_of(text: [u8], from: Size, to: Size) -> u64 {
  if to - from <= 8 { return short_key(text, from, to) }

  var hash = u64(to - from), at = from
  while at + 8 < to {
    hash = mix(hash ^ text.load_le64(at))
    at += 8
  }

  long_mark | (mix(hash ^ text.load_le64(to - 8)) >> 8)
}

inline fn mix(word: u64) -> u64 {
  factor: u64 = 0x9e37_79b9_7f4a_7c15
  (word *% factor) ^ word.mul_high(factor)
}

fn Names.digest(self, number: Size) -> u64 {
  key = @keys[number]
  if not is_long(key) { return key }

  name = @long_name(key)
  digest_of(name, 0, name.size)
}

inline fn Names.holds(self, number: Size, digest: u64, text: [u8], from: Size, to: Size) -> Bool {
  key = @keys[number]
  if to - from <= 8 { return key == digest }
  if not is_long(key) { return false }

  (start, size) = (Int(key & below_mark), to - from)
  if @long.get(start + size) != padding { return false }

  var differences = @long.load_le64(start + size - 8) ^ text.load_le64(to - 8), at = 0
  while at + 8 < size {
    differences |= @long.load_le64(start + at) ^ text.load_le64(from + at)
    at += 8
  }

  differences == 0
}

// A bucket is one cache line, and one vector comparison searches it.
const bucket_size = 16
const names_per_bucket = 10

// How many names ahead a loop asks for the memory that it will need.
const lookahead = 16

// A hash table of different names. A slot is 0 if it's empty. Otherwise its `number_bits` are one
// more than a name's number, and the rest are from the name's hash. A full bucket spills into the
// next.
pub type Index { pub readonly names: Names, buckets: List<[u32; bucket_size]>, number_bits: u32 }

pub fn Index.new() -> Index { Index.with_room(Names(), 0) }

// Returns none if a name is repeated.
pub fn Index.of(take all: Names) -> Index? {
  room = all.count()
  var index = Index.with_room(all, room)
  if index.fill() { index } else { none }
}

fn Index.with_room(take all: Names, room: Size) -> Index {
  bucket_count = room / names_per_bucket + 1
  Index {
    names: all,
    buckets: List.filled(bucket_count, [u32(0); bucket_size]),
    number_bits: u32((1 << (bucket_count * names_per_bucket).bit_width()) - 1),
  }
}

// Gives each name a slot, and returns false if one is repeated.
simd fn Index.fill(edit self) -> Bool {
  var hashes = [u64(0); lookahead]
  for next in 0..@names.count() + lookahead {
    number = next - lookahead
    if number >= 0 {
      hash = hashes[next % lookahead]
      if @search(hash, other => @names.name(other) == @names.name(number)) is not none {
        return false
      }

      @place(number, hash)
    }

    if next < @names.count() {
      hashes[next % lookahead] = mix(@names.digest(next))
      @buckets.prefetch(@home(hashes[next % lookahead]))
    }
  }

  true
}

inline fn Index.home(self, hash: u64) -> Int { Int(hash.mul_high(u64(@buckets.size))) }

inline fn Index.after(self, bucket: Int) -> Int {
  if bucket + 1 < @buckets.size { bucket + 1 } else { 0 }
}

// Returns a bit for each of a bucket's slots that may hold a name with this hash.
inline fn Index.likely_slots(self, bucket: Int, hash: u64) -> u16 {
  slots = @buckets[bucket]
  masks.bitmask_x16(k => ((slots[k] ^ u32.wrap(hash)) & ~@number_bits == 0) & (slots[k] != 0))
}

inline fn Index.search(self, hash: u64, is_wanted: fn(Size) -> Bool) -> Size? {
  var bucket = @home(hash)
  loop {
    var likely = @likely_slots(bucket, hash)
    while likely != 0 {
      number = Int(@buckets[bucket][likely.trailing_zeros()] & @number_bits) - 1
      if is_wanted(number) { return number }
      likely &= likely - 1
    }

    if @buckets[bucket][bucket_size - 1] == 0 { return none }
    bucket = @after(bucket)
  }
}

inline fn Index.place(edit self, number: Size, hash: u64) {
  var bucket = @home(hash)
  while @buckets[bucket][bucket_size - 1] != 0 { bucket = @after(bucket) }

  edit slots = @buckets[bucket]
  first_empty = masks.bitmask_x16(k => slots[k] == 0).trailing_zeros()
  slots[first_empty] = (u32.wrap(hash) & ~@number_bits) | u32(number + 1)
}

// Returns the number of the name `text[from..to]`, which is added if it's new.
pub inline fn Index.number_of(edit self, text: [u8], from: Size, to: Size) -> u32 {
  digest = digest_of(text, from, to)
  found = @search(mix(digest), number => @names.holds(number, digest, text, from, to))
  u32(found else @add(text[from..to]))
}

fn Index.add(edit self, name: [u8]) -> Size {
  number = @names.count()
  @names.push(name, 0, name.size)
  if number < @buckets.size * names_per_bucket {
    @place(number, mix(@names.digest(number)))
  } else {
    self = Index.with_room(replace(edit @names, Names()), 2 * number)
    if not @fill() { panic("only new names are added") }
  }

  number
}

// Returns this index's number for each of another's names, and adds those that are new.
pub fn Index.merge(edit self, other: Index) -> List<u32> {
  List.filled_by(other.names.count(), number => {
    name = other.names.name(number)
    @number_of(name, 0, name.size)
  })
}

// What `find_all` gives for a name that isn't there.
pub const unknown = u32.max_value()

// Looks up `count` names, each of which is the part of `text` that `span_of` gives.
//
// A large index isn't in the cache. So this goes in passes, in which the loads of one name don't
// wait for those of another.
pub inline fn Index.find_all<E>(
  self,
  text: [u8],
  count: Size,
  span_of: fn(Int) -> (Size, Size) fails E,
) -> List<u32> {
  digests = List.filled_by(count, at => {
    (from, to) = span_of(at)
    digest_of(text, from, to)
  })

  // The first likely slot is nearly always the right one.
  var found = List.filled_by(count, at => {
    if at + lookahead < count { @buckets.prefetch(@home(mix(digests[at + lookahead]))) }

    hash = mix(digests[at])
    bucket = @home(hash)
    slot = @buckets[bucket][@likely_slots(bucket, hash).trailing_zeros() % bucket_size]
    (slot & @number_bits) -% 1
  })

  for at in 0..count {
    if at + 2 * lookahead < count {
      @names.keys.prefetch(found[at + 2 * lookahead])
      if not @names.long.is_empty() and @names.keys.get(found[at + lookahead]) is some(key) {
        @names.long.prefetch(Int(key & below_mark))
      }
    }

    (from, to) = span_of(at)
    if found[at] == unknown or not @names.holds(found[at], digests[at], text, from, to) {
      number = @search(mix(digests[at]), other => @names.holds(other, digests[at], text, from, to))
      found[at] = number.map(known => u32(known)) else unknown
    }
  }

  found
}
