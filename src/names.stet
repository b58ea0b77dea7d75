// Keeps many names in little memory, and finds them by number. A name is the bytes of a UTF-8 text.
import parallel

// A name of up to eight bytes is its own key, padded with a byte that UTF-8 never has. A longer
// name's key has another such byte at the top, and below it, where the name is in `long`.
const padding: u8 = 0xff
const long_mark = u64(0xfe) << 56
const below_mark = (u64(1) << 56) - 1

// Each name in `long` is followed by the padding byte.
pub type Names { keys: List<u64> = [], long: List<u8> = [] }

pub fn Names.new() -> Names { Names {} }

pub fn Names.count(self) -> Size { @keys.size }

// The name is `text[from..to]`. Short names are read as a word, along with what follows them.
pub inline fn Names.push(edit self, text: [u8], from: Size, to: Size) {
  if to - from <= 8 {
    @keys.push(short_key(text, from, to))
  } else {
    @keys.push(long_mark + u64(@long.size))
    @long.extend(text[from..to])
    @long.push(padding)
  }
}

pub fn Names.extend(edit self, more: Names) {
  (first, moved_by) = (@keys.size, u64(@long.size))
  @keys.extend(more.keys)
  @long.extend(more.long)
  if more.long.is_empty() { return }

  for edit key in @keys[first..] {
    if is_long(key) { key += moved_by }
  }
}

pub fn Names.name(self, number: Size) -> Text {
  key = @keys[number]
  bytes: List<u8> = if is_long(key) { @long_name(key) } else { key.le_bytes().cut(padding).0 }
  bytes.into_text() else panic("a name is UTF-8")
}

fn Names.long_name(self, key: u64) -> [u8] { @long[Int(key & below_mark)..].cut(padding).0 }

inline fn is_long(key: u64) -> Bool { key & ~below_mark == long_mark }

// The eight bytes at `from`, with zeros for any that are past the end.
pub inline fn word_at(text: [u8], from: Size) -> u64 {
  if from + 8 <= text.size { text.load_le64(from) } else { text[from..].load_le64_padded() }
}

inline fn short_key(text: [u8], from: Size, to: Size) -> u64 {
  // A shift has to be under 64 bits, so it's done in halves.
  half = 4 * (to - from)
  word_at(text, from) | ((u64.max_value() <<% half) <<% half)
}

// A short name's digest is its key. A long name's is a hash, with the mark of a long name.
inline fn digest_of(text: [u8], from: Size, to: Size) -> u64 {
  if to - from <= 8 { return short_key(text, from, to) }

  var hash = u64(to - from), at = from
  while at + 8 < to {
    hash = mix(hash ^ text.load_le64(at))
    at += 8
  }

  long_mark | (mix(hash ^ text.load_le64(to - 8)) >> 8)
}

pub const hash_factor: u64 = 0x9e37_79b9_7f4a_7c15

inline fn mix(word: u64) -> u64 { (word *% hash_factor) ^ word.mul_high(hash_factor) }

fn Names.digest(self, number: Size) -> u64 {
  key = @keys[number]
  if not is_long(key) { return key }

  name = @long_name(key)
  digest_of(name, 0, name.size)
}

// Whether a long name is the one that has this number.
inline fn Names.holds(self, number: Size, name: [u8]) -> Bool {
  claim if result {
    at = Int(@keys[number] & below_mark)
    is_long(@keys[number]) and appears_at(@long, name + [padding], at)
  }

  key = @keys[number]
  start = Int(key & below_mark)
  if not is_long(key) or @long.get(start + name.size) != padding { return false }

  last = name.size - 8
  var differences = @long.load_le64(start + last) ^ name.load_le64(last)
  for at in 0..last by 8 {
    invariant if differences == 0 {
      every k in 0..name.size { at <= k < last or @long[start + k] == name[k] }
    }

    differences |= @long.load_le64(start + at) ^ name.load_le64(at)
  }

  differences == 0
}

// What an index has for a name. `count` is one more than the name's number, or 0 if it isn't there.
pub data Found { count: u32 = 0, note: u32 = 0 }

pub spec fn Found.has_its_note(self, notes: [u32]) -> Bool {
  @count == 0 or notes.get(@count - 1) == @note
}

// A bucket is one cache line, so most short names are found with one read from memory. Its slots
// are filled in order, and a full bucket spills into the next.
const bucket_size = 4

data Bucket {
  digests: [u64; bucket_size] = [0; bucket_size],
  found: [Found; bucket_size] = [Found {}; bucket_size],
}

spec fn Bucket.has_its_notes(self, notes: [u32]) -> Bool {
  every slot in @found { slot.has_its_note(notes) }
}

// What the first slot with this digest has, if there is one.
inline fn Bucket.first_match(self, digest: u64) -> Found {
  var matches: u32 = 0
  for k in 0..bucket_size {
    matches |= if @digests[k] == digest { u32(1) << k } else { 0 }
  }

  found = @found[matches.trailing_zeros() % bucket_size]
  Found { ..found, count: if matches != 0 { found.count } else { 0 } }
}

// A loop asks for the memory that it will need so many names ahead, or for a batch of them at once.
const lookahead = 32
const batch_size = 128

// A hash table of different names, each with a number of the caller's as a note.
pub type Index {
  pub readonly names: Names,
  buckets: List<Bucket>,
  pub readonly notes: ProofOnly<List<u32>>,
}
  claim @notes.size == @names.count()
  claim every bucket in @buckets { bucket.has_its_notes(@notes) }

pub fn Index.into_names(take self) -> Names { @names }

// Returns none if a name is repeated.
pub fn Index.of(take all: Names, notes: [u32]) -> Index? {
  require notes.size == all.count()
  claim if result is some(index) { index.notes == notes }

  // If every name is short, the keys are the digests.
  hashed = parallel.filled_by(
    if all.long.is_empty() { 0 } else { notes.size },
    number => all.digest(number),
  )
  digests = if all.long.is_empty() { all.keys[..] } else { hashed[..] }

  // Half of the slots are used, so few names spill.
  var buckets = List.filled(notes.size / 2 + 1, Bucket {})
  entries = Entries { names: all, digests, notes, bucket_count: buckets.size }
  entries.place_all(edit buckets) catch Repeated(_) { return none }
  Index { names: all, buckets, notes: proof_only(notes) }
}

data Entries { names: read Names, digests: [u64], notes: [u32], bucket_count: Size }
data Repeated {}

// The buckets are filled in this many parts, each on a core, and each of which reads every digest.
const part_count = 4

fn Entries.place_all(self, edit buckets: [Bucket]) {
  proved require every bucket in buckets { bucket.has_its_notes(@notes) }
  claim if succeeds {
    every bucket in buckets { bucket.has_its_notes(@notes) }
  }

  bounds = List.filled_by(part_count + 1, k => @bucket_count * k / part_count)
  spilled: List<List<u32>?> = parallel.map_parts(edit buckets, bounds, (k, edit part) => {
    // A proof can't follow a pass that fails, so a part with a repeated name returns none.
    invariant every bucket in buckets { bucket.has_its_notes(@notes) }

    @fill(edit part, bounds[k]) catch Repeated(_) { none }
  })

  for from_part in spilled {
    numbers = from_part else fail Repeated {}
    for number in numbers {
      var at = home_of(@digests[number], buckets.size)
      while not @add(number, edit buckets[at]) { at = (at + 1) % buckets.size }
    }
  }
}

// Adds the names whose home is in `part`, which starts at the bucket `first`. Returns those that
// spill past its end.
simd fn Entries.fill(self, edit part: [Bucket], first: Int) -> List<u32> {
  claim if every bucket in old part { bucket.has_its_notes(@notes) } {
    every bucket in part { bucket.has_its_notes(@notes) }
  }

  var own = [u32(0); 4096], spilled = List<u32>()
  for start in 0..@digests.size by own.size {
    // Each number is written, and another part's is then written over, to save a branch.
    var count: Size = 0
    for number in start..min(start + own.size, @digests.size) {
      own[count] = u32(number)
      count += Int(u64.wrap(home_of(@digests[number], @bucket_count) - first) < u64(part.size))
    }

    for k, number in own[..count] {
      if k + lookahead < count {
        part.prefetch(home_of(@digests[own[k + lookahead]], @bucket_count) - first)
      }

      var at = home_of(@digests[number], @bucket_count) - first
      while at < part.size and not @add(number, edit part[at]) { at += 1 }
      if at == part.size { spilled.push(number) }
    }
  }

  spilled
}

// Returns false if the bucket is full.
inline fn Entries.add(self, number: u32, edit bucket: Bucket) -> Bool {
  claim if (old bucket).has_its_notes(@notes) { bucket.has_its_notes(@notes) }

  var used: Size = 0
  for k in 0..bucket_size {
    other = bucket.found[k].count
    used += Int(other != 0)
    if bucket.digests[k] == @digests[number] and other != 0 {
      if @names.name(other - 1) == @names.name(number) { fail Repeated {} }
    }
  }

  if used == bucket_size { return false }
  bucket.digests[used] = @digests[number]
  bucket.found[used] = Found { count: number + 1, note: @notes[number] }
  true
}

inline fn home_of(digest: u64, bucket_count: Size) -> Int {
  Int(mix(digest).mul_high(u64(bucket_count)))
}

inline fn Index.home(self, digest: u64) -> Int { home_of(digest, @buckets.size) }

fn Index.find(self, digest: u64, name: [u8]) -> Found {
  claim result.has_its_note(@notes)

  var at = @home(digest)
  for _ in 0..@buckets.size {
    for k, found in @buckets[at].found {
      if found.count == 0 { return found }
      if @buckets[at].digests[k] != digest { continue }
      if name.size <= 8 or @names.holds(found.count - 1, name) { return found }
    }

    at = if at + 1 < @buckets.size { at + 1 } else { 0 }
  }

  panic("an index has an empty slot")
}

// Looks up `count` names, each of which is the part of `text` that `span_of` gives.
//
// A large index isn't in the cache. So this goes in short loops, in which the reads for many names
// are under way at once.
pub inline fn Index.find_all<E>(
  self,
  text: [u8],
  count: Size,
  span_of: fn(Int) -> (Size, Size) fails E,
) -> List<Found> {
  claim if succeeds {
    result.size == count and every one in result { one.has_its_note(@notes) }
  }

  digests = List.filled_by(count, at => {
    (from, to) = span_of(at)
    digest_of(text, from, to)
  })

  homes = digests.map(digest => @home(digest))
  var found = List.filled_by(count, at => {
    if at % batch_size == 0 {
      for home in homes[at..].first_items(batch_size) { @buckets.prefetch(home) }
    }

    @buckets[homes[at]].first_match(digests[at])
  })

  // A long name's digest is only a hash, so the name itself has to match too.
  if not @names.long.is_empty() {
    for at in 0..count {
      if at + lookahead < count {
        @names.prefetch(found[at + lookahead], found[at + lookahead / 2])
      }

      if found[at].count != 0 and is_long(digests[at]) {
        (from, to) = span_of(at)
        if not @names.holds(found[at].count - 1, text[from..to]) { found[at] = Found {} }
      }
    }
  }

  // The rest spilled into another bucket, or aren't there.
  var rest = List<Size>()
  for at in 0..count {
    if found[at].count == 0 { rest.push(at) }
  }

  for k, at in rest {
    if rest.get(k + lookahead / 2) is some(soon) { @buckets.prefetch(homes[soon] + 1) }
    (from, to) = span_of(at)
    found[at] = @find(digests[at], text[from..to])
  }

  found
}

// A long name takes two reads from memory, so its key is asked for earlier than its bytes.
inline fn Names.prefetch(self, later: Found, sooner: Found) {
  @keys.prefetch(Int(later.count) - 1)
  if @keys.get(Int(sooner.count) - 1) is some(key) { @long.prefetch(Int(key & below_mark)) }
}
