// Reads a column of cells as values. Short numbers have a shortcut, and the rest are parsed just as
// the plain readers parse them.
import time
import ./calendar { Day, day_of }
import ./grid { Column, Refused }
import ./names { Names }
import ./ranks
import ./subscribers { Money }

pub fn to_names(column: Column) -> Names {
  var all = Names()
  for row in 0..column.size {
    (from, to) = column.span(row)
    all.push(column.text, from, to)
  }

  all
}

// Different names, each with its number, which is its position.
pub type Numbering = Map<Text, u32>

pub spec fn is_numbered(numbering: Numbering) -> Bool {
  every at in 0..numbering.size { numbering.value_at(at) == at }
}

// Whether `numbers` has the number in `all` for each of the names in `some_names`.
pub spec fn renumbers(numbers: [u32], some_names: Numbering, all: Numbering) -> Bool {
  numbers.size == some_names.size and every at, number in numbers {
    number < all.size and all.key_at(number) == some_names.key_at(at)
  }
}

fn number_of(edit numbering: Numbering, name: Str) -> u32 {
  numbering.get_or_insert(name, u32(numbering.size))
}

// Returns the number in `numbering` for each of the other's names, and adds those that are new.
pub fn merge(edit numbering: Numbering, other: Numbering) -> List<u32> {
  claim extends(numbering, old numbering)
  claim if is_numbered(old numbering) {
    is_numbered(numbering) and renumbers(result, other, numbering)
  }

  var numbers = List<u32>()
  for next in 0..other.size { numbers.push(number_of(edit numbering, other.key_at(next))) }

  numbers
}

pub spec fn extends(longer: Numbering, shorter: Numbering) -> Bool {
  longer.size >= shorter.size
    and every at in 0..shorter.size { longer.key_at(at) == shorter.key_at(at) }
}

// A name that was seen lately. Its size and the words at its ends are all of it, up to 16 bytes.
data Seen { head: u64 = 0, tail: u64 = 0, size: Size = 0, from: Size = 0, number: u32 = 0 }

// Returns the different names, and the number of each cell's. It's quickest when they're few.
pub simd fn to_numbered(column: Column) -> (Numbering, List<u32>) {
  var numbering = Numbering(), lately = [Seen {}; 256]
  text = column.text.bytes
  numbers = List.filled_by(column.size, row => {
    (from, to) = column.span(row)
    size = to - from
    past_end = 8 * max(8 - size, 0)
    head = names.word_at(text, from) <<% past_end
    tail = names.word_at(text, max(to - 8, from)) <<% past_end

    edit seen = lately[Int(((head +% tail.rotate_left(29)) *% names.hash_factor) >> 56)]
    is_same = (seen.head == head) & (seen.tail == tail) & (seen.size == size)
    if not is_same or size > 16 and text[seen.from..seen.from + size] != text[from..to] {
      seen = Seen { head, tail, size, from, number: number_of(edit numbering, column.cell(row)) }
    }

    seen.number
  })

  (numbering, numbers)
}

const date_size = 10

// Whether a cell has the date that `day` stands for.
pub spec fn is_day_at(column: Column, row: Size, day: Day) -> Bool {
  day > 0
    and if column.span(row) returns (from, to) {
      from <= to <= column.text.size and is_day_in(column.text.bytes[from..to], day)
    }
}

spec fn is_day_in(cell: [u8], day: Day) -> Bool {
  cell.size == date_size and time.Date.parse(cell) is some(date) and day == day_of(date)
}

// Dates often repeat from one row to the next, and then aren't parsed again.
pub fn to_days(column: Column) -> List<Day> {
  claim if succeeds {
    result.size == column.size and every row, day in result { is_day_at(column, row, day) }
  }

  var previous = (u64(0), u16(0)), day: Day = 0
  spec var previous_from = 0
  List.filled_by(column.size, row => {
    invariant if row > 0 {
      0 <= previous_from <= column.text.size - date_size
        and previous
          == (
            column.text.bytes.load_le64(previous_from),
            column.text.bytes.load_le16(previous_from + 8),
          )
        and is_day_in(column.text.bytes[previous_from..previous_from + date_size], day)
    }

    (from, to) = column.span(row)
    if to - from != date_size { fail Refused {} }

    cell = column.text.bytes[from..from + date_size]
    bytes = (cell.load_le64(0), cell.load_le16(8))
    if bytes != previous or row == 0 {
      day = day_of(time.Date.parse(cell) else fail Refused {})
      previous = bytes
      spec previous_from = from
    }

    prove cell == column.text.bytes[previous_from..previous_from + date_size]
    day
  })
}

// Returns each risk's sort key.
pub simd fn to_risk_keys(column: Column) -> List<u64> {
  var keys = short_numbers(column, (digits, scale, is_negative) => {
    // Both numbers are exact as floats, so their quotient is the nearest float to the cell's.
    ranks.key_from((F64(digits) / F64(scale)).bits(), is_negative)
  })

  if keys.count(key => key == not_short) > 0 {
    for row, edit key in keys {
      if key == not_short {
        key = ranks.key_of(column.cell(row).to_float() else fail Refused {})
      }
    }
  }

  keys
}

pub simd fn to_money(column: Column) -> List<Money> {
  cents = short_numbers(column, (digits, scale, is_negative) => {
    cents_each: u64 = if scale == 1 { 100 } else if scale == 10 { 10 } else { 1 }
    if is_negative | (scale > 100) { not_short } else { u64(digits) * cents_each }
  })

  List.filled_by(column.size, row => {
    if cents[row] != not_short { return Money.units(Int(cents[row])) }
    subscribers.to_money(column.cell(row)) else fail Refused {}
  })
}

const lanes = 8
const not_short = u64.max_value()
const each_byte: u64 = 0x0101_0101_0101_0101

// A short number is up to eight bytes of digits, with at most one point, perhaps after a minus
// sign. `convert` is given its digits as a whole number, and the power of ten to divide that by.
// Any other cell gives `not_short`.
//
// Each cell is read as one word, with no branches, so that a vector can read several.
inline fn short_numbers(column: Column, convert: fn(u32, u32, Bool) -> u64) -> List<u64> {
  var shapes = List.filled(column.size.round_up(lanes), u32(0))
  var words = List.filled_by(column.size, row => {
    (from, to) = column.span(row)
    minus = Int(column.text[from] == '-')
    shapes[row] = u32(2 * min(to - from - minus, 9) + minus)
    names.word_at(column.text, from + minus)
  })

  words.grow_to(shapes.size, 0)
  for first in 0..words.size by lanes {
    edit some_words = words[first..first + lanes]
    some_shapes = shapes[first..first + lanes]
    var numbers = [u64(0); lanes]
    for k in 0..lanes {
      numbers[k] = short_number(
        some_words[k],
        some_shapes[k] / 2,
        (digits, scale) => convert(digits, scale, some_shapes[k] % 2 == 1),
      )
    }

    for k in 0..lanes { some_words[k] = numbers[k] }
  }

  words.truncate(column.size)
  words
}

// The number is the first `size` bytes of the word.
inline fn short_number(bytes: u64, size: u64, convert: fn(u32, u32) -> u64) -> u64 {
  // Digits become their values, and zeros are shifted in before them.
  word = (bytes ^ (each_byte * '0')) <<% Int((0 -% 8 *% size) % 64)

  // `point` has the lowest bit of each byte that's above 9.
  point = (((word +% each_byte * 0x76) | word) >> 7) & each_byte
  points = u64(point != 0)
  rest = word ^ (point *% ('.' ^ '0'))
  strays = (point & (point -% 1)) | (rest & (point *% 0xff))

  // The digits before the point move up a byte, into its place.
  digits = eight_digits(rest +% (rest & (point -% points)) *% 0xff)
  converted = convert(digits, max(eight_digits(point), 1))
  if (strays == 0) & (points < size) & (size <= 8) { converted } else { not_short }
}

// Each byte is a digit, and the lowest is the most significant. Each step joins neighbors, and what
// wraps is masked or shifted away.
inline fn eight_digits(digits: u64) -> u32 {
  twos = ((digits *% (10 * 0x100 + 1)) >> 8) & 0x00ff_00ff_00ff_00ff
  fours = ((twos *% (100 * 0x1_0000 + 1)) >> 16) & 0x0000_ffff_0000_ffff
  u32((fours *% (10_000 * 0x1_0000_0000 + 1)) >> 32)
}
