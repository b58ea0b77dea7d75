// Reads a column of cells as values. Short numbers have a shortcut, and the rest are parsed just as
// the plain readers parse them.
import time
import ./grid { Column, Refused }
import ./names { Index, Names }
import ./ranks
import ./subscribers { Money }

pub fn to_names(column: Column) -> Names {
  var all = Names()
  for row in 0..column.size {
    (from, to) = column.span(row)
    all.push(column.text, from, to)
  }

  all
}

// Returns the different names, and the number of each cell's.
pub simd fn to_numbered(column: Column) -> (Index, List<u32>) {
  var index = Index(), numbers = List.filled(column.size, u32(0))
  for row, edit number in numbers {
    (from, to) = column.span(row)
    number = index.number_of(column.text, from, to)
  }

  (index, numbers)
}

// A date as a number that compares as the date does. It's never 0.
pub type Day = u32 where it < 1 << 23

pub fn day_of(date: time.Date) -> Day { u32(date.year * 512 + date.month * 32 + date.day) }

pub fn date_of(day: Day) -> time.Date {
  time.Date.of(day / 512, day / 32 % 16, day % 32) else panic("a day comes from a date")
}

const date_size = 10

// Dates often repeat from one row to the next, and then aren't parsed again.
pub fn to_days(column: Column) -> List<Day> {
  var previous = (u64(0), u16(0)), day: Day = 0
  List.filled_by(column.size, row => {
    (from, to) = column.span(row)
    if to - from != date_size { fail Refused {} }

    cell = column.text.bytes[from..from + date_size]
    bytes = (cell.load_le64(0), cell.load_le16(8))
    if bytes != previous or row == 0 {
      day = day_of(time.Date.parse(cell) else fail Refused {})
      previous = bytes
    }

    day
  })
}

const powers_of_ten: [F64; 8] = [1.0, 1e1, 1e2, 1e3, 1e4, 1e5, 1e6, 1e7]

// Returns each risk's sort key.
pub simd fn to_risk_keys(column: Column) -> List<u64> {
  var keys = List.filled(column.size, u64(0))
  for row, edit key in keys {
    (from, to) = column.span(row)
    is_negative = column.text[from] == '-'
    if short_number(column.text, from + Int(is_negative), to) is some((digits, places)) {
      // Both numbers are exact as floats, so their quotient is the nearest float to the cell's.
      size = F64(digits) / powers_of_ten[places]
      key = ranks.key_of(if is_negative { -size } else { size })
    } else {
      key = ranks.key_of(column.cell(row).to_float() else fail Refused {})
    }
  }

  keys
}

const cents_per_unit: [Int; 3] = [100, 10, 1]

pub fn to_money(column: Column) -> List<Money> {
  List.filled_by(column.size, row => {
    (from, to) = column.span(row)
    if short_number(column.text, from, to) is some((digits, places)) and places <= 2 {
      return Money.units(digits * cents_per_unit[places])
    }

    subscribers.to_money(column.cell(row)) else fail Refused {}
  })
}

const each_byte: u64 = 0x0101_0101_0101_0101

// Reads up to eight bytes of digits, with at most one point, as one word. Returns the digits as a
// whole number, and how many of them follow the point. Any other text gives none.
inline fn short_number(text: [u8], from: Size, to: Size) -> (u32, Size)? {
  size = to - from
  if not 1 <= size <= 8 or from + 8 > text.size { return none }

  // Digits become their values, and zeros are shifted in before them.
  word = (text.load_le64(from) ^ (each_byte * '0')) <<% (64 - 8 * size)

  // `point` has the lowest bit of each byte that's above 9.
  point = (((word +% each_byte * 0x76) | word) >> 7) & each_byte
  has_point = point != 0
  rest = word ^ (point * ('.' ^ '0'))
  if (point & (point -% 1)) | (rest & (point *% 0xff)) != 0 or size == Int(has_point) {
    return none
  }

  // The digits before the point move up a byte, into its place.
  before = rest & (point - u64(has_point))
  places = point.leading_zeros() / 8 % 8
  (eight_digits(rest +% before *% 0xff), places)
}

// Each byte is a digit, and the lowest is the most significant. Each step joins neighbors, and what
// wraps is masked or shifted away.
inline fn eight_digits(digits: u64) -> u32 {
  twos = ((digits *% (10 * 0x100 + 1)) >> 8) & 0x00ff_00ff_00ff_00ff
  fours = ((twos *% (100 * 0x1_0000 + 1)) >> 16) & 0x0000_ffff_0000_ffff
  u32((fours *% (10_000 * 0x1_0000_0000 + 1)) >> 32)
}
