// Finds the cells of some whole CSV rows, so that they can be read a column at a time.
import masks
import ./sheet

// Something is wrong with the rows. Saying what is left to the plain readers.
pub data Refused {}

// A file's first row. `places` says where each of the wanted `columns` is.
pub type Header<n> { text: Text, columns: [Str; n], places: List<Size>, width: Size }

// Returns the size of the header, with the blank rows above it, if all of it is in `start`.
pub fn header_size(start: [u8]) -> Size? {
  var is_quoted = false, row_start: Size = 0
  for at, byte in start {
    if byte == '"' { is_quoted = not is_quoted }
    if byte == '\n' and not is_quoted {
      if not sheet.has_only_blank_rows(start[row_start..at + 1].utf8_lossy()) { return at + 1 }
      row_start = at + 1
    }
  }

  none
}

pub fn read_header<n>(text: Str, columns: [Str; n]) -> Header<n> {
  (reader, places) = sheet.open(text, columns) catch _ { fail Refused {} }
  Header { text, columns, places, width: reader.row.size }
}

// `starts` has the offset of each cell, row by row, and then the end. One byte follows each cell.
pub type Grid {
  pub readonly row_count: Size,
  text: Str,
  starts: List<Size>,
  places: [Size],
  width: Size,
  has_spaces: Bool,
}

// Gives `parse` the cells of `rows`.
pub fn Header.parse<n, R: Owned>(self, rows: Str, parse: fn(Grid) -> R fails Refused) -> R {
  if split_simple(rows, @places, @width) is some(simple) { return parse(simple) }

  // Quotes, blank rows and the like are left to the CSV library, and the wanted cells are copied.
  var text = "", starts: List<Size> = [0]
  sheet.each_row("{@text}{rows}", @columns, cells => {
    for cell in cells {
      text.add("{cell.text},")
      starts.push(text.size)
    }
  }) catch _ {
    fail Refused {}
  }

  places = List.filled_by(n, place => Size(place))
  parse(Grid {
    row_count: (starts.size - 1) / n,
    text,
    starts,
    places,
    width: n,
    has_spaces: false,
  })
}

const block_size = 64

// Where a block of text has the bytes that matter to CSV, with a bit for each byte.
data Punctuation { commas: u64, line_feeds: u64, returns: u64, quotes: u64, spaces: u64 }

inline fn punctuation_of(block: [u8]) -> Punctuation {
  require block.size == block_size

  Punctuation {
    commas: masks.bitmask_x64(k => block[k] == ','),
    line_feeds: masks.bitmask_x64(k => block[k] == '\n'),
    returns: masks.bitmask_x64(k => block[k] == '\r'),
    quotes: masks.bitmask_x64(k => block[k] == '"'),
    spaces: masks.bitmask_x64(k => block[k] <= ' '),
  }
}

// Returns none unless the text has no quotes, and is all whole lines of `width` cells, which
// aren't all blank.
simd fn split_simple(text: Str, places: [Size], width: Size) -> Grid? {
  var starts = List.filled(text.size / 6 + 2 * block_size, Size(0)), count: Size = 1, lines = 0
  var odd: u64 = 0, spaces: u64 = 0, last_return: u64 = 0

  var last_block = [u8('x'); block_size]
  whole = text.size - text.size % block_size
  last_block[..text.size - whole].copy_from(text.bytes[whole..])

  for at in 0..text.size by block_size {
    found =
      punctuation_of(if at < whole { text.bytes[at..at + block_size] } else { last_block[..] })
    odd |= found.quotes | (((found.returns <<% 1) | last_return) & ~found.line_feeds)
    last_return = found.returns >> 63
    spaces |= found.spaces & ~found.line_feeds
    lines += found.line_feeds.count_ones()

    if count + 2 * block_size > starts.size { starts.grow_by(starts.size, 0) }
    ends = found.commas | found.line_feeds
    write_starts(ends, at + 1, edit starts[count..count + 2 * block_size])
    count += ends.count_ones()
  }

  starts.truncate(count)
  if odd != 0 or count - 1 != lines * width or starts[count - 1] != text.size { return none }
  for row in 0..lines {
    (from, to) = (starts[row * width], starts[row * width + width])
    if text[to - 1] != '\n' { return none }
    if text[from] is not '-'..='~' and is_blank_row(text, from, to) { return none }
  }

  Grid { row_count: lines, text, starts, places, width, has_spaces: spaces != 0 }
}

fn is_blank_row(text: Str, from: Size, to: Size) -> Bool {
  row = text.slice(from, to) else panic("rows end at ASCII characters")
  row.split(',').all(cell => cell.is_blank())
}

const at_once = 10

// Writes an offset for each bit of `ends`. It writes several at a time, and so some spare ones,
// since a branch for each bit would often be mispredicted.
inline fn write_starts(ends: u64, offset: Size, edit starts: [Size]) {
  var rest = ends, written = 0
  loop {
    edit next = starts[written..written + at_once]
    for k in 0..at_once {
      next[k] = offset + rest.trailing_zeros()
      rest &= rest -% 1
    }

    if rest == 0 { return }
    written += at_once
  }
}

pub type Column {
  pub readonly text: Str,
  pub readonly size: Size,
  starts: [Size],
  width: Size,
  has_spaces: Bool,
}

// Columns are numbered in the order that they were asked for.
pub fn Grid.column(self, wanted: Size) -> Column {
  starts = @starts[min(@places[wanted], @starts.size)..]
  Column { text: @text, size: @row_count, starts, width: @width, has_spaces: @has_spaces }
}

// Where a cell is in the text, without the spaces around it. No wanted cell may be blank.
pub inline fn Column.span(self, row: Int) -> (Size, Size) {
  var from = @starts[row * @width], to: Int = @starts[row * @width + 1] - 1
  if @has_spaces {
    while from < to and is_trimmed(@text[to - 1]) { to -= 1 }
    while from < to and is_trimmed(@text[from]) { from += 1 }
  }

  if from >= to { fail Refused {} }
  (from, to)
}

inline fn is_trimmed(byte: u8) -> Bool { byte <= ' ' and byte is ' ' | '\t' | '\r' | '\u{c}' }

pub inline fn Column.cell(self, row: Int) -> Str {
  (from, to) = @span(row)
  @text.slice(from, to) else panic("cells end at ASCII characters")
}
