// Cuts a CSV file into pieces of whole rows, and parses them on all cores.
import cores
import io
import csv/split
import ./grid { Grid, Refused }

// A piece and all that's made from it fit in a core's own cache. Tests use much smaller ones.
pub const usual_size = 1 << 17
pub type PieceSize = Size where it > 0

// A regular file is read a piece at a time, and is cut at the ends of lines. If that's inside a
// quoted cell, the piece before the cut is refused. So a refused file has to be tried again as
// text, which is only cut between rows.
pub type Content = text(Str) | file(read io.File)

pub data Source { content: Content, piece_size: PieceSize = usual_size }

pub fn of_text(text: Str, piece_size: PieceSize = usual_size) -> Source {
  Source { content: :text(text), piece_size }
}

// Calls `parse` on each piece, and adds the results to `initial` in the file's order.
pub fn Source.fold<n, S: Owned, R: Copy + Owned>(
  self,
  columns: [Str; n],
  take initial: S,
  parse: concurrent fn(Grid) -> R fails Refused,
  add: concurrent fn(edit S, take R) fails Refused,
) -> S {
  (header_end, spans) = @plan()
  header = grid.read_header(as_text(@bytes(0, header_end)), columns)
  cores.fold(
    spans,
    :in_order,
    initial,
    ((from, to)) => header.parse(as_text(@rows(from, to)), parse),
    add,
  )
}

// Returns where the header ends, and the offsets between which each piece's rows start.
fn Source.plan(self) -> (Size, List<(Size, Size)>) {
  var cuts = List<Size>()
  match @content {
    :text(text) => {
      start = grid.header_size(text) else text.size
      cuts.push(start)
      for cut in split.split_offsets(text.bytes[start..], @piece_size) { cuts.push(start + cut) }
      cuts.push(text.size)
    }
    :file(file) => {
      size = file.size() catch _ { fail Refused {} }
      start = grid.header_size(@bytes(0, min(size, @piece_size))) else fail Refused {}
      cuts.push(start)
      for cut in start + @piece_size..size by @piece_size { cuts.push(cut) }
      cuts.push(size)
    }
  }

  (cuts[0], List.filled_by(cuts.size - 1, k => (cuts[k], cuts[k + 1])))
}

fn Source.rows(self, from: Size, to: Size) -> List<u8> {
  @bytes(@line_start(from), @line_start(to))
}

// Most lines end within so many bytes.
const first_look = 256

// Where the first line starts at or after `offset`, which isn't 0.
fn Source.line_start(self, offset: Size) -> Size {
  :file(file) = @content else return offset

  for look in [first_look, @piece_size] {
    var ahead = List.filled(look, u8(0))
    size = file.read_at(offset - 1, edit ahead) catch _ { fail Refused {} }
    if ahead[..size].find('\n') is some(at) { return offset + at }
    if size < look { return offset - 1 + size }
  }

  fail Refused {}
}

fn Source.bytes(self, from: Size, to: Size) -> List<u8> {
  match @content {
    :text(text) => text.bytes[from..to]
    :file(file) => (file.read_exact(from, to - from) catch _ { none }) else fail Refused {}
  }
}

fn as_text(bytes: [u8]) -> Str { bytes.utf8() else fail Refused {} }
