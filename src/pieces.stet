// Cuts a CSV file into pieces of whole rows, and parses them on all cores.
import cores
import csv/split
import ./grid { Grid, Refused }

// A piece and all that's made from it fit in a core's own cache. Tests use much smaller ones.
pub const usual_size = 1 << 17
pub type PieceSize = Size where it > 0

pub data Source { text: Str, piece_size: PieceSize = usual_size }

// Calls `parse` on each piece, and adds the results to `initial` in the file's order.
pub fn Source.fold<n, S: Owned, R: Copy + Owned>(
  self,
  columns: [Str; n],
  take initial: S,
  parse: concurrent fn(Grid) -> R fails Refused,
  add: concurrent fn(edit S, take R) fails Refused,
) -> S {
  text = @text
  start = grid.header_size(text) else text.size
  header = grid.read_header(text.first_bytes(start), columns)
  cuts = [start]
    + split.split_offsets(text.bytes[start..], @piece_size).map(cut => start + cut)
    + [text.size]
  cores.fold(List.filled_by(cuts.size - 1, k => k), :in_order, initial, k => {
    header.parse(text.slice(cuts[k], cuts[k + 1]) else panic("a cut follows a line feed"), parse)
  }, add)
}
