import random
import system { FakeDisk }
import ./random_files

with Fs, Disk, FileInfo, FileControl = FakeDisk.new()

fn cells_of(source: Source) -> List<Text>? {
  source.fold(
    ["a"],
    List<Text>(),
    cells => List.filled_by(cells.row_count, row => "{cells.column(0).cell(row)}"),
    (edit all, take more) => all.append(more),
  ) catch _ {
    return none
  }
}

fn streamed(bytes: [u8], piece_size: PieceSize) -> List<Text>? {
  io.save("rows", bytes)
  file = io.open("rows")
  cells_of(Source { content: :file(file), piece_size })
}

test "each row is read once, wherever the cuts fall" {
  (ending, last_ending) = each(("\n", "\n"), ("\r\n", "\r\n"), ("\n", ""))
  cells: List<Text> = ["1", "é", "\u{feff}3", "a cell that's longer than a piece", "5", "66"]
  text = "a{ending}{cells.join(ending)}{last_ending}"

  piece_size = each(3..20)
  expect streamed(text, piece_size) == cells
  expect cells_of(of_text(text, piece_size)) == cells
}

test "blank rows are skipped, wherever they are" (seed: u32, piece_size: u8) {
  var rng = random.new(seed), text = ""
  if rng.chance(0.5) { text.add("\u{feff}") }
  for line in ["a,b\n", "1,x\n", "2,x\n", ""] {
    text.add("{random_files.any_blank_rows(edit rng)}{line}")
  }

  trace(text)
  expect streamed(text, usual_size) == ["1", "2"]
  expect cells_of(of_text(text, 1 + Int(piece_size))) == ["1", "2"]
}

test "a long line is looked through for its end" {
  cells: List<Text> = ["x".repeat(2 * first_look), "y".repeat(3 * first_look), "z"]
  expect streamed("a\n{cells.join("\n")}", 3 * first_look) == cells
  expect streamed("a\n{cells.join("\n")}", first_look) is none
}

test "a cut inside a quoted cell never makes rows of its lines" {
  text = "a\n1\n\"2\n3\n\"\"4\"\"\n5\"\n6\n"
  cells: List<Text> = ["1", "2\n3\n\"4\"\n5", "6"]

  piece_size = each(2..25)
  found = streamed(text, piece_size)
  expect found is none or found == cells
  expect cells_of(of_text(text, piece_size)) == cells
}

test "a file that isn't UTF-8 is refused, even in a column that's ignored" {
  expect streamed(concat(["a,b\n1,2\n3,", [0xff], "\n"]), each(4, 100)) is none
}
