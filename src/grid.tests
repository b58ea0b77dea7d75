import random

const wanted: [Str; 2] = ["b", "a"]

fn cells_of(text: Str) -> List<Text>? {
  size = header_size(text) else text.size
  {
    read_header(text.first_bytes(size), wanted).parse(text.last_bytes(text.size - size), grid => {
      List.filled_by(2 * grid.row_count, at => "{grid.column(at % 2).cell(at / 2)}")
    })
  } catch _ {
    return none
  }
}

fn plain_cells_of(text: Str) -> List<Text>? {
  var found = List<Text>()
  sheet.each_row(text, wanted, cells => {
    for cell in cells { found.push(cell.name()) }
  }) catch _ {
    return none
  }

  found
}

expect cells_of("a,x,b\n1,,2\n 3\t,y, 4 4\r\n") == ["2", "1", "4 4", "3"]
expect cells_of("\u{feff}\n\"x\ny\", A,b\n,,\n\n0,\"1,\"\"\",2") == ["2", "1,\""]
expect cells_of("a,b\n1,2,3\n4\n") is none
expect cells_of("a,b") == []

test "plain rows are split without the CSV library" {
  ending = each("\n", "\r\n")
  rows = "1,2,,,,,,,,,,,{ending}".repeat(100)
  expect split_simple(rows, [0, 1], 13) is some(grid) and grid.row_count == 100
}

test "a lone CR is refused, wherever it falls in a block" {
  expect cells_of("a,b\n{"x".repeat(each(60..66))}\r,1\n") is none
}

test "the cells are those that the plain reader finds" (seed: u32) {
  headers: List<Str> = ["a,b,c\n", "\u{feff}c, B ,\"a\"\r\n", "\n\r\nb,\"\n\",a\n", "a,b,a\n"]
  cells: List<Str> = [
    "1",
    "two words",
    " é\t",
    "\u{c}\u{b}",
    "\u{feff}",
    "a-much-longer-cell-than-most",
  ]
  oddities: List<Str> = [",", "\n", "\r", "\"", "\"\"", "\",\n\"", ",,\n", " ", "\u{a0}"]

  var rng = random.new(seed), text = "{headers[rng.below(headers.size)]}"
  (odd_chance, ending) = (rng.float() / 20.0, if rng.chance(0.5) { "\n" } else { "\r\n" })
  for at in 0..3 * rng.below(12) {
    choices = if rng.chance(odd_chance) { oddities } else { cells }
    text.add(choices[rng.below(choices.size)])
    if not rng.chance(odd_chance) {
      text.add(if at % 3 < 2 { "," } else { ending })
    }
  }

  trace(text)
  expect cells_of(text) == plain_cells_of(text)
}

expect cells_of("a,b\n\u{a0},\u{feff}\n1,2\n") == ["2", "1"]
