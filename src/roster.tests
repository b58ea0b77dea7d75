import random
import ./sheets

fn expect_plain_reading(text: Str, piece_size: pieces.PieceSize) {
  trace(text)
  expected: List<MapEntry<Text, Subscriber>>? = subscribers.parse(text).entry_list() catch _ {
    none
  }

  found: List<MapEntry<Text, Subscriber>>? = load(pieces.of_text(text, piece_size))
      .by_id()
      .entry_list() catch _ {
    none
  }

  expect found == expected
}

test "the subscribers are those that the plain reader finds" (seed: u32, piece_size: u8) {
  var rng = random.new(seed)
  count = rng.below(30)
  expect_plain_reading(sheets.any_subscribers(edit rng, count), 1 + Int(piece_size))
}

test "each bad cell is refused, as is an id that's repeated in another piece" {
  row: Str = each(
    ",pro,1,2026-01-01,5,left",
    "ann,pro,1,2026-01-01,5,left",
    "bo, ,1,2026-01-01,5,left",
    "bo,pro,-1,2026-01-01,5,left",
    "bo,pro,1.005,2026-01-01,5,left",
    "bo,pro,1,2026-02-30,5,left",
    "bo,pro,1,2026-01-01,-5,left",
    "bo,pro,1,2026-01-01,5,Left",
  )

  text = "subscriber,segment,value,start,days,status\nann,pro,1,2026-01-01,5,current\n{row}\n"
  expect load(pieces.of_text(text, each(1, 1000))) fails Refused {}
}
