import random

// Names that are alike, on both sides of each length at which they're handled differently.
fn any_name(edit rng: random.Rng) -> Text {
  parts: List<Str> = ["a", "b", "\u{0}", "é", "aaaaaaa", "aaaaaaaa"]
  List.filled_by(rng.below(5), _ => parts[rng.below(parts.size)]).join("")
}

fn names_of(texts: [Text]) -> Names {
  var all = Names()
  for text in texts { all.push("{text},more text", 0, text.size) }
  all
}

// Gives each name's number, if it's there. A name's note is ten times its number.
fn look_up(given: [Text], wanted: [Text]) -> List<Int?>? {
  all = names_of(given)
  index = try Index.of(all, List.filled_by(given.size, number => u32(10 * number)))

  var ends: List<Size> = [0]
  for at, name in wanted { ends.push(ends[at] + name.size) }
  index.find_all(wanted.join(""), wanted.size, at => (ends[at], ends[at + 1])).map(found => {
    if found.count == 0 { return none }
    expect found.note == 10 * (found.count - 1)
    Int(found.count) - 1
  })
}

test "names come back as they were given" (first: List<Text>, second: List<Text>) {
  var all = names_of(first)
  all.extend(names_of(second))
  expect List.filled_by(all.count(), number => all.name(number)) == first + second
}

test "an index finds names as a search would" (seed: u32, count: u8) {
  var rng = random.new(seed), given = List<Text>()
  for _ in 0..count { given.push_unique(any_name(edit rng)) }

  wanted = List.filled_by(100, _ => any_name(edit rng))
  expect look_up(given, wanted) == wanted.map(name => given.find(name))
}

test "a repeated name is noticed" (seed: u32, count: u8) {
  var rng = random.new(seed)
  given = List.filled_by(count % 40, _ => any_name(edit rng))
  expect (look_up(given, []) is none) == (Set.of(given).size < given.size)
}

test "full buckets spill over, even from the last to the first" {
  numerals = List.filled_by(200, n => "{n}")
  ten = names_of(numerals[..10])
  index = Index.of(ten, List.filled(10, u32(0))) else panic("they're all different")
  crowded =
    numerals.filter(name => index.home(digest_of(name, 0, name.size)) == index.buckets.size - 1)

  expect look_up(crowded[..10], crowded[..20])
    == crowded[..20].map(name => crowded[..10].find(name))
}

test "a name of eight zeros isn't taken for an empty slot" {
  zeros = "\u{0}".repeat(8)
  expect look_up(["a"], [zeros]) == [none]
  expect look_up(["a", zeros], [zeros]) == [1]
}

test "long names with the same hash are told apart" {
  (a, b): (Text, Text) = ("customerrbda0a0b", "Z2PzKZsk8X9GP7C8")
  expect digest_of(a, 0, a.size) == digest_of(b, 0, b.size)
  expect look_up([a], [a, b]) == [0, none]
  expect look_up([a, b], [b, a]) == [1, 0]
}

test "a long name isn't taken for one that differs in any byte, or that it starts with" {
  name: Text = "a name that spans several words"
  all = names_of([name])
  expect all.holds(0, name) and not all.holds(0, name.first_bytes(name.size - 1))

  var other = copy name.bytes
  other[each(0..name.size)] = '!'
  expect not all.holds(0, other)
}
