import random

// Names that are alike, on both sides of each length at which they're handled differently.
fn any_name(edit rng: random.Rng) -> Text {
  parts: List<Str> = ["a", "b", "\u{0}", "é", "aaaaaaa", "aaaaaaaa"]
  List.filled_by(rng.below(5), _ => parts[rng.below(parts.size)]).join("")
}

fn names_of(texts: [Text]) -> Names {
  var all = Names()
  for text in texts { all.push("{text},more text", 0, text.size) }
  all
}

fn Index.look_up(self, wanted: [Text]) -> List<u32> {
  var ends: List<Size> = [0]
  for at, name in wanted { ends.push(ends[at] + name.size) }
  @find_all(wanted.join(""), wanted.size, at => (ends[at], ends[at + 1]))
}

test "names come back as they were given" (first: List<Text>, second: List<Text>) {
  var all = names_of(first)
  all.extend(names_of(second))
  expect List.filled_by(all.count(), number => all.name(number)) == first + second
}

test "an index numbers and finds names as a search would" (seed: u32, count: u8) {
  var rng = random.new(seed), index = Index(), seen = List<Text>()
  for _ in 0..count {
    name = any_name(edit rng)
    seen.push_unique(name)
    expect seen.find(name) == Int(index.number_of(name, 0, name.size))
  }

  wanted = List.filled_by(100, _ => any_name(edit rng))
  expected = wanted.map(name => seen.find(name).map(at => u32(at)) else unknown)
  expect index.look_up(wanted) == expected
  expect Index.of(names_of(seen)) is some(whole) and whole.look_up(wanted) == expected
}

test "a repeated name is noticed" (seed: u32, count: u8) {
  var rng = random.new(seed)
  given = List.filled_by(count % 40, _ => any_name(edit rng))
  expect (Index.of(names_of(given)) is none) == (Set.of(given).size < given.size)
}

test "full buckets spill over, even from the last to the first" {
  three_buckets = Index.with_room(Names(), 25)
  crowded = List
    .filled_by(200, n => "{n}")
    .filter(name => three_buckets.home(mix(digest_of(name, 0, name.size))) == 2)

  index = Index.of(names_of(crowded[..25])) else panic("they're all different")
  expect index.look_up(crowded[..40])
    == List.filled_by(40, at => if at < 25 { u32(at) } else { unknown })
}

test "merging adds only the new names" {
  var index = Index.of(names_of(["north", "small business"])) else panic("they differ")
  other = Index.of(names_of(["small business", "south", "north"])) else panic("they differ")
  expect index.merge(other) == [1, 2, 0]
}
