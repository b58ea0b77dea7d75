// The fast and plain readers share this module's rules, so comparing them can't check those. These
// tests know what they wrote instead.
import random
import ./random_files

// Each row's line and its cells from the columns a and b, or the line that's refused.
type Outcome = rows(List<(Size, Text, Text)>) | refused(Size)

fn outcome_of(text: Str) -> Outcome {
  var rows = List<(Size, Text, Text)>()
  each_row(text, ["a", "b"], cells => {
    rows.push((cells[0].line, cells[0].text, cells[1].text))
  }) catch e {
    return :refused(e.line)
  }

  :rows(rows)
}

table Heading | spelling: Str | column: Str {
  a           | "a"           | "a"
  loud_a      | " A"          | "a"
  b           | "b"           | "b"
  notes       | "notes"       | "notes"
  loud_notes  | "NOTES "      | "notes"
  unnamed     | ""            | ""
}

test "a header needs each wanted column once, whatever else it has" {
  headings = List.filled_by(4, _ => each(Heading.all))
  names = headings.map(heading => heading.column)
  found = outcome_of("{headings.map(heading => heading.spelling).join(",")},last\n0,1,2,3,4\n")
  if names.count(name => name == "a") == 1 and names.count(name => name == "b") == 1 {
    expect names.find("a") is some(a)
      and names.find("b") is some(b)
      and found == :rows([(2, "{a}", "{b}")])
  } else {
    expect found == :refused(1)
  }
}

test "blank rows change nothing but line numbers, wherever they are" (seed: u32) {
  var rng = random.new(seed), rows = List<(Size, Text, Text)>()
  var text = "{random_files.any_blank_rows(edit rng)}a,b\n"
  for number in 0..rng.below(4) {
    text.add("{random_files.any_blank_rows(edit rng)}{number},x\n")
    rows.push((text.count("\n"), "{number}", "x"))
  }

  text.add(random_files.any_blank_rows(edit rng))
  trace(text)
  expect outcome_of(text) == :rows(rows)
}

test "a row that isn't blank needs a cell for each heading" {
  expect outcome_of("a,b\n{each("1", "1,2,", ",,3")}\n") == :refused(2)
}

test "a mistake is named by the line that it's on" (seed: u32) {
  (above, bad_row): (Str, Str) = each(
    ("", "a,c"),
    ("", "a,b,a"),
    ("", "a,b\""),
    ("a,b\n", "1"),
    ("a,b\n\"two\nlines\",2\n", "1,2\""),
  )

  var rng = random.new(seed)
  text = "{random_files.any_blank_rows(edit rng)}{above}{bad_row}\n"
  expect outcome_of(text) == :refused(text.count("\n"))
}
