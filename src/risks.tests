import random
import ./books { roster_of, scores_header, subscribers_file }
import ./random_files
import ./ranks
import ./risk_store { large_book }

// Each score's name, late rows, subscribers for whom it's too old, and risks by subscriber, and
// then the rows for unknown subscribers.
type Summary = (List<(Text, Size, Size, List<(Size, u64)>)>, Size)

fn summary(source: Source, book: Roster, fresh: Days? = none) -> Summary? {
  given = load(source, book, fresh) catch _ { return none }
  var by_score = List<(Text, Size, Size, List<(Size, u64)>)>()
  for name, number in given.score_names {
    score = given.store.scores[number]
    having =
      List.filled_by(book.ids.names.count(), at => u32(at)).filter(at => given.store.has(score, at))
    expect score.count == having.size

    kept = having.map(at => (Size(at), given.store.reading(score, at).key()))
    by_score.push((name, given.late_rows[number], score.too_old, kept))
  }

  (by_score.sorted(), given.unknown_rows)
}

fn plain_summary(text: Str, book: Roster, fresh: Days?) -> Summary? {
  given = plain_scores.parse(text, book.by_id(), fresh) catch _ { return none }
  by_score = given.by_name.map((name, score) => {
    (
      name,
      score.late_rows,
      score.too_old(),
      score.readings.map((at, kept) => (at, ranks.key_of(kept.risk))).sorted(),
    )
  })

  (by_score.sorted(), given.unknown_rows)
}

test "the risks are those that the plain reader keeps" (seed: u32, piece_size: u8) {
  var rng = random.new(seed)

  // Only a larger book has scores that few subscribers have.
  count = if rng.chance(0.2) { large_book } else { rng.below(20) }
  book = roster_of(random_files.any_subscribers(edit rng, count)) catch _ { return }

  (scored, row_count) = (rng.below(20), rng.below(40))
  text = random_files.any_scores(edit rng, scored, row_count)

  trace(text)
  source = pieces.of_text(text, 1 + Int(piece_size))

  // Most of these are at a gap between the files' dates, or a day short of one.
  ages: List<Days> = [0, 1, 29, 30, 31, 32, 1_000_000, Int.max_value()]
  for fresh in [none, some(ages[rng.below(ages.size)])] {
    expect summary(source, book, fresh) == plain_summary(text, book, fresh)
  }
}

fn january_book(size: Size) -> Roster {
  roster_of(subscribers_file("1,5,left ".repeat(size), start: "2026-01-31"))
}

test "a dispute is refused, unless a newer row settles it or it's too late to count" {
  book = january_book(each(1, large_book))
  (dates, is_refused) = each(
    (["01-01", "01-01", "01-01"], true),
    (["01-02", "01-02", "01-01"], true),
    (["01-01", "01-01", "01-31"], false),
    (["02-01", "02-01", "01-31"], false),
  )

  var text = "{scores_header}"
  for at, date in dates { text.add("s1,x,2026-{date},{at % 2}\n") }
  expect (summary(pieces.of_text(text, each(1, 1000)), book) is none) == is_refused
}

test "a dispute is refused only while it's fresh, however few have the score" {
  book = january_book(each(1, large_book))
  text = "{scores_header}s1,x,2026-01-01,1\ns1,x,2026-01-01,2\ns1,x,2025-01-01,3\n"
  source = pieces.of_text(text, each(1, 1000))
  expect summary(source, book, fresh: 30) is none
  expect summary(source, book, fresh: 29) == ([("x", 0, 1, [])], 0)
}

test "risks that differ only in their last bit are in dispute" {
  text = "{scores_header}s1,x,2026-01-01,1\ns1,x,2026-01-01,1.0000000000000002\n"
  expect summary(pieces.of_text(text, each(1, 1000)), january_book(1)) is none
}
