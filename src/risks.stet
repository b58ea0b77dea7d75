// Each subscriber's risk from each score, which is the latest that was known on their starting day.
// If only fresh risks are wanted and that one is too old, they have none.
part proofs/risks

import ./calendar { Day }
import ./columns { Numbering }
import ./grid { Refused }
import ./latest { Dated, Given }
import ./pieces { Source }
import ./plain_scores
import ./ranks { Keys }
import ./risk_rows { Piece, Row, named }
import ./risk_rules { Reading }
import ./roster { Roster }
import ./stays { Days }

// A score keeps its readings in a Map until one subscriber in `sparsest` has one. It then gets room
// for everyone, which is quicker. With more than `several` scores that room adds up, so they wait
// until they'd fill more of it.
const sparsest = 256
const several = 8
const sparsest_among_many = 16

// `late_rows` counts the rows that were excluded, and `count` the subscribers who have a risk.
// `too_old` counts those who lack one just because it wasn't fresh.
pub type Score {
  pub readonly late_rows: Size = 0,
  pub readonly count: Size = 0,
  pub readonly too_old: Size = 0,
  few: Map<u32, Reading> = Map(),
  layout: Layout = Layout {},
}

// Once a score has outgrown `few`, its readings are every `stride` in a shared list, from `first`
// on.
data Layout { first: Size = 0, stride: u32 = 0 }

inline fn Layout.place(self, subscriber: u32) -> Int {
  claim result == @slot(subscriber)

  @first + Int(subscriber) * @stride
}

// A subscriber's scores often come together, so their readings are side by side in `many`.
// `unknown_rows` counts the rows for unknown subscribers, who aren't in the other file.
// For proofs, `given` has all the other rows, late or not. With `fresh`, no risk that's kept is
// more than that many days old on the starting day.
pub type Risks {
  pub readonly score_names: Numbering = Map(),
  pub readonly scores: List<Score> = [],
  pub readonly unknown_rows: Size = 0,
  many: List<Reading> = [],
  has_had_dispute: Bool = false,
  pub readonly subscriber_count: u32,
  pub readonly fresh: Days? = none,
  pub readonly given: ProofOnly<List<Given>> = proof_only([]),
}
  claim columns.is_numbered(@score_names) and @scores.size == @score_names.size
  claim every row in @given { @score_names.has(row.score) }
  claim is_laid_out(@scores, @subscriber_count, @many.size)
  claim are_counted(@scores, @many, @subscriber_count)
  // Each risk that's kept is the latest that was given on or before its subscriber's starting day,
  // of those that aren't too old.
  claim every number, score in @scores {
    every subscriber in 0..@subscriber_count {
      latest.is_latest_in_time(
        score.kept(@many, u32(subscriber)),
        @score_names.key_at(number),
        u32(subscriber),
        @given,
        @fresh,
      )
    }
  }

pub spec fn Risks.kept(self, score: Score, subscriber: u32) -> Dated {
  score.kept(@many, subscriber)
}

// The sort keys that are kept for some subscribers, from the score that has this name.
pub spec fn Risks.keys_from(self, name: Text, subscribers: [u32]) -> [u64] {
  subscribers.map(subscriber => @kept(@score_named(name), subscriber).key)
}

pub spec fn Risks.score_named(self, name: Text) -> Score {
  number = @score_names.get(name) else return Score {}
  @scores.get(number) else Score {}
}

inline fn Risks.reading(self, score: Score, subscriber: u32) -> Reading {
  claim result.value() == @kept(score, subscriber)

  if score.layout.stride > 0 {
    @many[score.layout.place(subscriber)]
  } else {
    score.few.get(subscriber) else Reading {}
  }
}

fn Risks.has(self, score: Score, subscriber: u32) -> Bool {
  claim result == (@kept(score, subscriber).day > 0)

  @reading(score, subscriber).day() != 0
}

// The subscribers who have a risk from each of these scores. With no scores, it's nobody.
pub spec fn Risks.having_all(self, score_names: [Text]) -> [u32] {
  last = score_names.last() else return []
  others = score_names[..score_names.size - 1]
  so_far = if others.is_empty() { numbers_below(@subscriber_count) } else { @having_all(others) }
  so_far.filter(subscriber => @kept(@score_named(last), subscriber).day > 0)
}

pub fn Risks.find_having_all(self, score_names: [Text]) -> List<u32> {
  claim result == @having_all(score_names)

  if score_names.is_empty() { return [] }

  var numbers = List.filled_by(@subscriber_count, at => u32(at))
  for at, name in score_names {
    invariant numbers
      == if at == 0 { numbers_below(@subscriber_count) } else { @having_all(score_names[..at]) }
    invariant every subscriber in numbers { subscriber < @subscriber_count }

    score = @scores[@score_names[name]]
    prove identical(score, @score_named(name))
    prove score.layout == layouts_of(@scores)[@score_names[name]]
    prove score.layout.stride == 0 or score.layout.fits(@subscriber_count, @many.size)
    prove every subscriber in numbers { @has(score, subscriber) returns _ }
    spec having = numbers.filter(subscriber => @kept(@score_named(name), subscriber).day > 0)
    if score.count < @subscriber_count {
      numbers.retain(subscriber => @has(score, subscriber))
    } else {
      prove every subscriber in numbers { @kept(score, subscriber).day > 0 }
    }

    prove numbers == having
  }

  numbers
}

// The sort keys of the risks of some subscribers, who all have one from this score.
pub fn Risks.keys(self, name: Str, subscribers: [u32]) -> Keys {
  claim result.values() == @keys_from(name, subscribers)

  score = @scores[@score_names[name]]
  Keys.of(subscribers.size, at => @reading(score, subscribers[at]).key())
}

// Accepts the same files as `plain_scores.parse`, and keeps the same scores and risks.
pub fn load(source: Source, book: Roster, fresh: Days? = none) -> Risks {
  claim if succeeds { result.subscriber_count == book.details.starts.size }

  // No risk that's kept is dated after its subscriber's starting day.
  claim if succeeds { latest.have_own_starts(result.given, book.details.starts) }
  claim if succeeds {
    every score in result.scores {
      every subscriber, start in book.details.starts {
        result.kept(score, u32(subscriber)).day <= start
      }
    }
  }

  // Nor is one more than `fresh` calendar days old on that day.
  claim if succeeds { result.fresh == fresh }
  claim if succeeds and fresh is some(days) {
    every score in result.scores {
      every subscriber, start in book.details.starts {
        latest.is_at_most_days_old(result.kept(score, u32(subscriber)).day, start, days)
      }
    }
  }

  // With `fresh`, everyone who had a risk in time either has the score, or is counted as too old.
  claim if succeeds and fresh is not none {
    every number, score in result.scores {
      score.count + score.too_old == latest.having_any(
        result.score_names.key_at(number),
        result.given,
        result.subscriber_count,
      )
    }
  }

  subscriber_count = u32(book.ids.names.count())
  var all = source.fold(
    plain_scores.headings,
    Risks { subscriber_count },
    cells => risk_rows.parse(cells, book),
    (edit so_far, take piece) => so_far.add(piece),
  )

  prove every number, score in all.scores {
    score.count == latest.having_any(all.score_names.key_at(number), all.given, subscriber_count)
  } by {
    counts_all_in_time(score, all.many, all.score_names.key_at(number), all.given, subscriber_count)
  }

  // This comes first, since a dispute doesn't matter if its date is too old.
  if fresh is some(days) { all.keep_fresh(days, book.details.starts) }
  if all.has_had_dispute and all.has_dispute() { fail Refused {} }
  all
}

// If a subscriber's latest risk is too old, so are the rest. So this can wait for the end of the
// file, and reading a row costs no more for it.
fn Risks.keep_fresh(edit self, days: Days, starts: [Day]) {
  proved require @fresh is none, starts.size == @subscriber_count
  proved require latest.have_own_starts(@given, starts)
  claim @fresh == days and @given == old @given and @subscriber_count == old @subscriber_count
  claim identical(@score_names, old @score_names)
  claim every number, score in @scores {
    score.count + score.too_old == (old @scores)[number].count
  }

  earliest = starts.map(start => calendar.earliest_within(days, start))
  prove every at, start in starts { earliest[at] == latest.first_fresh_day(start, days) }
  drop_all_before(earliest, edit @scores, edit @many, proof_only(@subscriber_count))
  @fresh = days
}

// `earliest` has a day for each subscriber.
fn drop_all_before(
  earliest: [Day],
  edit all: [Score],
  edit many: [Reading],
  count: ProofOnly<u32>,
) {
  proved require earliest.size == count,
    is_laid_out(all, count, many.size),
    are_counted(all, many, count)
  claim is_laid_out(all, count, many.size) and are_counted(all, many, count)
  claim have_dropped(all, many, old all, old many, earliest, all.size)

  for number in 0..all.size {
    invariant is_laid_out(all, count, many.size) and are_counted(all, many, count)
    invariant have_dropped(all, many, old all, old many, earliest, number)

    spec (earlier, before) = (all, many)
    prove all[number].layout == layouts_of(all)[number]
    all[number].drop_before(earliest, edit many, count)
    prove layouts_of(all) == layouts_of(earlier)
    prove every other, score in all {
      other == number or every subscriber in 0..count {
        score.kept(many, subscriber) == score.kept(before, subscriber)
      }
    }
  }
}

fn Score.drop_before(edit self, earliest: [Day], edit many: [Reading], count: ProofOnly<u32>) {
  proved require earliest.size == count, @has_only(count), @count == @having(many, count)
  proved require @layout.stride == 0 or @layout.fits(count, many.size)
  claim @layout == old @layout and @has_only(count) and @count == @having(many, count)
  claim @count + @too_old == old @count
  claim every subscriber in 0..count {
    @kept(many, subscriber)
      == (old self).kept(old many, subscriber).unless_before(earliest[subscriber])
  }

  claim every at, reading in many {
    reading == (old many)[at]
      or @layout.stride > 0 and any subscriber in 0..count { @layout.slot(subscriber) == at }
  }

  var dropped: Size = 0
  if @layout.stride > 0 {
    for subscriber, day in earliest {
      invariant @count - dropped == @having(many, count)
      invariant every other in 0..count {
        kept = @kept(old many, other)
        @kept(many, other)
          == if other < subscriber { kept.unless_before(earliest[other]) } else { kept }
      }

      spec before = many
      proof slots_differ(@layout, subscriber, count)
      dropped += Int(many[@layout.place(u32(subscriber))].drop_if_before(day))
      proof differs_by_one(self, many, self, before, u32(subscriber), count)
    }
  } else {
    subscribers = @few.keys()
    for at, subscriber in subscribers {
      invariant @count - dropped == @having(many, count) and @few.keys() == subscribers
      invariant every other in 0..count {
        kept = (old self).kept(many, other)
        @kept(many, other)
          == if subscribers[..at].has(other) { kept.unless_before(earliest[other]) } else { kept }
      }

      spec before = self
      dropped += Int(@few[subscriber].drop_if_before(earliest[subscriber]))
      proof differs_by_one(self, many, before, many, subscriber, count)
    }
  }

  @count -= dropped
  @too_old = dropped
}

fn Risks.has_dispute(self) -> Bool {
  @many.any(reading => reading.is_disputed())
    or @scores.any(score => score.few.any((_, reading) => reading.is_disputed()))
}

fn Risks.add(edit self, piece: Piece) {
  require piece.subscriber_count == @subscriber_count, @fresh is none
  claim @fresh is none
  claim @given == old @given + piece.given and @subscriber_count == old @subscriber_count

  subscriber_count = @subscriber_count
  numbers = columns.merge(edit @score_names, piece.score_names)
  @scores.grow_to(@score_names.size, Score {})
  @unknown_rows += piece.unknown_rows

  spec (earlier, earlier_many) = (@scores, @many)
  prove is_laid_out(@scores, subscriber_count, @many.size)
  prove every number, score in @scores {
    every subscriber in 0..subscriber_count {
      latest.is_latest_in_time(
        score.kept(@many, subscriber),
        @score_names.key_at(number),
        subscriber,
        @given,
        fresh: none,
      )
    }
  }

  @has_had_dispute |= add_rows(edit @scores, edit @many, piece, numbers, subscriber_count)
  spec (crowded, crowded_many) = (@scores, @many)
  spread_crowded(edit @scores, edit @many, numbers, subscriber_count)
  prove every number, score in @scores { score.count == score.having(@many, subscriber_count) } by {
    has_as_many(score, @many, crowded[number], crowded_many, subscriber_count)
  }

  prove every number, score in @scores {
    every subscriber in 0..subscriber_count {
      latest.is_latest_in_time(
        score.kept(@many, subscriber),
        @score_names.key_at(number),
        subscriber,
        @given + piece.given,
        fresh: none,
      )
    }
  } by {
    kept = earlier[number].kept(earlier_many, subscriber)
    numbers_stand_for_names(
      piece.rows.size, kept, piece.rows, piece.score_names, @score_names, numbers, number,
      subscriber,
    )
    latest.stays_latest(kept, @score_names.key_at(number), subscriber, @given, piece.given)
  }

  @given = proof_only(@given + piece.given)
}

// `numbers` has the position in `all` of each of the piece's scores. Returns whether a row was in
// dispute.
fn add_rows(
  edit all: [Score],
  edit many: [Reading],
  piece: Piece,
  numbers: [u32],
  subscriber_count: u32,
) -> Bool {
  proved require is_laid_out(all, subscriber_count, many.size),
    piece.subscriber_count == subscriber_count
  proved require are_different(numbers), are_counted(all, many, subscriber_count)
  claim are_counted(all, many, subscriber_count)
  claim is_laid_out(all, subscriber_count, many.size)
  claim every number, score in all {
    every subscriber in 0..subscriber_count {
      kept = (old all)[number].kept(old many, subscriber)
      score.kept(many, subscriber)
        == after_rows(kept, piece.rows, piece.rows.size, numbers, number, subscriber)
    }
  }

  layouts = numbers.map(number => all[number].layout)
  places: ProofOnly<Places> =
    proof_only(Places { layouts: layouts_of(all), numbers, count: subscriber_count })
  var gained = List.filled(numbers.size, 0), is_disputed = false
  if layouts.any(layout => layout.stride == 0) {
    is_disputed = add_to_few(edit all, piece.rows, numbers, proof_only(subscriber_count))
  } else {
    prove every number, score in all {
      score.has_few_after(score, piece.rows, piece.rows.size, numbers, number, subscriber_count)
    } by {
      if score.layout.stride == 0 {
        has_no_rows(score, piece.rows, piece.rows.size, numbers, number, subscriber_count)
      }
    }
  }

  is_disputed |= add_to_many(edit many, piece.rows, layouts, edit gained, places)
  spec before = all
  for at, number in numbers {
    invariant every k, score in all {
      score.layout == before[k].layout and identical(score.few, before[k].few)
    }

    invariant every k, score in all {
      score.count == before[k].count + gain_of(k, numbers, gained, at)
    }

    all[number].count += gained[at]
    all[number].late_rows += piece.late_rows[at]
  }

  prove layouts_of(all) == places.layouts
  prove every number, score in all { score.count == score.having(many, subscriber_count) } by {
    gain_is_right(number, places, layouts, gained, many, old many, piece.rows)
    count_is_right(score, many, before[number], (old all)[number], old many, subscriber_count)
  }

  is_disputed
}

fn add_to_few(
  edit all: [Score],
  rows: [Row],
  numbers: [u32],
  subscriber_count: ProofOnly<u32>,
) -> Bool {
  proved require every row in rows { row.subscriber < subscriber_count and row.reading.day() > 0 }
  proved require every score in all { score.has_only(subscriber_count) }
  claim every number, score in all {
    score.has_few_after((old all)[number], rows, rows.size, numbers, number, subscriber_count)
  }

  var is_disputed = false
  for at, row in rows {
    invariant every number, one in all {
      one.has_few_after((old all)[number], rows, at, numbers, number, subscriber_count)
    }

    edit score = all[numbers[row.score]]
    if score.layout.stride > 0 { continue }

    spec before = score
    edit kept = score.few.get_or_insert(row.subscriber, Reading {})
    is_first = kept.day() == 0
    is_disputed |= kept.update(row.reading)
    score.count += Int(is_first)
    proof differs_by_one(score, [], before, [], row.subscriber, subscriber_count)
  }

  is_disputed
}

// So many readings are asked for from memory together, and then updated.
const batch_size = 128

// Counts each score's new subscribers in `gained`, and returns whether a row was in dispute.
fn add_to_many(
  edit many: [Reading],
  rows: [Row],
  layouts: [Layout],
  edit gained: [Int],
  all: ProofOnly<Places>,
) -> Bool {
  proved require all.are_for(rows, layouts, many.size)
  proved require gained.size == layouts.size, every count in gained { count == 0 }
  claim all.have_rows(many, old many, rows, rows.size)
  claim are_gains(gained, layouts, many, old many, all.count)

  var places = [0; batch_size], is_disputed = false, first: Size = 0
  while first < rows.size {
    batch = rows[first..].first_items(batch_size)
    for at, row in batch {
      invariant every k in 0..at {
        batch[k].score < layouts.size
          and places[k] == layouts[batch[k].score].slot(batch[k].subscriber)
      }

      places[at] = layouts[row.score].place(row.subscriber)
    }

    // A reading may end in the cache line where the next begins.
    for place in places[..batch.size] {
      many.prefetch(place)
      many.prefetch(place + 1)
    }

    for at, row in batch {
      invariant all.have_rows(many, old many, rows, first + at)

      prove row == rows[first + at]
      if layouts[row.score].stride == 0 { continue }

      spec before = many
      edit kept = many[places[at]]
      gained[row.score] += Int(kept.day() == 0)
      if kept.update(row.reading) { is_disputed = true }
      proof one_more_row(all, layouts, many, before, old many, rows, first + at)
    }

    first += batch.size
  }

  is_disputed
}

// Once one of these scores has outgrown `few`, spreads out all of them that are halfway there.
fn spread_crowded(
  edit all: [Score],
  edit many: List<Reading>,
  numbers: [u32],
  subscriber_count: u32,
) {
  proved require is_laid_out(all, subscriber_count, many.size), are_different(numbers)
  claim is_laid_out(all, subscriber_count, many.size)
  claim keep_the_same(all, many, old all, old many, subscriber_count)

  one_in = if all.size <= several { sparsest } else { sparsest_among_many }
  if numbers.all(number => all[number].few.size * one_in <= subscriber_count) { return }

  crowded = numbers.filter(number => 2 * all[number].few.size * one_in > subscriber_count)
  spread_out(edit all, edit many, crowded, subscriber_count)
}

// Moves some scores' readings into a new stretch of `many`, which they share.
fn spread_out(edit all: [Score], edit many: List<Reading>, numbers: [u32], subscriber_count: u32) {
  proved require is_laid_out(all, subscriber_count, many.size), are_different(numbers)
  proved require every number in numbers { number < all.size and all[number].layout.stride == 0 }
  claim is_laid_out(all, subscriber_count, many.size)
  claim keep_the_same(all, many, old all, old many, subscriber_count)

  (start, stride) = (many.size, u32(numbers.size))
  many.grow_by(numbers.size * subscriber_count, Reading {})

  for at, number in numbers {
    invariant every later in at..numbers.size { all[numbers[later]].layout.stride == 0 }
    invariant every later in at..numbers.size {
      is_free(Layout { first: start + later, stride }, all, many, subscriber_count)
    }

    layout = Layout { first: start + at, stride }
    prove every later in at + 1..numbers.size {
      layout.avoids(Layout { first: start + later, stride }, subscriber_count)
    } by {
      take_turns(layout, Layout { first: start + later, stride }, start, subscriber_count)
    }

    move_to(layout, edit all, edit many, number, proof_only(subscriber_count))
  }
}

fn move_to(
  layout: Layout,
  edit all: [Score],
  edit many: [Reading],
  number: u32,
  count: ProofOnly<u32>,
) {
  proved require is_laid_out(all, count, many.size),
    number < all.size,
    all[number].layout.stride == 0
  proved require is_free(layout, all, many, count)
  claim is_laid_out(all, count, many.size) and keep_the_same(all, many, old all, old many, count)
  claim every other, score in all {
    score.layout == if other == number { layout } else { (old all)[other].layout }
  }

  claim every spare: Layout {
    if is_free(spare, old all, old many, count) and layout.avoids(spare, count) {
      is_free(spare, all, many, count)
    }
  }

  copy_to(layout, all[number].few, edit many, count)
  (all[number].layout, all[number].few) = (layout, Map())
}

fn copy_to(layout: Layout, few: Map<u32, Reading>, edit many: [Reading], count: ProofOnly<u32>) {
  proved require layout.is_blank(many, count), every subscriber, _ in few { subscriber < count }
  claim every subscriber in 0..count {
    many[layout.slot(subscriber)] == (few.get(subscriber) else Reading {})
  }

  claim every at, reading in many {
    reading == (old many)[at] or any subscriber in 0..count { layout.slot(subscriber) == at }
  }

  for subscriber, reading in few {
    invariant every other in 0..count {
      many[layout.slot(other)]
        == if _rest.has(other) { Reading {} } else { few.get(other) else Reading {} }
    }

    proof slots_differ(layout, subscriber, count)
    many[layout.place(subscriber)] = reading
  }
}
