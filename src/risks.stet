// Each subscriber's risk from each score, which is the latest that was known on their starting day.
import ./columns { Day, Numbering }
import ./grid { Grid, Refused }
import ./names { Found }
import ./pieces { Source }
import ./ranks { Keys }
import ./roster { Roster }
import ./scores

// A risk's sort key is in halves, so that a reading takes 12 bytes. `stamp` is twice its day, and
// one more if that day has another risk too. It's 0 where there's no reading.
data Reading { stamp: u32 = 0, high: u32 = 0, low: u32 = 0 }

fn Reading.new(day: Day, key: u64) -> Reading {
  Reading { stamp: 2 * day, high: u32(key >> 32), low: u32.wrap(key) }
}

fn Reading.day(self) -> u32 { @stamp / 2 }

fn Reading.key(self) -> u64 { (u64(@high) << 32) | u64(@low) }

fn Reading.is_disputed(self) -> Bool { @stamp % 2 == 1 }

// Returns whether the two are in dispute, which won't matter if a newer reading follows.
inline fn Reading.update(edit self, given: Reading) -> Bool {
  claim @day() == max((old self).day(), given.day())

  if given.day() > @day() {
    self = given
    return false
  }

  is_disputed = given.day() == @day() and given.key() != @key()
  if is_disputed { @stamp |= 1 }
  is_disputed
}

// A score keeps its readings in a Map until one subscriber in `sparsest` has one. So a file with a
// great many scores doesn't need room for every subscriber in each.
const sparsest = 256

// `late_rows` counts the rows that were excluded, and `count` the subscribers who have a risk.
pub type Score {
  pub readonly late_rows: Size = 0,
  pub readonly count: Size = 0,
  few: Map<u32, Reading> = Map(),
  layout: Layout = Layout {},
}

// Once a score has outgrown `few`, its readings are every `stride` in a shared list, from `first`
// on.
data Layout { first: Size = 0, stride: u32 = 0 }

inline fn Layout.place(self, subscriber: u32) -> Int { @first + Int(subscriber) * @stride }

// A subscriber's scores often come together, so their readings are side by side in `many`.
// `unmatched_rows` counts the rows for subscribers who aren't in the other file.
pub type Risks {
  pub readonly score_names: Numbering = Map(),
  pub readonly scores: List<Score> = [],
  pub readonly unmatched_rows: Size = 0,
  many: List<Reading> = [],
  has_had_dispute: Bool = false,
}

inline fn Risks.reading(self, score: Score, subscriber: u32) -> Reading {
  if score.layout.stride > 0 {
    @many[score.layout.place(subscriber)]
  } else {
    score.few.get(subscriber) else Reading {}
  }
}

pub fn Risks.has(self, score: Score, subscriber: u32) -> Bool {
  @reading(score, subscriber).stamp != 0
}

// The sort keys of the risks of some subscribers, who all have one from this score.
pub fn Risks.keys(self, score: Score, subscribers: [u32]) -> Keys {
  Keys.of(subscribers.size, at => @reading(score, subscribers[at]).key())
}

// Accepts the same files as `scores.parse`, and keeps the same risks. It also lists any score that
// only strangers have, with no rows.
pub fn load(source: Source, book: Roster) -> Risks {
  subscriber_count = book.ids.names.count()
  all = source.fold(
    scores.headings,
    Risks {},
    cells => parse(cells, book),
    (edit so_far, take piece) => so_far.add(piece, subscriber_count),
  )

  if all.has_had_dispute and all.has_dispute() { fail Refused {} }
  all
}

fn Risks.has_dispute(self) -> Bool {
  @many.any(reading => reading.is_disputed())
    or @scores.any(score => score.few.any((_, reading) => reading.is_disputed()))
}

data Row { subscriber: u32, score: u32, reading: Reading }

spec fn Row.is_in_time_for(self, found: [Found]) -> Bool {
  any id in found { id.count == @subscriber + 1 and @reading.day() <= id.note }
}

// A piece numbers its scores for itself. `rows` has those that are in time.
data Piece { score_names: Numbering, rows: List<Row>, late_rows: List<Size>, unmatched_rows: Size }

simd fn parse(cells: Grid, book: Roster) -> Piece {
  ids = cells.column(0)
  found = book.ids.find_all(ids.text, ids.size, row => ids.span(row))
  (score_names, score_numbers) = columns.to_numbered(cells.column(1))
  days = columns.to_days(cells.column(2))
  keys = columns.to_risk_keys(cells.column(3))
  drop_late(found, score_names, score_numbers, days, keys)
}

// The lists have an item for each row, and an id's note is its subscriber's starting day.
simd fn drop_late(
  found: [Found],
  take score_names: Numbering,
  score_numbers: [u32],
  days: [Day],
  keys: [u64],
) -> Piece {
  require score_numbers.size == found.size, days.size == found.size, keys.size == found.size

  // No risk that's kept is dated after its subscriber's starting day.
  claim every row in result.rows { row.is_in_time_for(found) }

  var rows = List.filled(found.size, Row { subscriber: 0, score: 0, reading: Reading {} })
  var late_rows = List.filled(score_names.size, Size(0))
  var kept: Size = 0, unmatched_rows: Size = 0
  for at, id in found {
    if id.count == 0 {
      unmatched_rows += 1
      continue
    }

    // Late rows are too many to predict, so each row is written, and a late one is written over.
    is_late = days[at] > id.note
    rows[kept] = Row {
      subscriber: id.count - 1,
      score: score_numbers[at],
      reading: Reading(days[at], keys[at]),
    }

    kept += Int(not is_late)
    late_rows[score_numbers[at]] += Int(is_late)
  }

  rows.truncate(kept)
  Piece { score_names, rows, late_rows, unmatched_rows }
}

fn Risks.add(edit self, piece: Piece, subscriber_count: Size) {
  numbers = columns.merge(edit @score_names, piece.score_names)
  @scores.grow_to(@score_names.size, Score {})
  @unmatched_rows += piece.unmatched_rows
  for at, late_rows in piece.late_rows { @scores[numbers[at]].late_rows += late_rows }

  layouts = numbers.map(number => @scores[number].layout)
  var gained = List.filled(numbers.size, 0)
  if layouts.any(layout => layout.stride == 0) { @add_to_few(piece.rows, numbers) }
  @has_had_dispute |= add_to_many(edit @many, piece.rows, layouts, edit gained)
  for at, number in numbers { @scores[number].count += gained[at] }

  if numbers.any(number => @scores[number].few.size * sparsest > subscriber_count) {
    @spread_out(
      numbers.filter(number => 2 * @scores[number].few.size * sparsest > subscriber_count),
      subscriber_count,
    )
  }
}

fn Risks.add_to_few(edit self, rows: [Row], numbers: [u32]) {
  for row in rows {
    edit score = @scores[numbers[row.score]]
    if score.layout.stride > 0 { continue }

    @has_had_dispute |= score.few.get_or_insert(row.subscriber, Reading {}).update(row.reading)
    score.count = score.few.size
  }
}

// So many readings are asked for from memory together, and then updated.
const batch_size = 128

// Counts each score's new subscribers in `gained`, and returns whether a row was in dispute.
fn add_to_many(edit many: [Reading], rows: [Row], layouts: [Layout], edit gained: [Int]) -> Bool {
  var places = [0; batch_size], is_disputed = false
  for batch in rows.chunks(batch_size) {
    for at, row in batch { places[at] = layouts[row.score].place(row.subscriber) }

    // A reading may end in the cache line where the next begins.
    for place in places[..batch.size] {
      many.prefetch(place)
      many.prefetch(place + 1)
    }

    for at, row in batch {
      if layouts[row.score].stride == 0 { continue }

      edit kept = many[places[at]]
      gained[row.score] += Int(kept.stamp == 0)
      if kept.update(row.reading) { is_disputed = true }
    }
  }

  is_disputed
}

// Moves some scores' readings into a new stretch of `many`, which they share.
fn Risks.spread_out(edit self, numbers: [u32], subscriber_count: Size) {
  start = @many.size
  @many.grow_by(numbers.size * subscriber_count, Reading {})
  for at, number in numbers {
    edit score = @scores[number]
    score.layout = Layout { first: start + at, stride: u32(numbers.size) }
    for subscriber, reading in score.few { @many[score.layout.place(subscriber)] = reading }
    score.few = Map()
  }
}
