// Each subscriber's risk from each score, which is the latest that was known on their starting day.
import ./columns { Day, Numbering }
import ./grid { Grid, Refused }
import ./pieces { Source }
import ./roster { Roster }
import ./scores

// A risk's sort key is in halves, so that a reading takes 12 bytes. `stamp` is twice its day, and
// one more if that day has another risk too. It's 0 where there's no reading.
data Reading { stamp: u32 = 0, high: u32 = 0, low: u32 = 0 }

fn Reading.new(day: Day, key: u64) -> Reading {
  Reading { stamp: 2 * day, high: u32(key >> 32), low: u32.wrap(key) }
}

fn Reading.day(self) -> u32 { @stamp / 2 }

fn Reading.key(self) -> u64 { (u64(@high) << 32) | u64(@low) }

fn Reading.is_disputed(self) -> Bool { @stamp % 2 == 1 }

// A dispute doesn't matter if a newer reading follows.
fn Reading.update(edit self, given: Reading) {
  claim @day() == max((old self).day(), given.day())

  if given.day() > @day() {
    self = given
  } else if given.day() == @day() and given.key() != @key() {
    @stamp |= 1
  }
}

// Readings are in `few` until one subscriber in `sparsest` has one, and then they're all in `many`.
// So a file with a great many scores doesn't need a long list for each.
const sparsest = 128

// `late_rows` counts the rows that were excluded, and `count` the subscribers who have a risk.
pub type Score {
  pub readonly late_rows: Size = 0,
  pub readonly count: Size = 0,
  few: Map<u32, Reading> = Map(),
  many: List<Reading> = [],
}

inline fn Score.reading(self, subscriber: u32) -> Reading {
  if subscriber < @many.size { @many[subscriber] } else { @few.get(subscriber) else Reading {} }
}

pub inline fn Score.has(self, subscriber: u32) -> Bool { @reading(subscriber).stamp != 0 }

// The sort key of a risk that the subscriber has.
pub inline fn Score.key(self, subscriber: u32) -> u64 { @reading(subscriber).key() }

fn Score.add_to_few(edit self, row: Row, subscriber_count: Size) {
  @few.get_or_insert(row.subscriber, Reading {}).update(row.reading)
  if @few.size * sparsest < subscriber_count { return }

  @many = List.filled(subscriber_count, Reading {})
  for subscriber, reading in @few { @many[subscriber] = reading }
  @few = Map()
}

fn Score.finish(edit self) {
  var count = @few.size, is_disputed = @few.any((_, reading) => reading.is_disputed())
  for reading in @many {
    count += Int(reading.stamp != 0)
    is_disputed |= reading.is_disputed()
  }

  if is_disputed { fail Refused {} }
  @count = count
}

// `unmatched_rows` counts the rows for subscribers who aren't in the other file.
pub data Risks { by_name: Map<Text, Score>, unmatched_rows: Size }

// Accepts the same files as `scores.parse`, and keeps the same risks.
pub fn load(source: Source, book: Roster) -> Risks {
  subscriber_count = book.ids.names.count()
  var all = source.fold(
    scores.headings,
    Gathered {},
    cells => parse(cells, book),
    (edit so_far, take piece) => so_far.add(piece, subscriber_count),
  )

  all.scores.parallel_each((_, edit score) => score.finish())

  // A score that only strangers have isn't reported on.
  var by_name = Map<Text, Score>()
  for number, score in take all.scores {
    if score.count + score.late_rows > 0 { by_name[all.score_names.key_at(number)] = score }
  }

  Risks { by_name, unmatched_rows: all.unmatched_rows }
}

// How many rows ahead a loop asks for the memory that it will need.
const lookahead = 24

data Row { subscriber: u32, score: u32, reading: Reading }

// A piece numbers its scores for itself. `rows` has those that are in time.
data Piece { score_names: Numbering, rows: List<Row>, late_rows: List<Size>, unmatched_rows: Size }

simd fn parse(cells: Grid, book: Roster) -> Piece {
  ids = cells.column(0)
  var digests = List.filled(ids.size, u64(0))
  (score_names, score_numbers) = columns.to_numbered(cells.column(1), row => {
    (from, to) = ids.span(row)
    digests[row] = book.ids.ask(ids.text, from, to)
  })

  found = book.ids.find_all(digests, ids.text, row => ids.span(row))
  days = columns.to_days(cells.column(2))
  keys = columns.to_risk_keys(cells.column(3))

  var rows = List.filled(found.size, Row { subscriber: 0, score: 0, reading: Reading {} })
  var late_rows = List.filled(score_names.size, Size(0))
  var kept: Size = 0, unmatched_rows: Size = 0
  for at, id in found {
    if id.count == 0 {
      unmatched_rows += 1
      continue
    }

    // Late rows are too many to predict, so each row is written, and a late one is written over.
    is_late = days[at] > id.note
    rows[kept] = Row {
      subscriber: id.count - 1,
      score: score_numbers[at],
      reading: Reading(days[at], keys[at]),
    }

    kept += Int(not is_late)
    late_rows[score_numbers[at]] += Int(is_late)
  }

  rows.truncate(kept)
  Piece { score_names, rows, late_rows, unmatched_rows }
}

data Gathered { score_names: Numbering = Map(), scores: List<Score> = [], unmatched_rows: Size = 0 }

fn Gathered.add(edit self, piece: Piece, subscriber_count: Size) {
  numbers = columns.merge(edit @score_names, piece.score_names)
  @scores.grow_to(@score_names.size, Score {})
  @unmatched_rows += piece.unmatched_rows
  for at, late_rows in piece.late_rows { @scores[numbers[at]].late_rows += late_rows }

  for at, row in piece.rows {
    if piece.rows.get(at + lookahead) is some(soon) {
      // A reading may end in the cache line where the next begins.
      many = @scores[numbers[soon.score]].many
      many.prefetch(soon.subscriber)
      many.prefetch(Int(soon.subscriber) + 1)
    }

    edit score = @scores[numbers[row.score]]
    if row.subscriber < score.many.size {
      score.many[row.subscriber].update(row.reading)
    } else {
      score.add_to_few(row, subscriber_count)
    }
  }
}
