// Keeps a reading for each subscriber and score, in little room whether few or many have that
// score. Which readings are kept is up to risk_rules.stet.
part proofs/risk_store

import ./calendar { Day }
import ./latest { Dated }
import ./risk_rows { Row }
import ./risk_rules { Reading }

// A score keeps its readings in a Map until one subscriber in `sparsest` has one. It then gets room
// for everyone, which is quicker. With more than `several` scores that room adds up, so they wait
// until they'd fill more of it.
const sparsest = 256
const several = 8
const sparsest_among_many = 16

// `count` is how many subscribers have a risk, and `too_old` is how many lack one just because it
// wasn't fresh.
pub type Score {
  pub readonly count: Size = 0,
  pub readonly too_old: Size = 0,
  few: Map<u32, Reading> = Map(),
  layout: Layout = Layout {},
}

// A score that nobody has.
pub spec fn unheard_of() -> Score { Score {} }

// Once a score has outgrown `few`, its readings are every `stride` in a shared list, from `first`
// on.
data Layout { first: Size = 0, stride: u32 = 0 }

inline fn Layout.place(self, subscriber: u32) -> Int {
  claim result == @slot(subscriber)

  @first + Int(subscriber) * @stride
}

// A subscriber's scores often come together, so their readings are side by side in `many`.
pub type Store {
  pub readonly scores: List<Score>,
  many: List<Reading>,
  pub readonly subscriber_count: u32,
}
  claim is_laid_out(@scores, @subscriber_count, @many.size)
  claim are_counted(@scores, @many, @subscriber_count)

pub fn Store.new(subscriber_count: u32) -> Store {
  Store { scores: [], many: [], subscriber_count }
}

pub spec fn Store.kept(self, score: Score, subscriber: u32) -> Dated {
  score.kept(@many, subscriber)
}

// How many of the subscribers before `end` have a risk from this score.
pub spec fn Store.having(self, score: Score, end: u32) -> Int { score.having(@many, end) }

pub inline fn Store.reading(self, score: Score, subscriber: u32) -> Reading {
  claim result.value() == @kept(score, subscriber)

  if score.layout.stride > 0 {
    @many[score.layout.place(subscriber)]
  } else {
    score.few.get(subscriber) else Reading {}
  }
}

pub fn Store.has(self, score: Score, subscriber: u32) -> Bool {
  claim result == (@kept(score, subscriber).day > 0)

  @reading(score, subscriber).day() != 0
}

// Leaves just the subscribers who have a risk from the score with this number.
pub fn Store.narrow(self, number: u32, edit subscribers: List<u32>) {
  proved require every subscriber in subscribers { subscriber < @subscriber_count }
  claim subscribers
    == (old subscribers).filter(subscriber => @kept(@scores[number], subscriber).day > 0)

  score = @scores[number]
  prove score.layout == layouts_of(@scores)[number]
  prove score.layout.stride == 0 or score.layout.fits(@subscriber_count, @many.size)
  prove every subscriber in subscribers { @has(score, subscriber) returns _ }
  if score.count < @subscriber_count {
    subscribers.retain(subscriber => @has(score, subscriber))
  } else {
    prove every subscriber in subscribers { @kept(score, subscriber).day > 0 }
  }
}

pub fn Store.has_dispute(self) -> Bool {
  @many.any(reading => reading.is_disputed())
    or @scores.any(score => score.few.any((_, reading) => reading.is_disputed()))
}

// Adds scores that nobody has yet, until there are this many.
pub fn Store.grow_to(edit self, score_count: Size) {
  require score_count >= @scores.size
  claim @scores.size == score_count and @subscriber_count == old @subscriber_count
  claim every number, score in @scores {
    every subscriber in 0..@subscriber_count {
      @kept(score, subscriber)
        == if number < old @scores.size {
          (old self).kept((old @scores)[number], subscriber)
        } else {
          Dated {}
        }
    }
  }

  @scores.grow_to(score_count, Score {})
}

// Updates a reading with each row. `numbers` has the position here of each of the rows' scores.
// Returns whether a row was in dispute.
pub fn Store.add(edit self, rows: [Row], numbers: [u32]) -> Bool {
  proved require are_different(numbers)
  proved require every row in rows {
    row.score < numbers.size and row.subscriber < @subscriber_count and row.reading.day() > 0
  }

  claim @scores.size == old @scores.size and @subscriber_count == old @subscriber_count
  claim every number, score in @scores {
    every subscriber in 0..@subscriber_count {
      kept = (old self).kept((old @scores)[number], subscriber)
      @kept(score, subscriber) == after_rows(kept, rows, rows.size, numbers, number, subscriber)
    }
  }

  subscriber_count = @subscriber_count
  is_disputed = add_rows(edit @scores, edit @many, rows, numbers, subscriber_count)
  spread_crowded(edit @scores, edit @many, numbers, subscriber_count)
  is_disputed
}

// Drops each subscriber's readings from before their own day in `earliest`, and counts them as too
// old.
pub fn Store.drop_before(edit self, earliest: [Day]) {
  proved require earliest.size == @subscriber_count
  claim @scores.size == old @scores.size and @subscriber_count == old @subscriber_count
  claim every number, score in @scores {
    earlier = (old @scores)[number]
    score.count + score.too_old == earlier.count and every subscriber, day in earliest {
      @kept(score, u32(subscriber)) == (old self).kept(earlier, u32(subscriber)).unless_before(day)
    }
  }

  drop_all_before(earliest, edit @scores, edit @many, proof_only(@subscriber_count))
}

fn add_rows(
  edit all: [Score],
  edit many: [Reading],
  rows: [Row],
  numbers: [u32],
  subscriber_count: u32,
) -> Bool {
  proved require is_laid_out(all, subscriber_count, many.size)
  proved require every row in rows {
    row.score < numbers.size and row.subscriber < subscriber_count and row.reading.day() > 0
  }

  proved require are_different(numbers), are_counted(all, many, subscriber_count)
  claim are_counted(all, many, subscriber_count)
  claim is_laid_out(all, subscriber_count, many.size)
  claim every number, score in all {
    every subscriber in 0..subscriber_count {
      kept = (old all)[number].kept(old many, subscriber)
      score.kept(many, subscriber) == after_rows(kept, rows, rows.size, numbers, number, subscriber)
    }
  }

  layouts = numbers.map(number => all[number].layout)
  places: ProofOnly<Places> =
    proof_only(Places { layouts: layouts_of(all), numbers, count: subscriber_count })
  var gained = List.filled(numbers.size, 0), is_disputed = false
  if layouts.any(layout => layout.stride == 0) {
    is_disputed = add_to_few(edit all, rows, numbers, proof_only(subscriber_count))
  } else {
    prove every number, score in all {
      score.has_few_after(score, rows, rows.size, numbers, number, subscriber_count)
    } by {
      if score.layout.stride == 0 {
        has_no_rows(score, rows, rows.size, numbers, number, subscriber_count)
      }
    }
  }

  is_disputed |= add_to_many(edit many, rows, layouts, edit gained, places)
  spec before = all
  for at, number in numbers {
    invariant every k, score in all {
      score.layout == before[k].layout and identical(score.few, before[k].few)
    }

    invariant every k, score in all {
      score.count == before[k].count + gain_of(k, numbers, gained, at)
    }

    all[number].count += gained[at]
  }

  prove layouts_of(all) == places.layouts
  prove every number, score in all { score.count == score.having(many, subscriber_count) } by {
    gain_is_right(number, places, layouts, gained, many, old many, rows)
    count_is_right(score, many, before[number], (old all)[number], old many, subscriber_count)
  }

  is_disputed
}

fn add_to_few(
  edit all: [Score],
  rows: [Row],
  numbers: [u32],
  subscriber_count: ProofOnly<u32>,
) -> Bool {
  proved require every row in rows { row.subscriber < subscriber_count and row.reading.day() > 0 }
  proved require every score in all { score.has_only(subscriber_count) }
  claim every number, score in all {
    score.has_few_after((old all)[number], rows, rows.size, numbers, number, subscriber_count)
  }

  var is_disputed = false
  for at, row in rows {
    invariant every number, one in all {
      one.has_few_after((old all)[number], rows, at, numbers, number, subscriber_count)
    }

    edit score = all[numbers[row.score]]
    if score.layout.stride > 0 { continue }

    spec before = score
    edit kept = score.few.get_or_insert(row.subscriber, Reading {})
    is_first = kept.day() == 0
    is_disputed |= kept.update(row.reading)
    score.count += Int(is_first)
    proof differs_by_one(score, [], before, [], row.subscriber, subscriber_count)
  }

  is_disputed
}

// So many readings are asked for from memory together, and then updated.
const batch_size = 128

// Counts each score's new subscribers in `gained`, and returns whether a row was in dispute.
fn add_to_many(
  edit many: [Reading],
  rows: [Row],
  layouts: [Layout],
  edit gained: [Int],
  all: ProofOnly<Places>,
) -> Bool {
  proved require all.are_for(rows, layouts, many.size)
  proved require gained.size == layouts.size, every count in gained { count == 0 }
  claim all.have_rows(many, old many, rows, rows.size)
  claim are_gains(gained, layouts, many, old many, all.count)

  var places = [0; batch_size], is_disputed = false, first: Size = 0
  while first < rows.size {
    batch = rows[first..].first_items(batch_size)
    for at, row in batch {
      invariant every k in 0..at {
        batch[k].score < layouts.size
          and places[k] == layouts[batch[k].score].slot(batch[k].subscriber)
      }

      places[at] = layouts[row.score].place(row.subscriber)
    }

    // A reading may end in the cache line where the next begins.
    for place in places[..batch.size] {
      many.prefetch(place)
      many.prefetch(place + 1)
    }

    for at, row in batch {
      invariant all.have_rows(many, old many, rows, first + at)

      prove row == rows[first + at]
      if layouts[row.score].stride == 0 { continue }

      spec before = many
      edit kept = many[places[at]]
      gained[row.score] += Int(kept.day() == 0)
      if kept.update(row.reading) { is_disputed = true }
      proof one_more_row(all, layouts, many, before, old many, rows, first + at)
    }

    first += batch.size
  }

  is_disputed
}

// Once one of these scores has outgrown `few`, spreads out all of them that are halfway there.
fn spread_crowded(
  edit all: [Score],
  edit many: List<Reading>,
  numbers: [u32],
  subscriber_count: u32,
) {
  proved require is_laid_out(all, subscriber_count, many.size), are_different(numbers)
  claim is_laid_out(all, subscriber_count, many.size)
  claim keep_the_same(all, many, old all, old many, subscriber_count)

  one_in = if all.size <= several { sparsest } else { sparsest_among_many }
  if numbers.all(number => all[number].few.size * one_in <= subscriber_count) { return }

  crowded = numbers.filter(number => 2 * all[number].few.size * one_in > subscriber_count)
  spread_out(edit all, edit many, crowded, subscriber_count)
}

// Moves some scores' readings into a new stretch of `many`, which they share.
fn spread_out(edit all: [Score], edit many: List<Reading>, numbers: [u32], subscriber_count: u32) {
  proved require is_laid_out(all, subscriber_count, many.size), are_different(numbers)
  proved require every number in numbers { number < all.size and all[number].layout.stride == 0 }
  claim is_laid_out(all, subscriber_count, many.size)
  claim keep_the_same(all, many, old all, old many, subscriber_count)

  (start, stride) = (many.size, u32(numbers.size))
  many.grow_by(numbers.size * subscriber_count, Reading {})

  for at, number in numbers {
    invariant every later in at..numbers.size { all[numbers[later]].layout.stride == 0 }
    invariant every later in at..numbers.size {
      is_free(Layout { first: start + later, stride }, all, many, subscriber_count)
    }

    layout = Layout { first: start + at, stride }
    prove every later in at + 1..numbers.size {
      layout.avoids(Layout { first: start + later, stride }, subscriber_count)
    } by {
      take_turns(layout, Layout { first: start + later, stride }, start, subscriber_count)
    }

    move_to(layout, edit all, edit many, number, proof_only(subscriber_count))
  }
}

fn move_to(
  layout: Layout,
  edit all: [Score],
  edit many: [Reading],
  number: u32,
  count: ProofOnly<u32>,
) {
  proved require is_laid_out(all, count, many.size),
    number < all.size,
    all[number].layout.stride == 0
  proved require is_free(layout, all, many, count)
  claim is_laid_out(all, count, many.size) and keep_the_same(all, many, old all, old many, count)
  claim every other, score in all {
    score.layout == if other == number { layout } else { (old all)[other].layout }
  }

  claim every spare: Layout {
    if is_free(spare, old all, old many, count) and layout.avoids(spare, count) {
      is_free(spare, all, many, count)
    }
  }

  copy_to(layout, all[number].few, edit many, count)
  (all[number].layout, all[number].few) = (layout, Map())
}

fn copy_to(layout: Layout, few: Map<u32, Reading>, edit many: [Reading], count: ProofOnly<u32>) {
  proved require layout.is_blank(many, count), every subscriber, _ in few { subscriber < count }
  claim every subscriber in 0..count {
    many[layout.slot(subscriber)] == (few.get(subscriber) else Reading {})
  }

  claim every at, reading in many {
    reading == (old many)[at] or any subscriber in 0..count { layout.slot(subscriber) == at }
  }

  for subscriber, reading in few {
    invariant every other in 0..count {
      many[layout.slot(other)]
        == if _rest.has(other) { Reading {} } else { few.get(other) else Reading {} }
    }

    proof slots_differ(layout, subscriber, count)
    many[layout.place(subscriber)] = reading
  }
}

fn drop_all_before(
  earliest: [Day],
  edit all: [Score],
  edit many: [Reading],
  count: ProofOnly<u32>,
) {
  proved require earliest.size == count,
    is_laid_out(all, count, many.size),
    are_counted(all, many, count)
  claim is_laid_out(all, count, many.size) and are_counted(all, many, count)
  claim have_dropped(all, many, old all, old many, earliest, all.size)

  for number in 0..all.size {
    invariant is_laid_out(all, count, many.size) and are_counted(all, many, count)
    invariant have_dropped(all, many, old all, old many, earliest, number)

    spec (earlier, before) = (all, many)
    prove all[number].layout == layouts_of(all)[number]
    all[number].drop_before(earliest, edit many, count)
    prove layouts_of(all) == layouts_of(earlier)
    prove every other, score in all {
      other == number or every subscriber in 0..count {
        score.kept(many, subscriber) == score.kept(before, subscriber)
      }
    }
  }
}

fn Score.drop_before(edit self, earliest: [Day], edit many: [Reading], count: ProofOnly<u32>) {
  proved require earliest.size == count, @has_only(count), @count == @having(many, count)
  proved require @layout.stride == 0 or @layout.fits(count, many.size)
  claim @layout == old @layout and @has_only(count) and @count == @having(many, count)
  claim @count + @too_old == old @count
  claim every subscriber in 0..count {
    @kept(many, subscriber)
      == (old self).kept(old many, subscriber).unless_before(earliest[subscriber])
  }

  claim every at, reading in many {
    reading == (old many)[at]
      or @layout.stride > 0 and any subscriber in 0..count { @layout.slot(subscriber) == at }
  }

  var dropped: Size = 0
  if @layout.stride > 0 {
    for subscriber, day in earliest {
      invariant @count - dropped == @having(many, count)
      invariant every other in 0..count {
        kept = @kept(old many, other)
        @kept(many, other)
          == if other < subscriber { kept.unless_before(earliest[other]) } else { kept }
      }

      spec before = many
      proof slots_differ(@layout, subscriber, count)
      dropped += Int(many[@layout.place(u32(subscriber))].drop_if_before(day))
      proof differs_by_one(self, many, self, before, u32(subscriber), count)
    }
  } else {
    subscribers = @few.keys()
    for at, subscriber in subscribers {
      invariant @count - dropped == @having(many, count) and @few.keys() == subscribers
      invariant every other in 0..count {
        kept = (old self).kept(many, other)
        @kept(many, other)
          == if subscribers[..at].has(other) { kept.unless_before(earliest[other]) } else { kept }
      }

      spec before = self
      dropped += Int(@few[subscriber].drop_if_before(earliest[subscriber]))
      proof differs_by_one(self, many, before, many, subscriber, count)
    }
  }

  @count -= dropped
  @too_old = dropped
}
