// Why each score's readings stay its own and are counted, however they're stored.
part of risk_store

// What's kept after the first `end` rows, for a score that's known by its number in the whole file.
pub spec fn after_rows(
  kept: Dated,
  rows: [Row],
  end: Int,
  numbers: [u32],
  number: Int,
  subscriber: Int,
) -> Dated {
  decreases end

  row = rows.get(end - 1) else return kept
  earlier = after_rows(kept, rows, end - 1, numbers, number, subscriber)
  is_own = numbers.get(row.score) is some(own) and own == number and row.subscriber == subscriber
  if is_own { earlier.or_newer(row.reading.value()) } else { earlier }
}

spec fn Layout.slot(self, subscriber: Int) -> Int {
  opaque
  @first + subscriber * @stride
}

spec fn Score.kept(self, many: [Reading], subscriber: u32) -> Dated {
  reading = if @layout.stride > 0 {
    many.get(@layout.slot(subscriber))
  } else {
    @few.get(subscriber)
  }

  (reading else Reading {}).value()
}

// How many of the subscribers before `end` have a risk.
spec fn Score.having(self, many: [Reading], end: u32) -> Int {
  claim 0 <= result <= end
  claim if result == end {
    every subscriber in 0..end { @kept(many, subscriber).day > 0 }
  }

  if end == 0 { 0 } else { @having(many, end - 1) + Int(@kept(many, end - 1).day > 0) }
}

spec fn are_counted(all: [Score], many: [Reading], count: u32) -> Bool {
  every score in all { score.count == score.having(many, count) }
}

// `gained` has how many more subscribers have a risk in each layout than had one in `before`.
spec fn are_gains(
  gained: [Int],
  layouts: [Layout],
  many: [Reading],
  before: [Reading],
  count: u32,
) -> Bool {
  gained.size == layouts.size and every at, layout in layouts {
    gained[at] == Score { layout }.having(many, count) - Score { layout }.having(before, count)
  }
}

spec fn gain_of(number: Int, numbers: [u32], gained: [Int], end: Int) -> Int {
  decreases end

  own = numbers.get(end - 1) else return 0
  gain_of(number, numbers, gained, end - 1)
    + if own == number { gained.get(end - 1) else 0 } else { 0 }
}

// Each of `count` subscribers has a place of their own in `many`, for each score that has a layout.
spec fn are_apart(layouts: [Layout], count: Int, room: Int) -> Bool {
  every number, layout in layouts {
    layout.stride == 0
      or layout.fits(count, room) and every other, rival in layouts {
        other == number or rival.stride == 0 or layout.avoids(rival, count)
      }
  }
}

spec fn Layout.fits(self, count: Int, room: Int) -> Bool {
  every subscriber in 0..count { 0 <= @slot(subscriber) < room }
}

spec fn Layout.avoids(self, other: Layout, count: Int) -> Bool {
  every a in 0..count {
    every b in 0..count { @slot(a) != other.slot(b) }
  }
}

spec fn layouts_of(all: [Score]) -> [Layout] { all.map(score => score.layout) }

// A score keeps its readings in one way or the other.
spec fn is_laid_out(all: [Score], count: Int, room: Int) -> Bool {
  are_apart(layouts_of(all), count, room) and every score in all { score.has_only(count) }
}

spec fn Score.has_only(self, count: Int) -> Bool {
  (@layout.stride == 0 or @few.size == 0) and every subscriber, _ in @few { subscriber < count }
}

pub spec fn are_different(numbers: [u32]) -> Bool {
  every j in 0..numbers.size {
    every i in 0..j { numbers[i] != numbers[j] }
  }
}

spec fn keep_the_same(
  all: [Score],
  many: [Reading],
  earlier: [Score],
  earlier_many: [Reading],
  count: u32,
) -> Bool {
  all.size == earlier.size and every number, score in all {
    score.count == earlier[number].count and every subscriber in 0..count {
      score.kept(many, subscriber) == earlier[number].kept(earlier_many, subscriber)
    }
  }
}

// Whether the scores before `end` have dropped their old risks, and the rest are as they were.
spec fn have_dropped(
  all: [Score],
  many: [Reading],
  earlier: [Score],
  earlier_many: [Reading],
  earliest: [Day],
  end: Int,
) -> Bool {
  all.size == earlier.size and earliest.size <= u32.max_value() and every number, score in all {
    score.count + (if number < end { score.too_old } else { 0 }) == earlier[number].count
      and every subscriber, day in earliest {
        kept = earlier[number].kept(earlier_many, u32(subscriber))
        score.kept(many, u32(subscriber))
          == if number < end { kept.unless_before(day) } else { kept }
      }
  }
}

spec fn Layout.is_blank(self, many: [Reading], count: Int) -> Bool {
  @stride > 0
    and @fits(count, many.size)
    and every subscriber in 0..count { many[@slot(subscriber)] == Reading {} }
}

spec fn is_free(layout: Layout, all: [Score], many: [Reading], count: Int) -> Bool {
  layout.is_blank(many, count)
    and every taken in layouts_of(all) { taken.stride == 0 or layout.avoids(taken, count) }
}

// Whether this is the score `before`, with the first `end` rows added if it has no layout.
spec fn Score.has_few_after(
  self,
  before: Score,
  rows: [Row],
  end: Int,
  numbers: [u32],
  number: Int,
  count: u32,
) -> Bool {
  @layout == before.layout
    and @has_only(count)
    and @count - before.count
      == (if @layout.stride == 0 { @having([], count) - before.having([], count) } else { 0 })
    and if @layout.stride == 0 {
      every subscriber in 0..count {
        @kept([], subscriber)
          == after_rows(before.kept([], subscriber), rows, end, numbers, number, subscriber)
      }
    }
}

// Every score's layout, the numbers of a piece's scores among them, and the number of subscribers.
spec data Places { layouts: List<Layout>, numbers: List<u32>, count: u32 }

spec fn Places.are_for(self, rows: [Row], own: [Layout], room: Int) -> Bool {
  are_apart(@layouts, @count, room)
    and own.size == @numbers.size
    and (every at, number in @numbers { @layouts.get(number) == own[at] })
    and are_different(@numbers)
    and every row in rows { row.subscriber < @count and row.reading.day() > 0 }
}

// Whether `many` is `before`, with the first `end` rows added for each score that has a layout.
spec fn Places.have_rows(self, many: [Reading], before: [Reading], rows: [Row], end: Int) -> Bool {
  every number, layout in @layouts {
    layout.stride == 0 or every subscriber in 0..@count {
      kept = (before.get(layout.slot(subscriber)) else Reading {}).value()
      (many.get(layout.slot(subscriber)) else Reading {}).value()
        == after_rows(kept, rows, end, @numbers, number, subscriber)
    }
  }
}

proof fn one_more_row(
  all: Places,
  own: [Layout],
  many: [Reading],
  before: [Reading],
  first: [Reading],
  rows: [Row],
  at: Int,
) {
  require all.are_for(rows, own, many.size), all.have_rows(before, first, rows, at)
  require 0 <= at < rows.size, rows[at].score < own.size, own[rows[at].score].stride > 0

  spec place = own[rows[at].score].slot(rows[at].subscriber)

  require 0 <= place < many.size, many.size == before.size
  require every other, reading in many { other == place or reading == before[other] }
  require many[place].value() == before[place].value().or_newer(rows[at].reading.value())

  claim all.have_rows(many, first, rows, at + 1)
  claim every k, layout in own {
    Score { layout }.having(many, all.count)
      == Score { layout }.having(before, all.count)
        + Int(k == rows[at].score and before[place].day() == 0)
  } by {
    if k == rows[at].score {
      slots_differ(layout, rows[at].subscriber, all.count)
      differs_by_one(
        Score { layout },
        many,
        Score { layout },
        before,
        rows[at].subscriber,
        all.count,
      )
    } else {
      has_as_many(Score { layout }, many, Score { layout }, before, all.count)
    }
  }

  slots_differ(own[rows[at].score], rows[at].subscriber, all.count)
}

proof fn slots_differ(layout: Layout, subscriber: Int, count: Int) {
  require layout.stride > 0
  claim every other in 0..count {
    other == subscriber or layout.slot(other) != layout.slot(subscriber)
  }
}

// Scores that share a stretch of `many` take turns in it.
proof fn take_turns(a: Layout, b: Layout, start: Int, count: Int) {
  require a.stride == b.stride,
    0 <= start,
    start <= a.first < start + a.stride,
    start <= b.first < start + a.stride
  claim every subscriber in 0..count { start <= a.slot(subscriber) < start + a.stride * count }
  claim if a != b { a.avoids(b, count) }
}

proof fn has_no_rows(score: Score, rows: [Row], end: Int, numbers: [u32], number: Int, count: u32) {
  require score.has_only(count), every own in numbers { own != number }
  decreases end
  claim score.has_few_after(score, rows, end, numbers, number, count)

  if end > 0 { has_no_rows(score, rows, end - 1, numbers, number, count) }
}

proof fn is_left_alone(
  kept: Dated,
  rows: [Row],
  end: Int,
  numbers: [u32],
  number: Int,
  subscriber: u32,
) {
  require every own in numbers { own != number }
  claim after_rows(kept, rows, end, numbers, number, subscriber) == kept
}

proof fn has_as_many(score: Score, many: [Reading], earlier: Score, before: [Reading], count: u32) {
  require every subscriber in 0..count {
    score.kept(many, subscriber) == earlier.kept(before, subscriber)
  }

  claim score.having(many, count) == earlier.having(before, count)

  if count > 0 { has_as_many(score, many, earlier, before, count - 1) }
}

proof fn differs_by_one(
  score: Score,
  many: [Reading],
  earlier: Score,
  before: [Reading],
  changed: u32,
  count: u32,
) {
  require every subscriber in 0..count {
    subscriber == changed or score.kept(many, subscriber) == earlier.kept(before, subscriber)
  }

  claim score.having(many, count)
    == earlier.having(before, count)
      + Int(changed < count and score.kept(many, changed).day > 0)
      - Int(changed < count and earlier.kept(before, changed).day > 0)

  if count > 0 {
    differs_by_one(score, many, earlier, before, changed, count - 1)
  }
}

proof fn finds_its_gain(number: Int, numbers: [u32], gained: [Int], end: Int) {
  require are_different(numbers), gained.size == numbers.size, 0 <= end <= numbers.size
  claim every at in 0..end {
    numbers[at] != number or gain_of(number, numbers, gained, end) == gained[at]
  }

  claim gain_of(number, numbers, gained, end) == 0 or any at in 0..end { numbers[at] == number }

  if end > 0 { finds_its_gain(number, numbers, gained, end - 1) }
}

proof fn gain_is_right(
  number: Int,
  all: Places,
  own: [Layout],
  gained: [Int],
  many: [Reading],
  before: [Reading],
  rows: [Row],
) {
  require 0 <= number < all.layouts.size, all.are_for(rows, own, many.size)
  require all.have_rows(many, before, rows, rows.size),
    are_gains(gained, own, many, before, all.count)

  spec score = Score { layout: all.layouts[number] }
  claim gain_of(number, all.numbers, gained, all.numbers.size)
    == score.having(many, all.count) - score.having(before, all.count)

  finds_its_gain(number, all.numbers, gained, all.numbers.size)
  if every other in all.numbers { other != number } {
    prove every subscriber in 0..all.count {
      score.kept(many, subscriber) == score.kept(before, subscriber)
    } by {
      is_left_alone(
        score.kept(before, subscriber),
        rows,
        rows.size,
        all.numbers,
        number,
        subscriber,
      )
    }
  }
}

// A score's count goes up with its Map, which `with_few` has, or else with its layout.
proof fn count_is_right(
  score: Score,
  many: [Reading],
  with_few: Score,
  earlier: Score,
  before: [Reading],
  count: u32,
) {
  require score.layout == with_few.layout,
    score.layout == earlier.layout,
    identical(score.few, with_few.few)

  spec laid_out = Score { layout: score.layout }
  claim score.having(many, count) - earlier.having(before, count)
    == laid_out.having(many, count)
      - laid_out.having(before, count)
      + if score.layout.stride == 0 {
        with_few.having([], count) - earlier.having([], count)
      } else {
        0
      }
}
