// Why the readings that are merged from a file's pieces are each the latest one in time.
part of risks

spec fn numbers_below(end: u32) -> [u32] {
  claim result.size == end and every at, number in result { number == at }

  if end == 0 { [] } else { numbers_below(end - 1) + [end - 1] }
}

proof fn numbers_stand_for_names(
  end: Int,
  kept: Dated,
  rows: [Row],
  own: Numbering,
  all: Numbering,
  numbers: [u32],
  number: Int,
  subscriber: u32,
) {
  require 0 <= end <= rows.size, 0 <= number < all.size, columns.renumbers(numbers, own, all)
  require every row in rows { row.score < own.size }
  decreases end
  claim after_rows(kept, rows, end, numbers, number, subscriber)
    == kept.after(named(rows, own)[..end], all.key_at(number), subscriber)

  if end > 0 {
    numbers_stand_for_names(end - 1, kept, rows, own, all, numbers, number, subscriber)
  }
}

proof fn counts_all_in_time(store: Store, score: Score, name: Text, rows: [Given], count: u32) {
  require every subscriber in 0..count {
    latest.is_latest_in_time(store.kept(score, subscriber), name, subscriber, rows, fresh: none)
  }

  claim store.having(score, count) == latest.having_any(name, rows, count)

  if count > 0 { counts_all_in_time(store, score, name, rows, count - 1) }
}
