// Which of a subscriber's risks counts, in the spec's words. Only claims use this.
import time
import ./calendar { Day }
import ./stays { Days }

// A risk's sort key, and the day it was worked out. The day is 0 where there's no risk.
pub data Dated { day: Day = 0, key: u64 = 0 }

// A subscriber's risk from one score.
pub data Rating { score: Text, subscriber: u32, risk: Dated }

// A row of the scores file, with the number and the starting day that were found for its id.
pub data Given { score: Text, subscriber: u32, start: Day, risk: Dated }

// `starts` has each subscriber's starting day.
pub spec fn have_own_starts(rows: [Given], starts: [Day]) -> Bool {
  every row in rows { starts.get(row.subscriber) == row.start }
}

pub spec fn Given.is_in_time(self) -> Bool { @risk.day <= @start }

// Any risk from before this day is too old. Without `fresh`, none is.
pub spec fn first_fresh_day(start: Day, fresh: Days?) -> Day {
  opaque

  claim if fresh is none { result == 0 }

  days = fresh else return 0
  date = calendar.unpacked(start) else return 0
  first = date.plus_days(-days) else return 0
  calendar.day_of(first)
}

pub proof fn ages_are_in_calendar_days(dated: time.Date, start: time.Date, days: Days) {
  claim (calendar.day_of(dated) >= first_fresh_day(calendar.day_of(start), days))
    == (start.day_number() - dated.day_number() <= days)
}

pub spec fn is_at_most_days_old(day: Day, start: Day, days: Days) -> Bool {
  opaque

  claim if day == 0 or day >= first_fresh_day(start, days) { result } by {
    prove every dated: time.Date {
      every started: time.Date {
        if calendar.day_of(dated) >= first_fresh_day(calendar.day_of(started), days) {
          started.day_number() - dated.day_number() <= days
        }
      }
    } by {
      ages_are_in_calendar_days(dated, started, days)
    }
  }

  every dated: time.Date {
    every started: time.Date {
      if day == calendar.day_of(dated) and start == calendar.day_of(started) {
        started.day_number() - dated.day_number() <= days
      }
    }
  }
}

pub spec fn Given.may_count(self, fresh: Days?) -> Bool {
  @is_in_time() and @risk.day >= first_fresh_day(@start, fresh)
}

pub spec fn Given.is_for(self, score: Text, subscriber: u32) -> Bool {
  @score == score and @subscriber == subscriber
}

// A risk that's kept comes from a row that's in time and not too old, and no such row is later.
pub spec fn is_latest_in_time(
  kept: Dated,
  score: Text,
  subscriber: u32,
  rows: [Given],
  fresh: Days?,
) -> Bool {
  (kept == Dated {} or any row in rows {
    row.is_for(score, subscriber) and row.may_count(fresh) and row.risk == kept
  })
    and every row in rows {
      if row.is_for(score, subscriber) and row.may_count(fresh) { row.risk.day <= kept.day }
    }
}

// What may be kept is just what might be if the rows that are too old weren't there.
pub proof fn old_rows_change_nothing(
  kept: Dated,
  score: Text,
  subscriber: u32,
  rows: [Given],
  days: Days,
) {
  spec rest = rows.filter(row => row.risk.day >= first_fresh_day(row.start, days))
  claim is_latest_in_time(kept, score, subscriber, rows, days)
    == is_latest_in_time(kept, score, subscriber, rest, fresh: none)
}

// How many of the subscribers before `end` have a risk in time from this score, however old.
pub spec fn having_any(score: Text, rows: [Given], end: u32) -> Int {
  if end == 0 { return 0 }
  has_one = any row in rows {
    row.is_for(score, end - 1) and row.is_in_time() and row.risk.day > 0
  }

  having_any(score, rows, end - 1) + Int(has_one)
}

pub spec fn Dated.unless_before(self, earliest: Day) -> Dated {
  if @day < earliest { Dated {} } else { self }
}

pub spec fn Dated.or_newer(self, other: Dated) -> Dated {
  if other.day > @day { other } else { self }
}

pub spec fn in_time(rows: [Given]) -> [Rating] {
  row = rows.last() else return []
  rating = Rating { score: row.score, subscriber: row.subscriber, risk: row.risk }
  in_time(rows[..rows.size - 1]) + if row.is_in_time() { [rating] } else { [] }
}

// What's kept after going through some rows, one at a time.
pub spec fn Dated.after(self, rows: [Rating], score: Text, subscriber: u32) -> Dated {
  decreases rows.size

  row = rows.last() else return self
  earlier = @after(rows[..rows.size - 1], score, subscriber)
  if row.score == score and row.subscriber == subscriber {
    earlier.or_newer(row.risk)
  } else {
    earlier
  }
}

pub proof fn stays_latest(kept: Dated, score: Text, subscriber: u32, rows: [Given], more: [Given]) {
  require is_latest_in_time(kept, score, subscriber, rows, fresh: none)
  decreases more.size
  claim is_latest_in_time(
    kept.after(in_time(more), score, subscriber),
    score,
    subscriber,
    rows + more,
    fresh: none,
  )

  if more.last() is some(row) {
    earlier = more[..more.size - 1]
    stays_latest(kept, score, subscriber, rows, earlier)
  }
}
