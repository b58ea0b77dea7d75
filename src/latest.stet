// Which of a subscriber's risks counts, in the spec's words. Only claims use this.
import ./columns { Day }

// A risk's sort key, and the day it was worked out. The day is 0 where there's no risk.
pub data Dated { day: Day = 0, key: u64 = 0 }

// A subscriber's risk from one score.
pub data Rating { score: Text, subscriber: u32, risk: Dated }

// A row of the scores file, with the number and the starting day that were found for its id.
pub data Given { score: Text, subscriber: u32, start: Day, risk: Dated }

// `starts` has each subscriber's starting day.
pub spec fn have_own_starts(rows: [Given], starts: [Day]) -> Bool {
  every row in rows { starts.get(row.subscriber) == row.start }
}

pub spec fn Given.is_in_time(self) -> Bool { @risk.day <= @start }

pub spec fn Given.is_for(self, score: Text, subscriber: u32) -> Bool {
  @score == score and @subscriber == subscriber
}

// A risk that's kept comes from a row that's in time, and no row that's in time is later.
pub spec fn is_latest_in_time(kept: Dated, score: Text, subscriber: u32, rows: [Given]) -> Bool {
  (kept == Dated {} or any row in rows {
    row.is_for(score, subscriber) and row.is_in_time() and row.risk == kept
  })
    and every row in rows {
      if row.is_for(score, subscriber) and row.is_in_time() { row.risk.day <= kept.day }
    }
}

pub spec fn Dated.or_newer(self, other: Dated) -> Dated {
  if other.day > @day { other } else { self }
}

pub spec fn in_time(rows: [Given]) -> [Rating] {
  row = rows.last() else return []
  rating = Rating { score: row.score, subscriber: row.subscriber, risk: row.risk }
  in_time(rows[..rows.size - 1]) + if row.is_in_time() { [rating] } else { [] }
}

// What's kept after going through some rows, one at a time.
pub spec fn Dated.after(self, rows: [Rating], score: Text, subscriber: u32) -> Dated {
  decreases rows.size

  row = rows.last() else return self
  earlier = @after(rows[..rows.size - 1], score, subscriber)
  if row.score == score and row.subscriber == subscriber {
    earlier.or_newer(row.risk)
  } else {
    earlier
  }
}

pub proof fn stays_latest(kept: Dated, score: Text, subscriber: u32, rows: [Given], more: [Given]) {
  require is_latest_in_time(kept, score, subscriber, rows)
  decreases more.size
  claim is_latest_in_time(
    kept.after(in_time(more), score, subscriber),
    score,
    subscriber,
    rows + more,
  )

  if more.last() is some(row) {
    earlier = more[..more.size - 1]
    stays_latest(kept, score, subscriber, rows, earlier)
  }
}
