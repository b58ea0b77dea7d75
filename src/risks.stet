// Each subscriber's risk from each score, which is the latest that was known on their starting day.
// If only fresh risks are wanted and that one is too old, they have none.
//
// risk_rows.stet reads the file's pieces, risk_rules.stet says which risks count, and
// risk_store.stet keeps them.
part proofs/risks

import ./calendar { Day }
import ./columns { Numbering }
import ./grid { Refused }
import ./latest { Dated, Given }
import ./pieces { Source }
import ./plain_scores
import ./ranks { Keys }
import ./risk_rows { Piece, Row, named }
import ./risk_store { Score, Store, after_rows }
import ./roster { Roster }
import ./stays { Days }

// `store` and `late_rows` have each score under its number in `score_names`. `unknown_rows` counts
// the rows for unknown subscribers, who aren't in the other file.
// For proofs, `given` has all the other rows, late or not. With `fresh`, no risk that's kept is
// more than that many days old on the starting day.
pub type Risks {
  pub readonly score_names: Numbering = Map(),
  pub readonly store: Store,
  pub readonly late_rows: List<Size> = [],
  pub readonly unknown_rows: Size = 0,
  has_had_dispute: Bool = false,
  pub readonly fresh: Days? = none,
  pub readonly given: ProofOnly<List<Given>> = proof_only([]),
}
  claim columns.is_numbered(@score_names) and @store.scores.size == @score_names.size
  claim every row in @given { @score_names.has(row.score) }
  claim have_latest(@store, @score_names, @given, @fresh)

// Whether each risk that's kept is the latest that was given on or before its subscriber's starting
// day, of those that aren't too old.
spec fn have_latest(store: Store, score_names: Numbering, given: [Given], fresh: Days?) -> Bool {
  store.scores.size == score_names.size and every number, score in store.scores {
    every subscriber in 0..store.subscriber_count {
      kept = store.kept(score, u32(subscriber))
      latest.is_latest_in_time(kept, score_names.key_at(number), u32(subscriber), given, fresh)
    }
  }
}

pub spec fn Risks.kept(self, score: Score, subscriber: u32) -> Dated {
  @store.kept(score, subscriber)
}

// The sort keys that are kept for some subscribers, from the score that has this name.
pub spec fn Risks.keys_from(self, name: Text, subscribers: [u32]) -> [u64] {
  subscribers.map(subscriber => @kept(@score_named(name), subscriber).key)
}

pub spec fn Risks.score_named(self, name: Text) -> Score {
  number = @score_names.get(name) else return risk_store.unheard_of()
  @store.scores.get(number) else risk_store.unheard_of()
}

// The subscribers who have a risk from each of these scores. With no scores, it's nobody.
pub spec fn Risks.having_all(self, score_names: [Text]) -> [u32] {
  last = score_names.last() else return []
  others = score_names[..score_names.size - 1]
  so_far = if others.is_empty() {
    numbers_below(@store.subscriber_count)
  } else {
    @having_all(others)
  }

  so_far.filter(subscriber => @kept(@score_named(last), subscriber).day > 0)
}

pub fn Risks.find_having_all(self, score_names: [Text]) -> List<u32> {
  claim result == @having_all(score_names)

  if score_names.is_empty() { return [] }

  var numbers = List.filled_by(@store.subscriber_count, at => u32(at))
  for at, name in score_names {
    invariant numbers
      == if at == 0 {
        numbers_below(@store.subscriber_count)
      } else {
        @having_all(score_names[..at])
      }

    invariant every subscriber in numbers { subscriber < @store.subscriber_count }

    @store.narrow(@score_names[name], edit numbers)
  }

  numbers
}

// The sort keys of the risks of some subscribers, who all have one from this score.
pub fn Risks.keys(self, name: Str, subscribers: [u32]) -> Keys {
  claim result.values() == @keys_from(name, subscribers)

  score = @store.scores[@score_names[name]]
  Keys.of(subscribers.size, at => @store.reading(score, subscribers[at]).key())
}

// Accepts the same files as `plain_scores.parse`, and keeps the same scores and risks.
pub fn load(source: Source, book: Roster, fresh: Days? = none) -> Risks {
  claim if succeeds { result.store.subscriber_count == book.details.starts.size }

  // No risk that's kept is dated after its subscriber's starting day.
  claim if succeeds { latest.have_own_starts(result.given, book.details.starts) }
  claim if succeeds {
    every score in result.store.scores {
      every subscriber, start in book.details.starts {
        result.kept(score, u32(subscriber)).day <= start
      }
    }
  }

  // Nor is one more than `fresh` calendar days old on that day.
  claim if succeeds { result.fresh == fresh }
  claim if succeeds and fresh is some(days) {
    every score in result.store.scores {
      every subscriber, start in book.details.starts {
        latest.is_at_most_days_old(result.kept(score, u32(subscriber)).day, start, days)
      }
    }
  }

  // With `fresh`, everyone who had a risk in time either has the score, or is counted as too old.
  claim if succeeds and fresh is not none {
    every number, score in result.store.scores {
      score.count + score.too_old == latest.having_any(
        result.score_names.key_at(number),
        result.given,
        result.store.subscriber_count,
      )
    }
  }

  subscriber_count = u32(book.ids.names.count())
  var all = source.fold(
    plain_scores.headings,
    Risks { store: Store(subscriber_count) },
    cells => risk_rows.parse(cells, book),
    (edit so_far, take piece) => so_far.add(piece),
  )

  prove every number, score in all.store.scores {
    score.count == latest.having_any(all.score_names.key_at(number), all.given, subscriber_count)
  } by {
    counts_all_in_time(
      all.store,
      score,
      all.score_names.key_at(number),
      all.given,
      subscriber_count,
    )
  }

  // This comes first, since a dispute doesn't matter if its date is too old.
  if fresh is some(days) { all.keep_fresh(days, book.details.starts) }
  if all.has_had_dispute and all.store.has_dispute() { fail Refused {} }
  all
}

// If a subscriber's latest risk is too old, so are the rest. So this can wait for the end of the
// file, and reading a row costs no more for it.
fn Risks.keep_fresh(edit self, days: Days, starts: [Day]) {
  proved require @fresh is none, starts.size == @store.subscriber_count
  proved require latest.have_own_starts(@given, starts)
  claim @fresh == days
    and @given == old @given
    and @store.subscriber_count == old @store.subscriber_count
  claim identical(@score_names, old @score_names)
  claim every number, score in @store.scores {
    score.count + score.too_old == (old @store.scores)[number].count
  }

  earliest = starts.map(start => calendar.earliest_within(days, start))
  prove every at, start in starts { earliest[at] == latest.first_fresh_day(start, days) }
  @store.drop_before(earliest)
  @fresh = days
}

fn Risks.add(edit self, piece: Piece) {
  require piece.subscriber_count == @store.subscriber_count, @fresh is none
  claim @fresh is none
  claim @given == old @given + piece.given
    and @store.subscriber_count == old @store.subscriber_count

  numbers = columns.merge(edit @score_names, piece.score_names)
  @store.grow_to(@score_names.size)
  @late_rows.grow_to(@score_names.size, 0)
  for at, number in numbers { @late_rows[number] += piece.late_rows[at] }
  @unknown_rows += piece.unknown_rows

  spec earlier = @store
  prove have_latest(earlier, @score_names, @given, fresh: none)
  @has_had_dispute |= @store.add(piece.rows, numbers)

  prove every number, score in @store.scores {
    every subscriber in 0..@store.subscriber_count {
      latest.is_latest_in_time(
        @store.kept(score, subscriber),
        @score_names.key_at(number),
        subscriber,
        @given + piece.given,
        fresh: none,
      )
    }
  } by {
    kept = earlier.kept(earlier.scores[number], subscriber)
    numbers_stand_for_names(
      piece.rows.size, kept, piece.rows, piece.score_names, @score_names, numbers, number,
      subscriber,
    )
    latest.stays_latest(kept, @score_names.key_at(number), subscriber, @given, piece.given)
  }

  @given = proof_only(@given + piece.given)
}
