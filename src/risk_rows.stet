// Reads one piece of the scores file, and leaves out its rows that are late or are for unknown
// subscribers.
part proofs/risk_rows

import ./calendar { Day }
import ./columns { Numbering }
import ./grid { Grid }
import ./latest { Dated, Given }
import ./names { Found }
import ./risk_rules { Reading }
import ./roster { Known, Roster }

pub data Row { subscriber: u32, score: u32, reading: Reading }

// A piece numbers its scores for itself. `rows` has those that are in time.
pub type Piece {
  pub readonly score_names: Numbering,
  pub readonly rows: List<Row>,
  pub readonly late_rows: List<Size>,
  pub readonly unknown_rows: Size,
  pub readonly subscriber_count: u32,
  pub readonly given: ProofOnly<List<Given>>,
}
  claim every row in @rows {
    row.score < @score_names.size and row.subscriber < @subscriber_count and row.reading.day() > 0
  }
  claim every row in @given { @score_names.has(row.score) }
  claim named(@rows, @score_names) == latest.in_time(@given)

pub simd fn parse(cells: Grid, book: Roster) -> Piece {
  claim if succeeds { latest.have_own_starts(result.given, book.details.starts) }

  // The days that are compared with the starting days are the file's own.
  claim if succeeds {
    every row in result.given {
      any at in 0..cells.row_count { columns.is_day_at(cells.column(2), at, row.risk.day) }
    }
  }

  ids = cells.column(0)
  found = book.ids.find_all(ids.text, ids.size, row => ids.span(row))
  (score_names, score_numbers) = columns.to_numbered(cells.column(1))
  days = columns.to_days(cells.column(2))
  keys = columns.to_risk_keys(cells.column(3))
  drop_late(found, score_names, score_numbers, days, keys, book)
}

// The lists have an item for each row.
simd fn drop_late(
  found: [Found],
  take score_names: Numbering,
  score_numbers: [u32],
  days: [Day],
  keys: [u64],
  book: Roster,
) -> Piece {
  require score_numbers.size == found.size, days.size == found.size, keys.size == found.size
  proved require every id in found { id.has_its_note(book.details.starts) }
  proved require every day in days { day > 0 }

  // Every row is accounted for, so by Piece's claim, just the late ones are dropped.
  claim result.given == given_in(found.size, found, old score_names, score_numbers, days, keys)
  claim latest.have_own_starts(result.given, book.details.starts)

  var rows = List.filled(found.size, Row { subscriber: 0, score: 0, reading: Reading {} })
  var late_rows = List.filled(score_names.size, Size(0))
  var kept: Size = 0, unknown_rows: Size = 0
  for at, id in found {
    spec given = given_in(at, found, score_names, score_numbers, days, keys)

    invariant named(rows[..kept], score_names) == latest.in_time(given)

    Known { subscriber, start } = roster.identify(id) else {
      unknown_rows += 1
      continue
    }

    // Late rows are too many to predict, so each row is written, and a late one is written over.
    is_late = risk_rules.is_late(days[at], start)
    rows[kept] = Row { subscriber, score: score_numbers[at], reading: Reading(days[at], keys[at]) }

    kept += Int(not is_late)
    late_rows[score_numbers[at]] += Int(is_late)
  }

  rows.truncate(kept)
  all: ProofOnly<List<Given>> =
    proof_only(given_in(found.size, found, score_names, score_numbers, days, keys))
  Piece {
    score_names,
    rows,
    late_rows,
    unknown_rows,
    subscriber_count: u32(book.ids.names.count()),
    given: all,
  }
}
