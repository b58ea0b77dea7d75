// The plain reader of the dated scores, which goes a row at a time. The command reads them with
// risks.stet, and only uses this to say what's wrong with a file. Tests compare the two. They
// share only `headings` and the rules in sheet.stet, so each decides for itself which risks count.
//
// A subscriber's risk is the latest that was known on their starting day, unless it's too old.
import time
import ./ranks { Risk }
import ./sheet { Mistake }
import ./stays { Days }
import ./subscribers { Subscriber }

// One row's risk. `disputed_on` is a line that gives another risk for the same date.
pub data Reading { date: time.Date, risk: Risk, line: Size, disputed_on: Size? = none }

// Readings are kept by their subscriber's position. `late_rows` counts those that were excluded.
pub type Score {
  pub readonly readings: Map<Size, Reading> = Map(),
  pub readonly late_rows: Size = 0,
  having_old_rows: Set<Size> = Set(),
}

// How many subscribers lack this score just because their risks are too old.
pub fn Score.too_old(self) -> Size { @having_old_rows.count(at => not @readings.has(at)) }

// `unknown_rows` counts the rows for unknown subscribers, who aren't in the other file.
pub data Scores { by_name: Map<Text, Score>, unknown_rows: Size }

pub const headings: [Str; 4] = ["subscriber", "score", "date", "risk"]

// With `fresh`, a risk may be at most that many days old on the starting day.
pub fn parse(text: Str, roster: Map<Text, Subscriber>, fresh: Days? = none) -> Scores {
  // No risk that's kept is dated after its subscriber's starting day.
  claim if succeeds {
    every _, score in result.by_name { score.is_in_time_for(roster) }
  }

  var by_name = Map<Text, Score>(), unknown_rows: Size = 0
  sheet.each_row(text, headings, cells => {
    invariant every _, score in by_name { score.is_in_time_for(roster) }

    [id, name, date, risk] = cells
    score_name = name.name()
    number = risk.text.to_float() else fail risk.mistake("isn't a number")
    reading = Reading { date: date.date(), risk: number, line: risk.line }
    edit score = by_name.get_or_insert(score_name, Score {})
    if roster.position(id.name()) is some(at) {
      // Without these steps, the proof takes most of a minute to find.
      prove score.is_in_time_for(roster)
      score.add(at, roster.value_at(at).start, reading, fresh)
      prove score.is_in_time_for(roster)
    } else {
      unknown_rows += 1
    }
  })

  for _, score in by_name { score.refuse_disputes() }

  Scores { by_name, unknown_rows }
}

spec fn Score.is_in_time_for(self, roster: Map<Text, Subscriber>) -> Bool {
  every at, reading in @readings {
    at < roster.size and reading.date <= roster.value_at(at).start
  }
}

fn Score.add(edit self, subscriber: Size, start: time.Date, reading: Reading, fresh: Days?) {
  // A row that's late or too old can't displace or dispute another either.
  spec may_count = reading.date <= start and not is_too_old(reading.date, start, fresh)
  claim if not may_count { identical(@readings, old @readings) }
  claim if may_count {
    @readings.get(subscriber) is some(kept) and kept.date >= reading.date
  }

  if reading.date > start {
    @late_rows += 1
    return
  }

  if is_too_old(reading.date, start, fresh) {
    @having_old_rows.add(subscriber)
    return
  }

  edit kept = @readings.get_or_insert(subscriber, reading)
  if reading.date > kept.date {
    kept = reading
  } else if reading.date == kept.date and reading.risk != kept.risk {
    kept.disputed_on = reading.line
  }
}

fn is_too_old(date: time.Date, start: time.Date, fresh: Days?) -> Bool {
  fresh is some(days) and start.day_number() - date.day_number() > days
}

// This waits for the end of the file, since a dispute doesn't matter if a newer row follows.
fn Score.refuse_disputes(self) {
  for _, reading in @readings {
    if reading.disputed_on is some(line) {
      message = "line {reading.line} gives another risk for this subscriber, score and date"
      fail Mistake { line, message }
    }
  }
}
