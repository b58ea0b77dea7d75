// The plain reader of the dated scores, which goes a row at a time. The command reads them with
// risks.stet, and only uses this to say what's wrong with a file. Tests compare the two.
//
// A subscriber's risk is the latest that was known on their starting day.
import time
import ./ranks { Risk }
import ./sheet { Mistake }
import ./subscribers { Subscriber }

// One row's risk. `disputed_on` is a line that gives another risk for the same date.
pub data Reading { date: time.Date, risk: Risk, line: Size, disputed_on: Size? = none }

// Readings are kept by their subscriber's position. `late_rows` counts those that were excluded.
pub type Score {
  pub readonly readings: Map<Size, Reading> = Map(),
  pub readonly late_rows: Size = 0,
}

// `unmatched_rows` counts the rows for subscribers who aren't in the other file.
pub data Scores { by_name: Map<Text, Score>, unmatched_rows: Size }

pub const headings: [Str; 4] = ["subscriber", "score", "date", "risk"]

pub fn parse(text: Str, roster: Map<Text, Subscriber>) -> Scores {
  // No risk that's kept is dated after its subscriber's starting day.
  claim if succeeds {
    every _, score in result.by_name { score.is_in_time_for(roster) }
  }

  var by_name = Map<Text, Score>(), unmatched_rows: Size = 0
  sheet.each_row(text, headings, cells => {
    invariant every _, score in by_name { score.is_in_time_for(roster) }

    [id, name, date, risk] = cells
    score_name = name.name()
    number = risk.text.to_float() else fail risk.mistake("isn't a number")
    reading = Reading { date: date.date(), risk: number, line: risk.line }
    if roster.position(id.name()) is some(at) {
      edit score = by_name.get_or_insert(score_name, Score {})

      // Without these steps, the proof takes most of a minute to find.
      prove score.is_in_time_for(roster)
      score.add(at, roster.value_at(at).start, reading)
      prove score.is_in_time_for(roster)
    } else {
      unmatched_rows += 1
    }
  })

  for _, score in by_name { score.refuse_disputes() }

  Scores { by_name, unmatched_rows }
}

spec fn Score.is_in_time_for(self, roster: Map<Text, Subscriber>) -> Bool {
  every at, reading in @readings {
    at < roster.size and reading.date <= roster.value_at(at).start
  }
}

fn Score.add(edit self, subscriber: Size, start: time.Date, reading: Reading) {
  // A late row can't displace or dispute an earlier one either.
  claim if reading.date > start { identical(@readings, old @readings) }
  claim if reading.date <= start {
    @readings.get(subscriber) is some(kept) and kept.date >= reading.date
  }

  if reading.date > start {
    @late_rows += 1
    return
  }

  edit kept = @readings.get_or_insert(subscriber, reading)
  if reading.date > kept.date {
    kept = reading
  } else if reading.date == kept.date and reading.risk != kept.risk {
    kept.disputed_on = reading.line
  }
}

// This waits for the end of the file, since a dispute doesn't matter if a newer row follows.
fn Score.refuse_disputes(self) {
  for _, reading in @readings {
    if reading.disputed_on is some(line) {
      message = "line {reading.line} gives another risk for this subscriber, score and date"
      fail Mistake { line, message }
    }
  }
}
