// Helpers that write a book's two files, and take them as far as a study.
import time
import ./calls { Plan }
import ./pieces
import ./risks
import ./roster { Roster }
import ./stays { Days }
import ./study { Study }

// No date in a file can be later.
pub const today = time.Date { year: 9999, month: 12, day: 31 }

pub const subscribers_header = "subscriber,segment,value,start,days,status\n"
pub const scores_header = "subscriber,score,date,risk\n"

// Subscribers named s1, s2 and so on, from values, days and statuses such as "100,5,left
// 200,9,current". They take turns among the segments.
pub fn subscribers_file(
  contracts: Str,
  segments: [Str] = ["a"],
  start: Str = "2026-01-01",
  id_prefix: Str = "s",
) -> Text {
  var text = "{subscribers_header}"
  for at, contract in contracts.words().list() {
    (value, some(stay)) = contract.cut(',') else panic("a value comes first")
    text.add("{id_prefix}{at + 1},{segments[at % segments.size]},{value},{start},{stay}\n")
  }

  text
}

// A score's rows, from risks such as "5 1 s9=2". One with no id is for s1 if it's first, for s2 if
// it's second, and so on.
pub fn rated(score: Str, risks: Str, date: Str = "2026-01-01") -> Text {
  var rows = ""
  for at, word in risks.words().list() {
    rows.add(match word.cut('=') {
      (id, some(risk)) => "{id},{score},{date},{risk}\n"
      (risk, none) => "s{at + 1},{score},{date},{risk}\n"
    })
  }

  rows
}

// Many contracts or risks, for `subscribers_file` or `rated`.
pub fn listed<T: Shown>(count: Size, item: fn(Int) -> T) -> Text {
  List.filled_by(count, at => "{item(at)}").join(" ")
}

pub fn roster_of(subscribers_text: Str) -> Roster {
  roster.load(pieces.of_text(subscribers_text), today)
}

pub fn study_of_files(
  subscribers_text: Str,
  scores_text: Str,
  plan: Plan? = none,
  fresh: Days? = none,
) -> Study {
  book = roster_of(subscribers_text)
  study.run(book, risks.load(pieces.of_text(scores_text), book, fresh), max_surprises: 5, plan)
}
