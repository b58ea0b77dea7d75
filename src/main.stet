// The command itself. It reads the options and the two files, and prints the study's report.
import cli
import cores
import io
import system
import time
import ./call_list { CallCount }
import ./calls { Plan }
import ./grid { Refused }
import ./pieces { Source }
import ./plain_scores
import ./plain_subscribers
import ./report
import ./risks
import ./roster
import ./sheet
import ./stays { Days }
import ./study

// Judges cancellation risk scores by who really left sooner.
data Options {
  subscribers: cli.File,  // CSV with subscriber, segment, value, start, days, status
  scores: cli.File,       // CSV with subscriber, score, date, risk
  top: Size = 5,          // how many surprises to list for each score
  calls: CallCount?,      // show what each score's top N calls would have reached
  within: Days?,          // with --calls, count those who left within DAYS days (90 by default)
  fresh: Days?,           // use only risks that were at most DAYS days old on the starting day
} where calls is not none or within is none, "--within needs --calls"

Options is cli.Cli {
  subscribers as "SUBSCRIBERS",
  scores as "SCORES",
  within as "--within DAYS",
  fresh as "--fresh DAYS"
}

const default_within = 90

type Failure = bad_data(Text) | read_failed(Text) | write_failed(Text)

// Parses a regular file without holding all of it. A pipe isn't opened, as it can only be read
// once.
fn stream<T: Owned>(path: Path, parse: fn(Source) -> T fails Refused) -> T {
  if io.stat(path)?.kind != :file { fail Refused {} }

  file = io.open(path)
  file.fail_if_changed(() => parse(Source { content: :file(file) }))
}

// A file that can't be streamed, for whatever reason, is read whole.
// If `parse` refuses that too, `check` reads it again a row at a time, to name its first mistake.
fn load<T: Owned>(
  file: cli.File,
  parse: fn(Source) -> T fails Refused,
  check: fn(Str) fails sheet.Mistake,
) -> T {
  { return stream(file.path(), parse) } catch _ {}

  text = io.read_text(file.path()) catch e { fail Failure.read_failed("{e}") }
  parse(pieces.of_text(text)) catch _ {
    check(text) catch e {
      fail Failure.bad_data("{file.text()}, line {e.line}: {e.message}")
    }

    panic("both readers accept the same files")
  }
}

fn run(options: Options) {
  // The clock is read once, so that both readers agree even at midnight.
  today = time.date(Clock.now())
  book = load(
    options.subscribers,
    source => roster.load(source, today),
    text => { _ = plain_subscribers.parse(text, today) },
  )
  given = load(
    options.scores,
    source => risks.load(source, book, options.fresh),
    text => { _ = plain_scores.parse(text, book.by_id(), options.fresh) },
  )
  within = options.within else default_within
  plan = options.calls.map(count => Plan { calls: count, within })
  output = report.text(study.run(book, given, options.top, plan))
  io.with_stdout(printer => printer(output)) catch e {
    fail Failure.write_failed("the output is incomplete: {e.text()}")
  }
}

// Prints the message on standard error, with any control characters escaped, and returns the code.
fn report_error(exit_code: u8, message: Str) -> u8 {
  io.report(exit_code, "who-leaves: {system.unquoted_line(message)}")
}

fn main() -> u8 {
  cores.use_huge_pages()  // Most of the reading waits on large tables that are used at random.

  options = cli.read<Options>("who-leaves") catch e { return cli.report(e) }
  run(options) catch failure {
    return match failure {
      :bad_data(message) => report_error(1, message)
      :read_failed(message) => report_error(2, message)
      :write_failed(message) => report_error(3, message)
    }
  }

  0
}
