// backpay [--shifts | --json] [--by month|year] [FILE]
//
// Reads a case as JSON, has the library correct it, and prints the result.
import backpay { Case, Correction }
import cli
import io
import json
import system
import backpay/periods { PeriodLength }
import ./escapes
import ./report

// Works out the noise allowances and rest days that are owed after a new survey.
data Options {
  file: cli.File?,               // the case, as JSON. Without it, standard input is read
  lists_shifts: Bool,            // list every shift after the summary
  prints_json: Bool,             // print the whole correction as JSON, with every shift
  period_length: PeriodLength?,  // also divide what's owed into calendar periods
}

Options is cli.Cli {
  file as "FILE", lists_shifts as "--shifts", prints_json as "--json", period_length as "--by"
}

// The ways that a run can fail. Each one holds the message for the user.
type Failure = refused(Text) | read_failed(Text) | write_failed(Text)

fn read_case(file: cli.File?) -> Case {
  input = io.reader_or_stdin(file?.path()).read_all() catch e { fail Failure.read_failed("{e}") }

  // Strictly, since skipping a misspelled field or a repeated name would change what's paid.
  json.decode_strict<Case>(input) catch e { fail Failure.refused(describe(e, input)) }
}

// A path shows names as they were written, and may cut one short in the middle of an escape, so
// it's found again in plain text. The rest is kept, since a column has to be the real input's.
fn describe(take mistake: json.Error, input: [u8]) -> Text {
  if mistake.path.has('\\') {
    _ = json.decode_strict<Case>(escapes.spelled_plainly(input)) catch same {
      mistake.path = same.path
    }
  }

  mistake.public_message()
}

fn format_correction(correction: Correction, options: Options) -> Text {
  if options.prints_json { return json.encode(correction) + "\n" }
  summary = report.summary(correction)
  if options.lists_shifts { summary + "\n" + report.shifts(correction) } else { summary }
}

fn correct(case: Case, options: Options) -> Correction {
  length = options.period_length else return backpay.correct(case)
  backpay.correct_by_period(case, length)
}

fn run(options: Options) {
  case = read_case(options.file)
  correction = correct(case, options) catch refusal { fail Failure.refused("{refusal}") }
  output = format_correction(correction, options)
  io.with_stdout(print => print(output)) catch e {
    fail Failure.write_failed("the output is incomplete: {e.text()}")
  }
}

// Prints the message on standard error, with any control characters escaped, and returns the code.
fn report_error(exit_code: u8, message: Str) -> u8 {
  io.report(exit_code, "backpay: {system.unquoted_line(message)}")
}

fn main() -> u8 {
  options = cli.read<Options>("backpay") catch e { return cli.report(e) }
  run(options) catch failure {
    return match failure {
      :refused(message) => report_error(1, message)
      :read_failed(message) => report_error(2, message)
      :write_failed(message) => report_error(3, message)
    }
  }

  0
}
