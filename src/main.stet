// nights [FILE] [--year YEAR] [--through YEAR]
import cli
import io
import system
import unix { Stderr }
import ./dates { Year, parse_year }
import ./report { Report }
import ./schedule { Schedule }
import ./summary { Summary, is_in_range, max_years_after }

const exit_unresolved: u8 = 1
const exit_bad_input: u8 = 2
const exit_lost_output: u8 = 3

// Counts the nights that children spend with each parent, from a schedule in FILE or on standard
// input. Exits with 1 if any night is unresolved, and with 2 if the schedule has a mistake.
data Options {
  file: cli.File?,
  year: FourDigitYear?,  // count this year in place of the schedule's own (0001 to 9999)
  // print just the overnights, for each year up to this one (at most 30 more)
  through: FourDigitYear?,
}

Options is cli.Cli {
  file as "FILE", year as "--year YEAR", through as "--through YEAR"
}

// A year on the command line is written as it is in the file.
data FourDigitYear { number: Year }

FourDigitYear is Shown {
  fn text(self) -> Text { @number.zero_pad(4) }
}

FourDigitYear is FromText {
  fn read(text: Str) -> FourDigitYear? { FourDigitYear { number: try parse_year(text) } }
}

// Whatever is wrong with a year, even that it's missing, the message says what's needed.
fn reworded(take e: cli.Error) -> cli.Error {
  is_bad_value = e.reason is :invalid | :missing_value | :value_starts_with_dash
  if not is_bad_value { return e }
  match e.name.unquoted()[..] {
    "--year" => cli.invalid("nights", "--year needs four digits, from 0001 to 9999")
    "--through" => cli.invalid("nights", "--through needs four digits, from 0001 to 9999")
    else => e
  }
}

fn complain(exit_code: u8, message: Str) -> u8 {
  io.report(exit_code, "nights: {system.unquoted_line(message)}")
}

fn print(text: Str) {
  claim if succeeds { io.printed() == text.bytes and io.with_stdout never failed }

  io.with_stdout(add => add(text))
}

// Prints a report and then its warnings, and gives the exit code.
fn finish(text: Str, warnings: [Text], unresolved: Size) -> u8 {
  claim after print(_) returned _ { result == min(unresolved, 1) }

  print(text) catch e {
    return complain(exit_lost_output, "the output is incomplete: {e}")
  }

  // `Log.line` would escape a title's left-to-right marks. Its control characters were replaced
  // when it was read.
  for warning in warnings { _ = Stderr.write("nights: warning: {warning}\n") }

  if unresolved == 0 { return 0 }
  complain(exit_unresolved, "{unresolved.with_noun("night is", "nights are")} unresolved")
}

fn main() -> u8 {
  // Nothing is counted from a schedule that has a mistake.
  claim if Schedule.read failed _ { result == 2 and print never called }

  // What's printed is the report on the schedule that was read, for the years that were asked for.
  claim before Report.new(counted, year) {
    last Schedule.read returned schedule
      and identical(counted, schedule)
      and any cli.read<Options>(_, _, _, _, _) returned options {
        options.through is not none or year == (options.year?.number else schedule.preamble.year)
      }
  }

  claim before Summary.new(counted, first, final) {
    last Schedule.read returned schedule
      and identical(counted, schedule)
      and any cli.read<Options>(_, _, _, _, _) returned options {
        first == (options.year?.number else schedule.preamble.year)
          and options.through?.number == final
          and first <= final <= first + 30
      }
  }

  claim before print(text) {
    any cli.read<Options>(_, _, _, _, _) returned options {
      if options.through is none {
        last Report.text returned written and text == written
      } else {
        last Summary.text returned written and text == written
      }
    }
  }

  claim never uses Stdout except [print, cli.read, cli.report]
  claim never uses Stdout except [finish, cli.read, cli.report]

  // Once a schedule is accepted, the exit code is 3 unless its report was written, or 2 if
  // --through is out of range.
  claim after Schedule.read(_) returned _ { print called or is_in_range returned false }
  claim if is_in_range returned false { result == 2 and print never called }
  claim before is_in_range(first, final) {
    last Schedule.read returned schedule and any cli.read<Options>(_, _, _, _, _) returned options {
      first == (options.year?.number else schedule.preamble.year)
        and options.through?.number == final
    }
  }

  claim if print failed _ { result == 3 }
  claim after finish(_, _, _) returned exit_code { result == exit_code }

  claim before finish(_, _, unresolved) {
    any cli.read<Options>(_, _, _, _, _) returned options {
      if options.through is none {
        last Report.unresolved_count returned count and unresolved == count
      } else {
        last Summary.unresolved_count returned count and unresolved == count
      }
    }
  }

  // Once the options are accepted, the exit code is never 0 or 1 unless a report was written.
  claim if result <= 1 {
    print returned _ or cli.read<Options>(_, _, _, _, _) failed _
  }

  options = cli.read<Options>("nights") catch e { return cli.report(reworded(e)) }
  name = options.file?.text() else "standard input"
  bytes = io.reader_or_stdin(options.file?.path()).read_all() catch e {
    return complain(exit_bad_input, e.unquoted())
  }

  text = bytes.utf8() else return complain(exit_bad_input, "{name}: save it as plain UTF-8 text")
  schedule = Schedule.read(text) catch mistake {
    place = if mistake.line is some(line) { "{name}, line {line}" } else { "{name}" }
    return complain(exit_bad_input, "{place}: {mistake.explained(text)}")
  }

  year = options.year?.number else schedule.preamble.year
  last_year = options.through?.number else {
    report = Report.new(schedule, year)
    return finish(report.text(), report.warnings(), report.unresolved_count())
  }

  if not is_in_range(year, last_year) {
    return complain(
      exit_bad_input,
      "--through needs a year from {year.zero_pad(4)} to {max_years_after} years after it",
    )
  }

  summary = Summary.new(schedule, year, last_year)
  finish(summary.text(), summary.warnings(), summary.unresolved_count())
}
