// Reads a `month` or `repeat` line and the weeks that are drawn under it. README.md describes the
// format.
import time { Date, YearMonth }
import unicode
import ./dates { Weekday, last_date, parse_month, parse_year }
import ./dating { Cell, Drawing, Rotation, Weeks, month_grid, rotating_grid }
import ./grids { Grid, Rank }
import ./preamble { Preamble }
import ./rows { Heading }
import ./source { Line }

// Gives the grid, and the weekday that its heading begins with.
pub fn read_drawn_grid(
  opening: Line,
  body: [Line],
  rank: Rank,
  preamble: Preamble,
) -> (Grid, Weekday) {
  claim if succeeds { result.0.rank == rank }

  drawing = read_drawing(opening, body, preamble)
  grid = if opening.keyword() == "month" {
    month_grid(drawing, read_year_month(opening), rank)
  } else {
    rotating_grid(drawing, read_rotation(opening), rank, preamble)
  }

  (grid, drawing.first_column)
}

// The cell has the number that its text begins with, and the parent whose initial follows that.
spec fn says(text: Str, cell: Cell, preamble: Preamble) -> Bool {
  digits = text.bytes.find_where(byte => not byte.is_digit()) else text.size
  rest = unicode.trim(text[digits..])
  cell.number == text[..digits].to_int() and match cell.mark {
    some(:first) => rest == preamble.first.initial
    some(:second) => rest == preamble.second.initial
    none => rest is "" | "."
  }
}

fn read_drawing(opening: Line, body: [Line], preamble: Preamble) -> Drawing {
  // Each row is the next week, and each of its cells stays in its column.
  claim if succeeds {
    result.cells.size == 7 * (body.size - 1)
      and Heading.read(body[0]) returns heading
      and result.first_column == heading.first_column
      and every week in 0..body.size - 1 {
        heading.cells_of(body[week + 1], preamble) returns texts and every column in 0..7 {
          says(texts[column], result.cells[7 * week + column], preamble)
        }
      }
  }

  if body.is_empty() {
    fail opening.mistake("expected the weekdays on the very next line")
  }

  heading = Heading.read(body[0])
  var cells = List<Cell>()
  for row in body[1..] {
    for text in heading.cells_of(row, preamble) { cells.push(read_cell(text, row, preamble)) }
  }

  Drawing { line: opening.number, first_column: heading.first_column, cells }
}

// A cell is a day number and then an initial, and either can be left out.
fn read_cell(text: Str, row: Line, preamble: Preamble) -> Cell {
  claim if succeeds { says(text, result, preamble) }

  digits = text.bytes.find_where(byte => not byte.is_digit()) else text.size
  if digits > 2 { fail not_a_cell(text, row, preamble) }
  mark = preamble.read_mark(unicode.trim(text[digits..])) catch _ {
    fail not_a_cell(text, row, preamble)
  }

  Cell { line: row.number, number: text[..digits].to_int(), mark }
}

fn not_a_cell(text: Str, row: Line, preamble: Preamble) -> source.Mistake {
  initials = "{preamble.first.initial} or {preamble.second.initial}"
  row.mistake("can't read \"{text}\": a cell has a day number, {initials}, both, or a dot")
}

fn read_year_month(line: Line) -> YearMonth {
  parse_year_month(line.rest())
    else fail line.mistake("expected a month, as in \"month March 2027\"")
}

fn parse_year_month(text: Str) -> YearMonth? {
  (name, year) = text.cut(' ')
  YearMonth { year: try parse_year(try year), month: try parse_month(name) }
}

// Reads "repeat 2 weeks starting DATE", which may go on with "from DATE" and then "through DATE".
fn read_rotation(line: Line) -> Rotation {
  // Wherever one of these words is, the date after it has that meaning.
  spec said = line.rest().lower_ascii().words().list()
  claim if succeeds {
    every at in 1..said.size {
      date = Date.parse(said[at])
      (said[at - 1] != "starting" or date == result.start)
        and (said[at - 1] != "from" or date == result.first_night)
        and (said[at - 1] != "through" or date == result.last_night)
    }
  }

  claim if succeeds {
    (said.has("from") or result.first_night == result.start)
      and (said.has("through") or result.last_night == Date { year: 9999, month: 12, day: 31 })
      and result.start <= result.first_night <= result.last_night
  }

  text = line.rest().lower_ascii()
  words = text.words().list()
  [count, "week" | "weeks", "starting", start_text, ..] = words else fail not_a_rotation(line)
  number = count.parse_digits(10) else fail not_a_rotation(line)
  weeks = Weeks.of(number) else fail not_a_rotation(line)
  start = read_full_date(start_text, line)

  (first_night, last_night) = match words[4..] {
    [] => (start, last_date)
    ["from", first] => (read_full_date(first, line), last_date)
    ["through", last] => (start, read_full_date(last, line))
    ["from", first, "through", last] => (read_full_date(first, line), read_full_date(last, line))
    else => fail not_a_rotation(line)
  }

  if first_night < start {
    fail line.mistake("{first_night} is before the first cell, {start}")
  }

  if last_night < first_night {
    fail line.mistake("the last night, {last_night}, is before the first, {first_night}")
  }

  Rotation { weeks, start, first_night, last_night }
}

fn not_a_rotation(line: Line) -> source.Mistake {
  line.mistake(
    "expected \"repeat N weeks starting DATE\", and optionally \"from DATE\" and \"through DATE\""
  )
}

fn read_full_date(text: Str, line: Line) -> Date {
  Date.parse(text) else fail line.mistake("\"{text}\" isn't a real date, written as YYYY-MM-DD")
}
