// Dates each cell of a grid from its position, and checks the day numbers that are printed in it.
import time { Date, DayNumber, YearMonth }
import ./dates { Weekday, column_of, last_date, weekday_at, weekday_name }
import ./grids { Grid, Parent, Rank }
import ./preamble { Preamble }
import ./source { Mistake }

pub data Cell { line: Int, number: Int?, mark: Parent? }

// A grid as it was drawn. `line` is that of its `month` or `repeat` line, and the cells run along
// each row and then down.
pub data Drawing { line: Int, first_column: Weekday, cells: List<Cell> }

// `start` is the date of the first cell.
pub data Rotation { weeks: Weeks, start: Date, first_night: Date, last_night: Date }
pub type Weeks = Int where it >= 1

// Each printed number is the day of the month of its cell, if the first cell is the day `start`.
spec fn numbers_match(cells: [Cell], start: Int) -> Bool {
  every at, cell in cells {
    if cell.number is some(number) {
      start + at <= last_date.day_number() and time.date_of_epoch_day(start + at).day == number
    }
  }
}

// Each cell's date falls on the weekday that it's under. Day 0 was a Thursday.
spec fn weekdays_match(drawing: Drawing, start: Int) -> Bool {
  every at in 0..drawing.cells.size {
    (start + at + 3).floor_mod(7) == (drawing.first_column - 1 + at) % 7
  }
}

// Each cell that has both a number and an initial gives at least one night to that parent.
spec fn dated_marks_count(cells: [Cell], grid: Grid) -> Bool {
  every at, cell in cells {
    if cell.number is not none and cell.mark is not none {
      any day: DayNumber {
        (day - grid.start).floor_mod(cells.size) == at and grid.mark_on(day) == cell.mark
      }
    }
  }
}

pub fn month_grid(drawing: Drawing, month: YearMonth, rank: Rank) -> Grid {
  require month.year >= 1

  // It's accepted just when it has the month's weeks, its numbers are right, and it marks no other
  // month.
  spec first = month.first_day().day_number()
  spec last = month.last_day().day_number()
  spec corner = first - (month.first_day().weekday() - drawing.first_column).floor_mod(7)
  claim succeeds
    == (drawing.cells.size % 7 == 0
      and last < corner + drawing.cells.size <= last + 7
      and numbers_match(drawing.cells, corner)
      and every at, cell in drawing.cells { cell.mark is none or first <= corner + at <= last })
  claim if succeeds {
    weekdays_match(drawing, result.start) and numbers_match(drawing.cells, result.start)
  }

  // The grid covers just its month, whose first day is in the first row.
  claim if succeeds {
    result.first_night == month.first_day().day_number()
      and result.last_night == month.last_day().day_number()
      and result.start <= result.first_night < result.start + 7
      and result.rank == rank
  }

  // No mark is lost, moved or made up.
  claim if succeeds {
    every at, cell in drawing.cells {
      if result.start + at <= last_date.day_number() {
        result.mark_on(result.start + at) == cell.mark
      }
    }
  }

  claim if succeeds { result.last_night < result.start + drawing.cells.size }
  claim if succeeds { dated_marks_count(drawing.cells, result) }

  first_day = month.first_day()
  days = time.days_in_month(month.year, month.month)
  lead = column_of(first_day.weekday(), drawing.first_column)
  check_rows(drawing, (lead + days).ceil_div(7))

  start: DayNumber = first_day.day_number() - lead
  check_numbers(drawing, Date.from_day_number(start))
  for at, cell in drawing.cells {
    if cell.mark is not none and not (lead <= at < lead + days) {
      weekday = weekday_name(weekday_at(drawing.first_column, at))
      fail Mistake { line: cell.line, message: "the mark under {weekday} is outside the month" }
    }
  }

  Grid {
    rank,
    start,
    marks: drawing.cells.map(cell => cell.mark),
    first_night: first_day.day_number(),
    last_night: first_day.day_number() + days - 1,
  }
}

// Each cell that has both a number and an initial comes round between the first and last nights.
spec fn dated_marks_are_reached(cells: [Cell], rotation: Rotation) -> Bool {
  every at, cell in cells {
    if cell.number is not none and cell.mark is not none {
      any day in rotation.first_night.day_number()..=rotation.last_night.day_number() {
        (day - rotation.start.day_number()).floor_mod(cells.size) == at
      }
    }
  }
}

pub fn rotating_grid(drawing: Drawing, rotation: Rotation, rank: Rank, preamble: Preamble) -> Grid {
  spec start_day = rotation.start.day_number()
  claim succeeds
    == (drawing.cells.size == rotation.weeks * 7
      and weekdays_match(drawing, start_day)
      and numbers_match(drawing.cells, start_day)
      and dated_marks_are_reached(drawing.cells, rotation))
  claim if succeeds {
    result.start == start_day
      and result.marks == drawing.cells.map(cell => cell.mark)
      and result.first_night == rotation.first_night.day_number()
      and result.last_night == rotation.last_night.day_number()
      and result.rank == rank
  }

  claim if succeeds { dated_marks_count(drawing.cells, result) }

  start = rotation.start
  if start.weekday() != drawing.first_column {
    actual = weekday_name(start.weekday())
    drawn = weekday_name(drawing.first_column)
    fail Mistake {
      line: drawing.line,
      message: "{start} is a {actual}, but the first cell is under {drawn}",
    }
  }

  check_rows(drawing, rotation.weeks)
  check_numbers(drawing, start)
  check_dated_marks(drawing, rotation, preamble)
  Grid {
    rank,
    start: start.day_number(),
    marks: drawing.cells.map(cell => cell.mark),
    first_night: rotation.first_night.day_number(),
    last_night: rotation.last_night.day_number(),
  }
}

// A row that was left out would move every mark below it by a week.
fn check_rows(drawing: Drawing, weeks: Int) {
  claim succeeds == (drawing.cells.size == weeks * 7)

  rows = drawing.cells.size / 7
  if rows != weeks or drawing.cells.size % 7 != 0 {
    var message =
      "this grid needs {weeks.with_noun("row", "rows")}, one for each week, but has {rows}"
    if rows < weeks { message.add(" (put a dot in a week that has no marks)") }
    fail Mistake { line: drawing.line, message }
  }
}

fn check_numbers(drawing: Drawing, start: Date) {
  claim succeeds == numbers_match(drawing.cells, start.day_number())

  for at, cell in drawing.cells {
    number = cell.number else continue
    date = start.plus_days(at)
      else fail Mistake { line: cell.line, message: "day {number} is after the year 9999" }
    if date.day != number {
      weekday = weekday_name(weekday_at(drawing.first_column, at))
      fail Mistake {
        line: cell.line,
        message: "day {number} is in the wrong place: that cell, under {weekday}, is {date}",
      }
    }
  }
}

// A bare initial may be cut off, since a pattern is often drawn whole and used in part.
fn check_dated_marks(drawing: Drawing, rotation: Rotation, preamble: Preamble) {
  claim succeeds == dated_marks_are_reached(drawing.cells, rotation)

  for at, cell in drawing.cells {
    (some(number), some(parent)) = (cell.number, cell.mark) else continue
    if not rotation.reaches(at, drawing.cells.size) {
      nights = "from {rotation.first_night} through {rotation.last_night}"
      fail Mistake {
        line: cell.line,
        message: "{number}{preamble.person(parent).initial} never counts, since this pattern only runs {nights}",
      }
    }
  }
}

// Whether the cell at this position is in force in any cycle.
fn Rotation.reaches(self, position: Size, cell_count: Size) -> Bool {
  require position < cell_count
  claim result == any day in @first_night.day_number()..=@last_night.day_number() {
    (day - @start.day_number()).floor_mod(cell_count) == position
  }

  first = @first_night.day_number()
  wait = (@start.day_number() + position - first).floor_mod(cell_count)
  prove (first + wait - @start.day_number()).floor_mod(cell_count) == position
  first + wait <= @last_night.day_number()
}
