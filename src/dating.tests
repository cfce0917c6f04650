import ./dates { sunday }
import ./helpers { parents }

const november = YearMonth { year: 2027, month: 11 }  // It begins on a Monday.

// An empty grid on line 1, with one cell filled in. Its rows begin on line 3.
fn drawing_with(first_column: Weekday, rows: Int, position: Int, number: Int?) -> Drawing {
  cells = List.filled_by(rows * 7, at => {
    if at == position {
      Cell { line: 3 + at / 7, number, mark: :first }
    } else {
      Cell { line: 3 + at / 7, number: none, mark: none }
    }
  })

  Drawing { line: 1, first_column, cells }
}

fn two_weeks_from(day: time.Day) -> Rotation {
  start = Date { year: 2027, month: 1, day }
  Rotation {
    weeks: 2,
    start,
    first_night: start,
    last_night: Date { year: 2027, month: 12, day: 31 },
  }
}

test "a month's cell is dated by its position, whichever day the week begins on" {
  (first_column, position) = each((1, 24), (sunday, 25), (4, 28))
  grid = month_grid(drawing_with(first_column, 5, position, each(none, some(25))), november, 0)
  marked = november.first_day()
    .through(november.last_day())
    .filter(date => grid.mark_on(date.day_number()) is not none)
  expect marked == [Date { year: 2027, month: 11, day: 25 }]
}

test "a date under the wrong weekday, or in the wrong week, is a mistake" {
  expect month_grid(drawing_with(sunday, 5, 24, 25), november, 0) fails Mistake {
    line: 6,
    message: "day 25 is in the wrong place: that cell, under Wednesday, is 2027-11-24",
  }

  expect month_grid(drawing_with(sunday, 5, 18, 25), november, 0) fails Mistake { line: 5, .. }
}

test "a month needs all of its rows, and no marks outside it" {
  expect month_grid(drawing_with(sunday, 4, 1, none), november, 0) fails Mistake {
    line: 1,
    message: "this grid needs 5 rows, one for each week, but has 4 (put a dot in a week that has no marks)",
  }

  expect month_grid(drawing_with(sunday, 6, 1, none), november, 0) fails Mistake { line: 1, .. }
  expect month_grid(drawing_with(sunday, 5, 0, 31), november, 0) fails Mistake {
    line: 3,
    message: "the mark under Sunday is outside the month",
  }

  expect month_grid(drawing_with(sunday, 5, 31, none), november, 0) fails Mistake { line: 7, .. }
}

test "the first and last months there are can be drawn" {
  expect month_grid(drawing_with(sunday, 5, 1, 1), YearMonth { year: 1, month: 1 }, 0) succeeds
  last = YearMonth { year: 9999, month: 12 }
  expect month_grid(drawing_with(sunday, 5, 33, 31), last, 0) succeeds
  expect month_grid(drawing_with(sunday, 5, 34, 1), last, 0) fails Mistake {
    line: 7,
    message: "day 1 is after the year 9999",
  }
}

test "a rotation starts under its first column, and its numbers are those of its first cycle" {
  grid = rotating_grid(drawing_with(1, 2, 8, 12), two_weeks_from(4), 0, parents())
  expect grid.mark_on(Date { year: 2027, month: 1, day: 26 }.day_number()) == :first
  expect rotating_grid(drawing_with(1, 2, 8, 26), two_weeks_from(4), 0, parents()) fails Mistake {
    line: 4,
    ..,
  }

  expect rotating_grid(drawing_with(1, 2, 8, none), two_weeks_from(3), 0, parents()) fails Mistake {
    line: 1,
    message: "2027-01-03 is a Sunday, but the first cell is under Monday",
  }
}
