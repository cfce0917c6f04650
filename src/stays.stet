// Works out the stays of an `every` grid, and draws those that touch a year.
import time { Date, DayNumber }
import ./dates { Year, december_31, night_before }
import ./days { AnyYear, NamedDay, new_year, weeks_are_apart, years_are_apart }
import ./grids { Grid, Marks, Parent, Rank }

pub const max_nights = 180
pub const max_monthly_nights = 7

// The years whose stays can reach a night of the years 1 to 9999.
pub type StayYear = Int where 0 <= it <= 10_000

// `starts` has one day, or several for `each month`. An `all` row is both the odd and the even one.
pub data Recurrence {
  starts: List<NamedDay>,
  through: NamedDay?,
  odd: Marks?,
  even: Marks?,
  since: StayYear,
  until: StayYear,
}
  where starts.size <= 1
    or (through is none and longest(odd, even) <= max_monthly_nights and are_weeks_apart(starts))

fn longest(odd: Marks?, even: Marks?) -> Size { max(odd?.size else 0, even?.size else 0) }

// They all name the same weekday, and are moved alike.
fn are_weeks_apart(starts: [NamedDay]) -> Bool {
  starts.all(start => {
    (start.anchor, starts[0].anchor) is (:nth(_, weekday, _), :nth(_, first, _))
      and weekday == first
      and start.shift == starts[0].shift
  })
}

// `first` and `last` are the day numbers of its first and last nights.
data Stay { first: Int, last: Int, row: read Marks }

pub data TooLong { year: StayYear }

fn Recurrence.row_of(self, year: StayYear) -> read Marks? {
  if year % 2 == 1 { @odd } else { @even }
}

spec fn is_end_day(end: NamedDay, day: Int) -> Bool {
  any year: AnyYear { end.in_year(year) == day }
}

spec fn Recurrence.has_stay(self, start: NamedDay, year: StayYear) -> Bool {
  @since <= year <= @until
    and start.in_year(year) is not none
    and if year % 2 == 0 { @even is not none } else { @odd is not none }
}

pub spec fn Recurrence.is_too_long(self, start: NamedDay, year: StayYear) -> Bool {
  @has_stay(start, year) and start.in_year(year) is some(first) and match @through {
    none => @row_of(year) is some(row) and row.size > 180
    some(end) => every day in first..first + 180 { not is_end_day(end, day) }
  }
}

fn Recurrence.stay_of(self, start: NamedDay, year: StayYear) -> Stay? {
  claim fails == @is_too_long(start, year)
  claim if succeeds { (result is not none) == @has_stay(start, year) }

  // It begins on the day named, and has just the row for that day's year.
  claim if succeeds and result is some(stay) {
    start.in_year(year) == stay.first
      and stay.first <= stay.last < stay.first + 180
      and if year % 2 == 0 {
        @even is some(row) and row == stay.row
      } else {
        @odd is some(row) and row == stay.row
      }
  }

  claim if succeeds and result is some(stay) {
    match @through {
      none => stay.last - stay.first + 1 == stay.row.size
      some(end) => is_end_day(end, stay.last)
        and every day in stay.first..stay.last { not is_end_day(end, day) }
    }
  }

  if not (@since <= year <= @until) { return none }
  row = try @row_of(year)
  first = try start.in_year(year)
  last = match @through {
    none => first + row.size - 1
    some(end) => next_day(end, first, year) else fail TooLong { year }
  }

  if last - first >= max_nights { fail TooLong { year } }
  Stay { first, last, row }
}

// The first such day on or after the first night of this year's stay. It's none if that's so far
// off that it belongs to the year after next, or to a later one.
fn next_day(end: NamedDay, first: Int, year: StayYear) -> Int? {
  proved require new_year(year) - 7 <= first < new_year(year + 1) + 7
  claim if result is some(last) { first <= last and is_end_day(end, last) }
  claim every day in first..first + 180 {
    if is_end_day(end, day) { result is some(last) and last <= day }
  }

  for end_year in year - 1..year + 2 {
    if end.in_year(end_year) is some(day) and day >= first { return day }
  }

  none
}

// Tries every year, beginning with `from`, so that a failure names one that's near it.
pub fn Recurrence.check_lengths(self, from: Year) {
  claim succeeds == every start in @starts {
    every year: StayYear { not @is_too_long(start, year) }
  }

  if @through is none and longest(@odd, @even) <= max_nights { return }
  for start in @starts {
    for year in from..=10_000 { _ = @stay_of(start, year) }
    for year in reverse 0..from { _ = @stay_of(start, year) }
  }
}

spec fn Recurrence.is_stay(self, stay: Stay) -> Bool {
  any start in @starts {
    any year: StayYear { @stay_of(start, year) returns some(found) and found == stay }
  }
}

spec fn are_apart(a: Stay, b: Stay) -> Bool { a == b or a.last < b.first or b.last < a.first }

// Two stays of a grid never share a night, so neither can hide the other's mark.
proof fn stays_never_overlap(recurrence: Recurrence, a: Stay, b: Stay) {
  require recurrence.is_stay(a), recurrence.is_stay(b)
  claim are_apart(a, b)

  prove every one in recurrence.starts {
    every other in recurrence.starts {
      every year: StayYear {
        every other_year: StayYear {
          if recurrence.stay_of(one, year) returns some(x)
              and recurrence.stay_of(other, other_year) returns some(y) {
            are_apart(x, y)
          }
        }
      }
    }
  } by {
    pair_is_apart(recurrence, one, year, other, other_year)
  }
}

proof fn pair_is_apart(
  recurrence: Recurrence,
  one: NamedDay,
  year: StayYear,
  other: NamedDay,
  other_year: StayYear,
) {
  require recurrence.starts.has(one), recurrence.starts.has(other)
  claim if recurrence.stay_of(one, year) returns some(a)
      and recurrence.stay_of(other, other_year) returns some(b) {
    are_apart(a, b)
  }

  if recurrence.starts.size == 1 {
    years_are_apart(one, year, other_year)
    years_are_apart(one, other_year, year)
  } else {
    weeks_are_apart(one, year, other, other_year)
  }
}

// The stays of this year and of the two beside it.
fn Recurrence.stays_around(self, year: Year) -> List<Stay> {
  claim every stay in result { @is_stay(stay) }
  claim every stay_year in year - 1..year + 2 { @are_listed(@starts, stay_year, result) }

  var stays = List<Stay>()
  for stay_year in year - 1..year + 2 {
    for at, start in @starts {
      invariant @are_listed(@starts[..at], stay_year, stays)

      found = @stay_of(start, stay_year) catch _ { panic("the lengths were checked on reading") }
      if found is some(stay) { stays.push(stay) }
    }
  }

  stays
}

spec fn Recurrence.are_listed(self, starts: [NamedDay], year: StayYear, stays: [Stay]) -> Bool {
  every start in starts {
    if @stay_of(start, year) returns some(stay) { stays.has(stay) }
  }
}

// The marks of these stays, on each night from `first` through `last`.
fn paint(stays: [Stay], first: DayNumber, last: DayNumber) -> Marks {
  require first <= last
  proved require every a in stays {
    every b in stays { are_apart(a, b) }
  }

  claim result.size == last - first + 1
  claim are_painted(stays, first, result)
  claim every at, mark in result { mark is none or is_covered(stays, first + at) }

  var marks: List<Parent?> = List.filled(last - first + 1, none)
  for stay in stays {
    for day in max(stay.first, first)..min(stay.last, last) + 1 {
      marks[day - first] = stay.row[(day - stay.first) % stay.row.size]
    }
  }

  marks
}

// The row begins on the stay's first night, and repeats.
spec fn cell_on(stay: Stay, day: Int) -> Parent? {
  stay.row[(day - stay.first).floor_mod(stay.row.size)]
}

spec fn is_covered(stays: [Stay], day: Int) -> Bool {
  any stay in stays { stay.first <= day <= stay.last }
}

spec fn are_painted(stays: [Stay], first: Int, marks: [Parent?]) -> Bool {
  every stay in stays {
    every at, mark in marks {
      if stay.first <= first + at <= stay.last { mark == cell_on(stay, first + at) }
    }
  }
}

// The grid has the night before the year too, since that decides January 1's handover.
pub fn Recurrence.draw(self, year: Year, rank: Rank) -> Grid {
  claim result.rank == rank

  // Each night of a stay has its cell of that stay's row, whichever year the stay is from.
  spec first_day = Date { year: year - 1, month: 12, day: 31 }.day_number()
  spec last_day = Date { year, month: 12, day: 31 }.day_number()
  claim every start in @starts {
    every stay_year: StayYear {
      if @stay_of(start, stay_year) returns some(stay) {
        every day in first_day..=last_day {
          if stay.first <= day <= stay.last { result.mark_on(day) == cell_on(stay, day) }
        }
      }
    }
  }

  // No other night has a mark.
  claim every day: DayNumber {
    if result.mark_on(day) is not none {
      any start in @starts {
        any stay_year: StayYear {
          @stay_of(start, stay_year) returns some(stay) and stay.first <= day <= stay.last
        }
      }
    }
  }

  eve = night_before(year)
  last_night = december_31(year).day_number()
  stays = @stays_around(year)
  prove every a in stays {
    every b in stays { are_apart(a, b) }
  } by {
    stays_never_overlap(self, a, b)
  }

  prove every start in @starts {
    every stay_year: StayYear {
      if @stay_of(start, stay_year) returns some(stay)
          and stay.first <= last_night
          and stay.last >= eve {
        year - 1 <= stay_year <= year + 1 and stays.has(stay)
      }
    }
  }

  Grid { rank, start: eve, marks: paint(stays, eve, last_night), first_night: eve, last_night }
}
