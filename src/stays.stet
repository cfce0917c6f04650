// Works out the stays of an `every` grid, and draws those that touch a year.
import time { Date }
import ./days { NamedDay }
import ./grids { Grid, Marks, Parent, Rank }
import ./tally { Year }

pub const max_nights = 180
pub const max_monthly_nights = 7

// The years whose stays can reach a night of the years 1 to 9999.
pub type StayYear = Int where 0 <= it <= 10_000

// `starts` has one day, or several for `each month`. An `all` row is both the odd and the even one.
pub data Recurrence {
  starts: List<NamedDay>,
  through: NamedDay?,
  odd: Marks?,
  even: Marks?,
  since: StayYear,
  until: StayYear,
}

// `first` and `last` are the day numbers of its first and last nights.
data Stay { first: Int, last: Int, row: read Marks }

pub data TooLong { year: StayYear }

fn Recurrence.row_of(self, year: StayYear) -> read Marks? {
  if year % 2 == 1 { @odd } else { @even }
}

fn Recurrence.stay_of(self, start: NamedDay, year: StayYear) -> Stay? {
  if not (@since <= year <= @until) { return none }
  row = try @row_of(year)
  first = try start.in_year(year)
  last = match @through {
    none => first + row.size - 1
    some(end) => next_day(end, first, year) else fail TooLong { year }
  }

  if last - first >= max_nights { fail TooLong { year } }
  Stay { first, last, row }
}

// The first such day on or after the first night of this year's stay. It's none if that's so far
// off that it belongs to the year after next, or to a later one.
fn next_day(end: NamedDay, first: Int, year: StayYear) -> Int? {
  for end_year in year - 1..year + 2 {
    if end.in_year(end_year) is some(day) and day >= first { return day }
  }

  none
}

// Tries every year, beginning with `from`, so that a failure names one that's near it.
pub fn Recurrence.check_lengths(self, from: Year) {
  if @through is none and max(@odd?.size else 0, @even?.size else 0) <= max_nights { return }
  for start in @starts {
    for year in from..=10_000 { _ = @stay_of(start, year) }
    for year in 0..from { _ = @stay_of(start, year) }
  }
}

// The stays of this year and of the two beside it.
fn Recurrence.stays_around(self, year: Year) -> List<Stay> {
  var stays = List<Stay>()
  for stay_year in year - 1..year + 2 {
    for start in @starts {
      found = @stay_of(start, stay_year) catch _ { panic("the lengths were checked on reading") }
      if found is some(stay) { stays.push(stay) }
    }
  }

  stays
}

// The grid has the night before the year too, since that decides January 1's handover.
pub fn Recurrence.draw(self, year: Year, rank: Rank) -> Grid {
  eve = Date { year: year - 1, month: 12, day: 31 }.day_number()
  last_night = Date { year, month: 12, day: 31 }.day_number()
  var marks: List<Parent?> = List.filled(last_night - eve + 1, none)
  for stay in @stays_around(year) {
    for day in max(stay.first, eve)..=min(stay.last, last_night) {
      marks[day - eve] = stay.row[(day - stay.first) % stay.row.size]
    }
  }

  Grid { rank, start: eve, marks, first_night: eve, last_night }
}
