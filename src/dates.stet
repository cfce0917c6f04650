// Facts of the calendar: its years, months and weekdays, and how each is written.
import time { Date, DayNumber, Month }

// The year 0 is left out, since the night before it has no date.
pub type Year = Int where 1 <= it <= 9999

// All four digits are needed, so that 27 isn't taken for a year of the first century.
pub fn parse_year(text: Str) -> Year? {
  if text.size != 4 { return none }
  Year.of(try text.parse_digits(10))
}

// Claims about these dates spell them out again, so that a slip here can't hide in both.
pub fn january_1(year: Year) -> Date { Date { year, month: 1, day: 1 } }

pub fn december_31(year: Year) -> Date { Date { year, month: 12, day: 31 } }

pub fn night_before(year: Year) -> DayNumber { january_1(year).day_number() - 1 }

// The last date there is.
pub const last_date = december_31(9999)

pub fn parse_month(word: Str) -> Month? {
  1 + try time.month_names.find_where(name => spells(word, name))
}

// Monday is 1, as in `time.Date.weekday`.
pub type Weekday = Int where 1 <= it <= 7

pub const sunday: Weekday = 7

const weekday_names: [Str; 7] = [
  "Monday", "Tuesday", "Wednesday", "Thursday", "Friday", "Saturday", "Sunday",
]

pub fn weekday_name(weekday: Weekday) -> Str { weekday_names[weekday - 1] }

// The weekday of a grid's cell. Positions count from 0, along each row and then down.
pub fn weekday_at(first_column: Weekday, position: Size) -> Weekday {
  (first_column - 1 + position) % 7 + 1
}

// How many cells of a row come before this weekday's.
pub fn column_of(weekday: Weekday, first_column: Weekday) -> Size {
  claim result < 7 and weekday_at(first_column, result) == weekday

  (weekday - first_column + 7) % 7
}

pub fn parse_weekday(word: Str) -> Weekday? {
  for weekday in 1..=7 {
    if spells(word, weekday_name(weekday)) { return weekday }
  }

  none
}

// A name may be in any case, and cut to three letters.
fn spells(word: Str, name: Str) -> Bool {
  word.size >= 3 and name.lower_ascii().starts_with(word.lower_ascii())
}
