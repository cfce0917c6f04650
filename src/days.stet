// The days that an order names, such as December 24, and where each falls in a given year.
import time { Date, Month }

// Stays cross New Year, so the years just outside the calendar's 1 to 9999 have their days too.
pub type AnyYear = Int where -1 <= it <= 10_001

pub data NamedDay { month: Month, day: time.Day }

// Its day number, or none if the year lacks it.
pub fn NamedDay.in_year(self, year: AnyYear) -> Int? {
  if @day > time.days_in_month(year, @month) { return none }
  month_start(year, @month) + @day - 1
}

// A Date can't hold every year, but the calendar repeats after 400 years, or 146,097 days.
fn month_start(year: AnyYear, month: Month) -> Int {
  Date { year: year.floor_mod(400), month, day: 1 }.day_number() + year.floor_div(400) * 146_097
}

// A month's name, in any case, which may be cut to three letters.
pub fn parse_month(word: Str) -> Month? {
  1 + try time.month_names.find_where(name => spells(word, name))
}

fn spells(word: Str, name: Str) -> Bool {
  word.size >= 3 and name.lower_ascii().starts_with(word.lower_ascii())
}
