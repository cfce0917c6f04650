// The days that an order names, such as the Friday before Easter, and where each falls in a year.
import time { Date, Month }
import ./weekdays { Weekday, weekday_name }

// Stays cross New Year, so the years just outside the calendar's 1 to 9999 have their days too.
pub type AnyYear = Int where -1 <= it <= 10_001

pub table Ordinal | word: Str {
  first           | "1st"
  second          | "2nd"
  third           | "3rd"
  fourth          | "4th"
  fifth           | "5th"
  last            | "last"
}

pub type Anchor = date(Month, time.Day) | nth(Ordinal, Weekday, Month) | easter
pub type Shift = before(Weekday) | after(Weekday)
pub data NamedDay { shift: Shift?, anchor: Anchor }

// Its day number, or none if the year lacks it. A shift can move it into the year beside this one.
pub fn NamedDay.in_year(self, year: AnyYear) -> Int? {
  day = try @anchor.in_year(year)
  match @shift {
    none => day
    some(:before(weekday)) => on_or_after(day - 7, weekday)
    some(:after(weekday)) => on_or_after(day + 1, weekday)
  }
}

fn Anchor.in_year(self, year: AnyYear) -> Int? {
  match self {
    :date(month, day) => {
      if day > time.days_in_month(year, month) { return none }
      month_start(year, month) + day - 1
    }
    :nth(ordinal, weekday, month) => nth_weekday(ordinal, weekday, month, year)
    :easter => easter(year)
  }
}

fn nth_weekday(ordinal: Ordinal, weekday: Weekday, month: Month, year: AnyYear) -> Int? {
  start = month_start(year, month)
  end = start + time.days_in_month(year, month)
  day = on_or_after(if ordinal == :last { end - 7 } else { start + 7 * Int(ordinal) }, weekday)
  if day < end { day } else { none }
}

// The Sunday after the full moon that the Gregorian tables put on March 21 or in the four weeks
// after it.
fn easter(year: AnyYear) -> Int {
  lunar_year = year.floor_mod(19)
  century = year.floor_div(100)
  drift = century - century.floor_div(4) - (8 * century + 13).floor_div(25)
  var moon = (19 * lunar_year + 15 + drift).floor_mod(30)
  if moon == 29 or (moon == 28 and lunar_year > 10) { moon -= 1 }

  march_21 = month_start(year, 3) + 20
  on_or_after(march_21 + moon + 1, 7)
}

// Day 0 was a Thursday.
fn on_or_after(day: Int, weekday: Weekday) -> Int { day + (weekday - 4 - day).floor_mod(7) }

// A Date can't hold every year, but the calendar repeats after 400 years, or 146,097 days.
fn month_start(year: AnyYear, month: Month) -> Int {
  Date { year: year.floor_mod(400), month, day: 1 }.day_number() + year.floor_div(400) * 146_097
}

pub fn parse_month(word: Str) -> Month? {
  1 + try time.month_names.find_where(name => spells(word, name))
}

pub fn parse_weekday(word: Str) -> Weekday? {
  for weekday in 1..=7 {
    if spells(word, weekday_name(weekday)) { return weekday }
  }

  none
}

// A name may be in any case, and cut to three letters.
fn spells(word: Str, name: Str) -> Bool {
  word.size >= 3 and name.lower_ascii().starts_with(word.lower_ascii())
}
