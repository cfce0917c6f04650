// The days that an order names, such as the Friday before Easter, and where each falls in a year.
import time { Date, Month }
import ./dates { Weekday, sunday }

// Stays cross New Year, so the years just outside the calendar's 1 to 9999 have their days too.
pub type AnyYear = Int where -1 <= it <= 10_001

pub table Ordinal | word: Str {
  first           | "1st"
  second          | "2nd"
  third           | "3rd"
  fourth          | "4th"
  fifth           | "5th"
  last            | "last"
}

pub type Anchor = date(Month, time.Day) | nth(Ordinal, Weekday, Month) | easter
pub type Shift = before(Weekday) | after(Weekday)
pub data NamedDay { shift: Shift?, anchor: Anchor }

// Day 0 was a Thursday.
pub spec fn falls_on(day: Int, weekday: Int) -> Bool { (day + 3).floor_mod(7) + 1 == weekday }

// Its day number, or none if the year lacks it. A shift can move it into the year beside this one.
pub fn NamedDay.in_year(self, year: AnyYear) -> Int? {
  claim (result is none) == (@anchor.in_year(year) is none)
  claim if (result, @anchor.in_year(year)) is (some(moved), some(named)) {
    match @shift {
      none => moved == named
      some(:before(weekday)) => falls_on(moved, weekday) and 1 <= named - moved <= 7
      some(:after(weekday)) => falls_on(moved, weekday) and 1 <= moved - named <= 7
    }
  }

  day = try @anchor.in_year(year)
  match @shift {
    none => day
    some(:before(weekday)) => on_or_after(day - 7, weekday)
    some(:after(weekday)) => on_or_after(day + 1, weekday)
  }
}

// A day never comes round again within 300 nights.
pub proof fn years_are_apart(day: NamedDay, year: AnyYear, later: AnyYear) {
  claim if year < later and (day.in_year(year), day.in_year(later)) is (some(a), some(b)) {
    a + 300 <= b
  }
}

// Days of one weekday that are moved alike are a week apart, or else are one day of one year.
pub proof fn weeks_are_apart(one: NamedDay, year: AnyYear, other: NamedDay, other_year: AnyYear) {
  require one.shift == other.shift
  require (one.anchor, other.anchor) is (:nth(_, a, _), :nth(_, b, _)) and a == b
  claim if (one.in_year(year), other.in_year(other_year)) is (some(a), some(b)) {
    (a == b and year == other_year) or a + 7 <= b or b + 7 <= a
  }
}

pub fn Anchor.in_year(self, year: AnyYear) -> Int? {
  claim if result is some(day) { new_year(year) <= day < new_year(year + 1) }
  claim if self is :date(month, day) and 0 <= year <= 9999 {
    result == Date.of(year, month, day)?.day_number()
  }

  claim if self is :nth(_, weekday, _) and result is some(day) { falls_on(day, weekday) }
  claim if self is :nth(ordinal, weekday, month) {
    result == nth_weekday(ordinal, weekday, month, year)
  }

  claim if self == :easter { result == easter(year) }

  match self {
    :date(month, day) => {
      if day > time.days_in_month(year, month) { return none }
      month_start(year, month) + day - 1
    }
    :nth(ordinal, weekday, month) => nth_weekday(ordinal, weekday, month, year)
    :easter => easter(year)
  }
}

fn nth_weekday(ordinal: Ordinal, weekday: Weekday, month: Month, year: AnyYear) -> Int? {
  // It's the day of that month that has this weekday and this place, if there is one.
  spec length = time.days_in_month(year, month)
  claim every at in 0..length {
    (result == month_start(year, month) + at)
      == (falls_on(month_start(year, month) + at, weekday)
        and if ordinal == :last { at + 7 >= length } else { at / 7 == Int(ordinal) })
  }

  claim if result is some(day) { 0 <= day - month_start(year, month) < length }

  start = month_start(year, month)
  end = start + time.days_in_month(year, month)
  day = on_or_after(if ordinal == :last { end - 7 } else { start + 7 * Int(ordinal) }, weekday)
  if day < end { day } else { none }
}

// The Sunday after the full moon that the Gregorian tables put on March 21 or in the four weeks
// after it.
fn easter(year: AnyYear) -> Int {
  // It's a Sunday from March 22 to April 25.
  claim falls_on(result, 7) and month_start(year, 3) + 21 <= result <= month_start(year, 4) + 24

  lunar_year = year.floor_mod(19)
  century = year.floor_div(100)
  drift = century - century.floor_div(4) - (8 * century + 13).floor_div(25)
  var moon = (19 * lunar_year + 15 + drift).floor_mod(30)
  if moon == 29 or (moon == 28 and lunar_year > 10) { moon -= 1 }

  march_21 = month_start(year, 3) + 20
  on_or_after(march_21 + moon + 1, sunday)
}

fn on_or_after(day: Int, weekday: Weekday) -> Int {
  claim falls_on(result, weekday) and day <= result < day + 7

  day + (weekday - 4 - day).floor_mod(7)
}

// The day number of January 1.
pub spec fn new_year(year: Int) -> Int {
  past = year - 1
  365 * past + past.floor_div(4) - past.floor_div(100) + past.floor_div(400) - 719_162
}

// A Date can't hold every year, but the calendar repeats after 400 years, or 146,097 days.
fn month_start(year: AnyYear, month: Month) -> Int {
  claim if 0 <= year <= 9999 { result == Date { year, month, day: 1 }.day_number() }
  claim new_year(year) <= result and result + time.days_in_month(year, month) <= new_year(year + 1)

  Date { year: year.floor_mod(400), month, day: 1 }.day_number() + year.floor_div(400) * 146_097
}
