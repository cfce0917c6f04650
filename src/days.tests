import ./orders { easter_of }

fn easter_date(year: Int) -> Text { "{Date.from_day_number(easter(year))}" }

// These include the earliest and latest dates, and years in which the full moon is moved back.
test easter_date {
  1818 => "1818-03-22"
  1943 => "1943-04-25"
  1954 => "1954-04-18"
  1981 => "1981-04-19"
  2000 => "2000-04-23"
  2027 => "2027-03-28"
  2028 => "2028-04-16"
  2038 => "2038-04-25"
  2049 => "2049-04-18"
  2076 => "2076-04-19"
  2285 => "2285-03-22"
}

test "Easter agrees with another algorithm in every year" {
  for year in 0..=9999 {
    known = easter_of(year)
    expect Date.from_day_number(easter(year)) == Date { year, month: known.month, day: known.day }
  }
}

test "each month starts when the library says, and those just outside its years follow on" {
  for year in 0..=9999 {
    for month in 1..=12 {
      expect month_start(year, month) == Date { year, month, day: 1 }.day_number()
    }
  }

  expect month_start(-1, 12) == month_start(0, 1) - 31
  expect month_start(10_000, 1) == month_start(9999, 12) + 31
}
