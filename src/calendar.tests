import ./dates { Year, december_31, january_1, sunday }
import ./grids { Grid }
import ./helpers { parents }
import ./schedule { Schedule }
import ./tally { nights_of }

// Maria, David and nobody take turns, from the first night of the year.
fn turns(year: Year) -> List<Night> {
  start = january_1(year).day_number()
  last_night = december_31(year).day_number()
  nights_of(
    [Grid { rank: 0, start, marks: [:first, :second, none], first_night: start, last_night }],
    none,
    year,
  )
}

test "months are drawn in pairs, with each night under its weekday" {
  expect draw(turns(2027), parents(), sunday).starts_with("""
    M = Maria, D = David, ? = unresolved

    January 2027                          February 2027
    Sun  Mon  Tue  Wed  Thu  Fri  Sat     Sun  Mon  Tue  Wed  Thu  Fri  Sat
                              1M   2D           1D   2?   3M   4D   5?   6M
     3?   4M   5D   6?   7M   8D   9?      7D   8?   9M  10D  11?  12M  13D
    10M  11D  12?  13M  14D  15?  16M     14?  15M  16D  17?  18M  19D  20?
    17D  18?  19M  20D  21?  22M  23D     21M  22D  23?  24M  25D  26?  27M
    24?  25M  26D  27?  28M  29D  30?     28D
    31M

    March 2027                            April 2027
    """)
}

test "a wide or accented initial doesn't move the month beside it" {
  (initial, same_width) = each(("王", "XX"), ("É", "X"))
  expect draw(turns(2027), parents(initial), sunday).replace(initial, same_width)
    == draw(turns(2027), parents(same_width), sunday)
}

test "a drawn month reads back as the same nights" (
  year: Year,
  month: time.Month,
  first_column: Weekday,
  is_wide: Bool,
) {
  initial = if is_wide { "王" } else { "M" }
  drawn = turns(year).filter(night => night.date.month == month)
  grid = month_lines(drawn, parents(initial), first_column).join("\n").replace("?", ".")
  schedule = Schedule.read(
    "year 2027\nparent {initial} Maria\nparent D David\npriority a\n[a] A\nmonth {grid}"
  )
  read_back = nights_of([schedule.entries[0].grid_for(year)], none, year)
    .filter(night => night.date.month == month)
  expect read_back == drawn
}
