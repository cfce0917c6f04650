import ./dates { Year }
import ./drafts { ModelDay, ModelParent, ModelYear }
import ./helpers { mistake_in }
import ./orders { Day, Offset, Order }
import ./samples { top }
import ./schedule { Schedule }
import ./tally { nights_of }

// The start of a schedule, as far as the first word of its `every` line, which is line 6.
const opening = top + "[holiday] Visit\nevery "

// The nights of the year that the grid marks, each as its month, day and initial.
fn marked(grid: Str, year: Year) -> Text {
  layer = Schedule.read(opening + grid).entries[0].grid_for(year)
  nights_of([layer], none, year)
    .filter_map(night => {
      initial = if (try night.outcome.parent()) == :first { "M" } else { "D" }
      "{night.date.month}/{night.date.day}{initial}"
    })
    .join(" ")
}

fn mistake_in_every(grid: Str) -> Text { mistake_in(opening + grid) }

test marked {
  "December 24\nall D M", 2027             => "12/24D 12/25M"
  "DEC 24\nEven\tM  .\u{a0}D\nODD D", 2028 => "12/24M 12/26D"
  "sept 01\nodd D", 2027                   => "9/1D"
  "sept 01\nodd D", 2028                   => ""
  "February 29\nall D D", 2028             => "2/29D 3/1D"
  "February 29\nall D D", 2100             => ""
  "December 31\nodd M M\neven D D D", 2027 => "1/1D 1/2D 12/31M"
  "December 31\nodd M M\neven D D D", 2028 => "1/1M 12/31D"
  "December 31\nodd M M\neven D D D", 1    => "1/1D 1/2D 12/31M"
  "December 31\nodd M M\neven D D D", 9999 => "1/1D 1/2D 12/31M"
}

fn days_of(day: Str, year: Year) -> Text { marked("{day}\nall D", year).replace("D", "") }

test days_of {
  "4th Thursday of November", 2027                  => "11/25"
  "Wednesday before 4th Thursday of November", 2028 => "11/22"
  "Fri before LAST mon OF May", 2028                => "5/26"
  "1st Thurs of Apr", 2027                          => "4/1"
  "5th Friday of February", 2008                    => "2/29"
  "5th Friday of February", 2027                    => ""
  "Monday after 5th Friday of February", 2027       => ""
  "easter", 2027                                    => "3/28"
  "Sunday before Easter", 2027                      => "3/21"
  "Sunday after Easter", 2027                       => "4/4"
  "Saturday before Easter", 2027                    => "3/27"
  "Monday after Easter", 2027                       => "3/29"
}

test "a list names days of each month, and one that's listed twice counts once" {
  expect days_of("5th Friday of Each Month", 2027) == "1/29 4/30 7/30 10/29 12/31"
  expect days_of(each("1st, 3rd, 5th", "5th,1st , 3rd,3rd") + " Friday of each month", 2027)
    .starts_with("1/1 1/15 1/29 2/5 2/19 3/5 ")
  expect marked("5th, last Sat of each month\nall D M", 2027)
    == marked("last Sat of each month\nall D M", 2027)

  // The last of these is for January 2028.
  expect marked("Thursday before 1st Saturday of each month\nodd D\neven M", 2027)
    .ends_with(" 9/30D 11/4D 12/2D 12/30M")
}

test "a stay's year is that of the day named, wherever it's moved to" {
  rows = "odd D D D\neven M M M"
  expect marked("Thursday before January 1\n{rows}", 2027) == "1/1D 1/2D 12/30M 12/31M"
  expect marked("Thursday before January 1\n{rows}", 9999) == "1/1D 1/2D 12/30M 12/31M"
  expect marked("Monday after December 31\n{rows}", 2027) == "1/4M 1/5M 1/6M"
}

test mistake_in_every {
  "May 1 through June 31\nall D"               => "6: June never has a day 31"
  "1st Fri of each month through May 1\nall D" => `6: "each month" can't go on either side of "through"`
  "May 1 through 1st Fri of each month\nall D" => `6: "each month" can't go on either side of "through"`
  "6th Friday of May\nall D"                   => `6: expected 1st, 2nd, 3rd, 4th, 5th or last, but found "6th"`
  "1st 3rd Fri of each month\nall D"           => `6: expected 1st, 2nd, 3rd, 4th, 5th or last, but found "1st 3rd"`
  "1st, Fri of each month\nall D"              => `6: expected 1st, 2nd, 3rd, 4th, 5th or last, but found ""`
  "1st, 3rd Friday of May\nall D"              => `6: a list of days needs "of each month"`
  "1st,3rd Friday of May\nall D"               => `6: a list of days needs "of each month"`
  "1st Fri of each month\nall D D D D D D D"   => "no mistake"
  "1st Fri of each month\nodd D\neven D . . . . . . ." => `8: "each month" allows 7 cells at most, but this row has 8`
  "February 30\nall D"                         => "6: February never has a day 30"
  "apr 31\nall D"                              => "6: April never has a day 31"
  "May 0\nall D"                               => "6: May never has a day 0"
  "July 4"                                     => "6: expected an all, odd or even row on the very next line"
  "July 4\n\nall D"                            => "6: expected an all, odd or even row on the very next line"
  "July 4\nD D"                                => "7: expected a row that begins with all, odd or even"
  "July 4\nodd D\neven"                        => "8: this row has no cells"
  "July 4\nodd D\n\neven M"                    => "9: expected a grid to begin here, with a month, repeat or every line"
  "July 4\nall D\nevery July 5\nall M"         => `8: this grid needs its own title above it, as in "[holiday] Thanksgiving"`
}

test "a cell is an initial or a dot, and nothing else" {
  cell = each("4D", "4", "d", "DD", "D,", "|", "\u{200b}")
  expect mistake_in_every("July 4\nall M {cell}")
    == "7: can't read \"{cell}\": a cell here is M, D or a dot, with no day number"
  expect mistake_in_every("July 4\nall M - D")
    == "7: a dash can't be told from a range, so use a dot or mark each night"
}

test "the rows are all, or one or both of odd and even" {
  labels = List.filled_by(each(1, 2, 3), _ => each("all", "odd", "even"))
  found = mistake_in_every("July 4\n{labels.join(" D\n")} D")
  if labels.size == 1 or labels == ["odd", "even"] or labels == ["even", "odd"] {
    expect found == "no mistake"
  } else {
    line = if labels[0] != labels[1] and not labels[..2].has("all") { 9 } else { 8 }
    expect found == "{line}: a grid has either one all row, or at most one each of odd and even"
  }
}

test "a day has a fixed form" {
  day = each(
    "",
    "December",
    "De 24",
    "24 December",
    "December 24th",
    "December +4",
    "December 24 2027",
    "1st Fr of May",
    "1st Friday in May",
    "Friday before",
    "through May 1",
    "May 1 through",
    "May 1 through May 2 through May 3",
    "Friday of each month",
    "Friday before of each month",
    "Day before Easter",
    "Monday after Friday before Easter",
  )
  expect mistake_in_every("{day}\nall D").starts_with("6: expected a day such as ")
}

test "a row may give a stay 180 nights, and no more" {
  expect marked("December 31\neven{" .".repeat(179)} D", 2027) == "6/28D"
  expect mistake_in_every("December 31\nodd D\neven{" D".repeat(181)}")
    == "6: a stay may have 180 nights at most, but the one of 2028 would be longer"
}

test "with through, the row repeats or is cut short" {
  expect marked("May 1 THROUGH May 5\nall D . M", 2027) == "5/1D 5/3M 5/4D"
  expect marked("May 1 through May 2\nall D{" M".repeat(200)}", 2027) == "5/1D 5/2M"
  expect marked("Feb 29 through Feb 29\nall D M", 2028) == "2/29D"
}

test "a stay keeps its own row across New Year" {
  winter = "December 30 through Sunday after January 1\nodd D\neven M"
  expect marked(winter, 2027) == "1/1M 1/2M 1/3M 12/30D 12/31D"
  expect marked(winter, 2028) == "1/1D 1/2D 12/30M 12/31M"
  expect marked(winter, 9999) == "1/1M 1/2M 1/3M 12/30D 12/31D"
}

test "the last night may be named in the year before the stay's, or the year after" {
  expect marked("January 1 through Sunday after December 31\nodd D", 2027) == "1/1D 1/2D 1/3D"
  expect marked("December 24 through Friday before January 1\nall D", 2026) == "12/24D 12/25D"
}

// The year of the stay that's refused for its length, if one is.
fn overlong(grid: Str) -> Text {
  mistake_in_every(grid)
    .trim_prefix("6: a stay may have 180 nights at most, but the one of ")
    .trim_suffix(" would be longer")
}

test overlong {
  "last Friday of May through May 28\nall D"         => "2030"
  "May 2 through May 1\nall D"                       => "2027"
  "January 1 through June 28\nall D"                 => "no mistake"
  "January 1 through June 29\nall D"                 => "2028"
  "January 1 through June 29\nodd D"                 => "no mistake"
  "January 1 through June 30\nodd ."                 => "2027"
  "February 1 through February 29\neven D"           => "2030"
  "February 1 through 5th Friday of February\nall D" => "2027"
  "March 22 through Easter\nall D"                   => "no mistake"
  "March 23 through Easter\nall D"                   => "2285"
}

test "since and until keep the stays of their years, and keep them whole" {
  grid = "December 31 through Jan 1 Since 2027 UNTIL 2028\nodd D\neven M"
  expect List.filled_by(5, at => marked(grid, 2026 + at))
    == ["", "12/31D", "1/1D 12/31M", "1/1M", ""]
  expect marked("Thursday before January 1 since 2028\nall D", 2027) == "12/30D"
  expect marked("Thursday before January 1 until 2027\nall D", 2027) == ""
  expect days_of("5th Friday of each month since 2027 until 2027", 2027).ends_with("12/31")
}

test "a year that's left out has no stay to be too long" {
  expect overlong("last Friday of May through May 28 since 2027 until 2029\nall D") == "no mistake"
  expect overlong("last Friday of May through May 28 since 2027 until 2030\nall D") == "2030"
  expect overlong("last Friday of May through May 28 since 2026 until 2029\nall D") == "2026"
  expect overlong("May 2 through May 1 until 2020\nall D") == "2020"
}

test "since and until have a fixed form" {
  limits = each(
    "since",
    "since 27",
    "until 0000",
    "until 2029 since 2028",
    "since 2027 since 2028",
    "since 2027 through May 9",
  )
  expect mistake_in_every("May 1 {limits}\nall D")
    .starts_with(`6: the line may end with "since YEAR"`)
  expect mistake_in_every("May 1 since 2028 until 2027\nall D")
    == "6: until 2027 is earlier than since 2028"
}

// The grid is refused just when the model finds a long stay, and otherwise has the model's marks.
fn check_order(order: Order, year: ModelYear) {
  grid = order.text(year).trim_prefix("every ")
  drawn = order.draw(year) else {
    expect mistake_in_every(grid).contains("180 nights")
    return
  }

  layer = Schedule.read(opening + grid).entries[0].grid_for(year)
  eve = time.Date { year: year - 1, month: 12, day: 31 }
  for date in eve.through(time.Date { year, month: 12, day: 31 }) {
    parent: ModelParent? = match layer.mark_on(date.day_number()) {
      some(:first) => :maria
      some(:second) => :david
      none => none
    }

    expect parent
      == drawn.get(ModelDay { year: date.year, month: date.month, day: date.day })?.parent
  }
}

test "a grid marks the nights that drawing its stays by hand would" (
  order: Order,
  year: ModelYear,
) {
  set_time_limit(120s)
  check_order(order.mended(), year)
}

// The model only sees three years, so these grids are kept to them.
test "any two days give the model's stays, or one that's too long" (
  order: Order,
  end: Day,
  since: Offset,
  year: ModelYear,
) {
  set_time_limit(120s)
  mended = order.mended()
  if mended.start.named is :monthly(..) or end.named is :monthly(..) { return }
  real_end = Order { ..order, start: end }.mended().start
  check_order(Order { ..mended, end: real_end, since, until: 1 }, year)
}

// Generated days are seldom this close to each other, or to New Year.
test "stays that begin and end around New Year agree with the model" {
  set_time_limit(120s)
  days = [
    Day { move: none, named: :date(12, 31) },
    Day { move: :after(6), named: :nth(6, 4, 12) },
    Day { move: :before(3), named: :date(1, 1) },
    Day { move: none, named: :nth(1, 0, 1) },
  ]
  year = each(2, 2027, 2028, 9998)
  for start in days {
    for end in days {
      for offset in -1..=1 {
        rows: orders.Rows = :both([:maria, :dot], [:david, :david, :maria])
        check_order(Order { start, end, rows, since: offset, until: offset }, year)
      }
    }
  }
}
