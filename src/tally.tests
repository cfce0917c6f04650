fn day(year: Int, month: Int, number: Int) -> Date {
  Date.of(year, month, number) else panic("the test names a real date")
}

fn stay(parent: Parent, first: Date, last: Date) -> Grid {
  start = first.day_number()
  Grid { rank: 0, start, marks: [parent], first_night: start, last_night: last.day_number() }
}

fn handovers_in_2027(layers: [Grid], otherwise: Parent? = none) -> List<Handover> {
  handovers_of(opening_parent(layers, otherwise, 2027), nights_of(layers, otherwise, 2027))
}

test "with no grids, every night is unresolved" {
  (year, days) = each((1, 365), (2000, 366), (2027, 365), (2028, 366), (2100, 365), (9999, 365))
  expect totals_of(nights_of([], none, year)) == Totals { first: 0, second: 0, unresolved: days }
}

test "an overlap is unresolved, and so are the handovers beside it" {
  layers = [
    stay(:first, day(2027, 1, 1), day(2027, 1, 31)),
    stay(:second, day(2027, 1, 30), day(2027, 12, 31)),
  ]
  expect totals_of(nights_of(layers, none, 2027))
    == Totals { first: 29, second: 334, unresolved: 2 }
  expect handovers_in_2027(layers) == [
    Handover { date: day(2027, 1, 30), from: :first, to: none },
    Handover { date: day(2027, 2, 1), from: none, to: :second },
  ]
}

test "January 1 is compared with the last night of the year before" {
  new_year = day(2027, 1, 1)
  eve = day(2026, 12, 31)
  whole_year = stay(:first, new_year, day(2027, 12, 31))

  expect handovers_in_2027([whole_year]) == []
  expect handovers_in_2027([whole_year, stay(:first, eve, eve)]) == []
  expect handovers_in_2027([whole_year, stay(:second, eve, eve)])
    == [Handover { date: new_year, from: :second, to: :first }]
  expect handovers_in_2027([whole_year, stay(:first, eve, eve), stay(:second, eve, eve)])
    == [Handover { date: new_year, from: none, to: :first }]
}

test "with no grids, otherwise gets every night of any year" {
  (year, days) = each((1, 365), (2028, 366), (9999, 365))
  nights = nights_of([], :second, year)
  expect totals_of(nights) == Totals { first: 0, second: days, unresolved: 0 }
  expect handovers_of(opening_parent([], :second, year), nights) == []
}

test "otherwise also has the last night of the year before" {
  new_year = day(2027, 1, 1)
  eve = day(2026, 12, 31)
  whole_year = stay(:first, new_year, day(2027, 12, 31))

  expect handovers_in_2027([whole_year], :first) == []
  expect handovers_in_2027([whole_year], :second)
    == [Handover { date: new_year, from: :second, to: :first }]
  expect handovers_in_2027([whole_year, stay(:first, eve, eve)], :second) == []
  expect handovers_in_2027([stay(:first, eve, eve)], :second)
    == [Handover { date: new_year, from: :first, to: :second }]
}
