test "a grid repeats its marks, but only between its dates" {
  grid = Grid { rank: 0, start: -2, marks: [:first, none, :second], first_night: -1, last_night: 4 }
  marks = List.filled_by(8, at => grid.mark_on(at - 2))
  expect marks == [none, none, :second, :first, none, :second, :first, none]
}

test "a grid marks some of a span just when it marks one of its nights" {
  grid = Grid {
    rank: 0,
    start: -2,
    marks: [none, :first, none, none],
    first_night: 0,
    last_night: 9,
  }

  for from in -3..12 {
    for to in from..12 {
      expect grid.marks_any(from, to) == [3, 7].any(day => from <= day <= to)
    }
  }
}
