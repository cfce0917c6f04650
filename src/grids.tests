test "a grid repeats its marks, but only between its dates" {
  grid = Grid { rank: 0, start: -2, marks: [:first, none, :second], first_night: -1, last_night: 4 }
  marks = List.filled_by(8, at => grid.mark_on(at - 2))
  expect marks == [none, none, :second, :first, none, :second, :first, none]
}
