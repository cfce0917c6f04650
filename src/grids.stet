// Grids whose cells have been dated, and what each one says about a night.
import time { DayNumber }

pub type Parent = first | second

pub fn Parent.other(self) -> Parent {
  claim result != self

  match self {
    :first => :second
    :second => :first
  }
}

// A place in the stated order of priority. Rank 0 outranks all the others.
pub type Rank = Size

// Marks for consecutive nights, which begin on `start` and repeat for as long as the grid is in
// force. A month's grid is one that ends before it would repeat.
pub data Grid {
  rank: Rank,
  start: DayNumber,
  marks: Marks,
  first_night: DayNumber,
  last_night: DayNumber,
}

pub type Marks = List<Parent?> where it.size > 0

pub fn Grid.mark_on(self, day: DayNumber) -> Parent? {
  // Outside its dates, a grid says nothing.
  claim if day < @first_night or day > @last_night { result is none }

  if not (@first_night <= day <= @last_night) { return none }
  @marks[(day - @start).floor_mod(@marks.size)]
}

// Whether it marks a night from `from` through `to`. --through asks this of each grid in each year,
// so it goes by the cells, and not by the nights.
pub fn Grid.marks_any(self, from: DayNumber, to: DayNumber) -> Bool {
  claim result == any day in from..=to { @mark_on(day) is not none }

  first = max(from, @first_night)
  nights = min(to, @last_night) - first + 1
  if nights <= 0 { return false }

  // The nights take the cells from this one on, and then begin the next cycle.
  at = (first - @start).floor_mod(@marks.size)
  cells = @marks[at..].first_items(nights)
  next_cycle = @marks[..at].first_items(nights - cells.size)
  prove every index, mark in cells { @mark_on(first + index) == mark }
  prove every index, mark in next_cycle { @mark_on(first + cells.size + index) == mark }
  cells.any(mark => mark is not none) or next_cycle.any(mark => mark is not none)
}

// While a grid is in force, each mark falls on its own night, and again after each whole cycle.
pub proof fn marks_repeat(grid: Grid, position: Size, cycles: Size, day: DayNumber) {
  require position < grid.marks.size, grid.first_night <= day <= grid.last_night
  require day == grid.start + position + cycles * grid.marks.size
  claim grid.mark_on(day) == grid.marks[position]
}
