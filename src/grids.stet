// Grids whose cells have been dated, and what each one says about a night.
import time { DayNumber }

pub type Parent = first | second

pub fn Parent.other(self) -> Parent {
  claim result != self

  match self {
    :first => :second
    :second => :first
  }
}

// A place in the stated order of priority. Rank 0 outranks all the others.
pub type Rank = Size

// Marks for consecutive nights, which begin on `start` and repeat for as long as the grid is in
// force. A month's grid is one that ends before it would repeat.
pub data Grid {
  rank: Rank,
  start: DayNumber,
  marks: Marks,
  first_night: DayNumber,
  last_night: DayNumber,
}

pub type Marks = List<Parent?> where it.size > 0

pub fn Grid.mark_on(self, day: DayNumber) -> Parent? {
  // Outside its dates, a grid says nothing.
  claim if day < @first_night or day > @last_night { result is none }

  if not (@first_night <= day <= @last_night) { return none }

  // Only a pattern goes past its first cycle, so the other grids are spared a division.
  offset = day - @start
  @marks[if 0 <= offset < @marks.size { offset } else { offset.floor_mod(@marks.size) }]
}

// While a grid is in force, each mark falls on its own night, and again after each whole cycle.
pub proof fn marks_repeat(grid: Grid, position: Size, cycles: Size, day: DayNumber) {
  require position < grid.marks.size, grid.first_night <= day <= grid.last_night
  require day == grid.start + position + cycles * grid.marks.size
  claim grid.mark_on(day) == grid.marks[position]
}
