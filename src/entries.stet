// One of a schedule's grids, of either form, with its title.
import ./dates { Weekday, Year }
import ./grids { Grid, Rank }
import ./layout { isolated }
import ./stays { Recurrence }

// A grid, and how to show a reader which one it is.
pub data Entry { title: Title, line: Int, form: Form }

pub type Form = drawn(grid: Grid, first_column: Weekday) | recurring(Recurrence)

// A grid that has this one's marks for the year, and for the night before it.
pub fn Entry.grid_for(self, year: Year) -> Grid {
  claim if has_title_rank(self) { result.rank == @title.rank }
  claim match @form {
    :drawn(grid, _) => result == grid
    :recurring(recurrence) => result == recurrence.draw(year, @title.rank)
  }

  match @form {
    :drawn(grid, _) => grid
    :recurring(recurrence) => recurrence.draw(year, @title.rank)
  }
}

// The weekday that its heading begins with, if it has one.
pub fn Entry.first_column(self) -> Weekday? {
  if @form is :drawn(_, first_column) { first_column } else { none }
}

pub data Title { kind: Text, name: Text, rank: Rank }

pub fn Title.heading(self) -> Text { "[{isolated(@kind)}] {isolated(@name)}" }

pub spec fn has_title_rank(entry: Entry) -> Bool {
  if entry.form is :drawn(grid, _) { grid.rank == entry.title.rank }
}
