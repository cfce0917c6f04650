// The days of the week, numbered as `time.Date.weekday` numbers them.

pub type Weekday = Int where 1 <= it <= 7

const names: [Str; 7] = [
  "Monday", "Tuesday", "Wednesday", "Thursday", "Friday", "Saturday", "Sunday",
]

pub fn weekday_name(weekday: Weekday) -> Str { names[weekday - 1] }

// The weekday of a grid's cell. Positions count from 0, along each row and then down.
pub fn weekday_at(first_column: Weekday, position: Size) -> Weekday {
  (first_column - 1 + position) % 7 + 1
}

// How many cells of a row come before this weekday's.
pub fn column_of(weekday: Weekday, first_column: Weekday) -> Size {
  claim result < 7 and weekday_at(first_column, result) == weekday

  (weekday - first_column + 7) % 7
}
