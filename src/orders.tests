// Generates `every` grids, and draws their stays as a person would, by leafing through a calendar.
// It calls none of the program's code.
import ./drafts { Column, Mark, ModelDay, ModelYear, Motif, month_length, month_names, short_names }

pub type Month = Int where 1 <= it <= 12
pub type DayOfMonth = Int where 1 <= it <= 31
pub type Nth = Int where 1 <= it <= 6  // 6 is "last".
pub type Nths = List<Nth> where 1 <= it.size <= 4
pub type Offset = Int where -1 <= it <= 1  // Years from the one that's counted.

pub type Named = date(Month, DayOfMonth) | nth(Nth, Column, Month) | monthly(Nths, Column) | easter

pub type Move = before(Column) | after(Column)
pub data Day { move: Move?, named: Named }
pub type Rows = all(Motif) | odd(Motif) | even(Motif) | both(Motif, Motif)
pub data Order { start: Day, end: Day?, rows: Rows, since: Offset?, until: Offset? }

// An order that has no mistake, made from one that may have any.
pub fn Order.mended(self) -> Order {
  var order = copy self
  if @start.named is :date(month, day) {
    order.start.named = :date(month, min(day, month_length(2000, month)))
  }

  // A last night that's two to four months on, and in every year, is never 180 nights away.
  if @end is some(end) {
    from = match @start.named {
      :date(month, _) | :nth(_, _, month) => month
      else => 4
    }

    named: Named = match end.named {
      :date(month, day) => :date((from + 1 + month % 3) % 12 + 1, min(day, 28))
      :nth(nth, column, month) =>
        :nth(if nth == 5 { 6 } else { nth }, column, (from + 1 + month % 3) % 12 + 1)
      else => :date((from + 1) % 12 + 1, 1)
    }

    order.end = if @start.named is :monthly(..) { none } else { Day { move: end.move, named } }
  }

  most = if @start.named is :monthly(..) { 7 } else { 180 }
  order.rows = match @rows {
    :all(row) => :all(copy row.first_items(most))
    :odd(row) => :odd(copy row.first_items(most))
    :even(row) => :even(copy row.first_items(most))
    :both(odd, even) => :both(copy odd.first_items(most), copy even.first_items(most))
  }

  if (@until else 1) < (@since else -1) { order.until = @since }
  order
}

fn nth_text(nth: Nth) -> Str { ["1st", "2nd", "3rd", "4th", "5th", "last"][nth - 1] }

fn Day.text(self) -> Text {
  named = match @named {
    :date(month, day) => "{month_names[month - 1]} {day}"
    :nth(nth, column, month) => "{nth_text(nth)} {short_names[column]} of {month_names[month - 1]}"
    :monthly(nths, column) =>
      "{nths.map(nth => nth_text(nth)).join(", ")} {short_names[column]} of each month"
    :easter => "Easter"
  }

  match @move {
    none => named
    some(:before(column)) => "{short_names[column]} before {named}"
    some(:after(column)) => "{short_names[column]} after {named}"
  }
}

fn row_text(label: Str, row: [Mark]) -> Text { "{label} {row.map(mark => mark.text).join(" ")}\n" }

pub fn Order.text(self, year: ModelYear) -> Text {
  var text = "every {@start.text()}"
  if @end is some(end) { text.add(" through {end.text()}") }
  if @since is some(offset) { text.add(" since {(year + offset).zero_pad(4)}") }
  if @until is some(offset) { text.add(" until {(year + offset).zero_pad(4)}") }
  text + "\n" + match @rows {
    :all(row) => row_text("all", row)
    :odd(row) => row_text("odd", row)
    :even(row) => row_text("even", row)
    :both(odd, even) => row_text("even", even) + row_text("odd", odd)
  }
}

// The anonymous Gregorian algorithm, as Meeus gives it.
pub fn easter_of(year: Int) -> ModelDay {
  (a, b, c) = (year % 19, year / 100, year % 100)
  h = (19 * a + b - b / 4 - (b - (b + 8) / 25 + 1) / 3 + 15) % 30
  l = (32 + 2 * (b % 4) + 2 * (c / 4) - h - c % 4) % 7
  n = h + l - 7 * ((a + 11 * h + 22 * l) / 451) + 114
  ModelDay { year, month: n / 31, day: n % 31 + 1 }
}

data Leaf { date: ModelDay, column: Column }

// From the December that's two years before this year, through the year that's two after it.
fn leaves_around(year: ModelYear) -> List<Leaf> {
  // January 1 of the year 1 was a Monday.
  past = year - 2
  var column = (past * 365 + past / 4 - past / 100 + past / 400 - 31).floor_mod(7)
  var leaves = List<Leaf>()
  for index in 11..60 {
    (leaf_year, month) = (past + index / 12, index % 12 + 1)
    for day in 1..=month_length(leaf_year, month) {
      leaves.push(Leaf { date: ModelDay { year: leaf_year, month, day }, column })
      column = (column + 1) % 7
    }
  }

  leaves
}

fn Leaf.is_nth(self, nth: Nth, column: Column) -> Bool {
  is_last = @date.day + 7 > month_length(@date.year, @date.month)
  @column == column and if nth == 6 { is_last } else { (@date.day + 6) / 7 == nth }
}

fn Leaf.is_named(self, named: Named) -> Bool {
  match named {
    :date(month, day) => @date.month == month and @date.day == day
    :nth(nth, column, month) => @date.month == month and @is_nth(nth, column)
    :monthly(nths, column) => nths.any(nth => @is_nth(nth, column))
    :easter => @date == easter_of(@date.year)
  }
}

// The position of each such day, with the year of the day that's named.
fn Day.find(self, leaves: [Leaf]) -> List<(Int, Int)> {
  var found = List<(Int, Int)>()
  for at in 7..leaves.size - 7 {
    if not leaves[at].is_named(@named) { continue }
    (step, column) = match @move {
      none => (0, leaves[at].column)
      some(:before(column)) => (-1, column)
      some(:after(column)) => (1, column)
    }

    var moved = at + step
    while leaves[moved].column != column { moved += step }
    found.push((moved, leaves[at].date.year))
  }

  found
}

// The marks of the stays of this year and the two beside it, or none if one is too long.
pub fn Order.draw(self, year: ModelYear) -> Map<ModelDay, Mark>? {
  leaves = leaves_around(year)
  var marks = Map<ModelDay, Mark>()
  for (first, stay_year) in @start.find(leaves) {
    if not ((@since else -1) <= stay_year - year <= (@until else 1)) { continue }
    row = match (@rows, stay_year % 2) {
      (:all(row), _) | (:odd(row), 1) | (:even(row), 0) | (:both(row, _), 1) | (:both(_, row), 0) =>
        row
      else => continue
    }

    var nights = row.size
    if @end is some(end) {
      nights = (try end.find(leaves).first_where(((at, _)) => at >= first)).0 - first + 1
    }

    if nights > 180 { return none }
    for night in 0..nights {
      date = leaves[first + night].date
      mark = row[night % row.size]
      if marks.has(date) and marks[date] != mark { panic("two stays overlap") }
      marks[date] = mark
    }
  }

  marks
}
