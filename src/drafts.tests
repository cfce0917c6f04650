// Generates schedules and writes them out, for every test that needs one. A grid is either a
// Sketch, which is drawn here, or an Order from orders.tests. This file has a calendar of its own,
// and calls none of the program's code.
import ./orders { Order }

pub table ModelParent | initial: Str | given_name: Str {
  maria               | "M"          | "Maria"
  david               | "D"          | "David"
}

// What's typed in a cell, and whom that names.
pub table Mark | text: Str | parent: ModelParent? {
  maria        | "M"       | :maria
  david        | "D"       | :david
  dot          | "."       | none
}

pub type Kind = birthday | holiday | school | regular
pub type Name = winter | spring | summer  // There are few, so that titles often repeat.
pub type Style = spaces | bars | tabs

pub type Shape =
  | month(MonthIndex)
  | rotation(weeks: Weeks, start_week: WeekIndex, delay: Delay?, length: Length?)

// Grids reach into the years on either side, so those have to have four digits too.
pub type ModelYear = Int where 2 <= it <= 9998
pub type MonthIndex = Int where 0 <= it <= 13  // From the December before to the January after.
pub type WeekIndex = Int where 0 <= it <= 60   // Counted from the November before.
pub type Weeks = Int where 1 <= it <= 4
pub type Delay = Int where 0 <= it <= 20
pub type Length = Int where 1 <= it <= 200
pub type Column = Int where 0 <= it <= 6       // The weekday that the rows begin with. Monday is 0.
pub type Motif = List<Mark> where it.size > 0  // It's repeated to fill the cells.
pub type Drafts = List<Draft> where it.size <= 11
pub type Level = Int where 0 <= it <= 3  // Level 0 is the highest.

// A grid and its title.
pub data Draft { kind: Kind, name: Name, form: DraftForm }
pub type DraftForm = drawn(Sketch) | recurring(Order)
pub data Sketch { shape: Shape, column: Column, style: Style, is_numbered: Bool, motif: Motif }

// Each kind has a level, so the kinds can be in any order, and any of them can be equal.
pub data Priority { levels: [Level; 4] }

pub data ModelDay { year: Int, month: Int, day: Int }

// The days around a year. The first is a Monday, and the others go by their positions.
pub data Almanac { year: Int, days: List<ModelDay> }

// A sketch's cells begin on the day `start`, and it's in force from `first` through `last`.
pub data Placement { start: Int, cell_count: Int, first: Int, last: Int }

pub const short_names = ["Mon", "Tue", "Wed", "Thu", "Fri", "Sat", "Sun"]

pub const month_names = [
  "January", "February", "March", "April", "May", "June", "July", "August", "September", "October",
  "November", "December",
]

pub fn Priority.level_of(self, kind: Kind) -> Level { @levels[Int(kind)] }

// The schedule's first four lines. Its own year is seldom the one that's counted.
pub fn Priority.top(self) -> Text {
  var places = List<Text>()
  for level in 0..4 {
    equals = Kind.all.filter(kind => @level_of(kind) == level)
    if not equals.is_empty() { places.push(equals.map(kind => kind.name).join(" = ")) }
  }

  "year 2028\nparent M Maria\nparent D David\npriority {places.join(" > ")}\n"
}

// From the first Monday of the November before the year, through the February after it.
pub fn Almanac.new(year: ModelYear) -> Almanac {
  // January 1 of the year 1 was a Monday, and November 1 is 61 days before a year begins.
  past = year - 1
  var weekday = (past * 365 + past / 4 - past / 100 + past / 400 - 61) % 7
  var days = List<ModelDay>()
  for index in 10..26 {
    (day_year, month) = (past + index / 12, index % 12 + 1)
    for day in 1..=month_length(day_year, month) {
      if weekday == 0 or not days.is_empty() { days.push(ModelDay { year: day_year, month, day }) }
      weekday = (weekday + 1) % 7
    }
  }

  Almanac { year, days }
}

pub fn month_length(year: Int, month: Int) -> Int {
  match month {
    2 if year % 400 == 0 => 29
    2 if year % 100 == 0 => 28
    2 if year % 4 == 0 => 29
    2 => 28
    4 | 6 | 9 | 11 => 30
    else => 31
  }
}

pub fn Almanac.iso(self, at: Int) -> Text {
  day = @days[at]
  "{day.year.zero_pad(4)}-{day.month.zero_pad(2)}-{day.day.zero_pad(2)}"
}

pub fn Almanac.days_of(self, month: MonthIndex) -> List<Int> {
  var inside = List<Int>()
  for at, day in @days {
    if (day.year - @year) * 12 + day.month == month { inside.push(at) }
  }

  inside
}

pub fn Almanac.month_title(self, at: Int) -> Text {
  "{month_names[@days[at].month - 1]} {@days[at].year.zero_pad(4)}"
}

pub fn Sketch.placement(self, almanac: Almanac) -> Placement {
  match @shape {
    :month(index) => {
      inside = almanac.days_of(index)
      first = inside[0]
      last = inside[inside.size - 1]
      var start = first, cell_count = 0
      while start % 7 != @column { start -= 1 }
      while start + cell_count <= last { cell_count += 7 }
      Placement { start, cell_count, first, last }
    }
    :rotation(weeks, start_week, delay, length) => {
      start = start_week * 7 + @column
      first = start + (delay else 0)
      end = min(first + (length else almanac.days.size), almanac.days.size)
      Placement { start, cell_count: weeks * 7, first, last: end - 1 }
    }
  }
}

fn Sketch.parents(self, almanac: Almanac) -> List<ModelParent?> {
  place = @placement(almanac)
  var parents: List<ModelParent?> = List.filled(almanac.days.size, none)
  for day in place.first..=place.last {
    parents[day] = @motif[(day - place.start) % place.cell_count % @motif.size].parent
  }

  parents
}

// The cell at this position has an initial, and the grid is never in force on one of its days.
pub fn Sketch.is_cut_off(self, place: Placement, at: Int) -> Bool {
  var day = place.start + at
  while day < place.first { day += place.cell_count }
  @shape is :rotation(..) and @motif[at % @motif.size] != :dot and day > place.last
}

// The cell at the position `misnumbered` gets the number of the day after it. An initial that's cut
// off has no number, unless it's at the position `dated`.
pub fn Sketch.text(self, almanac: Almanac, misnumbered: Int? = none, dated: Int? = none) -> Text {
  place = @placement(almanac)
  var text = match @shape {
    :month(_) => "month {almanac.month_title(place.first)}\n"
    :rotation(weeks, _, delay, length) => {
      from = if delay is none { "" } else { " from {almanac.iso(place.first)}" }
      through = if length is none { "" } else { " through {almanac.iso(place.last)}" }
      "repeat {weeks} weeks starting {almanac.iso(place.start)}{from}{through}\n"
    }
  }

  var cells: List<Text> = List.filled_by(7, at => copy short_names[(@column + at) % 7])
  for at in 0..place.cell_count {
    day = place.start + at
    has_number = dated == at or (@is_numbered and not @is_cut_off(place, at))
    var cell = if has_number { "{almanac.days[day].day}" } else { "" }
    if misnumbered == at { cell = "{almanac.days[day + 1].day}" }
    if @shape is :rotation(..) or place.first <= day <= place.last {
      cell.add(@motif[at % @motif.size].text)
    }

    cells.push(cell)
  }

  for row in cells.chunks(7) {
    text.add(match @style {
      :spaces => row.map(cell => cell.pad_start(4)).join("") + "\n"
      :bars => "| {row.join(" | ")} |\n"
      :tabs => row.join("\t") + "\n"
    })
  }

  text
}

// Whom it names on each of the almanac's days.
pub fn Draft.parents(self, almanac: Almanac) -> List<ModelParent?> {
  match @form {
    :drawn(sketch) => sketch.parents(almanac)
    :recurring(order) => {
      drawn = order.mended().draw(almanac.year) else panic("a mended order has no long stay")
      almanac.days.map(day => drawn.get(day)?.parent)
    }
  }
}

pub fn Draft.marks_the_year(self, almanac: Almanac) -> Bool {
  for day, parent in @parents(almanac) {
    if parent is not none and almanac.days[day].year == almanac.year { return true }
  }

  false
}

pub fn Draft.title(self) -> Text { "[{@kind.name}] {@name.name}" }

// Writes out a schedule, and gives the number of the line on which each of its grids begins. Any
// `otherwise` is its fifth line.
pub fn write_schedule(
  almanac: Almanac,
  priority: Priority,
  drafts: [Draft],
  otherwise: ModelParent? = none,
) -> (Text, List<Int>) {
  var text = priority.top(), line_numbers = List<Int>()
  if otherwise is some(parent) { text.add("otherwise {parent.initial}\n") }
  for draft in drafts {
    text.add("\n{draft.title()}\n")
    line_numbers.push(text.count("\n") + 1)
    text.add(match draft.form {
      :drawn(sketch) => sketch.text(almanac)
      :recurring(order) => order.mended().text(almanac.year)
    })
  }

  (text, line_numbers)
}
