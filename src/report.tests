// Draws generated schedules as text, and compares their reports with a plain model. The model has
// a calendar of its own, and paints each grid's marks onto it.
import ./source { Mistake }

table Mark | initial: Str | person: Str {
  maria    | "M"          | "Maria"
  david    | "D"          | "David"
  blank    | "."          | "(unresolved)"
}

type Kind = holiday | school | regular  // From the highest priority to the lowest.
type Style = spaces | bars | tabs

type Shape =
  | month(MonthIndex)
  | rotation(weeks: Weeks, start_week: Offset, delay: Offset, length: Length?)

type MonthIndex = Int where 0 <= it <= 13  // From December 2027 to January 2029.
type Weeks = Int where 1 <= it <= 4
type Offset = Int where 0 <= it <= 20
type Length = Int where 1 <= it <= 200
type Column = Int where 0 <= it <= 6       // The weekday that the rows begin with. Monday is 0.
type Motif = List<Mark> where it.size > 0  // It's repeated to fill the cells.
type Drafts = List<Draft> where it.size <= 8

data Draft {
  kind: Kind,
  shape: Shape,
  column: Column,
  style: Style,
  is_numbered: Bool,
  motif: Motif,
}

data ModelDay { year: Int, month: Int, day: Int }

// A draft's cells begin on the day `start`, and it's in force from `first` through `last`.
data Placement { start: Int, cell_count: Int, first: Int, last: Int }

const short_names = ["Mon", "Tue", "Wed", "Thu", "Fri", "Sat", "Sun"]
const top = "year 2028\nparent M Maria\nparent D David\npriority holiday > school > regular\n"
const days: List<ModelDay> = model_days()

// From Monday, November 1, 2027 through February 2029.
fn model_days() -> List<ModelDay> {
  var listed = List<ModelDay>()
  for at, length in [30, 31, 31, 29, 31, 30, 31, 30, 31, 31, 30, 31, 30, 31, 31, 28] {
    for day in 1..=length {
      listed.push(ModelDay { year: 2027 + (at + 10) / 12, month: (at + 10) % 12 + 1, day })
    }
  }

  listed
}

fn iso(at: Int) -> Text {
  "{days[at].year}-{days[at].month.zero_pad(2)}-{days[at].day.zero_pad(2)}"
}

fn Draft.placement(self) -> Placement {
  match @shape {
    :month(index) => {
      inside = List
        .filled_by(days.size, at => at)
        .filter(at => (days[at].year - 2028) * 12 + days[at].month == index)
      first = inside[0]
      last = inside[inside.size - 1]
      var start = first, cell_count = 0
      while start % 7 != @column { start -= 1 }
      while start + cell_count <= last { cell_count += 7 }
      Placement { start, cell_count, first, last }
    }
    :rotation(weeks, start_week, delay, length) => {
      start = start_week * 7 + @column
      last = if length is some(count) { start + delay + count - 1 } else { days.size - 1 }
      Placement { start, cell_count: weeks * 7, first: start + delay, last }
    }
  }
}

// The cell at the position `misnumbered` gets the number of the day after it.
fn Draft.text(self, misnumbered: Int? = none) -> Text {
  place = @placement()
  var text = "[{@kind.name}] Draft\n"
  text.add(match @shape {
    :month(_) => "month {time.month_names[days[place.first].month - 1]} {days[place.first].year}\n"
    :rotation(weeks, _, _, length) => {
      end = if length is none { "" } else { " through {iso(place.last)}" }
      "repeat {weeks} weeks starting {iso(place.start)} from {iso(place.first)}{end}\n"
    }
  })

  var cells: List<Text> = List.filled_by(7, at => copy short_names[(@column + at) % 7])
  for at in 0..place.cell_count {
    day = place.start + at
    var cell = if @is_numbered { "{days[day].day}" } else { "" }
    if misnumbered == at { cell = "{days[day + 1].day}" }
    if @shape is :rotation(..) or place.first <= day <= place.last {
      cell.add(@motif[at % @motif.size].initial)
    }

    cells.push(cell)
  }

  for row in cells.chunks(7) {
    text.add(match @style {
      :spaces => row.map(cell => cell.pad_start(4)).join("") + "\n"
      :bars => "| {row.join(" | ")} |\n"
      :tabs => row.join("\t") + "\n"
    })
  }

  text
}

// Who has each of the days. It's none if no grid marks the day, and blank if the top ones disagree.
fn paint(drafts: [Draft]) -> List<Mark?> {
  var painted = List<Mark?>()
  painted.grow_by(days.size, none)
  for kind in reverse Kind.all {
    var coat = Map<Int, Mark>()
    for draft in drafts.filter(draft => draft.kind == kind) {
      place = draft.placement()
      for day in place.first..=place.last {
        mark = draft.motif[(day - place.start) % place.cell_count % draft.motif.size]
        if mark == :blank { continue }
        agrees = not coat.has(day) or coat.get(day) == mark
        coat[day] = if agrees { mark } else { :blank }
      }
    }

    for day, mark in coat { painted[day] = mark }
  }

  painted
}

test "a report agrees with the model" (drafts: Drafts) {
  set_time_limit(120s)
  schedule = Schedule.read(top + drafts.map(draft => draft.text()).join(""))
  report = Report.new(schedule, 2028)
  text = report.text()
  lines = text.lines().map(line => line.words().list().join(" "))

  painted = paint(drafts)
  var counts = [[0; 3]; 13], unresolved = List<Text>(), handovers = List<Text>(), settled = 0
  for at, day in days {
    if day.year != 2028 { continue }
    date = "{short_names[at % 7]} {iso(at)}"
    tonight = painted[at] else Mark.blank
    counts[day.month - 1][Int(tonight)] += 1
    counts[12][Int(tonight)] += 1
    if painted[at] is none { unresolved.push("{date} no grid marks this night") }
    if painted[at] == :blank { unresolved.push("{date} grids of equal priority conflict") }

    if day.month == 1 and day.day == 1 and painted[at - 1] is none { continue }
    last_night = painted[at - 1] else Mark.blank
    if last_night == tonight { continue }
    source = if painted[at] is none { "no grid" } else { "Draft" }
    handovers.push("{date} {last_night.person} to {tonight.person} {source}")
    if last_night != :blank and tonight != :blank { settled += 1 }
  }

  for at, count in counts {
    label = if at == 12 { "Total" } else { time.month_names[at] }
    expect lines.has("{label} {count[0]} {count[1]} {count[2]} {count.sum()}")
  }

  expect report.unresolved_count() == unresolved.size
  expect lines.filter(line => line.get(8) == '-') == unresolved + handovers
  open = if settled < handovers.size {
    ", and {handovers.size - settled} not yet settled"
  } else {
    ""
  }

  expect lines.has("Handovers: {settled}{open}")
}

test "any number that's one weekday off is a mistake on its row" (draft: Draft, choice: u8) {
  position = Int(choice) % draft.placement().cell_count
  _ = Schedule.read(top + draft.text(position)) catch Mistake(mistake) {
    expect mistake.line == 8 + position / 7
    expect mistake.message.contains("under {short_names[(draft.column + position) % 7]}")
    return
  }

  panic("the schedule was accepted")
}
