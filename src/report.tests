// Compares the reports on generated schedules with a plain model, which paints each grid's marks
// onto a calendar of its own.
import ./drafts {
  Almanac, Column, Draft, Drafts, Level, ModelParent, ModelYear, Priority, Sketch, month_names,
  short_names, write_schedule,
}

// A grid's mark on one day. `grid` is its position in the file.
data Stroke { grid: Int, level: Level, parent: ModelParent }

// Who has a night, as the calendar and the handovers show it.
table Holder | initial: Str | label: Str {
  maria      | "M"          | "Maria"
  david      | "D"          | "David"
  unresolved | "?"          | "(unresolved)"
}

table holder_for(parent: ModelParent) -> Holder {
  :maria => :maria
  :david => :david
}

data Model {
  almanac: Almanac,
  priority: Priority,
  drafts: List<Draft>,
  otherwise: ModelParent?,
  line_numbers: List<Int>,
  strokes: List<List<Stroke>>,  // All the marks on each of the almanac's days.
}

fn paint(almanac: Almanac, priority: Priority, drafts: [Draft]) -> List<List<Stroke>> {
  var strokes = List.filled(almanac.days.size, List<Stroke>())
  for grid, draft in drafts {
    for day, named in draft.parents(almanac) {
      parent = named else continue
      strokes[day].push(Stroke { grid, level: priority.level_of(draft.kind), parent })
    }
  }

  strokes
}

// The marks that no higher grid has painted over.
fn Model.showing(self, day: Int) -> List<Stroke> {
  @strokes[day].filter(stroke => not @strokes[day].any(other => other.level < stroke.level))
}

// A night is unresolved if nothing gives it, or if the marks that show disagree.
fn Model.holder(self, day: Int) -> Holder {
  showing = @showing(day)
  parent = showing.first()?.parent else @otherwise else return :unresolved
  if showing.all(stroke => stroke.parent == parent) { holder_for(parent) } else { :unresolved }
}

fn Model.year_days(self) -> List<Int> {
  List
    .filled_by(@almanac.days.size, day => day)
    .filter(day => @almanac.days[day].year == @almanac.year)
}

fn Model.dated(self, day: Int) -> Text { "{short_names[day % 7]} {@almanac.iso(day)}" }

fn Model.sketches(self) -> List<Sketch> {
  @drafts.filter_map(draft => if draft.form is :drawn(sketch) { sketch } else { none })
}

fn Model.month_lines(self, month: time.Month) -> List<Text> {
  first_column: Column = @sketches().first()?.column else 6
  days = @almanac.days_of(month)
  var lines: List<Text> = [
    @almanac.month_title(days[0]),
    List.filled_by(7, at => short_names[(first_column + at) % 7]).join("  "),
  ]
  for day in days {
    if day == days[0] or day % 7 == first_column { lines.push("") }

    // Each night goes directly under the name of its weekday.
    left = lines[1].find_bytes(short_names[day % 7]) else panic("the heading has every weekday")
    number = "{@almanac.days[day].day}".pad_start(2)
    lines[lines.size - 1] = lines[lines.size - 1].pad_end(left) + number + @holder(day).initial
  }

  lines
}

fn Model.calendar(self) -> Text {
  var text = "Parenting calendar for {@almanac.year}\nM = Maria, D = David, ? = unresolved\n\n"
  for month in 1..12 by 2 {
    (left, right) = (@month_lines(month), @month_lines(month + 1))
    for row in 0..max(left.size, right.size) {
      line = (left.get(row) else "").pad_end(38) + (right.get(row) else "")
      text.add("{line.trim_end()}\n")
    }

    text.add("\n")
  }

  text
}

fn Model.counts(self, days: [Int]) -> List<Int> {
  holders = days.map(day => @holder(day))
  Holder.all.map(counted => holders.count(holder => holder == counted))
}

fn Model.overnights(self) -> List<Text> {
  var lines: List<Text> = ["Overnights Maria David Unresolved Nights"]
  year = @year_days()
  for month in 1..=13 {
    label = if month == 13 { "Total" } else { month_names[month - 1] }
    days = if month == 13 { copy year } else { @almanac.days_of(month) }
    counts = @counts(days)
    lines.push("{label} {counts[0]} {counts[1]} {counts[2]} {days.size}")
  }

  tenths = @counts(year).map(count => (count * 2000 + year.size) / (year.size * 2))
  lines + ["Share {tenths.map(share => "{share / 10}.{share % 10}%").join(" ")}"]
}

fn Model.unresolved(self) -> List<Text> {
  days = @year_days().filter(day => @holder(day) == :unresolved)
  var lines: List<Text> = ["Unresolved nights: {days.size}"]
  for day in days {
    sides = @showing(day)
    reason = if sides.is_empty() {
      "no grid marks this night"
    } else {
      "grids of equal priority conflict"
    }

    lines.push("{@dated(day)} {reason}")
    for side in sides {
      name = @drafts[side.grid].name.name
      lines.push("{name} (line {@line_numbers[side.grid]}) says {side.parent.given_name}")
    }
  }

  lines
}

fn Model.handovers(self) -> List<Text> {
  var lines = List<Text>(), unsettled = 0
  for at, day in @year_days() {
    (last_night, tonight) = (@holder(day - 1), @holder(day))
    is_first_night = at == 0 and @strokes[day - 1].is_empty() and @otherwise is none
    if last_night == tonight or is_first_night { continue }
    if last_night == :unresolved or tonight == :unresolved { unsettled += 1 }

    var names = List<Str>()
    for stroke in @showing(day) { names.push_unique(@drafts[stroke.grid].name.name) }
    if names.is_empty() {
      names.push(if tonight == :unresolved { "no grid" } else { "At all other times" })
    }

    lines.push("{@dated(day)} {last_night.label} to {tonight.label} {names.join(", ")}")
  }

  open = if unsettled > 0 { ", and {unsettled} not yet settled" } else { "" }
  lines.insert(0, "Handovers: {lines.size - unsettled}{open}")
  lines
}

fn Model.grid_summary(self) -> List<Text> {
  var marked = List.filled(@drafts.size, 0), overridden = List.filled(@drafts.size, 0)
  for day in @year_days() {
    for stroke in @strokes[day] {
      marked[stroke.grid] += 1
      if @strokes[day].any(other => other.level < stroke.level) { overridden[stroke.grid] += 1 }
    }
  }

  var lines: List<Text> = ["Grids by priority Line Marked Overridden"]
  for level in 0..4 {
    for at, draft in @drafts {
      if @priority.level_of(draft.kind) != level { continue }
      flag = if marked[at] == 0 { " marks no night of {@almanac.year}" } else { "" }
      lines.push("{draft.title()} {@line_numbers[at]} {marked[at]} {overridden[at]}{flag}")
    }
  }

  if @otherwise is not none {
    lines.push("At all other times 5 {@year_days().count(day => @strokes[day].is_empty())} 0")
  }

  lines
}

// The calendar has to match to the column, and each table after it word for word.
fn check_report(
  year: ModelYear,
  priority: Priority,
  drafts: [Draft],
  otherwise: ModelParent? = none,
) {
  almanac = Almanac(year)
  (file, line_numbers) = write_schedule(almanac, priority, drafts, otherwise)
  model = Model {
    strokes: paint(almanac, priority, drafts),
    almanac,
    priority,
    drafts,
    otherwise,
    line_numbers,
  }

  schedule = Schedule.read(file)
  report = Report.new(schedule, year)
  text = report.text()
  tables_start = text.find_bytes("Overnights") else panic("the totals are missing")
  expect text[..tables_start] == model.calendar()

  tables = text[tables_start..].split_text("\n\n")
    .map(table => { table.lines().map(line => line.words().list().join(" ")) })

  expect tables == [model.overnights(), model.unresolved(), model.handovers(), model.grid_summary()]
  expect report.unresolved_count() == model.counts(model.year_days())[2]
}

test "a report agrees with the model" (year: ModelYear, priority: Priority, drafts: Drafts) {
  set_time_limit(120s)
  check_report(year, priority, drafts)
}

test "a report with otherwise agrees with the model" (
  year: ModelYear,
  priority: Priority,
  drafts: Drafts,
  is_maria: Bool,
) {
  set_time_limit(120s)
  check_report(year, priority, drafts, if is_maria { :maria } else { :david })
}

// Generated years seldom end a century, and generated patterns seldom overlap as much as these.
test "crowded schedules agree with the model, in leap years and others" {
  set_time_limit(120s)
  column = each(0, 3, 6)
  weeks = Sketch {
    shape: :rotation(2, 0, none, none),
    column,
    style: :spaces,
    is_numbered: true,
    motif: [:maria, :maria, :david, :dot, :david],
  }

  term = Sketch { ..weeks, shape: :rotation(1, 6, none, 120), column: 4, style: :bars }
  february = Sketch { ..weeks, shape: :month(2), style: :tabs }
  march = Sketch { ..weeks, shape: :month(3), motif: [:david] }
  season = Sketch { ..weeks, shape: :rotation(3, 14, 9, 200), column: 1 }
  check_report(
    each(1900, 2000, 2027, 2028),
    Priority { levels: each([0, 1, 2, 3], [1, 0, 0, 1]) },
    [
      Draft { kind: :regular, name: :winter, form: :drawn(weeks) },
      Draft { kind: :school, name: :winter, form: :drawn(term) },
      Draft { kind: :holiday, name: :spring, form: :drawn(february) },
      Draft { kind: :holiday, name: :spring, form: :drawn(march) },
      Draft { kind: :birthday, name: :summer, form: :drawn(season) },
    ],
    each(none, some(ModelParent.david)),
  )
}
