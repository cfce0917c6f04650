// Writes out a year for people to read.
import time { Date }
import ./dates { Year, december_31, january_1, sunday, weekday_name }
import ./grids { Grid, Parent }
import ./layout { format_table, isolated }
import ./nights { top_grids }
import ./schedule { Schedule }
import ./tally { Night, Totals, handovers_of, nights_of, opening_parent, totals_of }
import ./wording {
  marks_no_night_of, overnights_table, share_row, totals_row, unresolved_list, warning,
}
import ./calendar

// What an `otherwise` line is called, where a grid would have its name.
const other_times = "At all other times"

pub type Report { schedule: read Schedule, year: Year, layers: List<Grid>, nights: List<Night> }
  claim known_layers(@schedule, @year) == @layers
  claim @nights == nights_of(@layers, @schedule.otherwise(), @year)

// It's optional only so that a claim can call it, since drawing an unchecked grid could panic.
fn known_layers(schedule: Schedule, year: Year) -> List<Grid>? { schedule.layers(year) }

pub fn Report.new(schedule: Schedule, year: Year) -> Report {
  claim identical(result.schedule, schedule) and result.year == year

  layers = schedule.layers(year)
  Report { schedule, year, nights: nights_of(layers, schedule.otherwise(), year), layers }
}

pub fn Report.totals(self) -> Totals { totals_of(@nights) }

pub fn Report.unresolved_count(self) -> Size {
  claim result == @nights.count(night => night.outcome is not :assigned(_))

  @totals().unresolved
}

pub fn Report.text(self) -> Text {
  // The calendar and the handovers come from the very nights that are counted.
  claim before calendar.draw(drawn, _, _) { drawn == @nights }
  claim before handovers_of(opening, span) {
    span == @nights and opening == opening_parent(@layers, @schedule.otherwise(), @year)
  }

  // Weeks begin on the same day as in the first grid that has a heading, or else on Sunday.
  first_column = @schedule.entries.filter_map(entry => entry.first_column()).first() else sunday
  [
    "Parenting calendar for {@year}\n{calendar.draw(@nights, @schedule.preamble, first_column)}",
    @overnights(),
    unresolved_list(@unresolved_count(), @unresolved_lines()),
    @handovers(),
    @grid_summary(),
  ].join("\n")
}

fn Report.overnights(self) -> Text {
  claim any totals_row(label, totals) returned _ {
    label == "Total" and totals == totals_of(@nights)
  }

  var rows = List<List<Text>>()
  for index, month in time.month_names {
    rows.push(totals_row(month, totals_of(@nights.filter(night => night.date.month == index + 1))))
  }

  totals = @totals()
  rows.push(totals_row("Total", totals))
  rows.push(share_row(totals))
  overnights_table(@schedule.preamble, rows)
}

pub fn Report.unresolved_lines(self) -> Text {
  var text = ""
  for night in @nights {
    match night.outcome {
      :assigned(_) => {}
      :unmarked => text.add("{dated(night.date)}  no grid marks this night\n")
      :conflict =>
        text.add("{dated(night.date)}  grids of equal priority conflict\n{@sides(night.date)}")
    }
  }

  text
}

// A line for each grid that's in the conflict over this night.
fn Report.sides(self, date: Date) -> Text {
  var text = ""
  for at in top_grids(@layers, date.day_number()) {
    entry = @schedule.entries[at]
    parent = @layers[at].mark_on(date.day_number()) else panic("a top grid marks its night")
    text.add("  {isolated(entry.title.name)} (line {entry.line}) says {@name_of(parent)}\n")
  }

  text
}

fn Report.handovers(self) -> Text {
  handovers = handovers_of(opening_parent(@layers, @schedule.otherwise(), @year), @nights)
  settled = handovers.count(handover => handover.is_settled())
  var heading = "Handovers: {settled}"
  if settled < handovers.size {
    heading.add(", and {handovers.size - settled} not yet settled")
  }

  var rows = List<List<Text>>()
  for handover in handovers {
    rows.push([
      dated(handover.date),
      "{@name_of(handover.from)} to {@name_of(handover.to)}",
      @source_of(handover.date),
    ])
  }

  "{heading}\n{format_table(rows, [])}"
}

// Names what decides a night.
fn Report.source_of(self, date: Date) -> Text {
  names = top_grids(@layers, date.day_number()).map(at => @schedule.entries[at].title.name)
  if not names.is_empty() { return Set.of(names).map(name => isolated(name)).join(", ") }
  if @schedule.otherwise() is none { "no grid" } else { other_times }
}

// Shows up a grid that has no effect, as when its year or the order of priority was mistyped.
fn Report.grid_summary(self) -> Text {
  var on_top = List.filled(@layers.size, 0), left_open = 0
  for night in @nights {
    top = top_grids(@layers, night.date.day_number())
    if top.is_empty() { left_open += 1 }
    for at in top { on_top[at] += 1 }
  }

  var rows: List<List<Text>> = [["Grids by priority", "Line", "Marked", "Overridden"]]
  for at in List.filled_by(@layers.size, at => at).sorted_by(at => @layers[at].rank) {
    entry = @schedule.entries[at]
    marked = @nights.count(night => @layers[at].mark_on(night.date.day_number()) is not none)
    var row: List<Text> = [
      entry.title.heading(),
      "{entry.line}",
      "{marked}",
      "{marked - on_top[at]}",
    ]
    if not @is_marked_by(at) { row.push(marks_no_night_of("{@year}")) }
    rows.push(row)
  }

  if @schedule.preamble.otherwise is some(otherwise) {
    rows.push([other_times, "{otherwise.line}", "{left_open}", "0"])
  }

  format_table(rows, [:left, :right, :right, :right])
}

// One for each grid that's left out of the year, in the file's order.
pub fn Report.warnings(self) -> List<Text> {
  var warnings = List<Text>()
  for at, entry in @schedule.entries {
    if not @is_marked_by(at) { warnings.push(warning(entry, "{@year}")) }
  }

  warnings
}

// Whether the grid at this position in the file marks any night of the year.
pub fn Report.is_marked_by(self, at: Size) -> Bool {
  require at < @layers.size
  claim result == @nights.any(night => @layers[at].mark_on(night.date.day_number()) is not none)

  (first, last) = (january_1(@year).day_number(), december_31(@year).day_number())
  prove every day in first..=last { @nights[day - first].date.day_number() == day }
  @layers[at].marks_any(first, last)
}

fn Report.name_of(self, side: Parent?) -> Text {
  parent = side else return "(unresolved)"
  isolated(@schedule.preamble.person(parent).name)
}

fn dated(date: Date) -> Text { "{weekday_name(date.weekday()).first_bytes(3)} {date}" }
