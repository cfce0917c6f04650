// Adds up several years, for --through. Each year's numbers come from that year's own report.
import unicode
import ./dates { Year }
import ./report { Report }
import ./schedule { Schedule }
import ./tally { Totals }
import ./wording { overnights_table, share_row, totals_row, unresolved_list, warning }

pub const max_years_after = 30

pub fn is_in_range(first_year: Year, last_year: Year) -> Bool {
  claim result == (0 <= last_year - first_year <= 30)

  first_year <= last_year <= first_year + max_years_after
}

type Average = Decimal(1)

// `marked` says, for each grid in the file and then each of the years, whether it marks a night.
pub type Summary {
  schedule: read Schedule,
  first_year: Year,
  last_year: Year,
  years: List<Totals>,
  unresolved_lines: Text,
  marked: List<List<Bool>>,
}
  claim @years.size == @last_year - @first_year + 1

  // Each year's numbers are those of the Total row in its own report.
  claim every at, totals in @years { totals == Report.new(@schedule, @first_year + at).totals() }

pub fn Summary.new(schedule: Schedule, first_year: Year, last_year: Year) -> Summary {
  require first_year <= last_year
  claim identical(result.schedule, schedule)
  claim result.first_year == first_year and result.last_year == last_year

  var years = List<Totals>(), unresolved_lines = ""
  var marked = List.filled(schedule.entries.size, List<Bool>())
  for year in first_year..last_year + 1 {
    report = Report.new(schedule, year)
    years.push(report.totals())
    unresolved_lines.add(report.unresolved_lines())
    for at in 0..marked.size { marked[at].push(report.is_marked_by(at)) }
  }

  Summary { schedule, first_year, last_year, years, unresolved_lines, marked }
}

fn Summary.totals(self) -> Totals {
  Totals {
    first: @years.sum(year => year.first),
    second: @years.sum(year => year.second),
    unresolved: @years.sum(year => year.unresolved),
  }
}

pub fn Summary.unresolved_count(self) -> Size {
  claim result == @years.sum(year => year.unresolved)

  @totals().unresolved
}

fn Summary.period(self) -> Text { "{@first_year} through {@last_year}" }

pub fn Summary.text(self) -> Text {
  [
    "Overnights for {@period()}\n",
    @overnights(),
    unresolved_list(@unresolved_count(), @unresolved_lines),
  ].join("\n")
}

fn Summary.overnights(self) -> Text {
  claim before overnights_table(_, table) {
    every at, year in @years { table[at] == totals_row("{@first_year + at}", year) }
  }

  var rows = List<List<Text>>()
  for at, year in @years { rows.push(totals_row("{@first_year + at}", year)) }

  totals = @totals()
  rows.push(totals_row("Total", totals))
  rows.push([
    "Average",
    @average(totals.first),
    @average(totals.second),
    @average(totals.unresolved),
    @average(totals.nights()),
  ])
  rows.push(share_row(totals))
  overnights_table(@schedule.preamble, rows)
}

fn Summary.average(self, count: Int) -> Text {
  average = Average.from_ratio(count, @years.size, :half_up) else panic("there's at least one year")
  "{average}"
}

// One for each grid that's left out of all the years, and then one for each series that's left out
// of just some. Each of those lists is in the file's order.
pub fn Summary.warnings(self) -> List<Text> {
  var warnings = List<Text>()
  for at, entry in @schedule.entries {
    if not @marked[at].has(true) { warnings.push(warning(entry, @period())) }
  }

  for series in drawn_series(@schedule) {
    missing = @years_missed_by(series)
    if not (0 < missing.size < @years.size) { continue }
    period = missing.map(year => "{year}").join(", ")
    warnings.push(warning(@schedule.entries[series[0]], period))
  }

  warnings
}

// The positions in the file of the grids that have one kind and one name.
type Series = List<Size>

// Those that have a drawn grid, in the file's order. An `every` grid only skips a year by its rule.
fn drawn_series(schedule: Schedule) -> List<Series> {
  entries = schedule.entries
  List
    .filled_by(entries.size, at => Size(at))
    .group_by(at => (unicode.name_key(entries[at].title.kind), entries[at].title.name))
    .values()
    .filter(series => series.any(at => entries[at].form is :drawn(..)))
}

// The counted years in which none of its grids marks a night.
fn Summary.years_missed_by(self, series: Series) -> List<Int> {
  List
    .filled_by(@years.size, offset => @first_year + offset)
    .filter(year => not series.any(at => @marked[at][year - @first_year]))
}
