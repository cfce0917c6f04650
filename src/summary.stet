// Adds up several years, for --through. Each year's numbers come from that year's own report.
import unicode
import ./report { Report }
import ./schedule { Schedule }
import ./tally { Totals, Year }
import ./wording { overnights_table, share_row, totals_row, unresolved_list, warning }

pub const max_years_after = 30

pub fn is_in_range(first_year: Year, last_year: Year) -> Bool {
  claim result == (0 <= last_year - first_year <= 30)

  first_year <= last_year <= first_year + max_years_after
}

type Average = Decimal(1)

// The positions in the file of the grids that have one kind and one name, and the counted years in
// which none of them marks a night.
data Series { grids: List<Size>, missing_years: List<Year> = [] }

// Those that have a drawn grid, in the file's order. An `every` grid only skips a year by its rule.
fn drawn_series(schedule: Schedule) -> List<Series> {
  entries = schedule.entries
  List
    .filled_by(entries.size, at => Size(at))
    .group_by(at => (unicode.name_key(entries[at].title.kind), entries[at].title.name))
    .values()
    .filter(grids => grids.any(at => entries[at].form is :drawn(..)))
    .map(grids => Series { grids })
}

// `is_used` says of each grid whether it marks a night of any of the years.
pub type Summary {
  schedule: read Schedule,
  first_year: Year,
  last_year: Year,
  years: List<Totals>,
  unresolved_lines: Text,
  is_used: List<Bool>,
  series: List<Series>,
}
  claim @years.size == @last_year - @first_year + 1

  // Each year's numbers are those of the Total row in its own report.
  claim every at, totals in @years { totals == Report.new(@schedule, @first_year + at).totals() }

pub fn Summary.new(schedule: Schedule, first_year: Year, last_year: Year) -> Summary {
  require first_year <= last_year
  claim identical(result.schedule, schedule)
  claim result.first_year == first_year and result.last_year == last_year

  var years = List<Totals>(), unresolved_lines = ""
  var is_used = List.filled(schedule.entries.size, false), series = drawn_series(schedule)
  for year in first_year..last_year + 1 {
    report = Report.new(schedule, year)
    years.push(report.totals())
    unresolved_lines.add(report.unresolved_lines())
    for at in 0..is_used.size { is_used[at] = is_used[at] or report.is_marked_by(at) }
    for edit alike in series {
      if not alike.grids.any(at => report.is_marked_by(at)) { alike.missing_years.push(year) }
    }
  }

  Summary { schedule, first_year, last_year, years, unresolved_lines, is_used, series }
}

fn Summary.totals(self) -> Totals {
  Totals {
    first: @years.sum(year => year.first),
    second: @years.sum(year => year.second),
    unresolved: @years.sum(year => year.unresolved),
  }
}

pub fn Summary.unresolved_count(self) -> Size {
  claim result == @years.sum(year => year.unresolved)

  @totals().unresolved
}

fn Summary.period(self) -> Text { "{@first_year} through {@last_year}" }

pub fn Summary.text(self) -> Text {
  [
    "Overnights for {@period()}\n",
    @overnights(),
    unresolved_list(@unresolved_count(), @unresolved_lines),
  ].join("\n")
}

fn Summary.overnights(self) -> Text {
  claim before overnights_table(_, table) {
    every at, year in @years { table[at] == totals_row("{@first_year + at}", year) }
  }

  var rows = List<List<Text>>()
  for at, year in @years { rows.push(totals_row("{@first_year + at}", year)) }

  totals = @totals()
  rows.push(totals_row("Total", totals))
  rows.push([
    "Average",
    @average(totals.first),
    @average(totals.second),
    @average(totals.unresolved),
    @average(totals.nights()),
  ])
  rows.push(share_row(totals))
  overnights_table(@schedule.preamble, rows)
}

fn Summary.average(self, count: Int) -> Text {
  average = Average.from_ratio(count, @years.size, :half_up) else panic("there's at least one year")
  "{average}"
}

// One for each grid that's left out of all the years, and then one for each series that's left out
// of just some. Each of those lists is in the file's order.
pub fn Summary.warnings(self) -> List<Text> {
  var warnings = List<Text>()
  for at, entry in @schedule.entries {
    if not @is_used[at] { warnings.push(warning(entry, @period())) }
  }

  for alike in @series {
    if not (0 < alike.missing_years.size < @years.size) { continue }
    period = alike.missing_years.map(year => "{year}").join(", ")
    warnings.push(warning(@schedule.entries[alike.grids[0]], period))
  }

  warnings
}
