// Compares the reports on generated schedules with a plain model, which paints each grid's marks
// onto a calendar of its own.
import ./drafts { Almanac, Draft, Drafts, Mark, ModelYear, Priority, month_names, short_names }
import ./source { Mistake }

// Who has each of the days. It's none if no grid marks the day, and blank if the top ones disagree.
fn paint(almanac: Almanac, priority: Priority, drafts: [Draft]) -> List<Mark?> {
  var painted = List<Mark?>()
  painted.grow_by(almanac.days.size, none)
  for level in reverse 0..4 {
    var coat = Map<Int, Mark>()
    for draft in drafts.filter(draft => priority.level_of(draft.kind) == level) {
      place = draft.placement(almanac)
      for day in place.first..=place.last {
        mark = draft.motif[(day - place.start) % place.cell_count % draft.motif.size]
        if mark == :blank { continue }
        agrees = not coat.has(day) or coat.get(day) == mark
        coat[day] = if agrees { mark } else { :blank }
      }
    }

    for day, mark in coat { painted[day] = mark }
  }

  painted
}

test "a report agrees with the model" (year: ModelYear, priority: Priority, drafts: Drafts) {
  set_time_limit(120s)
  almanac = Almanac(year)
  schedule = Schedule.read(priority.top() + drafts.map(draft => draft.text(almanac)).join(""))
  report = Report.new(schedule, year)
  text = report.text()
  lines = text.lines().map(line => line.words().list().join(" "))

  painted = paint(almanac, priority, drafts)
  var counts = [[0; 3]; 13], unresolved = List<Text>(), handovers = List<Text>(), settled = 0
  for at, day in almanac.days {
    if day.year != year { continue }
    date = "{short_names[at % 7]} {almanac.iso(at)}"
    tonight = painted[at] else Mark.blank
    counts[day.month - 1][Int(tonight)] += 1
    counts[12][Int(tonight)] += 1
    if painted[at] is none { unresolved.push("{date} no grid marks this night") }
    if painted[at] == :blank { unresolved.push("{date} grids of equal priority conflict") }

    if day.month == 1 and day.day == 1 and painted[at - 1] is none { continue }
    last_night = painted[at - 1] else Mark.blank
    if last_night == tonight { continue }
    source = if painted[at] is none { "no grid" } else { "Draft" }
    handovers.push("{date} {last_night.person} to {tonight.person} {source}")
    if last_night != :blank and tonight != :blank { settled += 1 }
  }

  for at, count in counts {
    label = if at == 12 { "Total" } else { month_names[at] }
    expect lines.has("{label} {count[0]} {count[1]} {count[2]} {count.sum()}")
  }

  expect report.unresolved_count() == unresolved.size
  expect lines.filter(line => line.get(8) == '-') == unresolved + handovers
  open = if settled < handovers.size {
    ", and {handovers.size - settled} not yet settled"
  } else {
    ""
  }

  expect lines.has("Handovers: {settled}{open}")
}

test "any number that's one weekday off is a mistake on its row" (
  year: ModelYear,
  draft: Draft,
  choice: u8,
) {
  almanac = Almanac(year)
  top = Priority { levels: [0, 1, 2, 3] }.top()
  position = Int(choice) % draft.placement(almanac).cell_count
  _ = Schedule.read(top + draft.text(almanac, position)) catch Mistake(mistake) {
    expect mistake.line == 8 + position / 7
    expect mistake.message.contains("under {short_names[(draft.column + position) % 7]}")
    return
  }

  panic("the schedule was accepted")
}
