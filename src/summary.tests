import time
import ./drafts {
  Almanac, Draft, Drafts, Kind, ModelParent, ModelYear, Priority, short_names, write_schedule,
}

type Extra = Int where 0 <= it <= 3

fn words_of(lines: [Str]) -> List<Text> { lines.map(line => line.words().list().join(" ")) }

// To a tenth, with halves going up.
fn tenths(count: Int, divisor: Int) -> Text {
  rounded = (20 * count + divisor) / (2 * divisor)
  "{rounded / 10}.{rounded % 10}"
}

// `unused` has the warnings of each year's own report, from the year `first` on, without their
// years.
fn gap_warnings(
  drafts: [Draft],
  line_numbers: [Int],
  first: Int,
  unused: [List<Text>],
) -> List<Text> {
  openings = List.filled_by(drafts.size, at => {
    "{drafts[at].title()} (line {line_numbers[at]}) marks no night of "
  })

  var warnings = List<Text>()
  for at, draft in drafts {
    alike = List
      .filled_by(drafts.size, other => other)
      .filter(other => drafts[other].title() == draft.title())
    if alike[0] != at or alike.all(other => drafts[other].form is :recurring(_)) { continue }

    var missing = List<Text>()
    for offset, lines in unused {
      if alike.all(other => lines.has(openings[other])) { missing.push("{first + offset}") }
    }

    if 0 < missing.size < unused.size { warnings.push(openings[at] + missing.join(", ")) }
  }

  warnings
}

fn check_summary(
  year: ModelYear,
  extra: Extra,
  priority: Priority,
  drafts: [Draft],
  otherwise: ModelParent?,
) {
  (file, line_numbers) = write_schedule(Almanac(year), priority, drafts, otherwise)
  schedule = Schedule.read(file)
  (first, last) = (year - 1, min(year - 1 + extra, 9999))

  var table: List<Text> = ["Overnights Maria David Unresolved Nights"], unresolved = ""
  var sums = [0, 0, 0, 0], unused = List<List<Text>>()
  for each_year in first..=last {
    report = Report.new(schedule, each_year)
    text = report.text()
    total = text.lines().first_where(line => line.starts_with("Total")) else panic("no Total")
    counts = total.words().list()[1..].map(word => word.to_int() else panic("not a count"))
    for at, count in counts { sums[at] += count }
    table.push("{each_year} {counts.map(count => "{count}").join(" ")}")

    list = text.split_text("\n\n").first_where(part => part.starts_with("Unresolved nights"))
    for line in (list else panic("no list")).lines()[1..] { unresolved.add("{line}\n") }
    unused.push(report.warnings().map(line => copy line.trim_suffix("{each_year}")))
  }

  table.push("Total {sums.map(sum => "{sum}").join(" ")}")
  table.push("Average {sums.map(sum => tenths(sum, last - first + 1)).join(" ")}")
  table.push("Share {sums[..3].map(sum => "{tenths(100 * sum, sums[3])}%").join(" ")}")

  summary = Summary.new(schedule, first, last)
  printed = summary.text()
  [title, overnights, rest] = printed.split_text("\n\n") else panic("there are three parts")
  expect title == "Overnights for {first} through {last}"
  expect words_of(overnights.lines()) == table
  expect rest == "Unresolved nights: {sums[2]}\n{unresolved}"
  expect summary.unresolved_count() == sums[2]

  never_used = unused[0]
    .filter(line => unused.all(lines => lines.has(line)))
    .map(line => "{line}{first} through {last}")
  expect summary.warnings() == never_used + gap_warnings(drafts, line_numbers, first, unused)
}

test "a summary is what one gets by adding up the years' own reports on paper" (
  year: ModelYear,
  extra: Extra,
  priority: Priority,
  drafts: Drafts,
  otherwise: ModelParent?,
) {
  set_time_limit(120s)
  check_summary(year, extra, priority, drafts, otherwise)
}

test "so is a summary of grids that share one name and two kinds" (
  extra: Extra,
  priority: Priority,
  drafts: Drafts,
) {
  set_time_limit(120s)
  alike = drafts.map(draft => Draft { ..draft, kind: Kind.all[Int(draft.kind) % 2], name: :spring })
  check_summary(2027, extra, priority, alike, :maria)
}

// A drawn grid that marks just February 1 of this year.
fn drawn_in(year: Year) -> Text {
  start = time.Date { year, month: 2, day: 1 }
  heading = List.filled_by(7, at => short_names[(start.weekday() - 1 + at) % 7]).join(" ")
  "repeat 1 week starting {start} through {start}\n{heading}\nD"
}

// The first title is on line 5, and its grid begins on line 6.
fn warnings_of(titles: [Str], grids: [Text]) -> List<Text> {
  var file = "year 2027\nparent M Maria\nparent D David\npriority holiday > été\n"
  for at, title in titles { file.add("{title}\n{grids[at]}\n") }
  schedule = Schedule.read(file)
  Summary.new(schedule, 2027, 2029).warnings()
}

test "grids go together if their kinds differ only in case, and their names not at all" {
  grids = [drawn_in(2027), drawn_in(2029)]
  expect warnings_of(["[été] Camp", "[ ÉTÉ ]  Camp"], grids)
    == ["[été] Camp (line 6) marks no night of 2028"]

  other = each("[été] camp", "[holiday] Camp")
  expect warnings_of(["[été] Camp", other], grids) == [
    "[été] Camp (line 6) marks no night of 2028, 2029",
    "{other} (line 10) marks no night of 2027, 2028",
  ]
}

test "an every grid or an overridden night fills a year, and the first grid is the one named" {
  titles = ["[été] Camp", "[holiday] Ski trip", "[été] Camp", "[été] Camp"]
  grids: List<Text> = [
    "every May 1\neven D",
    "every February 1\nall M",
    drawn_in(2027),
    drawn_in(2031),
  ]
  expect warnings_of(titles, grids) == [
    "[été] Camp (line 16) marks no night of 2027 through 2029",
    "[été] Camp (line 6) marks no night of 2029",
  ]
}
