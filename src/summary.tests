import ./drafts { Almanac, Drafts, Mark, ModelYear, Priority, write_schedule }

type Extra = Int where 0 <= it <= 3

fn words_of(lines: [Str]) -> List<Text> { lines.map(line => line.words().list().join(" ")) }

// To a tenth, with halves going up.
fn tenths(count: Int, divisor: Int) -> Text {
  rounded = (20 * count + divisor) / (2 * divisor)
  "{rounded / 10}.{rounded % 10}"
}

test "a summary is what one gets by adding up the years' own reports on paper" (
  year: ModelYear,
  extra: Extra,
  priority: Priority,
  drafts: Drafts,
  otherwise: Mark,
) {
  set_time_limit(120s)
  (file, _) = write_schedule(Almanac(year), priority, drafts, otherwise)
  schedule = Schedule.read(file)
  (first, last) = (year - 1, min(year - 1 + extra, 9999))

  var table: List<Text> = ["Overnights Maria David Unresolved Nights"], unresolved = ""
  var sums = [0, 0, 0, 0], unused = List<List<Text>>()
  for each_year in first..=last {
    report = Report.new(schedule, each_year)
    text = report.text()
    total = text.lines().first_where(line => line.starts_with("Total")) else panic("no Total")
    counts = total.words().list()[1..].map(word => word.to_int() else panic("not a count"))
    for at, count in counts { sums[at] += count }
    table.push("{each_year} {counts.map(count => "{count}").join(" ")}")

    list = text.split_text("\n\n").first_where(part => part.starts_with("Unresolved nights"))
    for line in (list else panic("no list")).lines()[1..] { unresolved.add("{line}\n") }
    unused.push(report.warnings().map(line => copy line.trim_suffix("{each_year}")))
  }

  table.push("Total {sums.map(sum => "{sum}").join(" ")}")
  table.push("Average {sums.map(sum => tenths(sum, last - first + 1)).join(" ")}")
  table.push("Share {sums[..3].map(sum => "{tenths(100 * sum, sums[3])}%").join(" ")}")

  summary = Summary.new(schedule, first, last)
  printed = summary.text()
  [title, overnights, rest] = printed.split_text("\n\n") else panic("there are three parts")
  expect title == "Overnights for {first} through {last}"
  expect words_of(overnights.lines()) == table
  expect rest == "Unresolved nights: {sums[2]}\n{unresolved}"
  expect summary.unresolved_count() == sums[2]
  expect summary.warnings() == unused[0]
    .filter(line => unused.all(lines => lines.has(line)))
    .map(line => "{line}{first} through {last}")
}
