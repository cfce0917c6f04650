// The tables and the phrases that both a year's report and a summary of several years print.
import ./entries { Entry }
import ./layout { format_table, isolated_pair }
import ./preamble { Preamble }
import ./tally { Totals }

type Percent = Decimal(1)

pub fn overnights_table(preamble: Preamble, take rows: List<List<Text>>) -> Text {
  (first, second) = isolated_pair(preamble.first.name, preamble.second.name)
  rows.insert(0, ["Overnights", first, second, "Unresolved", "Nights"])
  format_table(rows, [:left, :right, :right, :right, :right])
}

pub fn totals_row(label: Str, totals: Totals) -> List<Text> {
  [label, "{totals.first}", "{totals.second}", "{totals.unresolved}", "{totals.nights()}"]
}

pub fn share_row(totals: Totals) -> List<Text> {
  nights = totals.nights()
  [
    "Share",
    share(totals.first, nights),
    share(totals.second, nights),
    share(totals.unresolved, nights),
  ]
}

fn share(count: Size, nights: Int) -> Text {
  percent = Percent.from_ratio(100 * count, nights, :half_up) else panic("a year has nights")
  "{percent}%"
}

pub fn unresolved_list(count: Size, lines: Str) -> Text { "Unresolved nights: {count}\n{lines}" }

pub fn marks_no_night_of(period: Str) -> Text { "marks no night of {period}" }

pub fn warning(entry: Entry, period: Str) -> Text {
  "{entry.title.heading()} (line {entry.line}) {marks_no_night_of(period)}"
}
