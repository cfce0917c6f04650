import time { Date }
import ./drafts { Almanac, Draft, Drafts, ModelYear, Priority, write_schedule }
import ./entries { Form, Title }
import ./helpers { mistake_in }
import ./source { Mistake }

// The lines that follow these are numbered from 5.
pub const top = "year 2027\nparent M Maria\nparent É Élise\npriority holiday > regular\n"

pub const week = "Mo  Tu  We  Th  Fr  Sa  Su\n"

// It has exactly four rows.
pub const february = "[holiday] Ski trip\nmonth February 2027\n" + week

pub fn mistake_in_body(body: Str) -> Text { mistake_in(top + body) }

// The nights from January 31 to February 15, as a grid marks them.
pub fn marks_of(entry: Entry) -> Text {
  eve = Date { year: 2027, month: 1, day: 31 }.day_number()
  grid = entry.grid_for(2027)
  List
    .filled_by(16, at => match grid.mark_on(eve + at) {
      some(:first) => "M"
      some(:second) => "É"
      none => "."
    })
    .join("")
}

test "a title can be repeated, and cells can be numbered, marked or empty" {
  body = """
    [Holiday] Ski   trip
    month feb 2027
    Mo  Tu  We  Th  Fr  Sa  Su
    1   2M  M   .   5.      07E\u{301}
    # A comment doesn't end a grid.
    .
    15É
    .
    [Holiday] Ski trip
    repeat 1 week starting 2027-01-25 from 2027-02-02 through 2027-02-09
    Mo | Tu   | We | Th | Fr | Sa | Su
    M  | 26 É |    |    |    |    | M
    """
  file = top + body
  schedule = Schedule.read(each(file, "\u{feff}" + file.replace("\n", "\r\n")))
  expect schedule.entries.map(marks_of) == ["..MM...É.......É", "..É....MMÉ......"]
  expect schedule.entries.map(entry => entry.line) == [6, 14]
  for entry in schedule.entries {
    expect entry.title == Title { kind: "Holiday", name: "Ski trip", rank: 0 }
  }
}

test mistake_in_body {
  "[summer] July"                              => `5: "summer" isn't in the priority line`
  "[holiday July"                              => `5: expected a kind and a name, as in "[holiday] Thanksgiving"`
  "[holiday]"                                  => `5: expected a kind and a name, as in "[holiday] Thanksgiving"`
  "[holiday] Easter\n\n[regular] Weeks"        => "5: this title has no grid under it"
  "[holiday] Easter\nmonth March 2027"         => "6: expected the weekdays on the very next line"
  "[holiday] Easter\nmonth Ma 2027\n{week}"    => `6: expected a month, as in "month March 2027"`
  "[holiday] Easter\nmonth Marzo 2027\n{week}" => `6: expected a month, as in "month March 2027"`
  "[holiday] Easter\nmonth March\n{week}"      => `6: expected a month, as in "month March 2027"`
  february + "M\n\nM\nM\n"                     => "6: this grid needs 4 rows, one for each week, but has 1 (put a dot in a week that has no marks)"
  february + ".\n.\n.\n.\n\nM"                 => "13: expected a grid to begin here, with a month, repeat or every line"
  february + ".\n.\n.\n.\n\nmonth April 2027"  => `13: this grid needs its own title above it, as in "[holiday] Thanksgiving"`
  february + "X"                               => `8: can't read "X": a cell has a day number, M or É, both, or a dot`
  february + "MÉ"                              => `8: can't read "MÉ": a cell has a day number, M or É, both, or a dot`
  february + "001"                             => `8: can't read "001": a cell has a day number, M or É, both, or a dot`
  february + "    1M\n.\n.\n."                 => "8: day 1 is in the wrong place: that cell, under Tuesday, is 2027-02-02"
}

test "an invisible character is neither a blank line nor an empty week" {
  invisible = each("\u{200b}", "\u{feff}")
  expect mistake_in_body("{february}M\n{invisible}\n.\n.")
    == "9: \"{invisible}\" isn't lined up under exactly one weekday"
  expect mistake_in_body("{february}M\n.\n.\n.\n\n{invisible}\n")
    == "13: expected a grid to begin here, with a month, repeat or every line"
}

test "only a line that begins with # is a comment" {
  schedule = Schedule.read("{top}[holiday] Trip #2\nmonth February 2027\n{week}M\n.\n.\n.")
  expect schedule.entries[0].title.name == "Trip #2"
}

type Untidiness = indented | trailing_spaces | capitals | comments | windows_endings

fn untidy(line: Str, how: Untidiness) -> Text {
  match how {
    :indented => " \u{a0}{line}"
    :trailing_spaces => "{line} \u{a0}"
    :capitals => line.upper_ascii()
    :comments => "{line}\n  # [holiday] M M D"
    :windows_endings => "{line}\r"
  }
}

fn forms_in(text: Str) -> List<Form> { Schedule.read(text).entries.map(entry => entry.form) }

test "untidy typing changes no grid" (
  year: ModelYear,
  priority: Priority,
  drafts: Drafts,
  how: Untidiness,
) {
  (tidy, _) = write_schedule(Almanac(year), priority, drafts)
  expect forms_in(tidy.lines().map(line => "{untidy(line, how)}\n").join("")) == forms_in(tidy)
}

test "whichever title is lost, the mistake names its grid and asks for one" (
  priority: Priority,
  drafts: Drafts,
  is_deleted: Bool,
  has_blank_lines: Bool,
) {
  (text, line_numbers) = write_schedule(Almanac(2027), priority, drafts)
  for opening in line_numbers {
    var lines: List<Text> =
      text.lines().map(line => if line == "" and not has_blank_lines { "#" } else { copy line })
    if is_deleted { _ = lines.remove(opening - 2) } else { lines[opening - 2].insert(0, "# ") }

    found = mistake_in(lines.join("\n"))
    expect found.starts_with("{if is_deleted { opening - 1 } else { opening }}: ")
    expect found.contains("title")
  }
}

// Each of these begins a new line in some editors.
table LineBreak       | text: Str {
  carriage_return     | "\r"
  vertical_tab        | "\u{b}"
  form_feed           | "\u{c}"
  next_line           | "\u{85}"
  line_separator      | "\u{2028}"
  paragraph_separator | "\u{2029}"
}

fn titled_grids(schedule: Schedule) -> List<(Title, Form)> {
  schedule.entries.map(entry => (entry.title, entry.form))
}

test "however its lines end, a schedule is read as it looks or else refused" (
  priority: Priority,
  drafts: Drafts,
  how: Untidiness,
  line_break: LineBreak,
  choice: u8,
) {
  (tidy, _) = write_schedule(Almanac(2027), priority, drafts)
  typed = tidy.lines().map(line => "{untidy(line, how)}\n").join("")
  expected = titled_grids(Schedule.read(typed))
  lines = typed.lines()

  // One line, a few, or the rest of the file came from another editor.
  first = Int(choice) % lines.size
  for count in [1, 2, 5, lines.size] {
    var text = ""
    for at, line in lines {
      text.add(line)
      text.add(if first <= at < first + count { line_break.text } else { "\n" })
    }

    schedule = Schedule.read(text) catch _ { continue }
    expect titled_grids(schedule) == expected
  }
}

test "a line break is refused just where there's text after it" {
  line_break = each(LineBreak.all).text
  expect mistake_in_body("\u{c}{february}M{line_break} \n.\n.\n.{line_break}") == "no mistake"

  // The mark would seem to be under Monday, and be counted for Tuesday.
  expect mistake_in_body("{february}    {line_break}M\n.\n.\n.")
    .starts_with("8: this line has a hidden line break")

  // The second grid would have the first one's priority.
  regular = "[regular] Weeks\nrepeat 1 week starting 2027-01-04\n{week}M"
  expect mistake_in_body("{february}M\n.\n.\n.\n# The usual{line_break}{regular}")
    .starts_with("12: this line has a hidden line break")
}

test "otherwise matches an accented initial however it was typed" {
  initial = each("É", "E\u{301}")
  expect Schedule.read("{top}otherwise {initial}").otherwise() == :second
}

test "otherwise is a mistake below the first title" {
  above = each(
    "[holiday] Easter\n",
    "{february}M\n.\n.\n",
    "{february}M\n.\n.\n.\n",
    "{february}M\n.\n.\n.\n\n",
    "[holiday] Easter\nevery Easter\nall M\n",
    "[holiday] Easter\nevery Easter\nall M\n\n",
  )
  expect mistake_in_body("{above}otherwise M")
    == "{5 + above.count("\n")}: an otherwise line belongs before the first title"
}

test "anywhere after the first title, otherwise is told where it belongs" (
  priority: Priority,
  drafts: Drafts,
  how: Untidiness,
) {
  (text, line_numbers) = write_schedule(Almanac(2027), priority, drafts.first_items(3))
  first_title = (line_numbers.first() else return) - 1
  for at in first_title..=text.lines().size {
    var lines: List<Text> = text.lines().map(line => copy line)
    lines.insert(at, untidy("otherwise M", how))
    expect Schedule.read(lines.join("\n")) fails Mistake {
      line: at + 1,
      message: "an otherwise line belongs before the first title",
    }
  }
}

// A word processor turns a hyphen into one of the others.
table Dash | text: Str {
  hyphen   | "-"
  en_dash  | "\u{2013}"
  em_dash  | "\u{2014}"
  minus    | "\u{2212}"
}

test "a dash anywhere in any grid's row is a mistake that says what to write" (
  draft: Draft,
  dash: Dash,
  row_choice: u8,
  column_choice: u8,
  is_typed_over: Bool,
) {
  (text, line_numbers) = write_schedule(Almanac(2027), Priority { levels: [0, 1, 2, 3] }, [draft])
  var lines: List<Text> = text.lines().map(line => copy line)
  first_row = if draft.form is :recurring(_) { line_numbers[0] } else { line_numbers[0] + 1 }
  at = first_row + Int(row_choice) % (lines.size - first_row)
  row = lines[at]
  column = Int(column_choice) % (row.size + 1)
  rest = if is_typed_over and column < row.size { column + 1 } else { column }
  lines[at] = "{row[..column]}{dash.text}{row[rest..]}"

  found = mistake_in(lines.join("\n"))
  expect found.starts_with("{at + 1}: ") and found.ends_with("use a dot or mark each night")
}

table DirectionMark | text: Str {
  left_to_right     | "\u{200e}"
  right_to_left     | "\u{200f}"
  arabic_letter     | "\u{61c}"
}

data Paste { mark: DirectionMark, line_choice: u8, column_choice: u8 }

test "direction marks among the kinds and names change nothing" (
  priority: Priority,
  drafts: Drafts,
  pastes: List<Paste>,
) {
  (text, line_numbers) = write_schedule(Almanac(2027), priority, drafts)
  var lines = text.lines().map(line => line.char_list().map(char => "{char}"))

  // The names come after "parent M ", the kinds after "priority ", and a title after "[".
  var starts: List<(Int, Int)> = [(1, 9), (2, 9), (3, 9)]
  for opening in line_numbers { starts.push((opening - 2, 1)) }
  for paste in pastes {
    (at, start) = starts[Int(paste.line_choice) % starts.size]
    column = start + Int(paste.column_choice) % (lines[at].size - start + 1)
    lines[at].insert(column, paste.mark.text)
  }

  expect Schedule.read(lines.map(line => line.join("")).join("\n")) == Schedule.read(text)
}

test "a direction mark neither makes a name nor tells two apart" {
  mark = each(DirectionMark.all).text
  (right, wrong) = each(
    ("Maria", "{mark}"),
    ("Maria", "{mark} E{mark}\u{301}lise"),
    ("regular", "{mark}"),
    ("regular", "holiday {mark}"),
    ("Ski trip", "{mark}"),
  )

  file = "{top}{february}M\n.\n.\n.".replace(right, wrong)
  expected = mistake_in(file.replace(mark, ""))
  expect expected != "no mistake"
  expect mistake_in(file) == expected
}

test "a kind that's typed alike in both places is found, whatever invisible character it has" {
  for code in 0..0x2070 {
    char = Char.of(u32(code)) else panic("these are all characters")
    if unicode.char_width(char) > 0 or char.is_space() { continue }

    file = "{top}{february}M\n.\n.\n.".replace("holiday", "holi{char}day")
    expect Schedule.read(file).entries[0].title.rank == 0
  }
}
