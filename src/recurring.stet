// Reads an `every` line and the rows under it. README.md describes the format.
import time { Month }
import ./dates { Weekday, Year, parse_month, parse_weekday, parse_year }
import ./days { Anchor, NamedDay, Ordinal, Shift }
import ./grids { Marks, Parent }
import ./preamble { Preamble }
import ./rows { listed_cells }
import ./source { Line }
import ./stays { Recurrence, StayYear, max_monthly_nights, max_nights }

pub fn read_recurrence(opening: Line, rows: [Line], preamble: Preamble) -> Recurrence {
  claim if succeeds {
    every start in result.starts {
      every year: StayYear { not result.is_too_long(start, year) }
    }
  }

  text = opening.rest().lower_ascii()
  all_words = text.words().list()
  (until, before_until) = read_limit(all_words, "until", opening)
  (since, words) = read_limit(before_until, "since", opening)
  if words.has("since") or words.has("until") { fail not_a_limit(opening) }
  if (since, until) is (some(first), some(last)) and last < first {
    fail opening.mistake("until {last} is earlier than since {first}")
  }

  split = words.find("through") else words.size
  start_words = words[..split]
  through: NamedDay? = if split < words.size {
    read_end(start_words, words[split + 1..], opening)
  } else {
    none
  }

  starts: List<NamedDay> = if is_monthly(start_words) {
    read_monthly_days(start_words, opening)
  } else {
    [read_day(start_words, opening)]
  }

  (odd, even) = read_rows(opening, rows, is_monthly(start_words), preamble)
  recurrence = Recurrence {
    starts,
    through,
    odd,
    even,
    since: since else 0,
    until: until else 10_000,
  }

  recurrence.check_lengths(preamble.year) catch too_long {
    fail opening.mistake(
      "a stay may have {max_nights} nights at most, but the one of {too_long.year} would be longer"
    )
  }

  recurrence
}

// Takes this keyword and its year off the end, if they're there.
fn read_limit(words: [Str], keyword: Str, line: Line) -> (Year?, [Str]) {
  if words is [.., word, number] and word == keyword {
    year = parse_year(number) else fail not_a_limit(line)
    return (year, words[..words.size - 2])
  }

  (none, words)
}

fn not_a_limit(line: Line) -> source.Mistake {
  line.mistake(
    `the line may end with "since YEAR", "until YEAR" or both, in that order, and a year has four digits`
  )
}

fn read_end(start_words: [Str], end_words: [Str], line: Line) -> NamedDay {
  if is_monthly(start_words) or is_monthly(end_words) {
    fail line.mistake("\"each month\" can't go on either side of \"through\"")
  }

  read_day(end_words, line)
}

fn is_monthly(words: [Str]) -> Bool { words is [.., "of", "each", "month"] }

// Reads "1st, 3rd Friday of each month" as those days of January, of February and so on.
fn read_monthly_days(words: [Str], line: Line) -> List<NamedDay> {
  (shift, rest) = read_shift(words, line)
  [_, .., weekday_word, "of", "each", "month"] = rest else fail not_a_day(line)
  weekday = read_weekday(weekday_word, line)
  list = rest[..rest.size - 4].join(" ")
  var ordinals = List<Ordinal>(), starts = List<NamedDay>()
  for word in list.split(',') { ordinals.push_unique(read_ordinal(word.trim(), line)) }
  for month in 1..=12 {
    for ordinal in ordinals {
      starts.push(NamedDay { shift, anchor: :nth(ordinal, weekday, month) })
    }
  }

  starts
}

fn read_day(words: [Str], line: Line) -> NamedDay {
  (shift, rest) = read_shift(words, line)
  if rest is [.., _, "of", _] and rest[..rest.size - 3].any(word => word.has(',')) {
    fail line.mistake("a list of days needs \"of each month\"")
  }

  anchor: Anchor = match rest {
    ["easter"] => :easter
    [month, number] => read_date(month, number, line)
    [ordinal, weekday, "of", month] =>
      :nth(read_ordinal(ordinal, line), read_weekday(weekday, line), read_month(month, line))
    else => fail not_a_day(line)
  }

  NamedDay { shift, anchor }
}

// Takes any "Friday before" or "Monday after" off the front.
fn read_shift(words: [Str], line: Line) -> (Shift?, [Str]) {
  match words {
    [weekday, "before", ..] => (:before(read_weekday(weekday, line)), words[2..])
    [weekday, "after", ..] => (:after(read_weekday(weekday, line)), words[2..])
    else => (none, words)
  }
}

fn read_date(month_word: Str, number: Str, line: Line) -> Anchor {
  month = read_month(month_word, line)
  day = number.parse_digits(10) else fail not_a_day(line)

  // A leap year has every day there is.
  if not (1 <= day <= time.days_in_month(2000, month)) {
    fail line.mistake("{time.month_names[month - 1]} never has a day {day}")
  }

  :date(month, day)
}

fn read_ordinal(word: Str, line: Line) -> Ordinal {
  Ordinal.all.first_where(ordinal => ordinal.word == word)
    else fail line.mistake("expected 1st, 2nd, 3rd, 4th, 5th or last, but found \"{word}\"")
}

fn read_weekday(word: Str, line: Line) -> Weekday { parse_weekday(word) else fail not_a_day(line) }

fn read_month(word: Str, line: Line) -> Month { parse_month(word) else fail not_a_day(line) }

fn not_a_day(line: Line) -> source.Mistake {
  line.mistake(
    `expected a day such as "December 24", "4th Thursday of November" or "Friday before Easter"`
  )
}

// The rows for odd years and for even ones.
fn read_rows(
  opening: Line,
  rows: [Line],
  is_each_month: Bool,
  preamble: Preamble,
) -> (Marks?, Marks?) {
  if rows.is_empty() {
    fail opening.mistake("expected an all, odd or even row on the very next line")
  }

  var odd: Marks? = none, even: Marks? = none
  for row in rows {
    cells = listed_cells(row)
    label = row.keyword()
    if label[..] is not "all" | "odd" | "even" {
      fail row.mistake("expected a row that begins with all, odd or even")
    }

    if (label != "even" and odd is not none) or (label != "odd" and even is not none) {
      fail row.mistake("a grid has either one all row, or at most one each of odd and even")
    }

    marks = read_marks(cells, row, preamble)
    if is_each_month and marks.size > max_monthly_nights {
      fail row.mistake(
        "\"each month\" allows {max_monthly_nights} cells at most, but this row has {marks.size}"
      )
    }

    if label != "even" { odd = marks }
    if label != "odd" { even = marks }
  }

  (odd, even)
}

fn read_marks(cells: [Str], row: Line, preamble: Preamble) -> Marks {
  var marks = List<Parent?>()
  for cell in cells {
    mark = preamble.read_mark(cell) catch _ {
      initials = "{preamble.first.initial}, {preamble.second.initial}"
      fail row.mistake(
        "can't read \"{cell}\": a cell here is {initials} or a dot, with no day number"
      )
    }

    marks.push(mark)
  }

  if marks.is_empty() { fail row.mistake("this row has no cells") }
  marks
}
