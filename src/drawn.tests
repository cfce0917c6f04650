import ./drafts {
  Almanac, Draft, Kind, ModelYear, Name, Priority, Sketch, short_names, write_schedule,
}
import ./helpers { mistake_in }
import ./schedule { Schedule, february, marks_of, mistake_in_body, top, week }
import ./source { Mistake }

fn mistake_in_repeat(words: Str) -> Text {
  mistake_in_body("[regular] Weeks\nrepeat {words}\n{week}M\n")
}

test mistake_in_repeat {
  "1 week starting 2027-01-04 from 2027-01-04"    => "no mistake"
  "1 week starting 2027-01-04 through 2027-01-04" => "no mistake"
  "1 week starting 2027-01-05"                    => "6: 2027-01-05 is a Tuesday, but the first cell is under Monday"
  "2 weeks starting 2027-01-04"                   => "6: this grid needs 2 rows, one for each week, but has 1 (put a dot in a week that has no marks)"
  "1 week starting 2027-02-29"                    => `6: "2027-02-29" isn't a real date, written as YYYY-MM-DD`
  "1 week starting 2027-01-04 from 2027-01-03"    => "6: 2027-01-03 is before the first cell, 2027-01-04"
  "1 week starting 2027-01-04 through 2027-01-03" => "6: the last night, 2027-01-03, is before the first, 2027-01-04"
}

test "a repeat line has a fixed form" {
  words = each(
    "",
    "0 weeks starting 2027-01-04",
    "18446744073709551615 weeks starting 2027-01-04",
    "1 day starting 2027-01-04",
    "1 week starting 2027-01-04 until 2027-06-01",
  )
  expect mistake_in_repeat(words).starts_with(`6: expected "repeat N weeks starting DATE"`)
}

fn marks_of_repeat(limits: Str) -> Text {
  grid = "repeat 1 week starting 2027-02-01 {limits}\n{week}M   M   M   M   M   É   É\n"
  marks_of(Schedule.read("{top}[regular] Weeks\n{grid}").entries[0])
}

test marks_of_repeat {
  ""                                   => ".MMMMMÉÉMMMMMÉÉM"
  "from 2027-02-03"                    => "...MMMÉÉMMMMMÉÉM"
  "through 2027-02-09"                 => ".MMMMMÉÉMM......"
  "from 2027-02-03 through 2027-02-09" => "...MMMÉÉMM......"
  "FROM 2027-02-06 Through 2027-02-06" => "......É........."
}

fn mistake_in_limits(limits: Str, row: Str) -> Text {
  mistake_in_body(
    "[regular] Weeks\nrepeat 1 week starting 2027-07-05 {limits}\nM|T|W|T|F|S|S\n{row}"
  )
}

test mistake_in_limits {
  "through 2027-07-06", "5M|6M|M|8|9.||"                    => "no mistake"
  "through 2027-07-06", "5M|6M|07 É||||"                    => "8: 7É never counts, since this pattern only runs from 2027-07-05 through 2027-07-06"
  "from 2027-07-07 through 2027-07-12", "5M|M|7|8|9|10|11"  => "no mistake"
  "from 2027-07-07 through 2027-07-12", "5M|6M|7|8|9|10|11" => "8: 6M never counts, since this pattern only runs from 2027-07-07 through 2027-07-12"
  "from 2030-01-07 through 2030-01-07", "5M||||||"          => "no mistake"
  "from 2030-01-08", "5M||||||"                             => "no mistake"
  "from 9999-12-28", "5M||||||"                             => "8: 5M never counts, since this pattern only runs from 9999-12-28 through 9999-12-31"
}

test "a dated mark is a mistake just when it's cut off in every cycle" {
  almanac = Almanac(2027)
  sketch = Sketch {
    shape: :rotation(2, 8, each(0, 1, 13, 14, 20), each(1, 7, 13, 14)),
    column: 3,
    style: :spaces,
    is_numbered: false,
    motif: [:maria, :david, :dot],
  }

  place = sketch.placement(almanac)
  for at in 0..place.cell_count {
    text = sketch.text(almanac, dated: at).replace("D", "É")
    found = mistake_in_body("[regular] Weeks\n{text}")
    if sketch.is_cut_off(place, at) {
      cell = "{almanac.days[place.start + at].day}{["M", "É"][at % 3]}"
      expect found.starts_with("{8 + at / 7}: {cell} never counts")
    } else {
      expect found == "no mistake"
    }
  }
}

test "any number that's one weekday off is a mistake on its row" (
  year: ModelYear,
  kind: Kind,
  name: Name,
  sketch: Sketch,
  choice: u8,
) {
  almanac = Almanac(year)
  preamble = Priority { levels: [0, 1, 2, 3] }.top()
  position = Int(choice) % sketch.placement(almanac).cell_count
  found = mistake_in("{preamble}[{kind.name}] {name.name}\n{sketch.text(almanac, position)}")
  expect found.starts_with("{8 + position / 7}: ")
  expect found.contains("under {short_names[(sketch.column + position) % 7]}")
}

type Slip = left_out | repeated | commented_out | blank_line_above

// Each of these would move the rows below it by a week, and a grid needn't have numbers to show
// that.
test "a slip of a whole row is a mistake" (
  year: ModelYear,
  kind: Kind,
  name: Name,
  sketch: Sketch,
  choice: u8,
  slip: Slip,
) {
  draft = Draft { kind, name, form: :drawn(sketch) }
  (text, line_numbers) = write_schedule(Almanac(year), Priority { levels: [0, 1, 2, 3] }, [draft])
  var lines: List<Text> = text.lines().map(line => copy line)
  first_row = line_numbers[0] + 1
  at = first_row + Int(choice) % (lines.size - first_row)
  match slip {
    :left_out => _ = lines.remove(at)
    :repeated => lines.insert(at, lines[at])
    :commented_out => lines[at] = "# {lines[at]}"
    :blank_line_above => lines.insert(at, "")
  }

  expect Schedule.read(lines.join("\n")) fails Mistake { .. }
}

test "Hebrew and Arabic initials count in typed order" {
  (first, second) = each(("\u{5d0}", "\u{5d1}"), ("\u{645}", "\u{62f}"))
  row = each("M   É   É", "1M  2É  3É")
  file = "{top}{february}{row}\n.\n.\n.".replace("M ", "{first} ").replace("É", second)
  expect marks_of(Schedule.read(file).entries[0]) == ".MÉÉ............"
}

// A pattern whose first cell is Monday the 8th, and whose one row is on line 8.
fn mistake_in_row(heading: Str, row: Str) -> Text {
  mistake_in_body("[regular] Weeks\nrepeat 1 week starting 2027-02-08\n{heading}\n{row}")
}

test mistake_in_row {
  "Mo Tu We Th Fr Sa Su", "8  M  10  É"          => "no mistake"
  "Mo Tu We Th Fr Sa Su", "8M É   M 11 . 13 14É" => "no mistake"
  "Mo Tu We Th Fr Sa Su", "8. É"                 => "no mistake"
  "M|T|W|T|F|S|S", "8 M|9 É|||||"                => "no mistake"
  "M\tT\tW\tT\tF\tS\tS", "8 M\t9\tÉ\t\t\t\t"     => "no mistake"
  "M|T|W|T|F|S|S", "8 M"                         => "8: expected 6 bars, as in the heading, but found 0"
  "M T W T F S S", "8\tM"                        => "8: this row has a tab, but its heading uses spaces"
  "M T W T F S S", "8 M |"                       => `8: can't read "|": a cell has a day number, M or É, both, or a dot`
  "M T W T F S S", "8 X"                         => `8: can't read "X": a cell has a day number, M or É, both, or a dot`
}

test "wherever it falls, an initial one blank after a number is a mistake, and two blanks aren't" {
  heading =
    each("M T W T F S S", "Mo Tu We Th Fr Sa Su", week.trim(), "Mon Tue Wed Thu Fri Sat Sun")
  blank = each(" ", "\u{a0}", "\u{3000}")
  initial = each("M", "É")
  for indent in 0..28 {
    for number in ["8", "09", "10", "11", "12", "13", "14"] {
      start = "{" ".repeat(indent)}{number}{blank}"
      expect mistake_in_row(heading, start + initial).starts_with(
        "8: \"{number} {initial}\" could be one cell or two, so write {number}{initial},"
      )
      expect not mistake_in_row(heading, start + blank + initial).contains("one cell or two")
    }
  }
}
