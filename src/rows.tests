import ./helpers { parents }
import ./source { Mistake }

fn first_column_of(heading: Str) -> Int {
  Heading.read(Line { number: 1, text: heading }).first_column
}

// The row's cells, joined by commas.
fn cells_under(heading: Str, row: Str) -> Text {
  Heading.read(Line { number: 1, text: heading })
    .cells_of(Line { number: 2, text: row }, parents())
    .join(",")
}

fn mistake_under(heading: Str, row: Str) -> Text {
  cells = cells_under(heading, row) catch e { return e.message }
  "no mistake in {cells}"
}

const week = "Sun Mon Tue Wed Thu Fri Sat"

test first_column_of {
  "Sun Mon Tue Wed Thu Fri Sat"                       => 7
  "  mo tu we th fr sa su"                            => 1
  "S M T W T F S"                                     => 7
  "S S M T W T F"                                     => 6
  "T F S S M T W"                                     => 4
  "| Friday | Sat | Sun | Mon | Tues | Wed | THURS |" => 5
}

test "a heading has all seven weekdays, in order" {
  heading = each(
    "Mon Tue Wed Thu Fri",
    "Sun Mon Wed Tue Thu Fri Sat",
    "Sun Mon Tue Wed Thu Fri Sat Sun",
    "M M M M M M M",
    "Sun|Mon||Wed|Thu|Fri|Sat",
    "||||||",
  )
  expect first_column_of(heading) fails Mistake { line: 1, .. }
}

test "a cell belongs to the weekday above it" {
  expect cells_under(week, "         1M  2  D     .") == ",,1M,2,D,.,"
  expect cells_under(week, "\u{a0}\u{a0}\u{a0}\u{a0}M") == ",M,,,,,"
  expect cells_under(week, "É   É   É   É   É   É   É") == "É,É,É,É,É,É,É"
  expect cells_under(week, "王  王  王  王  王  王  王") == "王,王,王,王,王,王,王"
}

test "a cell that isn't plainly under one weekday is a mistake" {
  expect mistake_under(week, "   M") == "\"M\" isn't lined up under exactly one weekday"
  expect mistake_under(week, "  14M") == "\"14M\" isn't lined up under exactly one weekday"
  expect mistake_under(week, "{" ".repeat(28)}M")
    == "\"M\" isn't lined up under exactly one weekday"
  expect mistake_under(week, "M M D D M M M") == "\"M\" and \"M\" are both under Sun"
  expect mistake_under(week, "\tM") == "this row has a tab, but its heading uses spaces"
}

table Glyph       | text: Str  | width: Int {
  space           | " "        | 1
  no_break_space  | "\u{a0}"   | 1
  wide_space      | "\u{3000}" | 2
  letter          | "M"        | 1
  two_byte_letter | "É"        | 1
  combined_letter | "Q\u{301}" | 1
  wide_letter     | "王"       | 2
}

// The proofs take a word's columns from `words_of`, so this is what checks them.
test "a word takes up the columns that it does on screen" (glyphs: List<Glyph>) {
  var expected = List<Word>(), left = 0, blanks_before = 0
  for run in glyphs.chunks_by(glyph => glyph.name.ends_with("space")) {
    right = left + run.sum(glyph => glyph.width)
    if run[0].name.ends_with("letter") {
      expected.push(Word {
        text: run.map(glyph => glyph.text).join(""),
        left,
        right,
        blanks_before,
      })
    } else {
      blanks_before = run.size
    }

    left = right
  }

  expect words_of(glyphs.map(glyph => glyph.text).join("")) == expected
}

test "bars or tabs can divide the cells" {
  expect cells_under("|S|M|T|W|T|F|S|", "| | 1 M |2D||||.|") == ",1 M,2D,,,,."
  expect cells_under("S\tM\tT\tW\tT\tF\tS", "\t\tM\tD\t\t\t") == ",,M,D,,,"
  expect cells_under("S\t|M\t|T\t|W\t|T\t|F\t|S", "M\t|\u{a0}|\u{a0}D\t||||") == "M,,D,,,,"
  expect mistake_under("|S|M|T|W|T|F|S|", "M|M|M|M|M|M|M")
    == "expected 8 bars, as in the heading, but found 6"
  expect mistake_under("|S|M|T|W|T|F|S|", "M|M|M|M|M|M|M||") == "\"M\" isn't under a weekday"
  expect mistake_under("S\tM\tT\tW\tT\tF\tS", "    M")
    == "expected 6 tabs, as in the heading, but found 0"
}
