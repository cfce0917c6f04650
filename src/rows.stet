// Divides a grid's rows into cells. A drawn grid's go by its weekday heading, which is read here
// too.
import unicode
import ./dates { Weekday, weekday_at, weekday_name }
import ./preamble { Preamble }
import ./source { Line }

pub type Heading { pub readonly first_column: Weekday, columns: Columns }
  claim if @columns is :aligned(titles) { titles.size == 7 }

// Rows are either lined up under the heading with spaces, or divided as it is by bars or tabs.
// `margin` counts the empty fields before the first weekday, as when a line begins with a bar.
type Columns = aligned(List<Word>) | divided(divider: Ascii, margin: Size, field_count: Size)

// A word, and the columns that it takes up on screen. A wide blank counts once in `blanks_before`.
data Word { text: Text, left: Int, right: Int, blanks_before: Int }

// The seven titles each begin the name of a weekday, in order from `first`.
spec fn names_the_week(titles: [Text], first: Weekday) -> Bool {
  titles.size == 7 and every at, title in titles {
    title != ""
      and weekday_name(weekday_at(first, at)).lower_ascii().starts_with(title.lower_ascii())
  }
}

// The word isn't wholly to the left of the title, or wholly to its right.
spec fn is_under(word: Word, title: Word) -> Bool {
  not (word.right <= title.left or word.left >= title.right)
}

spec fn is_only_under(word: Word, titles: [Word], column: Int) -> Bool {
  0 <= column < titles.size
    and every at, title in titles { is_under(word, title) == (at == column) }
}

// Each word is in the cell of the one title that it's under, and the cells have nothing else.
spec fn are_placed(words: [Word], titles: [Word], cells: [Text]) -> Bool {
  cells.size == titles.size
    and (every word in words {
      any column, cell in cells { is_only_under(word, titles, column) and cell == word.text }
    })
    and every column, cell in cells {
      cell == "" or any word in words { is_only_under(word, titles, column) and cell == word.text }
    }
}

// A bare day number has a bare initial just one blank after it.
spec fn has_split_cell(words: [Word], preamble: Preamble) -> Bool {
  any at in 1..words.size {
    words[at - 1].text.size <= 2
      and words[at - 1].text.parse_digits(10) is not none
      and words[at].blanks_before == 1
      and (words[at].text == preamble.first.initial or words[at].text == preamble.second.initial)
  }
}

// The cells are the fields in the weekdays' places, and the row has nothing else.
spec fn are_fields(fields: [Text], margin: Int, field_count: Int, cells: [Text]) -> Bool {
  fields.size == field_count
    and every at, field in fields { field == (cells.get(at - margin) else "") }
}

pub fn Heading.read(line: Line) -> Heading {
  // The places that rows are matched against are those of the weekdays' names.
  claim if succeeds {
    match result.columns {
      :aligned(titles) => titles == words_of(line.text)
        and names_the_week(titles.map(title => title.text), result.first_column)
      :divided(divider, margin, field_count) => {
        fields = fields_of(line.text, divider)
        fields.size == field_count
          and margin + 7 <= field_count
          and names_the_week(fields[margin..margin + 7], result.first_column)
      }
    }
  }

  if not line.text.has('|') and not line.text.has('\t') {
    words = words_of(line.text)
    first_column = first_weekday(line, words.map(word => word.text))
    return Heading { first_column, columns: :aligned(words) }
  }

  divider: Ascii = if line.text.has('|') { '|' } else { '\t' }
  fields = fields_of(line.text, divider)
  margin = fields.find_where(field => not field.is_empty()) else fail not_a_heading(line)
  last = fields.find_last_where(field => not field.is_empty()) else panic("one was just found")
  Heading {
    first_column: first_weekday(line, fields[margin..last + 1]),
    columns: :divided(divider, margin, fields.size),
  }
}

// Any start of a name will do, even "S" or "T", since the neighbors settle which day it is.
fn first_weekday(line: Line, titles: [Text]) -> Weekday {
  claim if succeeds { names_the_week(titles, result) }
  claim if fails {
    every first in 1..=7 { not names_the_week(titles, first) }
  }

  if titles.size != 7 { fail not_a_heading(line) }
  for first in 1..=7 {
    invariant every earlier in 1..first { not names_the_week(titles, earlier) }

    var is_match = true
    for at, title in titles {
      name = weekday_name(weekday_at(first, at)).lower_ascii()
      if title.is_empty() or not name.starts_with(title.lower_ascii()) { is_match = false }
    }

    if is_match { return first }
  }

  fail not_a_heading(line)
}

fn not_a_heading(line: Line) -> source.Mistake {
  line.mistake("expected the seven weekdays in order, as in \"Sun Mon Tue Wed Thu Fri Sat\"")
}

// The text under each of the seven weekdays, which is empty where there's none.
pub fn Heading.cells_of(self, row: Line, preamble: Preamble) -> List<Text> {
  claim if succeeds { result.size == 7 }
  claim if succeeds {
    match @columns {
      :aligned(titles) => are_placed(words_of(row.text), titles, result)
      :divided(divider, margin, field_count) =>
        are_fields(fields_of(row.text, divider), margin, field_count, result)
    }
  }

  check_no_dash(row)
  match @columns {
    :aligned(titles) => aligned_cells(row, titles, preamble)
    :divided(divider, margin, field_count) => divided_cells(row, divider, margin, field_count)
  }
}

// The cells of an `every` grid's row, which come after its all, odd or even.
pub fn listed_cells(row: Line) -> List<Str> {
  check_no_dash(row)
  var words = unicode.words(row.text)
  _ = words.remove(0)
  words
}

// "24D - - 27D" would look like four nights and mark two.
fn check_no_dash(row: Line) {
  if row.text.chars.any(char => char == '\u{2212}' or unicode.category(char) == :dash_punctuation) {
    fail row.mistake("a dash can't be told from a range, so use a dot or mark each night")
  }
}

fn aligned_cells(row: Line, titles: [Word], preamble: Preamble) -> List<Text> {
  spec words = words_of(row.text)
  claim if succeeds { are_placed(words, titles, result) }

  // A row is accepted just when each word is a whole cell with one title to itself, so nothing is
  // ever guessed.
  claim succeeds
    == (not row.text.has('\t')
      and (row.text.has('|') or not has_split_cell(words, preamble))
      and (every word in words {
        any column in 0..titles.size { is_only_under(word, titles, column) }
      })
      and every title in titles {
        every later, word in words {
          every earlier in 0..later {
            not (is_under(word, title) and is_under(words[earlier], title))
          }
        }
      })

  // A tab's width depends on the editor, so there's no telling what's under what.
  if row.text.has('\t') {
    fail row.mistake("this row has a tab, but its heading uses spaces")
  }

  typed = words_of(row.text)

  // A row with a bar was meant to be divided, where "24 D" is right. Its bar is the mistake, and
  // no cell can have one.
  if not row.text.has('|') { check_no_split_cell(row, typed, preamble) }

  var cells: List<Text> = List.filled(titles.size, "")
  for word in typed {
    column = column_above(titles, word)
      else fail row.mistake("\"{word.text}\" isn't lined up under exactly one weekday")
    if not cells[column].is_empty() {
      fail row.mistake(
        "\"{cells[column]}\" and \"{word.text}\" are both under {titles[column].text}"
      )
    }

    cells[column] = word.text
  }

  cells
}

// Between bars "24 D" is one cell, but lined up with spaces, its D can fall under the next weekday.
fn check_no_split_cell(row: Line, words: [Word], preamble: Preamble) {
  claim fails == has_split_cell(words, preamble)

  for at in 1..words.size {
    (number, initial) = (words[at - 1].text[..], words[at].text[..])
    is_day_number = number.size <= 2 and number.parse_digits(10) is not none
    if is_day_number
        and words[at].blanks_before == 1
        and preamble.parent_with(initial) is not none {
      fail row.mistake(
        "\"{number} {initial}\" could be one cell or two, so write {number}{initial}, or give the initial its own day number"
      )
    }
  }
}

fn Word.overlaps(self, other: Word) -> Bool { @left < other.right and other.left < @right }

// A word between two titles, or under two, isn't given to the nearer one, since that's a guess.
fn column_above(titles: [Word], word: Word) -> Size? {
  claim if result is some(column) { is_only_under(word, titles, column) }
  claim if result is none {
    every column in 0..titles.size { not is_only_under(word, titles, column) }
  }

  column = try titles.find_where(title => title.overlaps(word))
  if titles[column + 1..].any(title => title.overlaps(word)) { return none }
  column
}

fn divided_cells(row: Line, divider: Ascii, margin: Size, field_count: Size) -> List<Text> {
  claim if succeeds {
    result.size == 7 and are_fields(fields_of(row.text, divider), margin, field_count, result)
  }

  fields = fields_of(row.text, divider)
  if fields.size != field_count {
    noun = if divider == '|' { "bars" } else { "tabs" }
    fail row.mistake(
      "expected {field_count - 1} {noun}, as in the heading, but found {fields.size - 1}"
    )
  }

  for at, field in fields {
    if not field.is_empty() and not (margin <= at < margin + 7) {
      fail row.mistake("\"{field}\" isn't under a weekday")
    }
  }

  copy fields[margin..margin + 7]
}

fn fields_of(text: Str, divider: Ascii) -> List<Text> {
  text.split(divider).map(field => copy unicode.trim(field))
}

fn words_of(text: Str) -> List<Word> {
  claim every word in result { word.text != "" }

  var words = List<Word>(), column = 0, blanks = 0
  for char in text.chars {
    left = column
    column += unicode.char_width(char)
    if char.is_space() {
      blanks += 1
      continue
    }

    if blanks > 0 or words.is_empty() {
      words.push(Word { text: "", left, right: left, blanks_before: blanks })
    }

    blanks = 0
    edit word = words[words.size - 1]
    word.text.push_char(char)
    word.right = column
  }

  words
}
