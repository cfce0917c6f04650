// Reads a grid's weekday heading, and finds what each row has under each weekday.
import unicode
import ./source { Line }
import ./weekdays { Weekday, weekday_at, weekday_name }

pub type Heading { pub readonly first_column: Weekday, layout: Layout }

// Rows are either lined up under the heading with spaces, or divided as it is by bars or tabs.
// `margin` counts the empty fields before the first weekday, as when a line begins with a bar.
type Layout = aligned(List<Word>) | divided(divider: Ascii, margin: Size, field_count: Size)

// A word, and the columns that it takes up on screen.
data Word { text: Text, left: Int, right: Int }

pub fn Heading.read(line: Line) -> Heading {
  if not line.text.has('|') and not line.text.has('\t') {
    words = words_of(line.text)
    first_column = first_weekday(line, words.map(word => word.text))
    return Heading { first_column, layout: :aligned(words) }
  }

  divider: Ascii = if line.text.has('|') { '|' } else { '\t' }
  fields = fields_of(line.text, divider)
  margin = fields.find_where(field => not field.is_empty()) else fail not_a_heading(line)
  last = fields.find_last_where(field => not field.is_empty()) else panic("one was just found")
  Heading {
    first_column: first_weekday(line, fields[margin..last + 1]),
    layout: :divided(divider, margin, fields.size),
  }
}

// Any start of a name will do, even "S" or "T", since the neighbors settle which day it is.
fn first_weekday(line: Line, titles: [Text]) -> Weekday {
  if titles.size != 7 { fail not_a_heading(line) }
  for first in 1..=7 {
    var is_match = true
    for at, title in titles {
      name = weekday_name(weekday_at(first, at)).lower_ascii()
      if title.is_empty() or not name.starts_with(title.lower_ascii()) { is_match = false }
    }

    if is_match { return first }
  }

  fail not_a_heading(line)
}

fn not_a_heading(line: Line) -> source.Mistake {
  line.mistake("expected the seven weekdays in order, as in \"Sun Mon Tue Wed Thu Fri Sat\"")
}

// The text under each of the seven weekdays, which is empty where there's none.
pub fn Heading.cells_of(self, row: Line) -> List<Text> {
  match @layout {
    :aligned(titles) => aligned_cells(row, titles)
    :divided(divider, margin, field_count) => divided_cells(row, divider, margin, field_count)
  }
}

fn aligned_cells(row: Line, titles: [Word]) -> List<Text> {
  // A tab's width depends on the editor, so there's no telling what's under what.
  if row.text.has('\t') {
    fail row.mistake("this row has a tab, but its heading uses spaces")
  }

  var cells: List<Text> = List.filled(titles.size, "")
  for word in words_of(row.text) {
    column = column_above(titles, word)
      else fail row.mistake("\"{word.text}\" isn't lined up under exactly one weekday")
    if not cells[column].is_empty() {
      fail row.mistake(
        "\"{cells[column]}\" and \"{word.text}\" are both under {titles[column].text}"
      )
    }

    cells[column] = word.text
  }

  cells
}

fn Word.overlaps(self, other: Word) -> Bool { @left < other.right and other.left < @right }

// A word between two titles, or under two, isn't given to the nearer one, since that's a guess.
fn column_above(titles: [Word], word: Word) -> Size? {
  column = try titles.find_where(title => title.overlaps(word))
  if titles[column + 1..].any(title => title.overlaps(word)) { return none }
  column
}

fn divided_cells(row: Line, divider: Ascii, margin: Size, field_count: Size) -> List<Text> {
  fields = fields_of(row.text, divider)
  if fields.size != field_count {
    noun = if divider == '|' { "bars" } else { "tabs" }
    fail row.mistake(
      "expected {field_count - 1} {noun}, as in the heading, but found {fields.size - 1}"
    )
  }

  for at, field in fields {
    if not field.is_empty() and not (margin <= at < margin + 7) {
      fail row.mistake("\"{field}\" isn't under a weekday")
    }
  }

  copy fields[margin..margin + 7]
}

fn fields_of(text: Str, divider: Ascii) -> List<Text> {
  text.split(divider).map(field => copy unicode.trim(field))
}

fn words_of(text: Str) -> List<Word> {
  var words = List<Word>(), column = 0, is_in_word = false
  for char in text.chars {
    left = column
    column += unicode.char_width(char)
    if char.is_space() {
      is_in_word = false
      continue
    }

    if not is_in_word { words.push(Word { text: "", left, right: left }) }
    is_in_word = true
    edit word = words[words.size - 1]
    word.text.push_char(char)
    word.right = column
  }

  words
}
