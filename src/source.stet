// The lines of a schedule file, and the mistakes that point at them.
import unicode

pub data Line { number: Int, text: Str }

// `line` is none if the mistake is something that the whole file lacks.
pub data Mistake { line: Int?, message: Text }

pub fn Line.mistake(self, message: Str) -> Mistake { Mistake { line: @number, message } }

// Numbers the lines, and leaves out the comments.
pub fn lines_of(text: Str) -> List<Line> {
  var lines = List<Line>()
  for at, line in text.lines() {
    if not unicode.trim(line).starts_with("#") { lines.push(Line { number: at + 1, text: line }) }
  }

  lines
}

pub fn Line.is_blank(self) -> Bool { unicode.trim(@text).is_empty() }

// The first word in lower case, or nothing if the line is blank.
pub fn Line.keyword(self) -> Text { (unicode.words(@text).first() else "").lower_ascii() }

// The words after the first, with one space between them.
pub fn Line.rest(self) -> Text {
  words = unicode.words(@text)
  if words.is_empty() { "" } else { words[1..].join(" ") }
}
