// The lines of a schedule file, and the mistakes that point at them.
import printf
import unicode

pub data Line { number: Int, text: Str }

// `line` is none if the mistake is something that the whole file lacks.
pub data Mistake { line: Int?, message: Text }

pub fn Line.mistake(self, message: Str) -> Mistake { Mistake { line: @number, message } }

// The message, with a hint if its line may look right. `lines` drops the mark that opens a file.
pub fn Mistake.explained(self, file: Str) -> Text {
  number = @line else return @message
  if not file.lines()[number - 1].chars.any(char => char is '\u{feff}' | '\u{200b}') {
    return @message
  }

  "{@message} (this line has an invisible character, so retype it)"
}

// Numbers the lines, and leaves out the comments.
pub fn lines_of(text: Str) -> List<Line> {
  var lines = List<Line>()
  for at, typed in text.lines() {
    line = Line { number: at + 1, text: typed }
    if line.hides_another() {
      fail line.mistake(
        "this line has a hidden line break, so retype the break with Enter, or save the file with Windows or Unix line endings"
      )
    }

    if not unicode.trim(typed).starts_with("#") { lines.push(line) }
  }

  lines
}

// Some editors begin a new line at these and others don't, so either reading would be a guess.
fn is_line_break(char: Char) -> Bool {
  char is '\r' | '\u{b}' | '\u{c}' | '\u{85}' | '\u{2028}' | '\u{2029}'
}

// A break at the end of a line hides nothing, and neither does a page break at its start.
fn Line.hides_another(self) -> Bool {
  (text, _) = unicode.split_suffix_where(@text.trim_prefix("\u{c}"), char => char.is_space())
  text.chars.any(is_line_break)
}

pub fn Line.is_blank(self) -> Bool { unicode.trim(@text).is_empty() }

// The first word in lower case, or nothing if the line is blank.
pub fn Line.keyword(self) -> Text { (unicode.words(@text).first() else "").lower_ascii() }

// The words after the first, with one space between them.
pub fn Line.rest(self) -> Text {
  words = unicode.words(@text)
  if words.is_empty() { "" } else { words[1..].join(" ") }
}

// Kinds and names go through this before they're compared or printed. It drops the invisible
// direction marks of pasted Hebrew and Arabic, and replaces whatever else is unsafe to print.
pub fn without_direction_marks_or_controls(typed: Str) -> Text {
  visible = unicode.split_where(typed, char => char is '\u{200e}' | '\u{200f}' | '\u{61c}').join("")

  // A mark may have stood between two blanks, or between a letter and its accent.
  printf.replace_control_chars(unicode.words(unicode.nfc(visible)).join(" "))
}
