// Keeps a report's lines in order from left to right, in any script.
import unicode

// An initial, a name or a kind, as it's printed. Without its two left-to-right marks, a
// right-to-left one would reverse the numbers and the other such words beside it.
pub fn isolated(word: Str) -> Text {
  has_letter = word.chars.any(char => is_right_to_left(char) and unicode.is_letter(char))
  if has_letter { between_marks(word) } else { word }
}

// Two names with only blanks between them. Arabic digits or punctuation at the end of the left one
// can make them change places too, unless a letter or a mark comes first in the right one.
pub fn isolated_pair(left: Str, right: Str) -> (Text, Text) {
  pair = (isolated(left), isolated(right))
  (_, end) = unicode.split_suffix_where(pair.0, char => not stops_reversal(char))
  (start, _) = unicode.split_prefix_where(pair.1, char => not stops_reversal(char))
  if start.is_empty() or not end.chars.any(is_right_to_left) { return pair }
  (between_marks(left), between_marks(right))
}

fn stops_reversal(char: Char) -> Bool { char == '\u{200e}' or unicode.is_letter(char) }

fn between_marks(word: Str) -> Text { "\u{200e}{word}\u{200e}" }

// Unicode keeps these ranges for the scripts that are written from right to left.
fn is_right_to_left(char: Char) -> Bool {
  char is '\u{590}'..='\u{8ff}' | '\u{fb1d}'..='\u{fdff}' | '\u{fe70}'..='\u{feff}'
    | '\u{10800}'..='\u{10fff}' | '\u{1e800}'..='\u{1efff}'
}

// Lines up rows as `unicode.format_table` does, which can't be used since it drops the marks.
// Columns past the end of `alignments` are aligned left.
pub fn format_table(rows: [List<Text>], alignments: [unicode.Align]) -> Text {
  var widths = List<Int>(), text = ""
  for row in rows {
    widths.grow_to(row.size, 0)
    for at, cell in row { widths[at] = max(widths[at], unicode.display_width(cell)) }
  }

  for row in rows {
    cells = List.filled_by(row.size, at => match alignments.get(at) else :left {
      :left => unicode.pad_end(row[at], widths[at])
      :right => unicode.pad_start(row[at], widths[at])
    })

    text.add("{cells.join("  ").trim_end()}\n")
  }

  text
}
