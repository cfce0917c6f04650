// Keeps a report's lines in order from left to right, in any script.
import unicode

// An initial, a name or a kind, as it's printed. Without its two left-to-right marks, a
// right-to-left one would reverse the numbers and the other such words beside it.
pub fn isolated(word: Str) -> Text {
  if word.chars.any(is_right_to_left_letter) { "\u{200e}{word}\u{200e}" } else { word }
}

// Unicode keeps these ranges for the scripts that are written from right to left.
fn is_right_to_left_letter(char: Char) -> Bool {
  is_in_range = char is '\u{590}'..='\u{8ff}' | '\u{fb1d}'..='\u{fdff}' | '\u{fe70}'..='\u{feff}'
    | '\u{10800}'..='\u{10fff}' | '\u{1e800}'..='\u{1efff}'
  is_in_range and unicode.is_letter(char)
}

// Lines up rows as `unicode.format_table` does, which can't be used since it drops the marks.
// Columns past the end of `alignments` are aligned left.
pub fn format_table(rows: [List<Text>], alignments: [unicode.Align]) -> Text {
  var widths = List<Int>(), text = ""
  for row in rows {
    widths.grow_to(row.size, 0)
    for at, cell in row { widths[at] = max(widths[at], unicode.display_width(cell)) }
  }

  for row in rows {
    cells = List.filled_by(row.size, at => match alignments.get(at) else :left {
      :left => unicode.pad_end(row[at], widths[at])
      :right => unicode.pad_start(row[at], widths[at])
    })

    text.add("{cells.join("  ").trim_end()}\n")
  }

  text
}
