test isolated {
  "Maria"        => "Maria"
  "王"           => "王"
  "שרה"          => "\u{200e}שרה\u{200e}"
  "Eid (عيد) #2" => "\u{200e}Eid (عيد) #2\u{200e}"
  "Visit ٢"      => "Visit ٢"
}

// A bar stands for each mark.
fn heading_of(left: Str, right: Str) -> Text {
  pair = isolated_pair(left, right)
  "{pair.0}  {pair.1}".replace("\u{200e}", "|")
}

test heading_of {
  "1", "2"             => "1  2"
  "١", "٢"             => "|١|  |٢|"
  "Maria؟", "2nd"      => "|Maria؟|  |2nd|"
  "Maria ١", "David ٢" => "Maria ١  David ٢"
  "١ Maria", "٢ David" => "١ Maria  ٢ David"
  "سارة ١", "٢"        => "|سارة ١|  ٢"
  "١", "٢ داود"        => "١  |٢ داود|"
}

// Some of these have more characters than columns, and one has fewer.
const samples = ["7", "Two words", "Q\u{301}", "王王", "\u{1f468}\u{200d}\u{1f467}", "שרה", "سَارَة"]

type Sample = Int where 0 <= it < samples.size

test "a table is laid out as the library's is, and keeps its marks" (
  choices: List<List<Sample>>,
  alignments: List<unicode.Align>,
) {
  rows = choices.map(row => row.map(at => isolated(samples[at])))
  var expected = unicode.format_table(rows, alignments)
  for sample in samples { expected = expected.replace(sample, isolated(sample)) }
  expect format_table(rows, alignments) == expected
}
