// Divides a schedule's lines into sections, each of which is a title and the one grid under it.
import unicode
import ./drawn { read_drawn_grid }
import ./entries { Entry, Title, has_title_rank }
import ./preamble { Preamble }
import ./recurring { read_recurrence }
import ./source { Line, without_direction_marks_or_controls }

// The grid has the rank that the priority line gives to the kind in its title.
pub spec fn is_ranked(entry: Entry, preamble: Preamble) -> Bool {
  preamble.ranks.get(unicode.name_key(entry.title.kind)) == entry.title.rank
    and has_title_rank(entry)
}

// The entry's title is the one on this line, and its grid is the very first thing below that.
spec fn is_headed_by(entry: Entry, title_line: Line, below: [Line], preamble: Preamble) -> Bool {
  read_title(title_line, preamble) returns title
    and title == entry.title
    and any at, line in below {
      line.number == entry.line and every between in below[..at] { between.is_blank() }
    }
}

pub spec fn has_own_title(entry: Entry, lines: [Line], preamble: Preamble) -> Bool {
  any at, line in lines {
    is_title(line) and is_headed_by(entry, line, lines[at + 1..], preamble)
  }
}

pub fn above_first_title(lines: [Line]) -> [Line] { lines[..next_where(lines, 0, is_title)] }

// Reads the file from its first title on.
pub fn read_sections(lines: [Line], preamble: Preamble) -> List<Entry> {
  claim if succeeds {
    every entry in result {
      is_ranked(entry, preamble) and has_own_title(entry, lines, preamble)
    }
  }

  var at = next_where(lines, 0, is_title), entries = List<Entry>()
  while at < lines.size {
    invariant if at < lines.size { is_title(lines[at]) }

    end = next_where(lines, at + 1, is_title)
    entries.push(read_section(lines[at], lines[at + 1..end], preamble))
    at = end
  }

  entries
}

// The position of the next line that passes the test, or else the end.
fn next_where(lines: [Line], from: Size, is_wanted: fn(Line) -> Bool) -> Size {
  from + (lines[from..].find_where(is_wanted) else lines.size - from)
}

fn is_title(line: Line) -> Bool { unicode.trim(line.text).starts_with("[") }

fn begins_grid(line: Line) -> Bool { line.keyword()[..] is "month" | "repeat" | "every" }

fn read_section(title_line: Line, body: [Line], preamble: Preamble) -> Entry {
  claim if succeeds {
    is_ranked(result, preamble) and is_headed_by(result, title_line, body, preamble)
  }

  title = read_title(title_line, preamble)
  if body.first_where(line => line.keyword() == "otherwise") is some(stray) {
    fail stray.mistake("an otherwise line belongs before the first title")
  }

  at = next_where(body, 0, line => not line.is_blank())
  if at == body.size { fail title_line.mistake("this title has no grid under it") }
  if not begins_grid(body[at]) { fail not_a_grid(body[at]) }

  // Skipping a blank line would move the rows below it up by a week, so it ends the grid.
  end = next_where(body, at + 1, line => line.is_blank() or begins_grid(line))
  entry = read_entry(body[at], body[at + 1..end], title, preamble)
  if body[end..].first_where(line => not line.is_blank()) is some(extra) {
    if not begins_grid(extra) { fail not_a_grid(extra) }
    fail extra.mistake("this grid needs its own title above it, as in \"[holiday] Thanksgiving\"")
  }

  entry
}

fn not_a_grid(line: Line) -> source.Mistake {
  line.mistake("expected a grid to begin here, with a month, repeat or every line")
}

fn read_title(line: Line, preamble: Preamble) -> Title {
  claim if succeeds {
    preamble.ranks.get(unicode.name_key(result.kind)) == result.rank
  }

  text = without_direction_marks_or_controls(line.text)
  (kind, some(name)) = text.trim_prefix("[").cut(']') else fail not_a_title(line)
  if name.is_blank() { fail not_a_title(line) }
  rank =
    preamble.rank_of(kind.trim()) else fail line.mistake("\"{kind}\" isn't in the priority line")
  Title { kind: kind.trim(), name: name.trim(), rank }
}

fn not_a_title(line: Line) -> source.Mistake {
  line.mistake("expected a kind and a name, as in \"[holiday] Thanksgiving\"")
}

fn read_entry(opening: Line, body: [Line], title: Title, preamble: Preamble) -> Entry {
  claim if succeeds { result.title == title and has_title_rank(result) }

  if opening.keyword() == "every" {
    return Entry {
      title,
      line: opening.number,
      form: :recurring(read_recurrence(opening, body, preamble)),
    }
  }

  (grid, first_column) = read_drawn_grid(opening, body, title.rank, preamble)
  Entry { title, line: opening.number, form: :drawn(grid, first_column) }
}
