// Reads a whole schedule file. README.md describes the format.
import unicode
import ./drawn { read_drawn_grid }
import ./grids { Grid, Parent, Rank }
import ./layout { isolated }
import ./preamble { Preamble }
import ./recurring { read_recurrence }
import ./source { Line, tidied }
import ./stays { Recurrence }
import ./tally { Year }
import ./weekdays { Weekday }

pub data Schedule { preamble: Preamble, entries: List<Entry> }

pub fn Schedule.layers(self, year: Year) -> List<Grid> {
  claim result.size == @entries.size
  claim every at, entry in @entries { result[at] == entry.grid_for(year) }

  @entries.map(entry => entry.grid_for(year))
}

// Who has the nights that the grids leave open.
pub fn Schedule.otherwise(self) -> Parent? {
  claim if @preamble.otherwise is some(line) { result == line.parent } else { result is none }

  @preamble.otherwise?.parent
}

// A grid, and how to show a reader which one it is.
pub data Entry { title: Title, line: Int, form: Form }

pub type Form = drawn(grid: Grid, first_column: Weekday) | recurring(Recurrence)

// A grid that has this one's marks for the year, and for the night before it.
pub fn Entry.grid_for(self, year: Year) -> Grid {
  claim if has_title_rank(self) { result.rank == @title.rank }
  claim match @form {
    :drawn(grid, _) => result == grid
    :recurring(recurrence) => result == recurrence.draw(year, @title.rank)
  }

  match @form {
    :drawn(grid, _) => grid
    :recurring(recurrence) => recurrence.draw(year, @title.rank)
  }
}

// The weekday that its heading begins with, if it has one.
pub fn Entry.first_column(self) -> Weekday? {
  if @form is :drawn(_, first_column) { first_column } else { none }
}

pub data Title { kind: Text, name: Text, rank: Rank }

pub fn Title.heading(self) -> Text { "[{isolated(@kind)}] {isolated(@name)}" }

// The grid has the rank that the priority line gives to the kind in its title.
spec fn is_ranked(entry: Entry, preamble: Preamble) -> Bool {
  preamble.ranks.get(unicode.name_key(entry.title.kind)) == entry.title.rank
    and has_title_rank(entry)
}

spec fn has_title_rank(entry: Entry) -> Bool {
  if entry.form is :drawn(grid, _) { grid.rank == entry.title.rank }
}

// The entry's title is the one on this line, and its grid is the very first thing below that.
spec fn is_headed_by(entry: Entry, title_line: Line, below: [Line], preamble: Preamble) -> Bool {
  read_title(title_line, preamble) returns title
    and title == entry.title
    and any at, line in below {
      line.number == entry.line and every between in below[..at] { between.is_blank() }
    }
}

spec fn has_own_title(entry: Entry, lines: [Line], preamble: Preamble) -> Bool {
  any at, line in lines {
    is_title(line) and is_headed_by(entry, line, lines[at + 1..], preamble)
  }
}

pub fn Schedule.read(file: Str) -> Schedule {
  claim if succeeds {
    last Preamble.read returned top and identical(top, result.preamble)
  }

  claim if succeeds {
    every entry in result.entries { is_ranked(entry, result.preamble) }
  }

  claim if succeeds {
    last source.lines_of returned numbered
      and every entry in result.entries { has_own_title(entry, numbered, result.preamble) }
  }

  // An accented initial has to match however it was typed.
  text = unicode.nfc(file)
  lines = source.lines_of(text)

  var at = next_where(lines, 0, is_title), entries = List<Entry>()
  preamble = Preamble.read(lines[..at])
  while at < lines.size {
    invariant if at < lines.size { is_title(lines[at]) }

    end = next_where(lines, at + 1, is_title)
    entries.push(read_section(lines[at], lines[at + 1..end], preamble))
    at = end
  }

  Schedule { preamble, entries }
}

// The position of the next line that passes the test, or else the end.
fn next_where(lines: [Line], from: Size, is_wanted: fn(Line) -> Bool) -> Size {
  from + (lines[from..].find_where(is_wanted) else lines.size - from)
}

fn is_title(line: Line) -> Bool { unicode.trim(line.text).starts_with("[") }

fn begins_grid(line: Line) -> Bool { line.keyword()[..] is "month" | "repeat" | "every" }

// Reads a title and the one grid under it.
fn read_section(title_line: Line, body: [Line], preamble: Preamble) -> Entry {
  claim if succeeds {
    is_ranked(result, preamble) and is_headed_by(result, title_line, body, preamble)
  }

  title = read_title(title_line, preamble)
  if body.first_where(line => line.keyword() == "otherwise") is some(stray) {
    fail stray.mistake("an otherwise line belongs before the first title")
  }

  at = next_where(body, 0, line => not line.is_blank())
  if at == body.size { fail title_line.mistake("this title has no grid under it") }
  if not begins_grid(body[at]) { fail not_a_grid(body[at]) }

  // Skipping a blank line would move the rows below it up by a week, so it ends the grid.
  end = next_where(body, at + 1, line => line.is_blank() or begins_grid(line))
  entry = read_entry(body[at], body[at + 1..end], title, preamble)
  if body[end..].first_where(line => not line.is_blank()) is some(extra) {
    if not begins_grid(extra) { fail not_a_grid(extra) }
    fail extra.mistake("this grid needs its own title above it, as in \"[holiday] Thanksgiving\"")
  }

  entry
}

fn not_a_grid(line: Line) -> source.Mistake {
  line.mistake("expected a grid to begin here, with a month, repeat or every line")
}

fn read_title(line: Line, preamble: Preamble) -> Title {
  claim if succeeds {
    preamble.ranks.get(unicode.name_key(result.kind)) == result.rank
  }

  text = tidied(line.text)
  (kind, some(name)) = text.trim_prefix("[").cut(']') else fail not_a_title(line)
  if name.is_blank() { fail not_a_title(line) }
  rank =
    preamble.rank_of(kind.trim()) else fail line.mistake("\"{kind}\" isn't in the priority line")
  Title { kind: kind.trim(), name: name.trim(), rank }
}

fn not_a_title(line: Line) -> source.Mistake {
  line.mistake("expected a kind and a name, as in \"[holiday] Thanksgiving\"")
}

fn read_entry(opening: Line, body: [Line], title: Title, preamble: Preamble) -> Entry {
  claim if succeeds { result.title == title and has_title_rank(result) }

  if opening.keyword() == "every" {
    return Entry {
      title,
      line: opening.number,
      form: :recurring(read_recurrence(opening, body, preamble)),
    }
  }

  (grid, first_column) = read_drawn_grid(opening, body, title.rank, preamble)
  Entry { title, line: opening.number, form: :drawn(grid, first_column) }
}
