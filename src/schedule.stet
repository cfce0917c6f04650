// A whole schedule: the lines at its top, and its grids. README.md describes the file's format.
import unicode
import ./dates { Year }
import ./entries { Entry }
import ./grids { Grid, Parent }
import ./preamble { Preamble }
import ./sections { above_first_title, has_own_title, is_ranked, read_sections }
import ./source

pub data Schedule { preamble: Preamble, entries: List<Entry> }

pub fn Schedule.layers(self, year: Year) -> List<Grid> {
  claim result.size == @entries.size
  claim every at, entry in @entries { result[at] == entry.grid_for(year) }

  @entries.map(entry => entry.grid_for(year))
}

// Who has the nights that the grids leave open.
pub fn Schedule.otherwise(self) -> Parent? {
  claim if @preamble.otherwise is some(line) { result == line.parent } else { result is none }

  @preamble.otherwise?.parent
}

pub fn Schedule.read(file: Str) -> Schedule {
  claim if succeeds {
    last Preamble.read returned top and identical(top, result.preamble)
  }

  claim if succeeds {
    every entry in result.entries { is_ranked(entry, result.preamble) }
  }

  claim if succeeds {
    last source.lines_of returned numbered
      and every entry in result.entries { has_own_title(entry, numbered, result.preamble) }
  }

  // An accented initial has to match however it was typed.
  text = unicode.nfc(file)
  lines = source.lines_of(text)

  preamble = Preamble.read(above_first_title(lines))
  Schedule { preamble, entries: read_sections(lines, preamble) }
}
