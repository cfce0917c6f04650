// Draws a year as twelve month grids, two across.
import time
import unicode
import ./dates { Weekday, column_of, weekday_at, weekday_name }
import ./layout { isolated }
import ./preamble { Person, Preamble }
import ./tally { Night }

// Room for a day number and an initial, even a double-width one, and a space.
const cell_width = 5
const month_width = 7 * cell_width + 3

pub fn draw(year: [Night], preamble: Preamble, first_column: Weekday) -> Text {
  months = List.filled_by(12, index => {
    month_lines(year.filter(night => night.date.month == index + 1), preamble, first_column)
  })

  var text = "{legend(preamble.first)}, {legend(preamble.second)}, ? = unresolved\n"
  for pair in months.chunks(2) { text.add("\n" + side_by_side(pair[0], pair[1])) }

  text
}

fn legend(person: Person) -> Text { "{isolated(person.initial)} = {isolated(person.name)}" }

fn month_lines(month: [Night], preamble: Preamble, first_column: Weekday) -> List<Text> {
  first_day = month[0].date
  var cells: List<Text> =
    List.filled_by(7, at => copy weekday_name(weekday_at(first_column, at)).first_bytes(3))
  cells.grow_by(column_of(first_day.weekday(), first_column), "")
  for night in month {
    initial = if night.outcome is :assigned(parent) {
      preamble.person(parent).initial[..]
    } else {
      "?"
    }

    cells.push(unicode.pad_start("{night.date.day}", 2) + isolated(initial))
  }

  var lines: List<Text> = ["{time.month_names[first_day.month - 1]} {first_day.year.zero_pad(4)}"]
  for week in cells.chunks(7) {
    lines.push(week.map(cell => unicode.pad_end(cell, cell_width)).join(""))
  }

  lines
}

fn side_by_side(left: [Text], right: [Text]) -> Text {
  var text = ""
  for row in 0..max(left.size, right.size) {
    var line = unicode.pad_end(if row < left.size { left[row][..] } else { "" }, month_width)
    if row < right.size { line.add(right[row]) }
    text.add("{line.trim_end()}\n")
  }

  text
}
