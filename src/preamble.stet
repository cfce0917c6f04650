// Reads the lines at the top of a schedule, which give the year, the parents and the priorities.
import printf
import unicode
import ./grids { Parent, Rank }
import ./source { Line, Mistake }
import ./tally { Year }

pub data Person { initial: Text, name: Text }

// `ranks` has the rank of each kind of grid, by its `unicode.name_key`.
pub data Preamble { year: Year, first: Person, second: Person, ranks: Map<Text, Rank> }

pub fn Preamble.person(self, parent: Parent) -> read Person {
  match parent {
    :first => @first
    :second => @second
  }
}

pub fn Preamble.parent_with(self, initial: Str) -> Parent? {
  Parent.all.first_where(parent => @person(parent).initial == initial)
}

pub fn Preamble.rank_of(self, kind: Str) -> Rank? { @ranks.get(unicode.name_key(kind)) }

pub fn Preamble.read(lines: [Line]) -> Preamble {
  var year: Year? = none, people = List<Person>(), ranks: Map<Text, Rank>? = none
  for line in lines {
    if line.is_blank() { continue }
    match line.keyword()[..] {
      "year" => {
        if year is not none { fail line.mistake("the year is given twice") }
        year =
          parse_year(line.rest()) else fail line.mistake("expected a year, as in \"year 2027\"")
      }
      "parent" => people.push(read_person(line, people))
      "priority" => {
        if ranks is not none { fail line.mistake("the priority is given twice") }
        ranks = read_ranks(line)
      }
      else => fail line.mistake(
        "expected year, parent, priority or a title such as \"[holiday] Thanksgiving\""
      )
    }
  }

  [first, second] = people else fail lacks("two lines such as \"parent M Maria\"")
  Preamble {
    year: year else fail lacks("a line such as \"year 2027\""),
    first,
    second,
    ranks: ranks else fail lacks("a line such as \"priority holiday > break > regular\""),
  }
}

fn lacks(what: Str) -> Mistake {
  Mistake { line: none, message: "the schedule needs {what} before its first title" }
}

// All four digits are needed, so that 27 isn't taken for a year of the first century.
pub fn parse_year(text: Str) -> Year? {
  if text.size != 4 { return none }
  Year.of(try text.parse_digits(10))
}

fn read_person(line: Line, earlier: [Person]) -> Person {
  if earlier.size == 2 { fail line.mistake("a schedule has only two parents") }

  rest = line.rest()
  (initial, some(name)) = rest.cut(' ') else fail not_a_parent(line)
  if initial.char_count() != 1 or not initial.chars.all(unicode.is_letter) {
    fail not_a_parent(line)
  }

  for other in earlier {
    if unicode.equals_no_case(other.initial, initial) {
      fail line.mistake("both parents have the initial {initial}, so choose another letter for one")
    }

    if unicode.equals_no_case(other.name, name) {
      fail line.mistake("both parents are named {name}")
    }
  }

  Person { initial, name: printf.replace_control_chars(name) }
}

fn not_a_parent(line: Line) -> Mistake {
  line.mistake("expected one letter and a name, as in \"parent M Maria\"")
}

fn read_ranks(line: Line) -> Map<Text, Rank> {
  var ranks = Map<Text, Rank>()
  order = line.rest()
  for rank, equals in order.split('>').list() {
    for kind in equals.split('=') {
      key = unicode.name_key(kind)
      if key.is_empty() or key.has('<') or key.has(',') {
        fail line.mistake("expected kinds of grid, as in \"priority holiday > break > regular\"")
      }

      if ranks.has(key) {
        fail line.mistake("\"{kind.trim()}\" has two places in the priority")
      }

      ranks[key] = rank
    }
  }

  ranks
}
