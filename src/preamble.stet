// Reads the lines at the top of a schedule, which give the year, the parents, the priorities and
// who has the children at all other times.
import unicode
import ./dates { Year, parse_year }
import ./grids { Parent, Rank }
import ./source { Line, Mistake, without_direction_marks_or_controls }

pub data Person { initial: Text, name: Text }

// An `otherwise` line: whom it names, and its number.
pub data Otherwise { parent: Parent, line: Int }

// `ranks` has the rank of each kind of grid, by its `unicode.name_key`.
pub data Preamble {
  year: Year,
  first: Person,
  second: Person,
  ranks: Map<Text, Rank>,
  otherwise: Otherwise? = none,
}

pub fn Preamble.person(self, parent: Parent) -> read Person {
  claim result == if parent == :first { @first } else { @second }

  match parent {
    :first => @first
    :second => @second
  }
}

pub fn Preamble.parent_with(self, initial: Str) -> Parent? {
  claim (result == :first) == (initial == @first.initial)
  claim if @first.initial != @second.initial { (result == :second) == (initial == @second.initial) }

  Parent.all.first_where(parent => @person(parent).initial == initial)
}

pub data NotAMark {}

// A cell's mark is a parent's initial. A dot, or nothing, leaves the night to other grids.
pub fn Preamble.read_mark(self, text: Str) -> Parent? {
  parent = @parent_with(text)
  if parent is none and text is not "" | "." { fail NotAMark {} }
  parent
}

pub fn Preamble.rank_of(self, kind: Str) -> Rank? { @ranks.get(unicode.name_key(kind)) }

spec fn is_priority(line: Line) -> Bool { not line.is_blank() and line.keyword() == "priority" }

spec fn is_otherwise(line: Line) -> Bool { not line.is_blank() and line.keyword() == "otherwise" }

// A kind's rank is the number of `>` signs before it, so kinds that are joined by `=` are equal.
// No other kind has a rank.
spec fn states_ranks(order: Str, ranks: Map<Text, Rank>) -> Bool {
  places = order.split('>').list()
  (every rank, place in places { all_have_rank(place.split('=').list(), rank, ranks) })
    and every key, rank in ranks {
      rank < places.size and has_kind(places[rank].split('=').list(), key)
    }
}

spec fn all_have_rank(kinds: [Str], rank: Int, ranks: Map<Text, Rank>) -> Bool {
  every kind in kinds {
    ranks.get(unicode.name_key(kind)) is some(given) and given == rank
  }
}

spec fn has_kind(kinds: [Str], key: Str) -> Bool {
  any kind in kinds { unicode.name_key(kind) == key }
}

pub fn Preamble.read(lines: [Line]) -> Preamble {
  claim if succeeds {
    every line in lines {
      if is_priority(line) {
        states_ranks(without_direction_marks_or_controls(line.rest()), result.ranks)
      }
    }
  }

  // There's no default order.
  claim if succeeds {
    any line in lines { is_priority(line) }
  }

  // An `otherwise` line has just the initial of the parent who gets the open nights. Without one,
  // nobody gets them.
  claim if succeeds {
    every line in lines {
      if is_otherwise(line) {
        result.otherwise is some(given)
          and given.line == line.number
          and line.rest() == result.person(given.parent).initial
      }
    }
  }

  claim if succeeds and result.otherwise is not none {
    any line in lines { is_otherwise(line) }
  }

  // An initial never stands for both parents.
  claim if succeeds { result.first.initial != result.second.initial }

  var year: Year? = none, people = List<Person>(), ranks: Map<Text, Rank>? = none
  var otherwise_at: Size? = none
  for at, line in lines {
    invariant every earlier in lines[..at] {
      if is_priority(earlier) {
        ranks is some(given)
          and states_ranks(without_direction_marks_or_controls(earlier.rest()), given)
      }
    }

    invariant ranks is none or any earlier in lines[..at] { is_priority(earlier) }
    invariant if otherwise_at is some(found) { found < at and is_otherwise(lines[found]) }
    invariant every earlier in 0..at {
      if is_otherwise(lines[earlier]) { otherwise_at == earlier }
    }

    invariant if people.size >= 2 { people[0].initial != people[1].initial }

    if line.is_blank() { continue }
    match line.keyword()[..] {
      "year" => {
        if year is not none { fail line.mistake("the year is given twice") }
        year =
          parse_year(line.rest()) else fail line.mistake("expected a year, as in \"year 2027\"")
      }
      "parent" => people.push(read_person(line, people))
      "priority" => {
        if ranks is not none { fail line.mistake("the priority is given twice") }
        ranks = read_ranks(line)
      }
      "otherwise" => {
        if otherwise_at is not none { fail line.mistake("otherwise is given twice") }
        otherwise_at = at
      }
      else => fail line.mistake(
        "expected year, parent, priority, otherwise or a title such as \"[holiday] Thanksgiving\""
      )
    }
  }

  [first, second] = people else fail lacks("two lines such as \"parent M Maria\"")
  var preamble = Preamble {
    year: year else fail lacks("a line such as \"year 2027\""),
    first,
    second,
    ranks: ranks else fail lacks("a line such as \"priority holiday > break > regular\""),
  }

  // This line is read last, since it may come before the parent whom it names.
  if otherwise_at is some(at) { preamble.otherwise = read_otherwise(lines[at], preamble) }
  preamble
}

fn read_otherwise(line: Line, preamble: Preamble) -> Otherwise {
  initials = "{preamble.first.initial} or {preamble.second.initial}"
  parent = preamble.parent_with(line.rest())
    else fail line.mistake("expected {initials} after otherwise, and nothing more")
  Otherwise { parent, line: line.number }
}

fn lacks(what: Str) -> Mistake {
  Mistake { line: none, message: "the schedule needs {what} before its first title" }
}

// A comment would pass for part of a name or a kind.
fn check_no_comment(line: Line) {
  if line.text.has('#') {
    fail line.mistake("this line can't have a #, since a comment needs its own line")
  }
}

fn read_person(line: Line, earlier: [Person]) -> Person {
  claim if succeeds {
    every other in earlier { other.initial != result.initial }
  }

  check_no_comment(line)
  if earlier.size == 2 { fail line.mistake("a schedule has only two parents") }

  rest = line.rest()
  (initial, some(typed_name)) = rest.cut(' ') else fail not_a_parent(line)
  name = without_direction_marks_or_controls(typed_name)
  if initial.char_count() != 1 or not initial.chars.all(unicode.is_letter) or name.is_empty() {
    fail not_a_parent(line)
  }

  for other in earlier {
    if unicode.equals_no_case(other.initial, initial) {
      fail line.mistake("both parents have the initial {initial}, so choose another letter for one")
    }

    if unicode.equals_no_case(other.name, name) {
      fail line.mistake("both parents are named {name}")
    }
  }

  Person { initial, name }
}

fn not_a_parent(line: Line) -> Mistake {
  line.mistake("expected one letter and a name, as in \"parent M Maria\"")
}

fn read_ranks(line: Line) -> Map<Text, Rank> {
  claim if succeeds {
    states_ranks(without_direction_marks_or_controls(line.rest()), result)
  }

  check_no_comment(line)
  var ranks = Map<Text, Rank>()
  order = without_direction_marks_or_controls(line.rest())
  places = order.split('>').list()
  for rank, equals in places {
    invariant every key, given in ranks {
      given < rank and has_kind(places[given].split('=').list(), key)
    }

    kinds = equals.split('=').list()
    for at, kind in kinds {
      invariant every higher in 0..rank {
        all_have_rank(places[higher].split('=').list(), higher, ranks)
      }

      invariant all_have_rank(kinds[..at], rank, ranks)

      key = unicode.name_key(kind)
      if key.is_empty() or key.has('<') or key.has(',') {
        fail line.mistake("expected kinds of grid, as in \"priority holiday > break > regular\"")
      }

      if ranks.has(key) {
        fail line.mistake("\"{kind.trim()}\" has two places in the priority")
      }

      ranks[key] = rank
    }
  }

  ranks
}
