import ./helpers { mistake_in }

const valid = "year 2027\nparent M Maria\nparent D David\npriority a > b\n"

test "the lines can come in any order, among comments and blank lines" {
  text = """
    # Draft 2
    Priority Holiday = birthday > school  break > regular

    parent É  Élise   Martin
    YEAR 2028
    parent D David
    """
  preamble = Preamble.read(source.lines_of(text))
  expect preamble.year == 2028
  expect preamble.first == Person { initial: "É", name: "Élise Martin" }
  expect ["É", "D", "d"].map(initial => preamble.parent_with(initial)) == [:first, :second, none]
  expect ["holiday", "Birthday", "school break", "regular", "x"].map(kind => preamble.rank_of(kind))
    == [0, 0, 1, 2, none]
}

test mistake_in {
  valid                        => "no mistake"
  valid + "year 2028"          => "5: the year is given twice"
  valid + "priority b > a"     => "5: the priority is given twice"
  valid + "parent G Gran"      => "5: a schedule has only two parents"
  "year 27"                    => `1: expected a year, as in "year 2027"`
  "year 207"                   => `1: expected a year, as in "year 2027"`
  "year 0000"                  => `1: expected a year, as in "year 2027"`
  "parent Maria Lopez"         => `1: expected one letter and a name, as in "parent M Maria"`
  "parent M"                   => `1: expected one letter and a name, as in "parent M Maria"`
  "parent Ma Maria"            => `1: expected one letter and a name, as in "parent M Maria"`
  "parent 1 Maria"             => `1: expected one letter and a name, as in "parent M Maria"`
  "parent M Mom\nparent m Max" => "2: both parents have the initial m, so choose another letter for one"
  "parent A Sam\nparent B Sam" => "2: both parents are named Sam"
  "parent A Sam\nparent B SAM" => "2: both parents are named SAM"
  "priority a > b > A"         => `1: "A" has two places in the priority`
  "priority a = a"             => `1: "a" has two places in the priority`
  "priority"                   => `1: expected kinds of grid, as in "priority holiday > break > regular"`
  "priority a, b"              => `1: expected kinds of grid, as in "priority holiday > break > regular"`
  "priority a < b"             => `1: expected kinds of grid, as in "priority holiday > break > regular"`
  "priority a >= b"            => `1: expected kinds of grid, as in "priority holiday > break > regular"`
  "month May 2027"             => `1: expected year, parent, priority, otherwise or a title such as "[holiday] Thanksgiving"`
}

test "the year, both parents and the priority are all needed" {
  left_out = each(valid.lines())
  expect mistake_in(valid.replace(left_out, "")).starts_with("0: the schedule needs")
}

test "otherwise can go anywhere at the top, in any case" {
  (initial, parent) = each(("M", Parent.first), ("D", Parent.second))
  at = each(0..=4)
  var lines: List<Text> = valid.lines().map(line => copy line)
  lines.insert(at, each("otherwise {initial}", "OTHERWISE {initial}", " Otherwise\t{initial} "))
  expect Preamble.read(source.lines_of(lines.join("\n"))).otherwise
    == Otherwise { parent, line: at + 1 }
}

test "otherwise takes one parent's initial, as it's written, and nothing else" {
  rest = each("", "m", "X", ".", "-", "1M", "MD", "Maria", "M D", "M M", "M # Mom", "M\u{200b}")
  message = "expected M or D after otherwise, and nothing more"
  expect mistake_in("{valid}otherwise {rest}") == "5: {message}"
  expect mistake_in("otherwise {rest}\n{valid}") == "1: {message}"
}

test "a second otherwise is a mistake, even if it agrees" {
  expect mistake_in("otherwise M\n{valid}otherwise {each("M", "D")}")
    == "6: otherwise is given twice"
}

test "no line at the top is accepted with a # after its first word" {
  lines = valid.lines() + ["otherwise M"]
  for at, line in lines {
    (keyword, _) = line.cut(' ')
    for column in keyword.size + 1..=line.size {
      for comment in ["#", " # note"] {
        var typed: List<Text> = lines.map(other => copy other)
        typed[at].insert(column, comment)
        found = mistake_in(typed.join("\n"))
        expect found.starts_with("{at + 1}: ")
        expect found.ends_with("a comment needs its own line") == (keyword is "parent" | "priority")
      }
    }
  }
}
