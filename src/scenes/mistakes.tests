// A schedule that has a mistake exits with 2, names the line and counts nothing.
import server/scenarios { CommandResult, run_command }
import ../main { with_tool }
import ../samples { always_maria, birthday, family, otherwise_maria, weekends }

const retype = " (this line has an invisible character, so retype it)"

// Each of these is a mistake that's found by a different step of reading.
table Slip      | right: Str       | wrong: Str     | line: Int {
  hidden_break  | "A sample"       | "A\u{b}sample" | 1
  short_year    | "year 2027"      | "year 27"      | 2
  unknown_kind  | "[regular]"      | "[usual]"      | 7
  wrong_weekday | "2026-12-28"     | "2026-12-29"   | 8
  lost_title    | "[break] Summer" | "# Summer"     | 23
  wrong_number  | "    27M"        | "27M"          | 34
}

// This week is on line 13.
fn thanksgiving_with(week: Str) -> Text {
  otherwise_maria + """
    [holiday] Thanksgiving
    month November 2027
    Sun Mon Tue Wed Thu Fri Sat
          1   2   3   4   5   6
      7   8   9  10  11  12  13
     14  15  16  17  18  19  20
    {week}
     28  29  30
    """
}

test "bad input exits with 2, and nothing is counted" with scenarios {
  with_tool(() => {
    expect run_command("", input: family.replace("    27M", "27M")) == CommandResult {
      exit_code: 2,
      stderr: "nights: standard input, line 34: day 27 is in the wrong place: that cell, under Friday, is 2027-03-26\n",
    }

    expect run_command("x")
      == CommandResult { exit_code: 2, stderr: "nights: x: no such file or folder\n" }

    scenarios.write_file("latin1", [0xc9])
    expect run_command("latin1")
      == CommandResult { exit_code: 2, stderr: "nights: latin1: save it as plain UTF-8 text\n" }
    expect run_command("", input: "") == CommandResult {
      exit_code: 2,
      stderr: "nights: standard input: the schedule needs two lines such as \"parent M Maria\" before its first title\n",
    }

    expect run_command("family.txt --year 0").exit_code == 2
  })
}

test "a long file name doesn't push the mistake out of its message" with scenarios {
  with_tool(() => {
    name = "{"draft-".repeat(40)}.txt"
    scenarios.write_file(name, family.replace("    27M", "27M"))
    expect run_command(name).stderr
      == "nights: {name}, line 34: day 27 is in the wrong place: that cell, under Friday, is 2027-03-26\n"
  })
}

test "a grid that's pasted in with other line breaks isn't lost in a comment" with scenarios {
  with_tool(() => {
    pasted = "# Agreed in May\n{birthday}".replace("\n", each("\r", "\u{b}", "\u{2028}"))
    expect run_command("", input: family + pasted) == CommandResult {
      exit_code: 2,
      stderr: "nights: standard input, line 45: this line has a hidden line break, so retype the break with Enter, or save the file with Windows or Unix line endings\n",
    }
  })
}

test "a byte-order mark between two joined files is pointed out" with scenarios {
  with_tool(() => {
    expect run_command("", input: "\u{feff}{family}\n\u{feff}{birthday}") == CommandResult {
      exit_code: 2,
      stderr: "nights: standard input, line 46: expected a grid to begin here, with a month, repeat or every line{retype}\n",
    }
  })
}

test "a message speaks of an invisible character just when its line has one" (
  slip: Slip,
  is_on_slip: Bool,
  line_choice: u8,
  column_choice: u8,
  is_zero_width_space: Bool,
  is_from_notepad: Bool,
) with scenarios {
  set_time_limit(120s)
  var lines: List<Text> = family.replace(slip.right, slip.wrong).lines().map(line => copy line)
  at = if is_on_slip { slip.line - 1 } else { Int(line_choice) % lines.size }
  column = Int(column_choice) % (lines[at].size + 1)
  lines[at].insert(column, if is_zero_width_space { "\u{200b}" } else { "\u{feff}" })
  file = if is_from_notepad { "\u{feff}" + lines.join("\r\n") } else { lines.join("\n") }
  opens_the_file = at == 0 and column == 0 and not is_zero_width_space and not is_from_notepad

  with_tool(() => {
    result = run_command("", input: file)
    names_its_line = result.stderr.starts_with("nights: standard input, line {at + 1}: ")
    expect result.exit_code == 2 and result.stdout == ""
    expect result.stderr.ends_with("{retype}\n") == (names_its_line and not opens_the_file)
  })
}

test "a comment isn't taken for part of a parent's name or of a kind" with scenarios {
  (end, line) = each(("Maria", 2), ("regular", 4))
  file = "{otherwise_maria}[regular] Visit #2\nevery April 22\nall D\n"
  with_tool(() => {
    expect run_command("", input: file).stdout.contains("\n[regular] Visit #2 ")
    expect run_command("", input: file.replace("{end}\n", "{end} # mother\n")) == CommandResult {
      exit_code: 2,
      stderr: "nights: standard input, line {line}: this line can't have a #, since a comment needs its own line\n",
    }
  })
}

test "a mistake in otherwise exits with 2, and names its line" with scenarios {
  (wrong, message) = each(
    ("otherwise m", "line 5: expected M or D after otherwise, and nothing more"),
    ("otherwise M D", "line 5: expected M or D after otherwise, and nothing more"),
    ("otherwise M\notherwise M", "line 6: otherwise is given twice"),
  )
  with_tool(() => {
    expect run_command("", input: weekends.replace("otherwise M", wrong))
      == CommandResult { exit_code: 2, stderr: "nights: standard input, {message}\n" }
  })
}

test "an otherwise line below a grid is told where it belongs" with scenarios {
  christmas = "[holiday] Christmas\nevery December 24\nall D D\n\notherwise M\n"
  with_tool(() => {
    expect run_command("", input: always_maria + christmas) == CommandResult {
      exit_code: 2,
      stderr: "nights: standard input, line 15: an otherwise line belongs before the first title\n",
    }
  })
}

test "a grid that has lost its title isn't counted under the one above" with scenarios {
  with_tool(() => {
    expect run_command("", input: family.replace("[break] Summer", "# [break] Summer"))
      == CommandResult {
        exit_code: 2,
        stderr: "nights: standard input, line 23: this grid needs its own title above it, as in \"[holiday] Thanksgiving\"\n",
      }
  })
}

test "a day number under the wrong weekday is told which date its cell has" with scenarios {
  with_tool(() => {
    expect run_command("", input: thanksgiving_with(" 21  22  23 25D 26D")) == CommandResult {
      exit_code: 2,
      stderr: "nights: standard input, line 13: day 25 is in the wrong place: that cell, under Wednesday, is 2027-11-24\n",
    }
  })
}

test "a dated mark that's past a pattern's last night isn't ignored" with scenarios {
  with_tool(() => {
    christmas = """
      [holiday] Christmas
      repeat 1 weeks starting 2027-12-20 through 2027-12-24
      Mon Tue Wed Thu Fri Sat Sun
      20  21  22  23D 24D 25D 26
      """
    expect run_command("", input: family + christmas) == CommandResult {
      exit_code: 2,
      stderr: "nights: standard input, line 48: 25D never counts, since this pattern only runs from 2027-12-20 through 2027-12-24\n",
    }
  })
}

test "dashes between two marks aren't taken for empty cells" with scenarios {
  with_tool(() => {
    expect run_command("", input: thanksgiving_with(" 21  22  23 24D -   -   27D"))
      == CommandResult {
        exit_code: 2,
        stderr: "nights: standard input, line 13: a dash can't be told from a range, so use a dot or mark each night\n",
      }
  })
}

test "a Markdown table's rule isn't counted as a week" with scenarios {
  may = otherwise_maria + """
    [holiday] Mother's Day
    month May 2027
    |Sun|Mon|Tue|Wed|Thu|Fri|Sat|
    |---|---|---|---|---|---|---|
    | | | | | | | |
    | | | | | |D|D|
    | | | | | | | |
    | | | | | | | |
    | | | | | | | |
    """
  with_tool(() => {
    expect run_command("", input: may) == CommandResult {
      exit_code: 2,
      stderr: "nights: standard input, line 10: a dash can't be told from a range, so use a dot or mark each night\n",
    }
  })
}

test "an initial that's one blank after its number isn't given to the next day" with scenarios {
  with_tool(() => {
    expect run_command("", input: thanksgiving_with(" 21  22  23  24 D")) == CommandResult {
      exit_code: 2,
      stderr: "nights: standard input, line 13: \"24 D\" could be one cell or two, so write 24D, or give the initial its own day number\n",
    }
  })
}

test "an all row beside an odd one is a mistake" with scenarios {
  with_tool(() => {
    both = "[holiday] Independence Day\nevery July 4\nall M\nodd D\n"
    expect run_command("", input: always_maria + both) == CommandResult {
      exit_code: 2,
      stderr: "nights: standard input, line 14: a grid has either one all row, or at most one each of odd and even\n",
    }
  })
}

test "a stay that's too long in a year that isn't counted is a mistake" with scenarios {
  with_tool(() => {
    memorial_day = "[holiday] Memorial Day\nevery last Friday of May through May 28\nall D\n"
    expect run_command("", input: always_maria + memorial_day) == CommandResult {
      exit_code: 2,
      stderr: "nights: standard input, line 12: a stay may have 180 nights at most, but the one of 2030 would be longer\n",
    }
  })
}
