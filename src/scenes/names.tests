// Names in other scripts, and the direction marks and control characters that come with them.
import server/scenarios { CommandResult, run_command }
import ../alphabets { Spelling }
import ../drafts { Almanac, Drafts, ModelParent, Priority, write_schedule }
import ../main { with_tool }
import ../samples { birthday, family, otherwise_david, otherwise_maria }

const hebrew = """
  year 2027
  parent א שרה
  parent ב דוד
  priority חג > weekend
  otherwise א

  [weekend] Weekends
  every 1st, 3rd Friday of each month
  all ב ב

  [חג] פסח
  every April 16
  all א
  """

// Each Hebrew word in it is between two invisible left-to-right marks.
const hebrew_2027: Str = embed "../golden/hebrew-2027.txt"

const pasted_2027: Str = embed "../golden/pasted-2027.txt"

test "Hebrew names and initials are printed between left-to-right marks" with scenarios {
  with_tool(() => {
    expect run_command("", input: hebrew) == CommandResult { exit_code: 0, stdout: hebrew_2027 }
    expect run_command("", input: hebrew.replace("April 16", "February 29")).stderr
      == "nights: warning: [\u{200e}חג\u{200e}] \u{200e}פסח\u{200e} (line 12) marks no night of 2027\n"
  })
}

test "parents who are called 1 and 2 in Arabic digits stay over their own totals" with scenarios {
  numbered = otherwise_david.replace("Maria", "١").replace("David", "٢")
  with_tool(() => {
    expect run_command(each("", "--through 2027"), input: numbered).stdout
      .contains("\nOvernights     \u{200e}١\u{200e}       \u{200e}٢\u{200e}  Unresolved")
  })
}

test "the marks around those digits take up no column" with scenarios {
  numbered = otherwise_maria.replace("Maria", "١").replace("David", "٢")
  july = "[holiday] Independence Day\nevery July 4\nall D D\n"
  expected = """
    Overnights for 2027 through 2027

    Overnights      \u{200e}١\u{200e}     \u{200e}٢\u{200e}  Unresolved  Nights
    2027          363     2           0     365
    Total         363     2           0     365
    Average     363.0   2.0         0.0   365.0
    Share       99.5%  0.5%        0.0%

    Unresolved nights: 0

    """
  with_tool(() => {
    expect run_command("--through 2027", input: numbered + july)
      == CommandResult { exit_code: 0, stdout: expected }
  })
}

test "in any alphabet, all that's printed keeps its column, and right-to-left words are marked off" (
  spelling: Spelling,
  priority: Priority,
  drafts: Drafts,
  otherwise: ModelParent?,
  is_through: Bool,
) with scenarios {
  set_time_limit(120s)
  (file, _) = write_schedule(Almanac(2028), priority, drafts, otherwise)
  option = if is_through { "--through 2029" } else { "" }
  with_tool(() => {
    latin = run_command(option, input: file)
    expect latin.exit_code <= 1
    expect run_command(option, input: spelling.respell(file)) == CommandResult {
      exit_code: latin.exit_code,
      stdout: spelling.respell(latin.stdout, "\u{200e}"),
      stderr: spelling.respell(latin.stderr, "\u{200e}"),
    }
  })
}

test "a kind or a name that's pasted with a direction mark is read without it" with scenarios {
  pasted = otherwise_maria.replace("regular", "חג\u{200f}") + """
    [חג\u{200f}] Passover
    every April 22
    all D

    [חג] פסח\u{200f}
    every April 23
    all D
    """
  with_tool(() => {
    expect run_command("", input: pasted) == CommandResult { exit_code: 0, stdout: pasted_2027 }
  })
}

test "a schedule can't put control characters in the report or a message" with scenarios {
  with_tool(() => {
    word = each("Maria", "Easter", "27M")
    (more, exit_code) = each(("", 0), (birthday, 1))
    result = run_command("", input: family.replace(word, "{word}\u{1b}[2J") + more)
    expect result.exit_code == if word == "27M" { 2 } else { exit_code }
    expect not (result.stdout + result.stderr).has(0x1b)
  })
}
